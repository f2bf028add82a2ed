// Keeps the best few items of an endless stream, in memory that's fixed when the collector is made.
//
// Candidates are appended to a buffer with room for twice as many as are wanted. When it fills, the
// better half is selected, and the worst of those becomes the cutoff, which turns away most later
// items with one comparison. A higher score is better, and a tie goes to the earlier arrival.

pub module

import hint
import ./rank { Candidate, Rank }
import ./scanning
import ./selection

pub type Arrival = rank.Arrival

pub data Winner<Score: Number, Item: Owned> { score: Score, item: Item, arrival: Arrival }

// A score was NaN, which has no place in any order.
pub data NotANumber { arrival: Arrival }

NotANumber is Shown {
  fn text(self) -> Text { "the score of item {@arrival} isn't a number" }
}

pub type Collector<Score: Number, Item: Owned> {
  // How many winners are wanted.
  pub readonly count: Size,
  // The position that the next item will have in the stream.
  pub readonly next_arrival: Arrival,
  // The last of `count` winners, as of the latest selection.
  threshold: Rank<Score>?,
  // The first `size` are in use. Each of the rest holds the number of a slot that's free.
  buffer: List<Candidate<Score>>,
  size: Size,
  slots: List<Item?>,
}

// Makes a collector for the best `count` items, with all the memory that it will ever use.
pub fn Collector.new(count: Size) -> Collector<Score, Item> {
  unused = Rank<Score> { score: 0, arrival: 0 }
  Collector {
    count,
    next_arrival: 0,
    threshold: none,
    buffer: List.filled_by(2 * count, slot => Candidate { rank: unused, slot }),
    size: 0,
    slots: List.filled_by(2 * count, _ => none),
  }
}

// The score that a new item has to exceed, or none if the collector hasn't found one yet.
pub fn Collector.cutoff(self) -> Score? { @threshold?.score }

// Offers the stream's next item. A NaN is refused, but still takes up its position in the stream.
pub inline fn Collector.offer(edit self, score: Score, take item: Item) fails NotANumber {
  arrival = @next_arrival
  @next_arrival += 1

  // A tie loses, since this item came later. A NaN passes this test, and is caught below.
  if @threshold is some(last) and score <= last.score { return }
  @consider(Rank { score, arrival }, item)
}

// Offers a run of items, as `offer` would one by one, but compares many scores at a time.
// `item_at` is given a position in `scores`, and is only called for those that pass the cutoff.
// It stops at a NaN, with the items before it offered and those after it not.
pub fn Collector.offer_all(edit self, scores: [Score], item_at: fn(Size) -> Item) fails NotANumber {
  start = @next_arrival
  var at: Size = 0
  while at < scores.size {
    // Testing one score first saves a scan for each item of a stream that keeps improving.
    if @threshold is some(last) and scores[at] <= last.score {
      at += scanning.first_above(scores[at..], last.score)
      if at == scores.size { break }
    }

    @next_arrival = start + at + 1
    @consider(Rank { score: scores[at], arrival: start + at }, item_at(at))
    at += 1
  }

  @next_arrival = start + scores.size
}

// Returns the winners so far, best first. More items can be offered afterward.
pub fn Collector.winners<Score: Number, Item: Owned + Copy>(
  edit self,
) -> List<Winner<Score, Item>> {
  @drop_losers()
  selection.sort_best_first(edit @buffer[..@size])
  @buffer[..@size].map(candidate => Winner {
    score: candidate.rank.score,
    item: @item_of(candidate),
    arrival: candidate.rank.arrival,
  })
}

fn Collector.item_of(self, candidate: Candidate<Score>) -> read Item {
  @slots[candidate.slot] else panic("a candidate's slot holds its item")
}

// Appends an item that has passed the cutoff, and makes room for the next if the buffer is full.
fn Collector.consider(edit self, rank: Rank<Score>, take item: Item) fails NotANumber {
  hint.no_inline()
  if rank.score != rank.score { fail NotANumber { arrival: rank.arrival } }
  if @count == 0 { return }

  edit candidate = @buffer[@size]
  candidate.rank = rank
  @slots[candidate.slot] = item
  @size += 1
  if @size == @buffer.size { @drop_losers() }
}

// Leaves only the winners so far in the buffer, and raises the cutoff if there are enough of them.
fn Collector.drop_losers(edit self) {
  if @count == 0 or @size < @count { return }

  selection.select_best(edit @buffer[..@size], @count)
  @size = @count
  @threshold = @buffer[@count - 1].rank
}
