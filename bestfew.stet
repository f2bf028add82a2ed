// Keeps the best few items of an endless stream, in memory that's fixed when the collector is made.
//
// Candidates are appended to a buffer with room for twice as many as are wanted. When it fills, the
// better half is selected, and the worst of those becomes the cutoff, which turns away most later
// items with one comparison. A higher score is better, and a tie goes to the earlier arrival.

pub module

part batches, gathering, reports
part proofs/batches, proofs/collector, proofs/gathering, proofs/merging
part proofs/reports, proofs/selection

import json { Json }
import ./buffer { Buffer }
import ./categories { Limiter }
import ./counting { number_above, number_at_least }
import ./lookahead
import ./marks { is_marked, marked }
import ./ordering
import ./rank { Entry, Rank }
import ./rows
import ./scanning { Hits }
import ./spans { Positions, Span }
import ./splitting { Split }
import ./stretches { Coverage, are_joined, covers }
import ./winning { Rules, exceeds, is_in, is_part, is_stream, wins, wins_above, within }

pub type Arrival = rank.Arrival
pub type Category = rank.Category
pub type Stretch = stretches.Stretch

pub data Winner<Score: Number, Item: Owned> {
  score: Score,
  item: Item,
  category: Category,
  arrival: Arrival,
}

internal spec fn Winner.entry(self) -> Entry<Score, Item> {
  Entry { score: @score, item: @item, category: @category, arrival: @arrival }
}

internal spec fn entries_of<Score: Number, Item: Owned>(
  winners: [Winner<Score, Item>],
) -> [Entry<Score, Item>] {
  opaque

  claim result.size == winners.size,
    every at in 0..winners.size { identical(result[at], winners[at].entry()) }

  winners.map(winner => winner.entry())
}

// Where a page ended. It's plain data, so it can be saved or sent to a client.
pub data Cursor<Score: Number> {
  // The score and the position of the page's last winner.
  score: Score,
  arrival: Arrival,
  per_category: Size?,
  // With a limit, how many winners each category has had on this page and those before it.
  shown: Map<Category, Size>,
} where score == score, "a cursor's score can't be NaN"

pub Cursor<Score: Number + Json> is Json

fn Cursor.rank(self) -> Rank<Score> { Rank { score: @score, arrival: @arrival } }

// The rules of the page that follows.
internal spec fn Cursor.rules(self, count: Int) -> Rules<Score> {
  limit = if @per_category is some(per_category) {
    some(winning.Limit { per_category, shown: @shown })
  } else {
    none
  }

  Rules { count, limit, last_shown: Rank { score: @score, arrival: @arrival } }
}

// `next` is none if the page isn't full, which means that the stream has no more winners, or none
// that exceed the minimum.
pub data Page<Score: Number, Item: Owned> {
  winners: List<Winner<Score, Item>>,
  next: Cursor<Score>?,
}

// A score was NaN, which has no place in any order.
pub data NotANumber { arrival: Arrival }

NotANumber is Shown {
  fn text(self) -> Text { "the score of item {@arrival} isn't a number" }
}

pub type MergeError = fewer_winners | different_limit | different_page | overlapping_pages

MergeError is Shown {
  fn text(self) -> Text {
    match self {
      :fewer_winners => "the other collector keeps fewer winners, so it may have dropped some"
      :different_limit => "the collectors have different category limits"
      :different_page => "the collectors are for different pages"
      :overlapping_pages =>
        "the other collector's positions are fixed, and it starts before this one's next_arrival"
    }
  }
}

pub type MinimumError = not_a_number | looser

MinimumError is Shown {
  fn text(self) -> Text {
    match self {
      :not_a_number => "the minimum isn't a number"
      :looser => "the minimum is lower than before, and items that it would let win may be gone"
    }
  }
}

pub type Collector<Score: Number, Item: Owned> {
  // How many winners are wanted.
  pub readonly count: Size,
  // The positions in the stream of its first item, and of the next that it will be offered.
  pub readonly first_arrival: Arrival,
  pub readonly next_arrival: Arrival,
  // Whether a merge has to keep its positions. It does if they came from the caller, or have been
  // compared with a cursor's, or if it has taken in any such positions.
  internal readonly has_fixed_positions: Bool,
  // It has seen every position from `unbroken_from` up to `next_arrival`, and `seen_before` sums up
  // those before that. So an offer needn't touch either.
  unbroken_from: Arrival,
  seen_before: Span,
  // The score that every winner has to exceed, if it has been given one.
  pub readonly minimum: Score?,
  // The cutoff, if there is one. It's the minimum, or else `count` winners are at or above it. This
  // isn't an optional, so that the compiler can vectorize a caller's loop over `offer`.
  threshold: Score,
  has_cutoff: Bool,
  // Whether `offer` branches on the cutoff. While so many items get in that the branch would be
  // mispredicted, it writes every item to the buffer instead, until `busy_until` at the latest.
  is_skipping: Bool,
  busy_until: Arrival,
  // Where the stream was when `offer` last chose between those.
  round_start: Arrival,
  // The last winner of the page before this one.
  last_shown: Rank<Score>?,
  buffer: Buffer<Score, Item>,
  scratch: List<Score>,
  // How many of a batch's best it takes to be sure of `count` winners, as far as is known.
  reach: Size,
  limiter: Limiter<Score>?,
  // For proofs, all that it has been offered, apart from NaNs. That has all of a batch or a merge
  // as soon as it starts, and the items before the position `settled` have been dealt with.
  internal readonly offered: ProofOnly<List<Entry<Score, Item>>>,
  settled: ProofOnly<Int>,
  // For proofs, the positions that merges have jumped over.
  jumped: ProofOnly<List<Stretch>>,
}
  claim @buffer.size + @buffer.room() == if @limiter?.limit == 0 { 0 } else { 2 * @count }
  claim @scratch.size == rows.padded(@buffer.capacity())
  claim if @limiter is some(limiter) { limiter.capacity() >= @buffer.capacity() }
  claim @threshold == @threshold
  claim @has_cutoff or not @is_skipping
  claim @buffer.has_none_struck()
  claim @has_fixed_positions or @last_shown is none

  // The cutoff takes account of the minimum.
  claim if @minimum is some(least) { @has_cutoff and @threshold >= least }

  // No candidate is NaN, or below the cutoff.
  claim every at in 0..@buffer.size {
    @buffer.scores[at] == @buffer.scores[at]
      and (not @has_cutoff or @buffer.scores[at] >= @threshold)
  }

  claim every method { identical(@rules(), (old self).rules()) }
  claim every method { @first_arrival == old @first_arrival }
  claim every method except [set_minimum] { identical(@minimum, old @minimum) }
  claim every method except [merge] {
    @has_fixed_positions == old @has_fixed_positions
      and identical(@jumped, old @jumped)
      and (@seen_before, @unbroken_from) == (old @seen_before, old @unbroken_from)
  }

  // The cutoff never gets looser.
  claim every method {
    if (old self).cutoff() is some(earlier) { @cutoff() is some(now) and now >= earlier }
  }

// Whether a score is a number, and isn't below the cutoff.
spec fn reaches<Score: Number>(score: Score, cutoff: Score?) -> Bool {
  if cutoff is some(bar) { score >= bar } else { score == score }
}

// The count, the limit and the cursor that it was made with.
internal spec fn Collector.rules(self) -> Rules<Score> {
  Rules { count: @count, limit: limit_of(@limiter), last_shown: @last_shown }
}

// The items that count as offered when it's merged or gives a report.
internal spec fn Collector.not_ruled_out(self) -> [Entry<Score, Item>] {
  winning.above(@offered, @minimum)
}

// The positions that it, or a part that it took in, was offered or told to pass over. They include
// those of NaNs, and of items that a minimum ruled out.
internal spec fn Collector.seen(self) -> Positions {
  Positions { start: @first_arrival, end: @next_arrival, jumped: @jumped }
}

internal spec fn Collector.has_seen(self, position: Int) -> Bool { @seen().has(position) }

// Whether all that it has seen since then is the next `count` positions.
internal spec fn Collector.has_seen_more(self, was: Collector<Score, Item>, count: Int) -> Bool {
  every position: Int {
    @has_seen(position) == (was.has_seen(position) or 0 <= position - was.next_arrival < count)
  }
}

// Makes a collector for the best `count` items, with all the memory that it will ever use.
// - `per_category` is the most winners that may share a category.
// - `first_arrival` is where its items start in the whole stream, if it only gets a part of that.
//   Giving one, even 0, fixes its positions, so that no merge renumbers them.
// - `hash_seed` never changes the winners. Categories that are made to collide under it only cost
//   a sort at each selection, and a random one keeps anyone from choosing those.
pub fn Collector.new(
  count: Size,
  per_category: Size? = none,
  first_arrival: Size? = none,
  hash_seed: u64 = 0,
) -> Collector<Score, Item> {
  claim result.is_valid(), result.offered.size == 0, result.minimum is none
  claim result.first_arrival == (first_arrival else 0), result.next_arrival == result.first_arrival
  claim result.has_fixed_positions == (first_arrival is not none)
  claim identical(result.rules(), Rules<Score>.first_page(count, per_category))

  limiter = per_category.map(limit => Limiter<Score>.new(limit, Map(), 2 * count, hash_seed))
  Collector<Score, Item>.empty(count, first_arrival, none, limiter)
}

// Makes a collector for the page after a cursor, with the category limit that the cursor has. Offer
// it the same stream again from the start, since ties are settled by position. Its positions are
// always fixed.
pub fn Collector.after(
  cursor: Cursor<Score>,
  count: Size,
  first_arrival: Size = 0,
  hash_seed: u64 = 0,
) -> Collector<Score, Item> {
  claim result.is_valid(), result.offered.size == 0, result.minimum is none
  claim result.first_arrival == first_arrival, result.next_arrival == first_arrival
  claim result.has_fixed_positions
  claim identical(result.rules(), cursor.rules(count))

  limiter =
    cursor.per_category.map(limit => Limiter<Score>.new(limit, cursor.shown, 2 * count, hash_seed))
  Collector<Score, Item>.empty(count, first_arrival, cursor.rank(), limiter)
}

fn Collector.empty(
  count: Size,
  fixed_start: Size?,
  last_shown: Rank<Score>?,
  take limiter: Limiter<Score>?,
) -> Collector<Score, Item> {
  require limiter is none or limiter?.capacity() == 2 * count
  require fixed_start is not none or last_shown is none

  first_arrival = fixed_start else 0

  // With no room in the buffer, nothing is admitted.
  capacity = if limiter?.limit == 0 { 0 } else { 2 * count }
  Collector {
    count,
    first_arrival,
    next_arrival: first_arrival,
    has_fixed_positions: fixed_start is not none,
    unbroken_from: first_arrival,
    seen_before: :empty,
    minimum: none,
    threshold: 0,
    has_cutoff: false,
    is_skipping: false,
    busy_until: Int.max_value(),
    round_start: first_arrival,
    last_shown,
    buffer: Buffer<Score, Item>.new(capacity),
    scratch: List.filled(rows.padded(capacity), 0),
    reach: if limiter is none { count + count / 16 } else { count + count / 4 },
    limiter,
    offered: proof_only([]),
    settled: proof_only(first_arrival),
    jumped: proof_only([]),
  }
}

// The score that a new item has to exceed, or none if the collector hasn't found one yet.
pub fn Collector.cutoff(self) -> Score? {
  if @has_cutoff { @threshold } else { none }
}

// Sets a score that every winner has to exceed, whether it has been offered yet or not. It can be
// raised at any time, but only lowered once there are `count` winners. A minimum that's refused
// changes nothing.
pub fn Collector.set_minimum(edit self, minimum: Score) fails MinimumError {
  spec was = old self
  claim never allocates
  claim never panics
  claim terminates
  claim identical(@offered, was.offered), @next_arrival == was.next_arrival
  claim if was.is_valid() { @is_valid() }
  claim if was.is_valid() {
    if was.refusal(minimum) is some(reason) { fails error and error == reason } else { succeeds }
  }

  claim identical(@minimum, if succeeds { some(minimum) } else { was.minimum })
  claim if fails and was.is_valid() { identical(@cutoff(), was.cutoff()) }

  if minimum != minimum { fail :not_a_number }

  // What the earlier minimum ruled out is gone, so there have to be enough winners without it.
  if @minimum is some(earlier) and minimum < earlier {
    @drop_losers()
    proof if was.is_valid() { counts_its_winners(self, was, earlier) }
    if @buffer.size < @count { fail :looser }
  }

  spec before = self
  @minimum = minimum
  if @has_cutoff and minimum < @threshold {
    proof if was.is_valid() { needs_no_cut(self, before, minimum) }
    return
  }

  // A candidate may tie with the cutoff, but not with the minimum.
  split = Split { score: minimum, ties: 0 }
  @buffer.partition(split)
  (@threshold, @has_cutoff, @is_skipping) = (minimum, true, true)
  proof if was.is_valid() { cuts_at_a_floor(self, before, split) }
}

// Why it can't take a minimum, if it can't.
internal spec fn Collector.refusal(self, minimum: Score) -> MinimumError? {
  if minimum != minimum { return :not_a_number }
  earlier = @minimum else return none
  is_short = winning.allowed_ahead(@rules(), @offered, earlier, 0) < @count
  if minimum < earlier and is_short { :looser } else { none }
}

// Offers the stream's next item. A NaN is refused, but still takes up its position in the stream.
pub inline fn Collector.offer(edit self, score: Score, take item: Item, category: Category = 0)
    fails NotANumber {
  claim never allocates
  spec entry = Entry<Score, Item> { score, item: old item, category, arrival: old @next_arrival }
  claim terminates
  claim fails == (score != score)
  claim @next_arrival == old @next_arrival + 1
  claim identical(@offered, if fails { old @offered } else { old @offered + [entry] })
  claim if (old self).is_valid() { @is_valid() and @has_seen_more(old self, 1) }

  arrival = @next_arrival
  @next_arrival += 1
  @note_offers(proof_only(if score == score { [entry] } else { [] }))
  proof if (old self).is_valid() { winners_get_in(self) }

  // A tie loses, since this item came later. A NaN passes this test, and is caught below.
  if (score <= @threshold) & @is_skipping { return @settle(proof_only(arrival + 1)) }
  if score != score {
    @settle(proof_only(arrival + 1))
    fail NotANumber { arrival }
  }

  @consider(score, item, category, arrival)
}

// The rest of `offer`. It has no vector code, but `simd` keeps it from being inlined, which leaves
// the caller's loop simple enough to vectorize. That loop is otherwise ten times slower, which
// test/cutoff.sh would catch.
simd fn Collector.consider(
  edit self,
  score: Score,
  take item: Item,
  category: Category,
  arrival: Arrival,
) {
  require score == score, arrival < Int.max_value()
  spec was = old self
  spec entry = Entry<Score, Item> { score, item: old item, category, arrival }
  spec is_sound = was.is_ready() and is_in(entry, was.offered) and was.has_no_winner_before(arrival)
  claim @settled == arrival + 1
  claim if is_sound { @is_ready() }

  proof if is_sound {
    winners_get_in(self)
    winning.is_only_one(@offered, entry)
  }

  if @buffer.room() == 0 or @was_shown(score, arrival) { return @settle(proof_only(arrival + 1)) }

  var is_admitted = true
  if @has_cutoff { is_admitted = score > @threshold }
  if @limiter is some(limiter) { is_admitted &= limiter.admits(category, score) }
  @buffer.push_if(is_admitted, score, item, category, arrival)
  @settled = proof_only(arrival + 1)
  proof if is_sound {
    admits_the_winners(self, was, if is_admitted { [entry] } else { [] })
  }

  if @buffer.room() == 0 or arrival >= @busy_until { @end_round() }
}

// Makes room if the buffer is full, and chooses how `offer` tests the next items. A branch is the
// quicker way when fewer than about one in three gets in.
fn Collector.end_round(edit self) {
  claim if (old self).is_on_track() { @is_ready() }

  is_full = @buffer.room() == 0
  if is_full { @drop_losers() }

  is_busy = is_full and @next_arrival - @round_start < 3 * @count
  @is_skipping = @has_cutoff and not is_busy
  @busy_until = if is_busy { @next_arrival + 4 * @count } else { Int.max_value() }
  @round_start = @next_arrival
}

// Passes over the stream's next `count` items, which take up their positions but can't win. For
// items that are at or below the cutoff, that's the same as offering them.
pub inline fn Collector.pass_over(edit self, count: Int) {
  require count >= 0
  claim never allocates
  claim terminates
  claim identical(@offered, old @offered), @next_arrival == old @next_arrival + count
  claim identical(@cutoff(), (old self).cutoff())
  claim if (old self).is_valid() { @is_valid() and @has_seen_more(old self, count) }

  @pass_over_losers(count, proof_only([]))
}

// All the work of `pass_over`. Proofs may count any of the items as offered, so long as those are
// at or below the cutoff. `losers` doesn't exist when the program runs, so it changes no winner.
internal inline fn Collector.pass_over_losers(
  edit self,
  count: Int,
  losers: ProofOnly<List<Entry<Score, Item>>>,
) {
  require count >= 0
  spec was = old self
  spec is_sound = was.is_valid() and is_stream(losers) and every entry in losers {
    0 <= entry.arrival - was.next_arrival < count and not exceeds(entry.score, was.cutoff())
  }

  claim identical(@offered, was.offered + losers), @next_arrival == was.next_arrival + count
  claim if is_sound { @is_valid() }

  @next_arrival += count
  @note_offers(losers)
  proof if is_sound { winners_get_in(self) }
  @settle(proof_only(@next_arrival))
}

// Takes in another collector's stream, as though it had been offered after this one's. If its
// positions are fixed, it has to start at or after `next_arrival`, and its items keep them, which
// fixes this one's too. Otherwise they're renumbered to follow on. What its minimum ruled out
// counts as never offered, and this one keeps its own minimum. A merge that fails changes nothing.
pub fn Collector.merge<Score: Number, Item: Owned + Copy>(edit self, later: Collector<Score, Item>)
    fails MergeError {
  claim never allocates
  claim terminates
  claim if fails { identical(self, old self) }
  claim fails == not (old self).can_merge(later)
  claim if succeeds {
    moved_by = max(old @next_arrival - later.first_arrival, 0)
    identical(@offered, old @offered + winning.moved(later.not_ruled_out(), moved_by))
      and @next_arrival == later.next_arrival + moved_by
      and @has_fixed_positions == (old @has_fixed_positions or later.has_fixed_positions)
  }

  // An item keeps the position that its caller gave it.
  claim if succeeds and later.has_fixed_positions {
    identical(@offered, old @offered + later.not_ruled_out())
      and @next_arrival == later.next_arrival
  }

  claim if (old self).is_valid() and later.is_valid() { @is_valid() }

  // It has seen just what the two had, and nothing that lies between them.
  claim if succeeds and (old self).is_valid() and later.is_valid() {
    every position: Int {
      @has_seen(position)
        == ((old self).has_seen(position)
          or later.has_seen(position - (@next_arrival - later.next_arrival)))
    }
  }

  if @merge_error(later) is some(error) { fail error }

  spec is_sound = @is_valid() and later.is_valid()
  shift = max(@next_arrival - later.first_arrival, 0)
  if later.has_fixed_positions {
    (ours, theirs) = (@span(), later.span())
    (@seen_before, @unbroken_from) = (ours.then(theirs), later.next_arrival)
    spec jump = Stretch { start: @next_arrival, end: later.first_arrival }
    @jumped = proof_only(@jumped + [jump] + later.jumped)
    proof if is_sound {
      spans.sums_up_both(ours, (old self).seen(), theirs, later.seen(), @seen_earlier())
    }
  }

  @next_arrival = later.next_arrival + shift
  @has_fixed_positions |= later.has_fixed_positions
  proof if is_sound { has_its_winners(later) }
  @note_offers(proof_only(winning.moved(later.not_ruled_out(), shift)))
  spec coming = winning.moved(later.buffer.entries(), shift)
  proof if is_sound { later_has_its_winners(@rules(), @offered, later, shift) }
  for at, score in later.buffer.scores[..later.buffer.size] {
    invariant identical(@rules(), (old self).rules())
    invariant if is_sound { @is_ready() and @settled <= @next_arrival }
    invariant if is_sound { @only_needs(coming, at) }

    proof if is_sound { takes_the_next(self, coming, at) }
    if @has_cutoff and score <= @threshold { continue }
    arrival = later.buffer.arrivals[at] + shift
    @consider(score, later.buffer.item(at), later.buffer.categories[at], arrival)
  }

  @settle(proof_only(@next_arrival))
}

// Sums up all the positions that it has seen.
fn Collector.span(self) -> Span {
  claim if @is_valid() { result.sums_up(@seen()) }

  latest = spans.between(@unbroken_from, @next_arrival)
  proof if @is_valid() {
    unbroken = Positions { start: @unbroken_from, end: @next_arrival, jumped: [] }
    spans.sums_up_both(@seen_before, @seen_earlier(), latest, unbroken, @seen())
  }

  @seen_before.then(latest)
}

// Whether the two have the same limit and cursor, the later keeps no fewer winners, and its
// positions all come later if they're fixed.
internal spec fn Collector.can_merge(self, later: Collector<Score, Item>) -> Bool {
  later.rules().covers(@rules())
    and (not later.has_fixed_positions or later.first_arrival >= @next_arrival)
}

fn Collector.merge_error(self, later: Collector<Score, Item>) -> MergeError? {
  if later.count < @count { return :fewer_winners }
  if later.limiter?.limit != @limiter?.limit { return :different_limit }
  if later.last_shown != @last_shown { return :different_page }
  if @limiter is some(ours) and later.limiter is some(theirs) and ours.shown != theirs.shown {
    return :different_page
  }

  if later.has_fixed_positions and later.first_arrival < @next_arrival { return :overlapping_pages }
  none
}

// Returns the winners so far, best first. More items can be offered afterward.
pub fn Collector.winners<Score: Number, Item: Owned + Copy>(
  edit self,
) -> List<Winner<Score, Item>> {
  claim terminates
  claim identical(@offered, old @offered), @next_arrival == old @next_arrival
  claim if (old self).is_valid() { @is_valid() }
  claim if (old self).is_valid() {
    winning.are_the_winners_above(@rules(), @offered, @minimum, entries_of(result))
      and winning.are_the_winners(@rules(), @not_ruled_out(), entries_of(result))
  }

  // None is at or below the minimum.
  claim if (old self).is_valid() and @minimum is some(least) {
    every winner in result { winner.score > least }
  }

  // There are never too many, in all or from one category.
  claim if (old self).is_valid() { winning.is_within_limits(@rules(), entries_of(result)) }

  @drop_losers()
  order = ordering.best_first(@buffer.scores[..@buffer.size])
  winners = order.map(position => @winner_at(Int(position)))

  proof if (old self).is_valid() {
    lists_the_winners(self, old self, order, entries_of(winners))
    winning.winners_keep_to_limits(@rules(), @not_ruled_out(), entries_of(winners))
    winning.are_the_usual_winners(@rules(), @offered, @minimum, entries_of(winners))
  }

  winners
}

inline fn Collector.winner_at<Score: Number, Item: Owned + Copy>(
  self,
  at: Size,
) -> Winner<Score, Item> {
  require at < @buffer.size
  claim identical(result.entry(), @buffer.entries()[at])

  Winner<Score, Item> {
    score: @buffer.scores[at],
    item: @buffer.item(at),
    category: @buffer.categories[at],
    arrival: @buffer.arrivals[at],
  }
}

// Returns the winners so far, with a cursor for `Collector.after` to continue from.
pub fn Collector.page<Score: Number, Item: Owned + Copy>(edit self) -> Page<Score, Item> {
  spec is_sound = (old self).is_valid()
  claim if is_sound {
    @is_valid()
      and winning.are_the_winners_above(@rules(), @offered, @minimum, entries_of(result.winners))
      and winning.are_the_winners(@rules(), @not_ruled_out(), entries_of(result.winners))
  }

  claim identical(@offered, old @offered), @next_arrival == old @next_arrival
  claim terminates
  claim (result.next is not none) == (result.winners.size == @count and @count > 0)

  // The later pages have just what this one leaves, so no winner is shown twice and none is missed.
  claim if is_sound and result.next is some(cursor) {
    every count: Size {
      winning.has_the_rest(cursor.rules(count), @rules(), @offered)
    }
  }

  claim if result.next is some(cursor) {
    winning.follows(cursor.rules(0), @rules(), entries_of(result.winners))
  }

  claim if is_sound and result.winners.size < @count {
    winning.leaves_none(@rules(), @not_ruled_out())
  }

  winners = @winners()
  next = if winners.size == @count { @cursor_after(winners) } else { none }
  proof if is_sound {
    if next is some(cursor) {
      winning.full_page_is_usual(@rules(), @offered, @minimum, entries_of(winners))
      prove every count: Size {
        winning.has_the_rest(cursor.rules(count), @rules(), @offered)
      } by {
        winning.next_page_has_the_rest(cursor.rules(count), @rules(), @offered, entries_of(winners))
      }
    }

    winning.above_has_the_exceeding(@offered, @minimum)
    winning.short_page_is_last(@rules(), @not_ruled_out(), entries_of(winners))
  }

  Page { winners, next }
}

fn Collector.cursor_after(self, winners: [Winner<Score, Item>]) -> Cursor<Score>? {
  claim (result is none) == winners.is_empty()
  claim if result is some(cursor) {
    winning.follows(cursor.rules(0), @rules(), entries_of(winners))
  }

  last = try winners.last()
  var shown = Map<Category, Size>()
  if @limiter is some(limiter) {
    shown = limiter.shown
    for done, winner in winners {
      invariant every category: Category {
        (shown.get(category) else 0)
          == (limiter.shown.get(category) else 0)
            + winning.number_in(category, entries_of(winners)[..done])
      }

      shown.get_or_insert(winner.category, 0) += 1
    }
  }

  Cursor { score: last.score, arrival: last.arrival, per_category: @limiter?.limit, shown }
}

// Whether an item ranks with those of earlier pages.
inline fn Collector.was_shown(self, score: Score, arrival: Arrival) -> Bool {
  @last_shown is some(last) and not last.beats(Rank { score, arrival })
}

// Leaves only the winners so far in the buffer, and raises the cutoff if there are enough of them.
//
// An item that loses now can never win later: it's either behind `count` winners or behind a full
// category's, and a winner only ever gives way to a better one. The limit is applied first, since
// a candidate that's over it mustn't count toward the cutoff.
simd fn Collector.drop_losers(edit self) {
  spec was = old self
  spec candidates = was.buffer.entries()
  spec is_sound = was.is_on_track()
  claim never panics
  claim if is_sound { @is_ready() }

  // It keeps just the candidates that win among them all.
  claim if is_sound { has_just_winners(was.rules(), candidates, @buffer.entries()) }
  claim if is_sound and @buffer.size < @count { identical(@cutoff(), was.cutoff()) }

  size = @buffer.size
  if size == 0 { return }
  lowest = if @has_cutoff {
    @threshold
  } else {
    @buffer.scores[..size].min() else panic("not empty")
  }

  allowed = size
    - strike_excess(edit @buffer, edit @limiter, lowest, edit @scratch, proof_only(was.rules()))
  spec struck = @buffer
  spec scores = @buffer.scores[..size]
  if allowed < @count {
    everyone = Split { score: lowest, ties: allowed }
    @buffer.partition(everyone)
    proof if is_sound {
      all_allowed_win(was.rules(), candidates, struck, everyone)
      keeps_the_winners(was.rules(), candidates, struck, lowest, everyone, @buffer)
      stays_on_track(self, was)
    }

    return
  }

  split = splitting.split(@buffer.scores, size, @count, edit @scratch)
  proof splitting.picks_a_score(split, scores, @count)
  @buffer.partition(split)
  (@threshold, @has_cutoff, @is_skipping) = (split.score, true, true)
  proof if is_sound {
    best_allowed_win(was.rules(), candidates, struck, lowest, split)
    keeps_the_winners(was.rules(), candidates, struck, lowest, split, @buffer)
    reaches_the_cutoff(was.rules(), candidates, struck, lowest, split, @settled)
    winning.enough_win(was.rules(), candidates, @buffer.entries(), split.score, @settled)
    stays_on_track(self, was)
  }
}

// Strikes out the candidates that are over their category's limit, and returns how many there are.
inline fn strike_excess<Score: Number, Item: Owned>(
  edit candidates: Buffer<Score, Item>,
  edit limits: Limiter<Score>?,
  lowest: Score,
  edit scratch: [Score],
  rules: ProofOnly<Rules<Score>>,
) -> Size {
  require (limits?.capacity() else candidates.size) >= candidates.size,
    rows.padded(candidates.size) <= scratch.size
  spec was = old candidates
  claim never panics
  spec entries = was.entries()
  spec is_sound = was.has_none_struck()
    and are_candidates(rules, entries)
    and identical(rules.limit, limit_of(old limits))
  claim identical(limit_of(limits), limit_of(old limits)),
    limits?.capacity() == (old limits)?.capacity()
  claim every at in 0..was.size {
    identical(candidates.scores[at], was.scores[at]) or identical(candidates.scores[at], lowest)
  }

  claim if counting.has_no_nan(was.scores[..was.size]) {
    every at in was.size..was.capacity() { candidates.is_struck(at) == was.is_struck(at) }
  }

  claim if is_sound { is_struck_to_limit(rules, entries, candidates, lowest) }
  claim if is_sound {
    marked(candidates.live(), was.size).size == was.size - result
  }

  claim if is_sound { has_only_fair_cutoffs(limits, old limits, was) }

  size = candidates.size
  edit limiter = limits else return 0

  spec before = limiter
  excess =
    limiter.find_excess(candidates.scores[..size], candidates.categories[..size], edit scratch)
  candidates.strike(limiter.excess(excess), lowest)
  proof if is_sound {
    over_is_not_allowed(rules, before, was)
    counts_the_live(candidates.live(), limiter.excess(excess))
  }

  excess
}
