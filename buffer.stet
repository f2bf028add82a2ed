// The candidates, in the order that they arrived in, so that a tie is settled by position alone.
// Each field has a column of its own, which lets a selection move a row of candidates at a time.

import masks
import ./rank { Arrival, Category }
import ./rows { block_size, row_size }
import ./splitting { Split }

pub type Buffer<Score: Number, Item: Owned> {
  pub readonly size: Size,
  pub readonly scores: List<Score>,
  pub readonly arrivals: List<Int>,
  pub readonly categories: List<Category>,
  // Unlike the other columns, this isn't padded.
  items: List<Item?>,
  // A bit for each candidate that has been struck out since the latest partition.
  struck: List<u64>,
}
  where size <= items.size <= scores.size,
    arrivals.size == scores.size,
    categories.size == scores.size

pub fn Buffer.new(capacity: Size) -> Buffer<Score, Item> {
  padded = rows.padded(capacity)
  Buffer {
    size: 0,
    scores: List.filled(padded, 0),
    arrivals: List.filled(padded, 0),
    categories: List.filled(padded, 0),
    items: List.filled_by(capacity, _ => none),
    struck: List.filled(capacity.ceil_div(block_size), 0),
  }
}

pub inline fn Buffer.room(self) -> Int { @items.size - @size }

pub fn Buffer.item(self, at: Size) -> read Item {
  @items[at] else panic("each candidate has its item")
}

// Appends a candidate if `is_kept`. Otherwise it's written all the same, where the next one will
// overwrite it, so that the test needn't be predictable.
pub inline fn Buffer.push_if(
  edit self,
  is_kept: Bool,
  score: Score,
  take item: Item,
  category: Category,
  arrival: Arrival,
) {
  at = @size
  @items[at] = item
  @scores[at] = score
  @arrivals[at] = arrival
  @categories[at] = category
  @size = at + Int(is_kept)
}

// Writes a candidate, apart from its item, in the room that's `offset` past the last one.
pub inline fn Buffer.stage(
  edit self,
  offset: Size,
  score: Score,
  category: Category,
  arrival: Int,
) {
  require offset < @room()

  at = @size + offset
  @scores[at] = score
  @arrivals[at] = arrival
  @categories[at] = category
}

// Adds the first `count` candidates that were staged. `item_for` is given each one's arrival.
pub inline fn Buffer.add_staged(edit self, count: Size, item_for: fn(Int) -> Item) {
  require count <= @room()

  for at in @size..@size + count { @items[at] = item_for(@arrivals[at]) }
  @size += count
}

// Marks candidates for the next partition to drop. Until then they have the score `lowest`, which
// mustn't be above any winner's, so that they don't count toward the cutoff.
pub fn Buffer.strike(edit self, positions: [Int], lowest: Score) {
  for at in positions {
    @scores[at] = lowest
    @struck[at / block_size] |= u64(1) << (at % block_size)
  }
}

// Keeps the candidates on the better side of a split, in order, apart from any that are struck out.
// This is Lomuto's partition done by blocks (Aumüller and Hass, 2019): a block's comparisons only
// set bits in a mask, and then the mask says what to move.
pub simd fn Buffer.partition(edit self, split: Split<Score>) {
  tested claim every at in 0..@size { @scores[at] >= split.score }

  var rest = copy split, kept = 0
  for block in 0..@size.ceil_div(block_size) {
    start = block * block_size
    in_use = u64.max_value() >> max(start + block_size - @size, 0)
    live = in_use & ~replace(edit @struck[block], 0)

    var to = kept, moves: u64 = 0
    for offset in 0..block_size by row_size {
      if start + offset >= @size { break }
      scores = rows.load(@scores, start + offset)
      keep = rest.take_best(scores, u8.wrap(live >> offset))
      rows.pack(scores, keep, edit @scores, to)
      rows.pack(rows.load(@arrivals, start + offset), keep, edit @arrivals, to)
      rows.pack(rows.load(@categories, start + offset), keep, edit @categories, to)
      to += keep.count_ones()
      moves |= u64(keep) << offset
    }

    while moves != 0 {
      @items[kept] = @items[start + masks.first_set_bit(moves)].take()
      moves = masks.clear_first_set_bit(moves)
      kept += 1
    }
  }

  @size = kept
}
