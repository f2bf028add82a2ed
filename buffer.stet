// The candidates, in the order that they arrived in, so that a tie is settled by position alone.
// Each field has a column of its own, which lets a selection move a row of candidates at a time.

part proofs/buffer

import masks
import ./marks { is_marked, is_packed, marked }
import ./rank { Arrival, Category, Entry }
import ./rows { block_size, row_size }
import ./splitting { Split }

pub type Buffer<Score: Number, Item: Owned> {
  pub readonly size: Size,
  pub readonly scores: List<Score>,
  pub readonly arrivals: List<Int>,
  pub readonly categories: List<Category>,
  // Unlike the other columns, this isn't padded.
  items: List<Item?>,
  // A bit for each candidate that has been struck out since the latest partition.
  struck: List<u64>,
}
  where size <= items.size <= scores.size,
    arrivals.size == scores.size,
    categories.size == scores.size,
    scores.size % (4 * row_size) == 0,
    items.size <= struck.size * block_size

// The candidates, each with its own fields from the four columns.
pub spec fn Buffer.entries(self) -> [Entry<Score, Item>] {
  opaque

  claim result.size == @size
  claim every at in 0..@size { identical(result[at], @entry(at)) }

  range_list(0, @size).map(at => @entry(at))
}

pub spec fn Buffer.entry(self, at: Int) -> Entry<Score, Item> {
  require 0 <= at < @capacity()

  Entry { score: @scores[at], item: @items[at], category: @categories[at], arrival: @arrivals[at] }
}

pub spec fn Buffer.capacity(self) -> Int { @items.size }

pub spec fn Buffer.is_struck(self, at: Int) -> Bool {
  0 <= at < @struck.size * block_size and has_bit(@struck[at / block_size], at % block_size)
}

pub spec fn Buffer.has_none_struck(self) -> Bool {
  every at in 0..@capacity() { not @is_struck(at) }
}

// Marks the candidates that aren't struck out.
pub spec fn Buffer.live(self) -> [Bool] {
  opaque

  claim result.size == @size
  claim every at in 0..@size { result[at] == not @is_struck(at) }

  range_list(0, @size).map(at => not @is_struck(at))
}

pub fn Buffer.new(capacity: Size) -> Buffer<Score, Item> {
  padded = rows.padded(capacity)
  Buffer {
    size: 0,
    scores: List.filled(padded, 0),
    arrivals: List.filled(padded, 0),
    categories: List.filled(padded, 0),
    items: List.filled_by(capacity, _ => none),
    struck: List.filled(capacity.ceil_div(block_size), 0),
  }
}

pub inline fn Buffer.room(self) -> Int { @items.size - @size }

pub fn Buffer.item(self, at: Size) -> read Item {
  require at < @size

  @items[at] else panic("each candidate has its item")
}

// Appends a candidate if `is_kept`. Otherwise it's written all the same, where the next one will
// overwrite it, so that the test needn't be predictable.
pub inline fn Buffer.push_if(
  edit self,
  is_kept: Bool,
  score: Score,
  take item: Item,
  category: Category,
  arrival: Arrival,
) {
  spec entry = Entry<Score, Item> { score, item: old item, category, arrival }
  claim identical(@entries(), (old self).entries() + if is_kept { [entry] } else { [] })

  at = @size
  @items[at] = item
  @scores[at] = score
  @arrivals[at] = arrival
  @categories[at] = category
  @size = at + Int(is_kept)
}

// Writes a candidate, apart from its item, in the room that's `offset` past the last one.
pub inline fn Buffer.stage(
  edit self,
  offset: Size,
  score: Score,
  category: Category,
  arrival: Int,
) {
  require offset < @room()

  at = @size + offset
  @scores[at] = score
  @arrivals[at] = arrival
  @categories[at] = category
}

// Adds the first `count` candidates that were staged. `item_for` is given each one's arrival.
pub inline fn Buffer.add_staged(edit self, count: Size, item_for: fn(Int) -> Item) {
  require count <= @room()
  claim every at in 0..old @size { identical(@items[at], (old @items)[at]) }
  claim every at in old @size..@size { identical(@items[at], some(item_for(@arrivals[at]))) }

  for at in @size..@size + count { @items[at] = item_for(@arrivals[at]) }
  @size += count
}

// Adds `count` places at the end, which the caller has to fill with `move` and `put`.
pub inline fn Buffer.grow(edit self, count: Size) {
  require count <= @room()

  @size += count
}

// Moves a candidate, and leaves its old place to be filled.
pub inline fn Buffer.move(edit self, from: Size, to: Size) {
  require from < to < @size
  claim identical(@entry(to), (old self).entry(from))
  claim every at in 0..@capacity() {
    at == from or at == to or identical(@entry(at), (old self).entry(at))
  }

  @items[to] = @items[from].take()
  @scores[to] = @scores[from]
  @arrivals[to] = @arrivals[from]
  @categories[to] = @categories[from]
}

pub inline fn Buffer.put(
  edit self,
  at: Size,
  score: Score,
  take item: Item,
  category: Category,
  arrival: Arrival,
) {
  require at < @size
  claim identical(@entry(at), Entry<Score, Item> { score, item: old item, category, arrival })
  claim every other in 0..@capacity() {
    other == at or identical(@entry(other), (old self).entry(other))
  }

  @items[at] = item
  @scores[at] = score
  @arrivals[at] = arrival
  @categories[at] = category
}

// Marks candidates for the next partition to drop. Until then they have the score `lowest`, which
// mustn't be above any winner's, so that they don't count toward the cutoff.
pub inline fn Buffer.strike(edit self, positions: [Int], lowest: Score) {
  claim identical(self, Buffer { ..old self, scores: @scores, struck: @struck })
  claim every at in 0..@capacity() {
    @is_struck(at) == ((old self).is_struck(at) or positions.has(at))
      and identical(@scores[at], if positions.has(at) { lowest } else { (old @scores)[at] })
  }

  for at in positions {
    @scores[at] = lowest
    @struck[at / block_size] |= u64(1) << (at % block_size)
  }
}

// Keeps the candidates on the better side of a split, in order, apart from any that are struck out.
// This is Lomuto's partition done by blocks (Aumüller and Hass, 2019): a block's comparisons only
// set bits in a mask, and then the mask says what to move.
pub simd fn Buffer.partition(edit self, split: Split<Score>) {
  spec was = old self
  spec all = was.scores[..was.size]
  spec best = split.best(all, was.live())
  claim never panics
  claim @size == marked(best, was.size).size, @capacity() == was.capacity()
  claim every nth in 0..@size {
    identical(@entry(nth), was.entry(marked(best, was.size)[nth]))
  }

  claim every at in 0..@capacity() {
    if @is_struck(at) { at >= was.size and was.is_struck(at) }
  }

  var rest = copy split, kept = 0
  block_count = @size.ceil_div(block_size)
  for block in 0..block_count {
    invariant kept == marked(best, block * block_size).size
    invariant @has_packed(was, best, block * block_size)
    invariant is_packed(@items, was.items, best, block * block_size)
    invariant block * block_size >= @size or split.leaves(rest, all, was.live(), block * block_size)
    invariant @struck.size == was.struck.size and every at in 0..@struck.size {
      @struck[at] == if at < block { 0 } else { was.struck[at] }
    }

    start = block * block_size
    live = live_bits(replace(edit @struck[block], 0), @size - start)
    prove every bit in 0..block_size { has_bit(live, bit) == is_marked(was.live(), start + bit) }
    moves = @pack_block(edit rest, start, live, kept, proof_only(was), proof_only(split))
    kept = move_items(edit @items, start, moves, kept, proof_only(was.items), proof_only(best))
  }

  proof marks.none_between(best, was.size, block_count * block_size)
  @size = kept
}

// Returns the mask of those of a block's first `size` candidates that aren't struck out.
inline fn live_bits(struck: u64, size: Int) -> u64 {
  require size > 0
  claim every bit in 0..64 {
    has_bit(result, bit) == (bit < size and not has_bit(struck, bit))
  }

  (u64.max_value() >> max(block_size - size, 0)) & ~struck
}

// Moves the numbers of a block's best candidates to `kept`, and returns the mask of those. `was`
// and `split` are what the partition began with.
inline fn Buffer.pack_block(
  edit self,
  edit rest: Split<Score>,
  start: Size,
  live: u64,
  kept: Int,
  was: ProofOnly<Buffer<Score, Item>>,
  split: ProofOnly<Split<Score>>,
) -> u64 {
  spec all = was.scores[..was.size]
  spec best = split.best(all, was.live())
  spec is_sound = old @size == was.size
    and kept == marked(best, start).size
    and (old self).has_packed(was, best, start)
    and split.leaves(old rest, all, was.live(), start)
    and every bit in 0..block_size { has_bit(live, bit) == is_marked(was.live(), start + bit) }
  claim if is_sound { @has_packed(was, best, start + block_size) }
  claim if is_sound and start + block_size < @size {
    split.leaves(rest, all, was.live(), start + block_size)
  }

  claim if is_sound {
    every bit in 0..block_size { has_bit(result, bit) == is_marked(best, start + bit) }
  }

  var to = kept, moves: u64 = 0
  for row in 0..block_size / row_size {
    spec done = row * row_size

    invariant if is_sound { to == marked(best, start + done).size }
    invariant if is_sound { @has_packed(was, best, start + done) }
    invariant if is_sound { split.leaves(rest, all, was.live(), start + done) }
    invariant if is_sound {
      every bit in 0..block_size {
        has_bit(moves, bit) == (bit < done and is_marked(best, start + bit))
      }
    }

    offset = row * row_size
    at = start + offset
    if at >= @size {
      proof if is_sound { packs_no_more(self, was, best, at, start + block_size) }
      break
    }

    spec (before, rest_before) = (self, rest)
    scores = rows.load(@scores, at)
    live_lanes = u8.wrap(live >> offset)
    keep = rest.take_best(scores, live_lanes)
    rows.pack(scores, keep, edit @scores, to)
    rows.pack(rows.load(@arrivals, at), keep, edit @arrivals, to)
    rows.pack(rows.load(@categories, at), keep, edit @categories, to)
    proof if is_sound {
      row_of_block(live, row)
      splitting.takes_next_row(
        split,
        all,
        was.live(),
        at,
        rest_before,
        scores,
        live_lanes,
        keep,
        rest,
      )
      rows.packs_next_row(@scores, before.scores, was.scores, best, at, keep)
      rows.packs_next_row(@arrivals, before.arrivals, was.arrivals, best, at, keep)
      rows.packs_next_row(@categories, before.categories, was.categories, best, at, keep)
      adds_row(moves, keep, row, best, start)
    }

    to += keep.count_ones()
    moves |= u64(keep) << offset
  }

  moves
}

// Moves the items that a block's mask has bits for to `kept`, and returns where they end.
inline fn move_items<Item: Owned>(
  edit items: [Item?],
  start: Size,
  mask: u64,
  kept: Int,
  was: ProofOnly<List<Item?>>,
  best: ProofOnly<List<Bool>>,
) -> Int {
  spec is_sound = kept == marked(best, start).size
    and is_packed(old items, was, best, start)
    and every bit in 0..block_size { has_bit(mask, bit) == is_marked(best, start + bit) }
  claim if is_sound {
    result == marked(best, start + block_size).size
      and is_packed(items, was, best, start + block_size)
  }

  var moves = mask, to = kept
  spec var done = 0
  while moves != 0 {
    invariant 0 <= done <= block_size
    invariant every bit in 0..block_size {
      has_bit(moves, bit) == (bit >= done and has_bit(mask, bit))
    }

    invariant if is_sound {
      to == marked(best, start + done).size and is_packed(items, was, best, start + done)
    }

    from = start + masks.first_set_bit(moves)
    proof if is_sound {
      prove every at in start + done..from {
        not has_bit(moves, at - start) and not is_marked(best, at)
      }

      marks.packs_none(items, was, best, start + done, from)
      prove marked(best, from + 1) == marked(best, from) + [from]
    }

    items[to] = items[from].take()
    moves = masks.clear_first_set_bit(moves)
    to += 1
    spec done = from + 1 - start
  }

  proof if is_sound {
    prove every at in start + done..start + block_size {
      not has_bit(moves, at - start) and not is_marked(best, at)
    }

    marks.packs_none(items, was, best, start + done, start + block_size)
  }

  to
}
