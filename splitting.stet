// Finds the score that splits the best few of a list from the rest, without reordering the list.
//
// It's a quickselect with no branch that depends on one comparison. Counting the scores above a
// pivot is much cheaper than moving them, so each round counts its way to the two neighbors in a
// sample that the answer lies between, and only then partitions, a row at a time.

part proofs/splitting

import masks
import ./heapsort
import ./marks { is_marked, marked }
import ./counting { has_no_nan, number_above, number_at_least }
import ./rows { row_size }

const sample_size = 16

// Up to this many scores are ranked by comparing each with all the others.
const few = 32

// The best scores are all those above `score`, and the first `ties` of those that equal it.
pub data Split<Score: Number> { score: Score, ties: Int }

// Whether this picks out exactly `count` of the scores, and its own score is the worst of those.
pub spec fn Split.picks(self, scores: [Score], count: Int) -> Bool {
  number_above(scores, @score) + @ties == count
    and @ties >= 1
    and count <= number_at_least(scores, @score)
}

// Marks the live scores that equal this one.
pub spec fn Split.tying(self, scores: [Score], live: [Bool]) -> [Bool] {
  opaque

  claim result.size == scores.size
  claim every at in 0..scores.size { result[at] == (is_marked(live, at) and scores[at] == @score) }

  range_list(0, scores.size).map(at => is_marked(live, at) and scores[at] == @score)
}

// Marks the live scores that are above this one, and the earliest `ties` of those that equal it.
pub spec fn Split.best(self, scores: [Score], live: [Bool]) -> [Bool] {
  opaque

  claim result.size == scores.size
  claim every at in 0..scores.size { result[at] == @is_best(scores, live, at) }

  range_list(0, scores.size).map(at => @is_best(scores, live, at))
}

pub spec fn Split.is_best(self, scores: [Score], live: [Bool], at: Int) -> Bool {
  0 <= at < scores.size
    and is_marked(live, at)
    and (scores[at] > @score
      or (scores[at] == @score and marked(@tying(scores, live), at).size < @ties))
}

// Returns the mask of a row's best scores, among the lanes in `live`. Give it the rows in order.
pub inline fn Split.take_best(edit self, row: [Score; row_size], live: u8) -> u8 {
  claim (old self).takes(row, live, result, self)

  higher = rows.mask(lane => row[lane] > @score) & live
  tied = @tied_lanes(row, live)
  higher | rows.take_lowest(tied, edit @ties)
}

inline fn Split.tied_lanes(self, row: [Score; row_size], live: u8) -> u8 {
  claim every lane in 0..row_size {
    has_bit(result, lane) == (has_bit(live, lane) and row[lane] == @score)
  }

  rows.mask(lane => row[lane] == @score) & live
}

// Splits off the best `count` of the first `size` scores. Both lists are padded.
pub inline fn split<Score: Number>(
  scores: [Score],
  size: Size,
  count: Size,
  edit scratch: [Score],
) -> Split<Score> {
  require 1 <= count <= size, rows.padded(size) <= min(scores.size, scratch.size)

  // A collector refuses NaN before it gets here.
  claim if has_no_nan(scores[..size]) { result.picks(scores[..size], count) }

  if size <= few { return split_few(scores, size, count) }
  split_many(scores, size, count, edit scratch, u64(size).bit_width())
}

// Does the same for scores that may be overwritten.
pub fn split_in_place<Score: Number>(
  edit scores: [Score],
  size: Size,
  count: Size,
) -> Split<Score> {
  require 1 <= count <= size, rows.padded(size) <= scores.size
  claim never panics
  claim if has_no_nan((old scores)[..size]) { result.picks((old scores)[..size], count) }

  everything = Bracket<Score> { above_low: size }
  narrow(edit scores, size, count, everything, u64(size).bit_width(), proof_only(scores[..size]))
}

simd fn split_many<Score: Number>(
  scores: [Score],
  size: Size,
  count: Size,
  edit scratch: [Score],
  max_rounds: Int,
) -> Split<Score> {
  require 1 <= count <= size, size > few, rows.padded(size) <= min(scores.size, scratch.size)
  claim never panics
  claim if has_no_nan(scores[..size]) { result.picks(scores[..size], count) }

  bracket = find_bracket(scores, size, count)
  var left = 0
  for at in 0..size by row_size {
    invariant 0 <= left <= at and left <= scratch.size
    invariant identical(scratch[..left], bracket.inside(scores[..at]))

    prove at < size and at + row_size <= rows.padded(size)
    row = rows.load(scores, at)
    proof inside_next_row(bracket, scores, size, at, row)
    bracket.pack_inside(row, size - at, edit scratch, edit left)
  }

  prove left <= scratch.size and identical(scratch[..left], bracket.inside(scores[..size]))
  prove bracket.inside(scores[..size]).size <= bracket.above_low
  narrow(edit scratch, left, count, bracket, max_rounds, proof_only(scores[..size]))
}

// Goes on from a bracket of `all`, given the `size` scores that are inside it. After `max_rounds`
// it sorts what's left. The samples are evenly spread from then on, so no input can make it
// quadratic.
simd fn narrow<Score: Number>(
  edit scores: [Score],
  size: Size,
  count: Size,
  first_bracket: Bracket<Score>,
  max_rounds: Int,
  all: ProofOnly<List<Score>>,
) -> Split<Score> {
  require max(rows.padded(size), few) <= scores.size, size <= first_bracket.above_low
  spec is_sound = has_no_nan(all)
    and first_bracket.surrounds(all, count)
    and identical((old scores)[..size], first_bracket.inside(all))
  claim if is_sound { result.picks(all, count) }
  claim never panics
  claim terminates

  var bracket = copy first_bracket, left: Int = size, wanted = count, round = 0
  spec var source = all[..]
  loop {
    invariant 0 <= left <= bracket.above_low and 0 <= round <= size - left
    invariant if is_sound { has_no_nan(source) and bracket.surrounds(source, wanted) }
    invariant if is_sound { identical(scores[..left], bracket.inside(source)) }
    invariant if is_sound { stands_for(source, wanted, all, count) }
    decreases left

    proof if is_sound { inside_stands_for(bracket, source, wanted, all, count) }

    // These are at or above the high pivot.
    ahead = bracket.above_low - left
    if ahead >= wanted {
      return Split { score: bracket.high, ties: wanted - bracket.above_high }
    }

    wanted -= ahead
    if left <= few { return split_few(scores, left, wanted) }
    if round == max_rounds {
      spec unsorted = scores[..left]
      heapsort.sort_first(edit scores, left)
      proof if is_sound {
        any_order_stands_for(scores[..left], unsorted, wanted, all, count)
      }
    }

    spec source = scores[..left]
    prove if is_sound {
      has_no_nan(source) and stands_for(source, wanted, all, count)
    }

    bracket = find_bracket(scores, left, wanted)
    prove bracket.inside(source).size < left
    prove bracket.inside(source).size <= bracket.above_low
    left = bracket.keep_inside(edit scores, left)
    round += 1
  }
}

// Two pivots, with fewer scores above the high one than are wanted, and enough above the low one.
// A pivot is missing if the answer is beyond that end of the sample.
type Bracket<Score: Number> {
  high: Score = 0,
  low: Score = 0,
  // A mask of every lane if that pivot is missing, and otherwise of none.
  no_high: AllOrNone = 0xff,
  no_low: AllOrNone = 0xff,
  above_high: Size = 0,
  above_low: Size,
}

type AllOrNone = u8 where it == 0 or it == 0xff

spec fn Bracket.has(self, score: Score) -> Bool {
  (@no_high != 0 or score < @high) and (@no_low != 0 or score > @low)
}

spec fn Bracket.inside(self, scores: [Score]) -> [Score] { scores.filter(score => @has(score)) }

// Whether its counts are right, and it surrounds the worst of the best `count` of these scores.
spec fn Bracket.surrounds(self, scores: [Score], count: Int) -> Bool {
  (@no_high != 0
      or (@high == @high and @above_high == number_above(scores, @high) and @above_high < count))
    and (@no_low != 0 or @low == @low)
    and @above_low == (if @no_low == 0 { number_above(scores, @low) } else { scores.size })
    and 1 <= count <= @above_low
}

// Moves those of the first `size` scores that are between the pivots to the front, in order, and
// returns how many there are.
inline fn Bracket.keep_inside(self, edit scores: [Score], size: Size) -> Int {
  require size <= scores.size
  claim 0 <= result <= size
  claim identical(scores[..result], @inside((old scores)[..size]))

  var left = 0
  for at in 0..size by row_size {
    invariant 0 <= left <= at and identical(scores[..left], @inside((old scores)[..at]))
    invariant every later in at..scores.size { identical(scores[later], (old scores)[later]) }

    row = rows.load(scores, at)
    proof inside_next_row(self, old scores, size, at, row)
    @pack_inside(row, size - at, edit scores, edit left)
  }

  left
}

// Appends to `out[..size]` those of a row's first `lane_count` scores that are between the pivots.
inline fn Bracket.pack_inside(
  self,
  row: [Score; row_size],
  lane_count: Int,
  edit out: [Score],
  edit size: Int,
) {
  require lane_count > 0, size >= 0
  claim old size <= size <= min(old size + min(lane_count, row_size), out.size)
  claim identical(out[..size], (old out)[..old size] + @inside(row[..min(lane_count, row_size)]))
  claim every at in old size + row_size..out.size { identical(out[at], (old out)[at]) }

  below = rows.mask(lane => row[lane] < @high) | @no_high
  above = rows.mask(lane => row[lane] > @low) | @no_low
  keep = below & above & rows.first_lanes(lane_count)
  proof packs_the_inside(self, row, min(lane_count, row_size), keep)
  rows.pack(row, keep, edit out, size)
  size += keep.count_ones()
}

inline fn find_bracket<Score: Number>(scores: [Score], size: Size, count: Size) -> Bracket<Score> {
  require few < size, rows.padded(size) <= scores.size
  claim result.above_low
    == if result.no_low == 0 { number_above(scores[..size], result.low) } else { size }
  claim if has_no_nan(scores[..size]) and 1 <= count <= size {
    result.surrounds(scores[..size], count)
  }

  // A pivot is never inside, so each round leaves fewer scores.
  claim any at in 0..size { not result.has(scores[at]) }

  var sample: [Score; sample_size] = [0; sample_size]
  step = size / sample_size
  for at in 0..sample_size {
    invariant every taken in 0..at {
      any from in 0..size { identical(sample[taken], scores[from]) }
    }

    sample[at] = scores[at * step + step / 2]
  }

  ranking = rank_all<Score, sample_size>(sample, sample_size)

  // The samples whose ranks are in `first..end` haven't been ruled out.
  var bracket = Bracket<Score> { above_low: size }, first = 0, end = sample_size
  var guess = count / (step + 1)
  while first < end {
    // Each pivot replaces the side that it's on, so the answer stays between the two.
    invariant if has_no_nan(scores[..size]) and 1 <= count <= size {
      bracket.surrounds(scores[..size], count)
    }

    rank = guess.clamp(first, end - 1)
    pivot = sample[ranking.find(rank).at]
    above = count_above(scores, size, pivot)
    if above < count {
      (bracket.high, bracket.no_high, bracket.above_high, first) = (pivot, 0, above, rank + 1)
    } else {
      (bracket.low, bracket.no_low, bracket.above_low, end) = (pivot, 0, above, rank)
    }

    guess = rank + (count - above) / (step + 1)
  }

  bracket
}

// Counts the first `size` scores that are above the pivot. The list is padded.
pub inline fn count_above<Score: Number>(scores: [Score], size: Size, pivot: Score) -> Int {
  require size.round_up(16) <= scores.size
  claim 0 <= result <= size
  claim result == number_above(scores[..size], pivot)

  var counts = [0; 16], at: Size = 0
  while at + 16 <= size {
    invariant every lane in 0..16 { 0 <= counts[lane] <= at }
    invariant counts.sum() == number_above(scores[..at], pivot)

    part = scores[at..at + 16]
    for lane in 0..16 { counts[lane] += Int(part[lane] > pivot) }

    at += 16
  }

  var total = 0
  for lane in 0..16 {
    invariant 0 <= total <= lane * at

    total += counts[lane]
  }

  if at == size { return total }
  last = scores[at..at + 16]
  higher = masks.bitmask_x16(lane => last[lane] > pivot) & u16((1 << (size - at)) - 1)

  proof mask_counts(higher, scores[at..size], pivot)
  total + higher.count_ones()
}

inline fn split_few<Score: Number>(scores: [Score], size: Size, count: Size) -> Split<Score> {
  require size <= few <= scores.size
  claim if has_no_nan(scores[..size]) and 1 <= count <= size { result.picks(scores[..size], count) }

  last = if size <= 8 {
    rank_all<Score, 8>(scores, size).find(count - 1)
  } else if size <= 16 {
    rank_all<Score, 16>(scores, size).find(count - 1)
  } else {
    rank_all<Score, few>(scores, size).find(count - 1)
  }

  proof counting.next_below(scores[..size], scores[last.at])
  Split { score: scores[last.at], ties: count - last.beaten_by }
}

// For each of up to `n` scores, how many of the others are higher.
type Ranking<n> { beaten_by: [UpToFew; n], size: Size }

type UpToFew = Int where 0 <= it <= few

type Ranked { at: Int, beaten_by: Int }

inline fn rank_all<Score: Number, n>(scores: [Score], size: Size) -> Ranking<n> {
  claim result.size == size, size <= n, n <= scores.size
  claim every lane in 0..n {
    result.beaten_by[lane] == number_above(scores[..size], scores[lane])
  }

  part = scores[..n]
  var row: [Score; n] = [0; n], beaten_by: [UpToFew; n] = [0; n]
  for lane in 0..n { row[lane] = part[lane] }
  for done, other in part[..size] {
    invariant every lane in 0..n {
      beaten_by[lane] == number_above(scores[..done], scores[lane])
    }

    prove every lane in 0..n {
      number_above(scores[..done + 1], scores[lane])
        == number_above(scores[..done], scores[lane]) + Int(other > row[lane])
    }

    for lane in 0..n { beaten_by[lane] += Int(other > row[lane]) }
  }

  Ranking { beaten_by, size }
}

// Finds a score that equals the one that a sort would put at `rank`, counting from the best.
inline fn Ranking.find<n>(self, rank: Int) -> Ranked {
  require n <= few
  claim 0 <= result.at < max(n, 1)
  claim every lane in 0..min(@size, n) {
    if @beaten_by[lane] <= rank {
      result.at < @size
        and result.beaten_by == @beaten_by[result.at]
        and @beaten_by[lane] <= result.beaten_by <= rank
    }
  }

  // With the lane in its low bits, one maximum gives both the count and where it was.
  var keys = [0; n], best = 0
  for lane in 0..n {
    is_in_reach = (@beaten_by[lane] <= rank) & (lane < @size)
    keys[lane] = if is_in_reach { @beaten_by[lane] * few + lane } else { 0 }
  }

  for lane in 0..n { best = max(best, keys[lane]) }
  Ranked { at: best % few, beaten_by: best / few }
}
