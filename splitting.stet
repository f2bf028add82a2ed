// Finds the score that splits the best few of a list from the rest, without reordering the list.
//
// It's a quickselect with no branch that depends on one comparison. Counting the scores above a
// pivot is much cheaper than moving them, so each round counts its way to the two neighbors in a
// sample that the answer lies between, and only then partitions, a row at a time.

import masks
import sorted
import ./rows { row_size }

const sample_size = 16

// Up to this many scores are ranked by comparing each with all the others.
const few = 32

// The best scores are all those above `score`, and the first `ties` of those that equal it.
pub data Split<Score: Number> { score: Score, ties: Int }

// Returns the mask of a row's best scores, among the lanes in `live`. Give it the rows in order.
pub inline fn Split.take_best(edit self, row: [Score; row_size], live: u8) -> u8 {
  var best = rows.mask(lane => row[lane] > @score) & live
  var tied = rows.mask(lane => row[lane] == @score) & live
  while tied != 0 and @ties > 0 {
    best |= tied & ~(tied - 1)
    tied &= tied - 1
    @ties -= 1
  }

  best
}

// Splits off the best `count` of the first `size` scores. Both lists are padded.
pub inline fn split<Score: Number>(
  scores: [Score],
  size: Size,
  count: Size,
  edit scratch: [Score],
) -> Split<Score> {
  require 1 <= count <= size, rows.padded(size) <= min(scores.size, scratch.size)

  // A collector refuses NaN before it gets here.
  tested claim if scores[..size].all(score => score == score) {
    scores[..size].count(score => score > result.score) + result.ties == count
      and 1 <= result.ties <= scores[..size].count(score => score == result.score)
  }

  if size <= few { return split_few(scores, size, count) }
  split_many(scores, size, count, edit scratch, u64(size).bit_width())
}

// Does the same for scores that may be overwritten.
pub fn split_in_place<Score: Number>(
  edit scores: [Score],
  size: Size,
  count: Size,
) -> Split<Score> {
  require 1 <= count <= size

  narrow(edit scores, size, count, Bracket<Score> { above_low: size }, u64(size).bit_width())
}

simd fn split_many<Score: Number>(
  scores: [Score],
  size: Size,
  count: Size,
  edit scratch: [Score],
  max_rounds: Int,
) -> Split<Score> {
  bracket = find_bracket(scores, size, count)
  var left = 0
  for at in 0..size by row_size {
    bracket.pack_inside(rows.load(scores, at), size - at, edit scratch, edit left)
  }

  narrow(edit scratch, left, count, bracket, max_rounds)
}

// Goes on from a bracket, given the `size` scores that are inside it. After `max_rounds` it sorts
// what's left, so no input can make it quadratic.
simd fn narrow<Score: Number>(
  edit scores: [Score],
  size: Size,
  count: Size,
  first_bracket: Bracket<Score>,
  max_rounds: Int,
) -> Split<Score> {
  var bracket = copy first_bracket, left: Int = size, wanted = count
  for round in 0..=max_rounds {
    // These are at or above the high pivot.
    ahead = bracket.above_low - left
    if ahead >= wanted {
      return Split { score: bracket.high, ties: wanted - bracket.above_high }
    }

    wanted -= ahead
    if left <= few { return split_few(scores, left, wanted) }
    if round == max_rounds { break }

    bracket = find_bracket(scores, left, wanted)
    before = replace(edit left, 0)
    for at in 0..before by row_size {
      bracket.pack_inside(rows.load(scores, at), before - at, edit scores, edit left)
    }
  }

  sorted.sort_unstable(edit scores[..left], (a, b) => a > b)
  score = scores[wanted - 1]
  Split { score, ties: wanted - scores[..left].count(each => each > score) }
}

// Two pivots, with fewer scores above the high one than are wanted, and enough above the low one.
// A pivot is missing if the answer is beyond that end of the sample.
type Bracket<Score: Number> {
  high: Score = 0,
  low: Score = 0,
  // A mask of every lane if that pivot is missing, and otherwise of none.
  no_high: u8 = 0xff,
  no_low: u8 = 0xff,
  above_high: Int = 0,
  above_low: Int,
}

// Appends to `out[..size]` those of a row's first `lane_count` scores that are between the pivots.
inline fn Bracket.pack_inside(
  self,
  row: [Score; row_size],
  lane_count: Int,
  edit out: [Score],
  edit size: Int,
) {
  below = rows.mask(lane => row[lane] < @high) | @no_high
  above = rows.mask(lane => row[lane] > @low) | @no_low
  keep = below & above & rows.first_lanes(lane_count)
  rows.pack(row, keep, edit out, size)
  size += keep.count_ones()
}

inline fn find_bracket<Score: Number>(scores: [Score], size: Size, count: Size) -> Bracket<Score> {
  var sample: [Score; sample_size] = [0; sample_size]
  step = size / sample_size
  for at in 0..sample_size { sample[at] = scores[at * step + step / 2] }
  ranking = rank_all<Score, sample_size>(sample, sample_size)

  // The samples whose ranks are in `first..end` haven't been ruled out.
  var bracket = Bracket<Score> { above_low: size }, first = 0, end = sample_size
  var guess = count / (step + 1)
  while first < end {
    rank = guess.clamp(first, end - 1)
    pivot = sample[ranking.find(rank).at]
    above = count_above(scores, size, pivot)
    if above < count {
      (bracket.high, bracket.no_high, bracket.above_high, first) = (pivot, 0, above, rank + 1)
    } else {
      (bracket.low, bracket.no_low, bracket.above_low, end) = (pivot, 0, above, rank)
    }

    guess = rank + (count - above) / (step + 1)
  }

  bracket
}

// Counts the first `size` scores that are above the pivot. The list is padded.
pub inline fn count_above<Score: Number>(scores: [Score], size: Size, pivot: Score) -> Int {
  var counts = [0; 16], at: Size = 0
  while at + 16 <= size {
    invariant every lane in 0..16 { 0 <= counts[lane] <= at }

    part = scores[at..at + 16]
    for lane in 0..16 { counts[lane] += Int(part[lane] > pivot) }
    at += 16
  }

  var total = 0
  for lane in 0..16 {
    invariant 0 <= total <= lane * at

    total += counts[lane]
  }

  if at == size { return total }
  last = scores[at..at + 16]
  total + (masks.bitmask_x16(lane => last[lane] > pivot) & u16((1 << (size - at)) - 1)).count_ones()
}

inline fn split_few<Score: Number>(scores: [Score], size: Size, count: Size) -> Split<Score> {
  last = if size <= 8 {
    rank_all<Score, 8>(scores, size).find(count - 1)
  } else if size <= 16 {
    rank_all<Score, 16>(scores, size).find(count - 1)
  } else {
    rank_all<Score, few>(scores, size).find(count - 1)
  }

  Split { score: scores[last.at], ties: count - last.beaten_by }
}

// For each of up to `n` scores, how many of the others are higher.
type Ranking<n> { beaten_by: [UpToFew; n], size: Size }

type UpToFew = Int where 0 <= it <= few

type Ranked { at: Int, beaten_by: Int }

inline fn rank_all<Score: Number, n>(scores: [Score], size: Size) -> Ranking<n> {
  part = scores[..n]
  var row: [Score; n] = [0; n], beaten_by: [UpToFew; n] = [0; n]
  for lane in 0..n { row[lane] = part[lane] }
  for other in part[..size] {
    for lane in 0..n { beaten_by[lane] += Int(other > row[lane]) }
  }

  Ranking { beaten_by, size }
}

// Finds a score that equals the one that a sort would put at `rank`, counting from the best.
inline fn Ranking.find<n>(self, rank: Int) -> Ranked {
  // With the lane in its low bits, one maximum gives both the count and where it was.
  var keys = [0; n], best = 0
  for lane in 0..n {
    is_in_reach = (@beaten_by[lane] <= rank) & (lane < @size)
    keys[lane] = if is_in_reach { @beaten_by[lane] * few + lane } else { 0 }
  }

  for lane in 0..n { best = max(best, keys[lane]) }
  Ranked { at: best % few, beaten_by: best / few }
}
