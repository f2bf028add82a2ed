// Finds a cutoff for a run of scores before any of them is offered. When most of a batch would get
// in, as at the start of a stream or in one that keeps rising, that saves admitting the candidates
// that better ones in the same batch would only push out again.

import ./rows { row_size }
import ./splitting

// How many scores are tested to guess how many would get in.
const probe_size = 256

// Returns the first of the scores, as many as are worth looking at together. They're whole rows,
// and for a small count they stay in the cache until they're offered.
pub fn window<Score: Number>(scores: [Score], count: Size) -> [Score] {
  scores[..min(scores.size, max(16 * count, 8192)).round_down(row_size)]
}

// Guesses whether at least `count` of the scores are above the cutoff, from the last few.
pub simd fn has_many_above<Score: Number>(scores: [Score], cutoff: Score?, count: Int) -> Bool {
  if scores.size < max(count, probe_size) { return false }
  bar = cutoff else return true
  above = splitting.count_above(scores.last_items(probe_size), probe_size, bar)
  above * (scores.size / probe_size) >= count
}

// A score, and how many are sure to be above it.
pub data Floor<Score: Number> { score: Score, above: Int }

// Returns a floor with about `count` or more of the scores between it and the ceiling, or none if
// there's a NaN. It deals the scores into as many piles as `scratch` has room for, and ranks only
// each pile's best.
pub simd fn find_floor<Score: Number>(
  scores: [Score],
  ceiling: Score?,
  count: Size,
  edit scratch: [Score],
) -> Floor<Score>? {
  require count < scratch.size, scores.size >= probe_size
  require scores.size % row_size == 0, scratch.size % row_size == 0

  // What a pile starts with is never above the floor, so it needn't be a score that counts.
  scratch.fill(scores[..32].min() else return none)
  top = ceiling else 0
  has_no_top = ceiling is none
  var not_numbers: u8 = 0
  for hand in scores.chunks(scratch.size) {
    for at in 0..hand.size by row_size {
      row = rows.load(hand, at)
      edit piles = scratch[at..at + row_size]
      var best = rows.load(piles, 0)
      for lane in 0..row_size {
        is_better = (row[lane] > best[lane]) & ((row[lane] < top) | has_no_top)
        best[lane] = if is_better { row[lane] } else { best[lane] }
      }

      for lane in 0..row_size { piles[lane] = best[lane] }
      not_numbers |= rows.mask(lane => row[lane] != row[lane])
    }
  }

  if not_numbers != 0 { return none }
  split = splitting.split_in_place(edit scratch, scratch.size, count + 1)
  Floor { score: split.score, above: count + 1 - split.ties }
}
