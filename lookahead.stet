// Finds a cutoff for a run of scores before any of them is offered. When most of a batch would get
// in, as at the start of a stream or in one that keeps rising, that saves admitting the candidates
// that better ones in the same batch would only push out again.

part proofs/lookahead

import ./counting { has_no_nan, number_above }
import ./rows { row_size }
import ./splitting

// How many scores are tested to guess how many would get in.
const probe_size = 256

// Returns the first of the scores, as many as are worth looking at together. They're whole rows,
// and for a small count they stay in the cache until they're offered.
pub fn window<Score: Number>(scores: [Score], count: Size) -> [Score] {
  scores[..min(scores.size, max(16 * count, 8192)).round_down(row_size)]
}

// Guesses whether at least `count` of the scores are above the cutoff, from the last few.
pub simd fn has_many_above<Score: Number>(scores: [Score], cutoff: Score?, count: Int) -> Bool {
  claim if result { scores.size >= probe_size }

  if scores.size < max(count, probe_size) { return false }
  bar = cutoff else return true
  above = splitting.count_above(scores.last_items(probe_size), probe_size, bar)
  above * (scores.size / probe_size) >= count
}

// A score, and how many are sure to be above it.
pub data Floor<Score: Number> { score: Score, above: Int }

// Returns a floor with about `count` or more of the scores between it and the ceiling, or none if
// there's a NaN. It deals the scores into as many piles as `scratch` has room for, and ranks only
// each pile's best.
pub simd fn find_floor<Score: Number>(
  scores: [Score],
  ceiling: Score?,
  count: Size,
  edit scratch: [Score],
) -> Floor<Score>? {
  require count < scratch.size, scores.size >= probe_size
  require scores.size % row_size == 0, scratch.size == rows.padded(scratch.size)

  claim never panics
  claim if result is some(floor) {
    has_no_nan(scores)
      and floor.score == floor.score
      and number_between(scores, floor.score, ceiling) >= floor.above
  }

  // This comes before any work on the piles, which resuming after each NaN would repeat.
  if rows.has_nan(scores) { return none }

  // What a pile starts with is never above the floor, so it needn't be a score that counts.
  least = scores[..32].min() else panic("not empty")
  scratch.fill(least)
  var dealt: Size = 0
  while dealt < scores.size {
    invariant dealt <= scores.size and dealt % row_size == 0
    invariant are_piles_of(scores[..dealt], scratch, least, ceiling)

    spec before = scratch
    end = min(dealt + scratch.size, scores.size)
    deal(scores[dealt..end], ceiling, edit scratch)
    proof deals_one_hand(scores, dealt, end, before, scratch, least, ceiling)
    dealt = end
  }

  split = splitting.split_in_place(edit scratch, scratch.size, count + 1)
  Floor { score: split.score, above: count + 1 - split.ties }
}

// Gives each pile a score, which it keeps if that's its best below the ceiling.
inline fn deal<Score: Number>(hand: [Score], ceiling: Score?, edit piles: [Score]) {
  require hand.size <= piles.size, hand.size % row_size == 0
  claim is_dealt(hand, old piles, piles, ceiling)

  top = ceiling else 0
  has_no_top = ceiling is none
  for number in 0..hand.size / row_size {
    invariant is_dealt(hand[..number * row_size], old piles, piles, ceiling)

    at = number * row_size
    row = rows.load(hand, at)
    rows.store(best_below(row, rows.load(piles, at), top, has_no_top), edit piles, at)
  }
}

inline fn best_below<Score: Number>(
  row: [Score; row_size],
  piles: [Score; row_size],
  top: Score,
  has_no_top: Bool,
) -> [Score; row_size] {
  claim every lane in 0..row_size {
    identical(
      result[lane],
      if row[lane] > piles[lane] and (row[lane] < top or has_no_top) {
        row[lane]
      } else {
        piles[lane]
      },
    )
  }

  var best = copy piles
  for lane in 0..row_size {
    is_better = (row[lane] > piles[lane]) & ((row[lane] < top) | has_no_top)
    best[lane] = if is_better { row[lane] } else { piles[lane] }
  }

  best
}

pub spec fn is_between<Score: Number>(score: Score, floor: Score, ceiling: Score?) -> Bool {
  score > floor and if ceiling is some(top) { score < top } else { true }
}

pub spec fn number_between<Score: Number>(scores: [Score], floor: Score, ceiling: Score?) -> Int {
  scores.count(score => is_between(score, floor, ceiling))
}
