// Skips the scores that a cutoff turns away, many at a time.

import masks

const block_size = 32

// Returns the position of the first score that's above the cutoff or is NaN, or `scores.size` if
// there's none.
pub simd fn first_above<Score: Number>(scores: [Score], cutoff: Score) -> Size {
  claim result <= scores.size
  claim every skipped in 0..result { scores[skipped] <= cutoff }
  claim result == scores.size or not (scores[result] <= cutoff)

  var at: Size = 0
  while at + block_size <= scores.size {
    above = masks.bitmask_x32(lane => not (scores[at + lane] <= cutoff))
    if above != 0 { return at + above.trailing_zeros() }
    at += block_size
  }

  while at < scores.size and scores[at] <= cutoff { at += 1 }
  at
}
