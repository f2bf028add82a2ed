// Sorts scores, best first, by packing each with its position into one number for a vector sort.

import sorted/numbers

// Returns the scores' positions, best first, with those that tie in order. None may be NaN.
pub fn best_first<Score: Number>(scores: [Score]) -> List<u64> {
  var keys = scores.map(score => distance_from_top(score))
  least = keys.min() else return keys
  most = keys.max() else return keys

  // The position takes the low bits, and the score loses any that don't fit beside it.
  position_bits = u64(scores.size).bit_width()
  lost_bits = max((most - least).bit_width() + position_bits - 64, 0)
  for at, edit key in keys {
    key = (((key - least) >> lost_bits) << position_bits) | u64(at)
  }

  numbers.sort_u64s(edit keys)
  for edit key in keys { key &= (u64(1) << position_bits) - 1 }

  // Scores that differ may have had the same key. That's rare, and leaves little for this to do.
  if not is_best_first(scores, keys) { keys.sort_with((a, b) => scores[Int(a)] > scores[Int(b)]) }

  keys
}

// This never rises as the score does. Adding 0.0 turns -0.0, which ties with it, into 0.0.
fn distance_from_top<Score: Number>(score: Score) -> u64 { ~(F64(score) + 0.0).ordered_bits() }

fn is_best_first<Score: Number>(scores: [Score], order: [u64]) -> Bool {
  for at in 1..order.size {
    if scores[Int(order[at])] > scores[Int(order[at - 1])] { return false }
  }

  true
}
