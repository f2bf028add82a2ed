// Sorts scores, best first, by packing each with its position into one number for a vector sort.

import sorted/numbers
import ./counting { has_no_nan }
import ./marks

// Returns the scores' positions, best first, with those that tie in order. None may be NaN.
pub fn best_first<Score: Number>(scores: [Score]) -> List<u64> {
  claim has_each_position(result, scores.size)
  claim if has_no_nan(scores) { is_in_order(scores, result) }
  claim never panics

  var order = rough_order(scores)

  // Scores that differ may have had the same key. That's rare, and leaves little for this to do.
  if not is_best_first(scores, order) { order.sort_with((a, b) => goes_before(scores, a, b)) }

  order
}

// Whether these are the positions up to `size`, each once.
pub spec fn has_each_position(order: [u64], size: Int) -> Bool {
  order.size == size
    and (every at in order { at < size })
    and (every at in 0..size {
      any each in order { each == at }
    })
    and every later in 0..size {
      every earlier in 0..later { order[earlier] != order[later] }
    }
}

pub spec fn is_in_order<Score: Number>(scores: [Score], order: [u64]) -> Bool {
  every later in 0..order.size {
    every earlier in 0..later {
      (a, b) = (Int(order[earlier]), Int(order[later]))
      a < scores.size
        and b < scores.size
        and (scores[a] > scores[b] or (scores[a] == scores[b] and a < b))
    }
  }
}

proof fn still_each_position(order: [u64], before: [u64], size: Int) {
  require is_permutation(order, before), has_each_position(before, size)
  claim has_each_position(order, size)
}

// Returns the positions in the order of their scores' keys.
fn rough_order<Score: Number>(scores: [Score]) -> List<u64> {
  claim has_each_position(result, scores.size)

  var keys = scores.map(score => distance_from_top(score))
  least = keys.min() else return keys
  most = keys.max() else return keys

  // The position takes the low bits, and the score loses any that don't fit beside it.
  position_bits = u64(scores.size).bit_width()
  lost_bits = max((most - least).bit_width() + position_bits - 64, 0)
  low_bits = (u64(1) << position_bits) - 1
  for at, edit key in keys {
    proof key_fits(key - least, most - least, position_bits)
    key = with_position((key - least) >> lost_bits, u64(at), position_bits)
  }

  spec unsorted = keys
  numbers.sort_u64s(edit keys)
  spec positions = keys.map(key => key & low_bits)
  proof {
    permutation_map(keys, unsorted, key => key & low_bits)
    prove every at in 0..keys.size { unsorted.map(key => key & low_bits)[at] == at }
    still_each_position(positions, unsorted.map(key => key & low_bits), scores.size)
  }

  for edit key in keys { key &= low_bits }
  keys
}

proof fn key_fits(key: u64, most: u64, position_bits: Int) {
  require key <= most, 0 <= position_bits < 64
  claim (key >> max(most.bit_width() + position_bits - 64, 0)) << position_bits
      <= u64.max_value() by {
    cases position_bits
  }
}

inline fn with_position(key: u64, at: u64, position_bits: Int) -> u64 {
  require 0 <= position_bits < 64, at < u64(1) << position_bits
  claim result & ((u64(1) << position_bits) - 1) == at

  (key << position_bits) | at
}

inline fn goes_before<Score: Number>(scores: [Score], a: u64, b: u64) -> Bool {
  (first, second) = (scores[Int(a)], scores[Int(b)])
  (first > second) | ((first == second) & (a < b))
}

// This never rises as the score does. Adding 0.0 turns -0.0, which ties with it, into 0.0.
fn distance_from_top<Score: Number>(score: Score) -> u64 { ~(F64(score) + 0.0).ordered_bits() }

fn is_best_first<Score: Number>(scores: [Score], order: [u64]) -> Bool {
  claim if result { is_in_order(scores, order) }

  for at in 1..order.size {
    if not goes_before(scores, order[at - 1], order[at]) { return false }
  }

  true
}
