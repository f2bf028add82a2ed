// Finds the best few of a slice of candidates in place, by quickselect with block partitioning
// (Edelkamp and Weiss, "BlockQuicksort", 2016).

import sorted
import ./rank { Candidate, Rank }

const block_size = 64

// A range this short is quicker to sort than to partition.
const short_range = 8

// Moves the best `count` candidates to the front, with the worst of those last.
pub fn select_best<Score: Number>(edit candidates: [Candidate<Score>], count: Size) {
  require 1 <= count <= candidates.size

  select_within(edit candidates, count - 1, 2 * u64(candidates.size).bit_width())
}

pub fn sort_best_first<Score: Number>(edit candidates: [Candidate<Score>]) {
  sorted.sort_unstable(edit candidates, (a, b) => a.rank.beats(b.rank))
}

// Puts at `target` the candidate that a sort would put there, with all better ones before it.
// What's left after `max_rounds` is sorted, so no order of input can make this quadratic.
fn select_within<Score: Number>(
  edit candidates: [Candidate<Score>],
  target: Size,
  max_rounds: Int,
) {
  require target < candidates.size

  var low = 0, high = candidates.size
  for _ in 0..max_rounds {
    if high - low <= short_range { break }

    pivot_at = low + partition(edit candidates[low..high])
    if pivot_at == target { return }
    if pivot_at < target { low = pivot_at + 1 } else { high = pivot_at }
  }

  sort_best_first(edit candidates[low..high])
}

// Chooses a pivot, moves the candidates that beat it before it and the rest after it, and returns
// its position.
fn partition<Score: Number>(edit candidates: [Candidate<Score>]) -> Size {
  require candidates.size > 0

  candidates.swap(0, choose_pivot(candidates))
  pivot = copy candidates[0].rank
  better_count = partition_in_blocks(edit candidates[1..], pivot)
  candidates.swap(0, better_count)
  better_count
}

// Returns the position of the median of three candidates that are spread over the slice.
fn choose_pivot<Score: Number>(candidates: [Candidate<Score>]) -> Size {
  require candidates.size > 0

  (a, b, c) = (candidates.size / 4, candidates.size / 2, candidates.size * 3 / 4)
  a_beats_b = candidates[a].rank.beats(candidates[b].rank)
  b_beats_c = candidates[b].rank.beats(candidates[c].rank)
  a_beats_c = candidates[a].rank.beats(candidates[c].rank)
  if a_beats_b == b_beats_c { b } else if a_beats_b == a_beats_c { c } else { a }
}

// Moves the candidates that beat the pivot to the front, and returns how many there are.
//
// It scans a block from each end and notes the offsets of the candidates that are on the wrong
// side, and then swaps those in pairs. A comparison only ever moves a counter, so there's no branch
// that depends on one.
fn partition_in_blocks<Score: Number>(
  edit candidates: [Candidate<Score>],
  pivot: Rank<Score>,
) -> Size {
  // All before `left` beat the pivot, and none from `right` on does.
  var left = 0, right = candidates.size
  var left_offsets = [u8(0); block_size], left_count = 0, left_done = 0
  var right_offsets = [u8(0); block_size], right_count = 0, right_done = 0

  while right - left >= 2 * block_size {
    if left_done == left_count {
      (left_count, left_done) = (0, 0)
      for offset in 0..block_size {
        left_offsets[left_count] = u8(offset)
        left_count += Int(not candidates[left + offset].rank.beats(pivot))
      }
    }

    if right_done == right_count {
      (right_count, right_done) = (0, 0)
      for offset in 0..block_size {
        right_offsets[right_count] = u8(offset)
        right_count += Int(candidates[right - 1 - offset].rank.beats(pivot))
      }
    }

    pairs = min(left_count - left_done, right_count - right_done)
    for pair in 0..pairs {
      candidates.swap(
        left + left_offsets[left_done + pair],
        right - 1 - right_offsets[right_done + pair],
      )
    }

    left_done += pairs
    right_done += pairs
    if left_done == left_count { left += block_size }
    if right_done == right_count { right -= block_size }
  }

  left + partition_singly(edit candidates[left..right], pivot)
}

// Does the same for fewer than two blocks. It swaps every candidate, to avoid a branch.
fn partition_singly<Score: Number>(
  edit candidates: [Candidate<Score>],
  pivot: Rank<Score>,
) -> Size {
  var better_count = 0
  for at in 0..candidates.size {
    is_better = candidates[at].rank.beats(pivot)
    candidates.swap(better_count, at)
    better_count += Int(is_better)
  }

  better_count
}
