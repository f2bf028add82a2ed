// Finds the best few of a slice of candidates in place, by quickselect with block partitioning
// (Edelkamp and Weiss, "BlockQuicksort", 2016).

import ./heapsort
import ./rank { Candidate, Rank }

const block_size = 64

// Moves the best `count` candidates to the front, with the worst of those last.
pub fn select_best<Score: Number>(edit candidates: [Candidate<Score>], count: Size) {
  require 1 <= count <= candidates.size
  claim is_permutation(candidates, old candidates)
  claim is_split_at(candidates, count - 1), is_split_at(candidates, count)

  select_within(edit candidates, count - 1, 2 * u64(candidates.size).bit_width())
}

// No candidate from `at` on beats any that's before it.
pub spec fn is_split_at<Score: Number>(candidates: [Candidate<Score>], at: Int) -> Bool {
  every i in 0..at {
    every j in at..candidates.size { not candidates[j].rank.beats(candidates[i].rank) }
  }
}

// Puts at `target` the candidate that a sort would put there, with all better ones before it.
// After `max_rounds` it finds a perfect pivot by sorting, so no input can make it quadratic.
fn select_within<Score: Number>(
  edit candidates: [Candidate<Score>],
  target: Size,
  max_rounds: Int,
) {
  require target < candidates.size
  claim is_permutation(candidates, old candidates)
  claim is_split_at(candidates, target), is_split_at(candidates, target + 1)

  var low = 0, high = candidates.size, rounds = 0
  while high - low > 1 {
    invariant is_permutation(candidates, old candidates)
    invariant is_split_at(candidates, low), is_split_at(candidates, high)
    decreases high - low

    spec before = candidates
    pivot_at = low + partition(edit candidates[low..high], target - low, rounds >= max_rounds)
    rounds += 1
    proof splits_survive(before, candidates, low, high)
    proof split_extends(candidates, low, high, pivot_at)
    proof split_extends(candidates, low, high, pivot_at + 1)

    if pivot_at == target { return }
    if pivot_at < target { low = pivot_at + 1 } else { high = pivot_at }
  }
}

// Reordering the candidates between two splits keeps both.
proof fn splits_survive<Score: Number>(
  before: [Candidate<Score>],
  after: [Candidate<Score>],
  low: Int,
  high: Int,
) {
  require 0 <= low <= high <= before.size, after.size == before.size
  require every at in 0..after.size { low <= at < high or identical(after[at], before[at]) }
  require is_permutation(after[low..high], before[low..high])
  require is_split_at(before, low), is_split_at(before, high)
  claim is_split_at(after, low), is_split_at(after, high)
}

// A split of the range between two splits is a split of the whole.
proof fn split_extends<Score: Number>(
  candidates: [Candidate<Score>],
  low: Int,
  high: Int,
  at: Int,
) {
  require 0 <= low <= at <= high <= candidates.size
  require is_split_at(candidates, low), is_split_at(candidates, high)
  require is_split_at(candidates[low..high], at - low)
  claim is_split_at(candidates, at)
}

// Chooses a pivot, moves the candidates that beat it before it and the rest after it, and returns
// its position. With `must_hit`, it sorts them to find the pivot that belongs at `target`.
fn partition<Score: Number>(
  edit candidates: [Candidate<Score>],
  target: Size,
  must_hit: Bool,
) -> Size {
  require target < candidates.size
  claim result < candidates.size
  claim is_permutation(candidates, old candidates)
  claim is_split_at(candidates, result), is_split_at(candidates, result + 1)

  if must_hit { heapsort.sort_best_first(edit candidates) }
  candidates.swap(0, if must_hit { target } else { choose_pivot(candidates) })
  pivot = copy candidates[0].rank
  better_count = partition_in_blocks(edit candidates[1..], pivot)
  candidates.swap(0, better_count)
  better_count
}

// Returns the position of the median of three candidates that are spread over the slice.
fn choose_pivot<Score: Number>(candidates: [Candidate<Score>]) -> Size {
  require candidates.size > 0
  claim result < candidates.size

  (a, b, c) = (candidates.size / 4, candidates.size / 2, candidates.size * 3 / 4)
  a_beats_b = candidates[a].rank.beats(candidates[b].rank)
  b_beats_c = candidates[b].rank.beats(candidates[c].rank)
  a_beats_c = candidates[a].rank.beats(candidates[c].rank)
  if a_beats_b == b_beats_c { b } else if a_beats_b == a_beats_c { c } else { a }
}

// The offsets of the candidates in one block that are on the wrong side of the pivot, in rising
// order. Those at `done..count` have yet to be swapped.
type Misplaced { offsets: [u8; block_size] = [0; block_size], count: Size = 0, done: Size = 0 }

// A comparison only moves a counter here, so there's no branch that depends on one.
inline fn Misplaced.scan(edit self, is_misplaced: pure fn(Int) -> Bool) {
  var count = 0
  for offset in 0..block_size {
    invariant 0 <= count <= offset
    invariant every i in 0..count { @offsets[i] < offset and is_misplaced(@offsets[i]) }

    invariant every o in 0..offset {
      if is_misplaced(o) {
        any i in 0..count { @offsets[i] == o }
      }
    }

    @offsets[count] = u8(offset)
    count += Int(is_misplaced(offset))
  }

  (@count, @done) = (count, 0)
}

spec fn Misplaced.is_in_order(self) -> Bool {
  @done <= @count <= block_size
    and (every i in @done..@count { @offsets[i] < block_size })
    and every i in @done..@count {
      every j in @done..i { @offsets[j] < @offsets[i] }
    }
}

spec fn Misplaced.has(self, offset: Int) -> Bool {
  any i in @done..@count { @offsets[i] == offset }
}

// Moves the candidates that beat the pivot to the front, and returns how many there are. It scans
// a block from each end for those that are on the wrong side, and then swaps them in pairs.
fn partition_in_blocks<Score: Number>(
  edit candidates: [Candidate<Score>],
  pivot: Rank<Score>,
) -> Size {
  claim result <= candidates.size
  claim is_permutation(candidates, old candidates)
  claim every at, candidate in candidates { candidate.rank.beats(pivot) == (at < result) }

  var left = 0, right = candidates.size
  var on_left = Misplaced {}, on_right = Misplaced {}
  while right - left >= 2 * block_size {
    invariant is_permutation(candidates, old candidates)
    invariant every at in 0..left { candidates[at].rank.beats(pivot) }
    invariant every at in right..candidates.size { not candidates[at].rank.beats(pivot) }
    invariant if on_left.done < on_left.count {
      left + block_size <= right and describes_left_block(on_left, candidates, left, pivot)
    }

    invariant if on_right.done < on_right.count {
      left + block_size <= right and describes_right_block(on_right, candidates, right, pivot)
    }

    if on_left.done == on_left.count {
      on_left.scan(offset => not candidates[left + offset].rank.beats(pivot))
    }

    if on_right.done == on_right.count {
      on_right.scan(offset => candidates[right - 1 - offset].rank.beats(pivot))
    }

    for _ in 0..min(on_left.count - on_left.done, on_right.count - on_right.done) {
      invariant on_left.is_in_order(), on_right.is_in_order()
      invariant describes_left_block(on_left, candidates, left, pivot)
      invariant describes_right_block(on_right, candidates, right, pivot)

      candidates.swap(
        left + on_left.offsets[on_left.done],
        right - 1 - on_right.offsets[on_right.done],
      )
      on_left.done += 1
      on_right.done += 1
    }

    if on_left.done == on_left.count { left += block_size }
    if on_right.done == on_right.count { right -= block_size }
  }

  left + partition_singly(edit candidates[left..right], pivot)
}

// Exactly the candidates that are listed are on the wrong side, in the block that starts at `left`.
spec fn describes_left_block<Score: Number>(
  misplaced: Misplaced,
  candidates: [Candidate<Score>],
  left: Int,
  pivot: Rank<Score>,
) -> Bool {
  every at in left..left + block_size {
    misplaced.has(at - left) == not candidates[at].rank.beats(pivot)
  }
}

// The same for the block that ends at `right`, whose offsets count backward from there.
spec fn describes_right_block<Score: Number>(
  misplaced: Misplaced,
  candidates: [Candidate<Score>],
  right: Int,
  pivot: Rank<Score>,
) -> Bool {
  every at in right - block_size..right {
    misplaced.has(right - 1 - at) == candidates[at].rank.beats(pivot)
  }
}

// Does the same for fewer than two blocks. It swaps every candidate, to avoid a branch.
fn partition_singly<Score: Number>(
  edit candidates: [Candidate<Score>],
  pivot: Rank<Score>,
) -> Size {
  claim result <= candidates.size
  claim is_permutation(candidates, old candidates)
  claim every at, candidate in candidates { candidate.rank.beats(pivot) == (at < result) }

  var better_count = 0
  for at in 0..candidates.size {
    // Of those seen so far the better ones are first, so swapping any other just moves it among its
    // own kind.
    invariant every i in 0..at { candidates[i].rank.beats(pivot) == (i < better_count) }

    is_better = candidates[at].rank.beats(pivot)
    candidates.swap(better_count, at)
    better_count += Int(is_better)
  }

  better_count
}
