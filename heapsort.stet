// A sort that takes n log n steps on any input and no extra memory. It's only a fallback.
//
// `sorted.sort_unstable` would do the same job, but the prover can't show that it loses no item
// when the items are records.

import ./rank { Candidate }

pub fn sort_best_first<Score: Number>(edit candidates: [Candidate<Score>]) {
  claim is_permutation(candidates, old candidates)

  for root in reverse 0..candidates.size / 2 { sift_down(edit candidates, root) }
  for last in reverse 1..candidates.size {
    invariant is_permutation(candidates, old candidates)

    candidates.swap(0, last)
    sift_down(edit candidates[..last], 0)
  }
}

// Moves the candidate at `root` down a heap whose worst is on top, until it beats no child.
fn sift_down<Score: Number>(edit heap: [Candidate<Score>], root: Size) {
  claim is_permutation(heap, old heap)

  var parent = root
  while 2 * parent + 1 < heap.size {
    decreases heap.size - parent

    var child = 2 * parent + 1
    if child + 1 < heap.size and heap[child].rank.beats(heap[child + 1].rank) { child += 1 }
    if not heap[parent].rank.beats(heap[child].rank) { return }
    heap.swap(parent, child)
    parent = child
  }
}
