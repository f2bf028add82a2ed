// A sort that allocates nothing, for the rare selection whose samples keep misleading it, or whose
// categories collide. It's used in place of `sorted.sort_unstable`, which can't be proved to lose
// none of a list of floats.

// Puts the first `size` scores in rising order. Only speed depends on that order.
pub fn sort_first<Score: Number>(edit scores: [Score], size: Size) {
  require size <= scores.size
  claim is_permutation(scores[..size], (old scores)[..size])

  sort(edit scores[..size])
}

fn sort<Score: Number>(edit scores: [Score]) {
  claim is_permutation(scores, old scores)

  for root in reverse 0..scores.size / 2 {
    invariant is_permutation(scores, old scores)

    sift_down(edit scores, root, scores.size)
  }

  for end in reverse 0..scores.size {
    scores.swap(0, end)
    sift_down(edit scores, 0, end)
  }
}

fn sift_down<Score: Number>(edit heap: [Score], root: Size, size: Size) {
  require size <= heap.size
  claim is_permutation(heap, old heap)

  var parent = root
  while 2 * parent + 1 < size {
    var child = 2 * parent + 1
    if child + 1 < size and heap[child + 1] > heap[child] { child += 1 }
    if heap[parent] >= heap[child] { return }
    heap.swap(parent, child)
    parent = child
  }
}
