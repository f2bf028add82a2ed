// A sort of scores or categories that allocates nothing, for the rare selection whose samples keep
// misleading it, or whose categories collide. It's used in place of `sorted.sort_unstable`, which
// can't be proved to lose none of a list of floats.

// Puts the first `size` numbers in rising order. Only speed depends on that order.
pub fn sort_first<T: Number>(edit numbers: [T], size: Size) {
  require size <= numbers.size
  claim is_permutation(numbers[..size], (old numbers)[..size])

  sort(edit numbers[..size])
}

fn sort<T: Number>(edit numbers: [T]) {
  claim is_permutation(numbers, old numbers)

  for root in reverse 0..numbers.size / 2 {
    invariant is_permutation(numbers, old numbers)

    sift_down(edit numbers, root, numbers.size)
  }

  for end in reverse 0..numbers.size {
    numbers.swap(0, end)
    sift_down(edit numbers, 0, end)
  }
}

fn sift_down<T: Number>(edit heap: [T], root: Size, size: Size) {
  require size <= heap.size
  claim is_permutation(heap, old heap)

  var parent = root
  while 2 * parent + 1 < size {
    var child = 2 * parent + 1
    if child + 1 < size and heap[child + 1] > heap[child] { child += 1 }
    if heap[parent] >= heap[child] { return }
    heap.swap(parent, child)
    parent = child
  }
}
