test "a score above the cutoff is found at every position" {
  for size in 0..100 {
    var scores = List.filled(size, 5)
    expect first_above(scores, 5) == size
    for at in reverse 0..size {
      scores[at] = 6
      expect first_above(scores, 5) == at
    }
  }
}

test "a NaN isn't skipped" {
  at = each(0, 31, 32, 69)
  var scores = List.filled(70, F32(1))
  scores[at] = 0.0 / 0.0
  expect first_above(scores, F32.infinity()) == at
}
