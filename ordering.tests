fn expect_stable_sort<Score: Number>(scores: [Score]) {
  var expected = List.filled_by(scores.size, at => u64(at))
  expected.sort_with((a, b) => scores[Int(a)] > scores[Int(b)])
  expect best_first(scores) == expected
}

test "the order is that of a stable sort" (floats: List<F64>, ints: List<Int>, bytes: List<i8>) {
  expect_stable_sort(floats.filter(score => not score.is_nan()))
  expect_stable_sort(ints)
  expect_stable_sort(bytes)
}

test "the two zeros tie" { expect best_first([-0.0, 0.0, -0.0, 1.0]) == [3, 0, 1, 2] }

test "scores that are too close for their keys are still put in order" {
  expect_stable_sort([1.0, -F64.infinity(), 1.0 + F64.epsilon(), 1.0, F64.infinity()])
  expect_stable_sort(List.filled_by(100, at => Int.max_value() - (at * 7) % 13))
}
