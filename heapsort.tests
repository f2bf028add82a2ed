test "the first scores are sorted, and the rest are left alone" (
  first: List<Int>,
  rest: List<Int>,
) {
  var scores = first + rest
  sort_first(edit scores, first.size)
  expect scores == first.sorted() + rest
}
