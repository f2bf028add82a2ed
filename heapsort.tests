test "the first numbers are sorted, and the rest are left alone" (
  first: List<Int>,
  rest: List<Int>,
) {
  var numbers = first + rest
  sort_first(edit numbers, first.size)
  expect numbers == first.sorted() + rest
}
