test "packing keeps a mask's lanes in order" {
  keep = u8(each(0..256))
  row = [0, 1, 2, 3, 4, 5, 6, 7]
  var out = List.filled(10, -1)
  pack(row, keep, edit out, 2)
  expect out[..2 + keep.count_ones()] == [-1, -1] + row.filter(lane => ((keep >> lane) & 1) == 1)
  expect mask(lane => ((keep >> lane) & 1) == 1) == keep
}

test "a NaN is found in any lane of any row" {
  var numbers = List.filled(3 * row_size, F64.infinity())
  expect not has_nan(numbers)
  numbers[each(0..3 * row_size)] = 0.0 / 0.0
  expect has_nan(numbers)
}
