test "offer stops branching while many items get in, and starts again when they don't" {
  var best = Collector<Int, Int>.new(10)
  for score in 0..100 { best.offer(score, 0) }
  expect not best.gate.is_branching
  for _ in 0..60 { best.offer(0, 0) }
  expect best.gate.is_branching
}
