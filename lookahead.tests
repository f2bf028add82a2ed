import random

type Count = Int where 1 <= it < 64
type Spread = Int where 1 <= it <= 2000

test "a floor has at least the scores above it that it says" (
  count: Count,
  spread: Spread,
  ceiling: Spread?,
  seed: Int,
) {
  var rng = random.new(seed), scratch = List.filled(64, 0)
  scores = List.filled_by(264, _ => rng.below(spread))
  floor = find_floor<Int>(scores, ceiling, count, edit scratch) else panic("there's no NaN")
  expect scores.count(score => floor.score < score < (ceiling else spread)) >= floor.above
}

test "the floor of rising scores is exact" {
  var scratch = List.filled(64, 0)
  scores = List.filled_by(264, at => at)
  expect find_floor(scores, none, 10, edit scratch) == Floor { score: 253, above: 10 }
  expect find_floor(scores, 200, 10, edit scratch) == Floor { score: 189, above: 10 }
}
