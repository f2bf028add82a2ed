import random

type Shape = shuffled | few_scores | rising | falling | level | peaked | sawtooth

fn scores_of(shape: Shape, size: Size, seed: Int) -> List<Int> {
  var rng = random.new(seed)
  List.filled_by(size, at => match shape {
    :shuffled => rng.below(1_000_000)
    :few_scores => rng.below(3)
    :rising => at
    :falling => -at
    :level => 7
    :peaked => min(at, size - at)
    // This repeats with the sample's stride, so the sample says little about the rest.
    :sawtooth => at % max(size / sample_size, 1)
  })
}

// The padding would change the answer if it were counted.
fn with_padding(scores: [Int], padding: Int) -> List<Int> {
  scores + List.filled(rows.padded(scores.size) - scores.size, padding)
}

fn split_by_sorting(scores: [Int], count: Size) -> Split<Int> {
  best = scores.sorted().last_items(count).list()
  Split { score: best[0], ties: best.count(score => score == best[0]) }
}

fn expect_split(scores: [Int], count: Size, padding: Int) {
  var scratch = List.filled(rows.padded(scores.size), padding)
  found = split(with_padding(scores, padding), scores.size, count, edit scratch)
  expect found == split_by_sorting(scores, count)
}

test "the split is that of a sort, at sizes on each side of a row's edge" {
  size = each(1, 2, 8, 9, 16, 17, 32, 33, 63, 64, 65, 257, 700)
  scores = scores_of(each(Shape.all), size, 1)
  for count in [1, (size + 1) / 2, size] {
    expect_split(scores, count, Int.max_value())
    expect_split(scores, count, Int.min_value())
  }
}

type Length = Int where 1 <= it <= 600

test "any number of the best can be split off" (shape: Shape, size: Length, seed: Int, pad: Int) {
  var rng = random.new(seed)
  expect_split(scores_of(shape, size, seed), 1 + rng.below(size), pad)
}

test "a split that runs out of rounds is finished by sorting" {
  scores = scores_of(each(Shape.all), 1600, 2)
  count = each(100, 1500)
  var scratch = List.filled(1600, 0)
  found = split_many(scores, 1600, count, edit scratch, each(0..2))
  expect found == split_by_sorting(scores, count)
}

test "of the live scores that tie, the first ones are taken" {
  var found = Split { score: 5, ties: 3 }
  expect found.take_best([5, 9, 5, 1, 5, 9, 0, 0], 0b1101_1011) == 0b0001_0011
  expect found.take_best([1, 5, 5, 6, 5, 0, 0, 0], 0xff) == 0b0000_1010
}
