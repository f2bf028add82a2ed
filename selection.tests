import random

type Shape = shuffled | few_scores | rising | falling | level | peaked

fn candidates_of(shape: Shape, size: Size, seed: Int) -> List<Candidate<Int>> {
  var rng = random.new(seed)
  List.filled_by(size, at => {
    score = match shape {
      :shuffled => rng.below(1_000_000)
      :few_scores => rng.below(3)
      :rising => at
      :falling => -at
      :level => 7
      :peaked => min(at, size - at)
    }

    Candidate { rank: Rank { score, arrival: at }, category: 0, slot: at }
  })
}

fn fully_sorted(candidates: [Candidate<Int>]) -> List<Candidate<Int>> {
  candidates.sorted_by(each => (-each.rank.score, each.rank.arrival))
}

fn expect_selected(before: [Candidate<Int>], after: [Candidate<Int>], count: Size) {
  expected = fully_sorted(before)
  expect after[count - 1] == expected[count - 1]
  expect fully_sorted(after[..count]) + fully_sorted(after[count..]) == expected
}

test "the best are selected, at sizes on each side of a block's edge" {
  size = each(1, 2, 8, 9, 128, 129, 130, 192, 193, 194, 257, 700)
  before = candidates_of(each(Shape.all), size, 1)
  for count in [1, (size + 1) / 2, size] {
    var after = copy before
    select_best(edit after, count)
    expect_selected(before, after, count)
  }
}

type Length = Int where 1 <= it <= 600

test "any number of the best can be selected" (shape: Shape, size: Length, seed: Int) {
  before = candidates_of(shape, size, seed)
  var after = copy before, rng = random.new(seed)
  count = 1 + rng.below(size)
  select_best(edit after, count)
  expect_selected(before, after, count)
}

test "a selection that runs out of rounds is finished by sorting" {
  before = candidates_of(each(Shape.all), 300, 2)
  var after = copy before
  select_within(edit after, 99, each(0..3))
  expect_selected(before, after, 100)
}

test "a partition is right wherever the pivot falls" {
  before = candidates_of(:shuffled, 260, 3)
  for better_count, pivot in fully_sorted(before) {
    var after = copy before
    expect partition_in_blocks(edit after, pivot.rank) == better_count
    expect after[..better_count].all(each => each.rank.beats(pivot.rank))
  }
}

test "the pivot is the median of its three samples" {
  scores = each([1, 2, 3], [1, 3, 2], [2, 1, 3], [2, 3, 1], [3, 1, 2], [3, 2, 1])
  candidates =
    scores.map(score => Candidate { rank: Rank { score, arrival: 0 }, category: 0, slot: 0 })
  expect scores[choose_pivot(candidates)] == 2
}

test "a partition that must hit its target does, so that it's the last" {
  var candidates = candidates_of(each(Shape.all), 300, 4)
  target = each(0, 77, 299)
  expect partition(edit candidates, target, true) == target
}
