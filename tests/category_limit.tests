// The category limit, on one collector's first page.

import bestfew { Collector }
import ./model { Offer, TestCollector }
import ./streams { Shape, offer_each, stream_of }

test "an item over its category's limit gives way to a worse one of another" {
  var best = Collector<Int, Text>.new(3, per_category: 2)
  for (score, name, category) in [(9, "a", 1), (7, "b", 1), (8, "c", 1), (1, "d", 2), (0, "e", 2)] {
    best.offer(score, name, category)
  }

  expect best.winners().map(winner => winner.item) == ["a", "c", "d"]
}

test "a buffer that's full of one category sets no cutoff" {
  var best = TestCollector.new(2, per_category: 1)
  offer_each(edit best, List.filled_by(50, at => Offer {
    score: 100 + at,
    category: Int.max_value(),
  }))

  expect best.cutoff() is none
  offer_each(edit best, [Offer { score: -5, category: Int.min_value() }])
  expect best.winners().map(winner => winner.score) == [149, -5]
}

test "a limit of 0 allows no winners" {
  var best = TestCollector.new(2, per_category: 0)
  offer_each(edit best, stream_of(:rising, 20, 1, category_count: 5))
  expect best.winners().is_empty()
}

test "a long stream has the winners of a full sort and then the limit" {
  (count, limit) = each((5, 1), (40, 3), (150, 140))
  stream = stream_of(each(Shape.all), 1200, count, category_count: each(2, 25, 5000))
  var best = TestCollector.new(count, limit, hash_seed: u64(count))
  offer_each(edit best, stream)
  winners = best.winners()
  expect winners.group_by(winner => winner.category).all((_, members) => members.size <= limit)
  expect winners == model.ranking(stream, limit).first_items(count)
}
