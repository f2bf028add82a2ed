// Offering items one at a time, and reading the winners and the cutoff.

import bestfew { Collector, NotANumber }
import ./model { Offer, TestCollector }
import ./streams { Shape, SmallCount, SmallOffer, offer_each, offers_of, stream_of, with_scores }

test "the best are returned best first, and a tie goes to the earlier arrival" {
  var best = Collector<Int, Text>.new(3)
  for (score, name) in [(5, "ann"), (9, "bo"), (5, "cy"), (1, "di"), (7, "ed"), (5, "flo")] {
    best.offer(score, name)
  }

  expect best.winners().map(winner => winner.item) == ["bo", "ed", "ann"]
}

test "the cutoff appears when the buffer fills, and then rises" {
  var best = TestCollector.new(2)
  offer_each(edit best, with_scores([1, 4, 3]))
  expect best.cutoff() is none
  offer_each(edit best, with_scores([2]))
  expect best.cutoff() == 3
  offer_each(edit best, with_scores([3, 3, 0, 6]))
  expect best.cutoff() == 3
  offer_each(edit best, with_scores([5]))
  expect best.cutoff() == 5
}

test "a collector of none, or of an empty stream, has no winners" {
  var of_none = TestCollector.new(0), of_nothing = TestCollector.new(3)
  offer_each(edit of_none, with_scores([1, 2, 3]))
  expect of_none.winners().is_empty() and of_nothing.winners().is_empty()
}

test "the lowest and highest scores can win" {
  var best = Collector<Int, Int>.new(2), floats = Collector<F32, Int>.new(2)
  for score in [Int.min_value(), Int.max_value(), Int.min_value()] { best.offer(score, 0) }
  for score in [-F32.infinity(), F32.infinity(), -F32.infinity()] { floats.offer(score, 0) }
  expect best.winners().map(winner => winner.arrival) == [1, 0]
  expect floats.winners().map(winner => winner.arrival) == [1, 0]
}

test "a NaN is refused, with or without a cutoff" {
  var best = Collector<F64, Int>.new(1)
  expect best.offer(0.0 / 0.0, 0) fails NotANumber { arrival: 0 }
  for score in [1.0, 2.0] { best.offer(score, 0) }
  expect best.offer(0.0 / 0.0, 0) fails NotANumber { arrival: 3 }
  expect best.winners().map(winner => (winner.score, winner.arrival)) == [(2.0, 2)]
  expect "{NotANumber { arrival: 3 }}" == "the score of item 3 isn't a number"
}

test "the winners are those of a full sort, whenever they're read" (
  count: SmallCount,
  per_category: SmallCount?,
  runs: List<List<SmallOffer>>,
) {
  var best = TestCollector.new(count, per_category), stream = List<Offer>()
  for run in runs {
    for offer in offers_of(run) {
      before = best.cutoff()
      offer_each(edit best, [offer])
      stream.push(offer)
      if before is some(earlier) { expect best.cutoff() is some(now) and now >= earlier }
    }

    expect best.winners() == model.ranking(stream, per_category).first_items(count)
  }
}

test "a long stream has the winners of a full sort" {
  count = each(1, 7, 150)
  stream = stream_of(each(Shape.all), 2000, count)
  var best = TestCollector.new(count)
  offer_each(edit best, stream)
  expect best.winners() == model.ranking(stream).first_items(count)
}

test "a stream that's busy and quiet by turns has the winners of a full sort" {
  (count, per_category) = (each(1, 12), each(none, some(Size(2))))
  stream = List.filled_by(900, at => Offer {
    score: if at % 300 < 100 { at + at % 7 } else { at % 300 },
    category: at % 31,
  })

  var best = TestCollector.new(count, per_category)
  offer_each(edit best, stream)
  expect best.winners() == model.ranking(stream, per_category)[..count]
}
