import bestfew { Collector, NotANumber }
import ./model { TestCollector }
import ./streams { Shape, offer_batch, stream_of }

test "a stream has the same winners however it's cut into batches" {
  stream = stream_of(each(Shape.all), 1000, 5, category_count: 30)
  per_category: Size? = each(none, 1)
  var best = TestCollector.new(each(0, 1, 20), per_category)
  for batch in stream.chunks(each(1, 33, 1000)) { offer_batch(edit best, batch) }

  expect best.next_arrival == stream.size
  expect best.winners() == model.ranking(stream, per_category).first_items(best.count)
}

test "an item that the cutoff turns away is never made" {
  var best = Collector<u8, Int>.new(1), made = List<Int>()
  best.offer_all([5, 4, 5, 1, 6, 2], at => {
    made.push(at)
    at
  })

  expect made == [0, 1, 4]
}

test "a batch stops at a NaN, and can be resumed after it" {
  var best = Collector<F64, Int>.new(1), scores = List.filled(100, 1.0)
  scores[10] = 2.0
  scores[50] = 0.0 / 0.0
  scores[90] = 3.0
  expect best.offer_all(scores, at => at) fails NotANumber { arrival: 50 }
  expect best.winners().map(winner => winner.arrival) == [10]
  best.offer_all(scores[51..], at => 51 + at)
  expect best.winners().map(winner => (winner.item, winner.arrival)) == [(90, 90)]
}
