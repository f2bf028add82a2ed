// Offering many items at once, with `offer_all`.

import bestfew { Collector, Cursor, NotANumber }
import ./model { Offer, TestCollector }
import ./streams { Shape, offer_batch, stream_of }

test "a stream has the same winners however it's cut into batches" {
  stream = stream_of(each(Shape.all), 1000, 5, category_count: 30)
  per_category: Size? = each(none, 1)
  var best = TestCollector.new(each(0, 1, 20), per_category)
  for batch in stream.chunks(each(1, 33, 1000)) { offer_batch(edit best, batch) }

  expect best.next_arrival == stream.size
  expect best.winners() == model.ranking(stream, per_category).first_items(best.count)
}

test "an item that the cutoff turns away is never made" {
  var best = Collector<u8, Int>.new(1), made = List<Int>()
  best.offer_all([5, 4, 5, 1, 6, 2], at => {
    made.push(at)
    at
  })

  expect made == [0, 1, 4]
}

test "a batch stops at a NaN, and can be resumed after it" {
  var best = Collector<F64, Int>.new(1), scores = List.filled(100, 1.0)
  scores[10] = 2.0
  scores[50] = 0.0 / 0.0
  scores[90] = 3.0
  expect best.offer_all(scores, at => at) fails NotANumber { arrival: 50 }
  expect best.winners().map(winner => winner.arrival) == [10]
  best.offer_all(scores[51..], at => 51 + at)
  expect best.winners().map(winner => (winner.item, winner.arrival)) == [(90, 90)]
}

// If each NaN costs work in proportion to the count, this runs out of steps.
test "a large collector soon gets through a batch with many NaNs" {
  var best = Collector<F64, Int>.new(100_000)
  scores = List.filled_by(500_000, at => if at % 10 == 0 { 0.0 / 0.0 } else { F64(at) })
  for bad in 0..scores.size by 10 {
    start = best.next_arrival
    expect best.offer_all(scores[start..], at => start + at) fails NotANumber { arrival: bad }
  }

  expect best.winners()[0].item == 499_989
}

test "large batches, which are looked over first, give the pages of a full sort" {
  stream = stream_of(each(Shape.all), 1500, 7, category_count: each(3, 40, 2000))
  per_category: Size? = each(none, 2)
  (count, batch_size) = each((1, 1500), (30, 301), (60, 700))
  expected = model.ranking(stream, per_category)
  var best = TestCollector.new(count, per_category), shown = 0
  for _ in 0..3 {
    for batch in stream.chunks(batch_size) {
      before = best.cutoff()
      offer_batch(edit best, batch)
      if before is some(earlier) { expect best.cutoff() is some(now) and now >= earlier }
    }

    page = best.page()
    expect page.winners == expected[shown..].first_items(count)
    shown += page.winners.size
    best = TestCollector.after(page.next else break, count)
  }
}

test "of a large batch that keeps rising, only the last items are made, in order" {
  var best = Collector<Int, Int>.new(20, each(none, 1)), made = List<Int>()
  scores = List.filled_by(1000, at => at)
  best.offer_all(
    scores,
    at => {
      made.push(at)
      at
    },
    at => at,
  )

  expect made.size <= 40 and made == scores.last_items(made.size)
}

test "the scores after a NaN don't set the cutoff" {
  var best = Collector<F64, Int>.new(3, each(none, 1))
  var scores = List.filled_by(1005, at => F64(at))
  bad = each(3, 500, 998, 1001)
  scores[bad] = 0.0 / 0.0
  expect best.offer_all(scores, at => at, at => at) fails NotANumber { arrival: bad }
  expect best.next_arrival == bad + 1
  expect best.winners().map(winner => winner.item) == [bad - 1, bad - 2, bad - 3]
}

test "ties from earlier pages don't count toward a batch's cutoff" {
  cursor = Cursor { score: 9, arrival: 499, per_category: each(none, 100), shown: Map() }
  var best = TestCollector.after(cursor, 10)
  offer_batch(edit best, streams.with_scores(List.filled_by(512, at => if at < 504 {
    9
  } else {
    1
  })))

  expect best.winners().map(winner => winner.arrival) == List.filled_by(10, at => 500 + at)
}

test "the winners of earlier pages don't count toward a batch's cutoff" {
  stream =
    List.filled_by(512, at => Offer { score: -at, category: if 5 <= at < 105 { 5 } else { at } })
  var first = TestCollector.new(5, per_category: 2)
  offer_batch(edit first, stream)
  var second = TestCollector.after(first.page().next else panic("the page is full"), 5)
  offer_batch(edit second, stream)
  page = second.page()
  expect page.winners.map(winner => winner.arrival) == [5, 6, 105, 106, 107]
  expect page.next is not none
}

test "a NaN is refused when all the rest of its batch is below the cutoff" {
  size = each(1, 3, 15, 16, 33, 64, 300)
  bad = each(0, size / 2, size - 1)
  var best = Collector<F64, Int>.new(1), scores = List.filled(size, 1.0)
  best.offer_all([5.0, 5.0], at => at)
  expect best.cutoff() == 5.0
  scores[bad] = 0.0 / 0.0
  expect best.offer_all(scores, at => at) fails NotANumber { arrival: 2 + bad }
  expect best.next_arrival == 3 + bad
}

test "a batch can be longer than a scan reaches" {
  var best = Collector<Int, Int>.new(1000)
  best.offer_all(List.filled(2000, 5), _ => -1)
  expect best.cutoff() == 5
  best.offer_all(List.filled_by(100_000, at => if at % 300 == 0 { 6 } else { 0 }), at => at)
  expect best.winners().map(winner => winner.item)
    == List.filled_by(334, at => at * 300) + List.filled(666, -1)
}
