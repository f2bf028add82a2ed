import bestfew { Collector, Cursor, PositionsNotFixed, Stretch }
import ./model { TestCollector }
import ./streams { SmallCount, SmallOffer, offer_each, offers_of, with_scores }

test "a collector that was given no first position refuses to give a report" {
  var best = TestCollector.new(3)
  best.offer(5, "A")
  expect best.report() fails PositionsNotFixed {}
  expect best.winners().map(winner => winner.item) == ["A"]
}

test "a report has just the winners so far, and the collector goes on" (
  count: SmallCount,
  per_category: SmallCount?,
  batches: List<List<SmallOffer>>,
) {
  var best = TestCollector.new(count, per_category, first_arrival: 0), stream = List<model.Offer>()
  for batch in batches {
    offer_each(edit best, offers_of(batch))
    stream.append(offers_of(batch))
    expected = model.ranking(stream, per_category)
    report = best.report()
    expect report.winners == expected.first_items(count).sorted_by(winner => winner.arrival)
    expect (report.count, report.per_category, report.cursor) == (count, per_category, none)
  }
}

test "a report covers NaNs, but not the positions that a merge skipped" {
  var best = Collector<F64, Text>.new(3, first_arrival: 10)
  expect best.report().stretches.is_empty()
  expect best.offer(0.0 / 0.0, "NaN") fails bestfew.NotANumber { arrival: 10 }
  expect best.report().stretches == [Stretch { start: 10, end: 11 }]
  best.merge(Collector<F64, Text>.new(3, first_arrival: 20))
  expect best.report().stretches == [Stretch { start: 10, end: 11 }]
}

test "a collector that has taken in fixed positions gives a report" {
  var best = TestCollector.new(3), later = TestCollector.new(3, first_arrival: 4)
  offer_each(edit later, with_scores([1]))
  best.merge(later)
  expect best.report().stretches == [Stretch { start: 4, end: 5 }]
}

test "a later page's report has the cursor that its collector was made from" {
  shown: Map<Int, Size> = Map.of_pairs([(0, 1)])
  cursor = Cursor { score: 9, arrival: 0, per_category: 3, shown }
  var best = TestCollector.after(cursor, 2)
  offer_each(edit best, with_scores([9, 2, 3]))
  report = best.report()
  expect report.cursor == cursor and report.per_category == 3
}
