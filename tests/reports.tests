// The winners, the limit and the cursor that a collector's report holds. Its positions are tested
// in coverage.tests, and its written form in reading.tests.

import bestfew { Cursor }
import ./model { TestCollector }
import ./streams { SmallCount, SmallOffer, offer_each, offers_of, with_scores }

test "a report has just the winners so far, and the collector goes on" (
  count: SmallCount,
  per_category: SmallCount?,
  batches: List<List<SmallOffer>>,
) {
  var best = TestCollector.new(count, per_category, first_arrival: 0), stream = List<model.Offer>()
  for batch in batches {
    offer_each(edit best, offers_of(batch))
    stream.append(offers_of(batch))
    expected = model.ranking(stream, per_category)
    report = best.report()
    expect report.winners == expected.first_items(count).sorted_by(winner => winner.arrival)
    expect (report.count, report.per_category, report.cursor) == (count, per_category, none)
  }
}

test "a later page's report has the cursor that its collector was made from" {
  shown: Map<Int, Size> = Map.of_pairs([(0, 1)])
  cursor = Cursor { score: 9, arrival: 0, per_category: 3, shown }
  var best = TestCollector.after(cursor, 2)
  offer_each(edit best, with_scores([9, 2, 3]))
  report = best.report()
  expect report.cursor == cursor and report.per_category == 3
}

test "a report leaves out its cursor's counts if there's no limit" {
  cursor = Cursor { score: 9, arrival: 0, per_category: none, shown: Map.of_pairs([(0, 1)]) }
  var best = TestCollector.after(cursor, 1)
  offer_each(edit best, with_scores([9, 2]))
  expect best.report().cursor == Cursor { ..cursor, shown: Map() }
  expect best.page().next == Cursor { score: 2, arrival: 1, per_category: none, shown: Map() }
}
