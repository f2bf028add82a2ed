// Worked examples of gathering. Every report goes through JSON. The three shards have the letters
// whose scores tie: X has A and B, Y has C and D, and Z has E and F.

import bestfew { Cursor, GatherError, Report, Stretch }
import json
import ./letters { LetterGatherer, Letters, covered, offered, placed, sent }

table Shard | start: Size {
  x         | 0
  y         | 2
  z         | 4
}

const orders: List<List<Shard>> = [
  [:x, :y, :z],
  [:x, :z, :y],
  [:y, :x, :z],
  [:y, :z, :x],
  [:z, :x, :y],
  [:z, :y, :x],
]

// Offers a collector its next two items.
fn report_from(best: Letters) -> Report<F64, Text> {
  var shard = offered(best, best.first_arrival + 2, letters.tied)
  sent(shard.report())
}

fn Shard.first_page(self, count: Size = 3, per_category: Size? = none) -> Report<F64, Text> {
  report_from(Letters.new(count, per_category, @start))
}

fn Shard.after(self, cursor: Cursor<F64>, count: Size = 3) -> Report<F64, Text> {
  report_from(Letters.after(cursor, count, @start))
}

test "the pages are the same in whatever order the shards answer" {
  var first = LetterGatherer.new(3, room: 3)
  for shard in orders[each(0..6)] { first.add(shard.first_page()) }
  expect placed(first.page().winners) == "E4 B1 A0" and covered(first) == "0-6"

  order = orders[each(0..6)]
  cursor = first.page().next else panic("the page is full")
  var second = LetterGatherer.after(cursor, 3, room: 3)
  for shard in order { second.add(shard.after(cursor)) }
  expect placed(second.page().winners) == "C2 D3 F5"

  last = second.page().next else panic("the page is full")
  var third = LetterGatherer.after(last, 3, room: 3)
  for shard in order { third.add(shard.after(last)) }
  expect third.page().winners.is_empty() and third.page().next is none
}

test "a late shard wins its tie with the last winner" {
  var all = LetterGatherer.new(3, room: 3)
  all.add(Shard.z.first_page())
  all.add(Shard.y.first_page())
  expect placed(all.winners()) == "E4 C2 D3" and covered(all) == "2-6"
  all.add(Shard.x.first_page())
  expect placed(all.winners()) == "E4 B1 A0"
}

test "a report that overlaps is refused, but not one that covers nothing" {
  var all = LetterGatherer.new(3, room: 3), idle = Letters.new(3, first_arrival: 5)
  all.add(Shard.z.first_page())
  expect all.add(Shard.z.first_page()) fails :overlapping
  expect all.add(report_from(Letters.new(3, first_arrival: 3))) fails :overlapping
  all.add(sent(idle.report()))
  expect placed(all.winners()) == "E4 F5" and covered(all) == "4-6"
}

test "the category limit counts across shards and pages" {
  var first = LetterGatherer.new(2, room: 3, per_category: 1)
  first.add(Shard.y.first_page(2, per_category: 1))
  first.add(Shard.x.first_page(2, per_category: 1))
  expect placed(first.winners()) == "B1 C2"
  first.add(Shard.z.first_page(2, per_category: 1))
  expect placed(first.page().winners) == "E4 C2"

  cursor = first.page().next else panic("the page is full")
  var second = LetterGatherer.after(cursor, 2, room: 3)
  for shard in Shard.all { second.add(shard.after(cursor, 2)) }
  expect placed(second.page().winners) == "F5" and second.page().next is none
}

test "a gatherer's report keeps its gaps, for a late shard to fill" {
  var rack = LetterGatherer.new(3, room: 3), all = LetterGatherer.new(3, room: 3)
  rack.add(Shard.z.first_page())
  rack.add(Shard.x.first_page())
  expect covered(rack) == "0-2 4-6"
  all.add(sent(rack.report()))
  expect covered(all) == "0-2 4-6"
  all.add(Shard.y.first_page())
  expect all.add(Shard.x.first_page()) fails :overlapping
  expect placed(all.winners()) == "E4 B1 A0" and covered(all) == "0-6"
}

test "a report that there's no room for is accepted once its gap is filled" {
  var all = LetterGatherer.new(3, room: 1)
  all.add(Shard.x.first_page())
  expect all.add(Shard.z.first_page()) fails :no_room
  expect placed(all.winners()) == "B1 A0"
  all.add(Shard.y.first_page())
  all.add(Shard.z.first_page())
  expect placed(all.winners()) == "E4 B1 A0"
}

test "a report that doesn't match is refused for the first reason that applies" {
  var all = LetterGatherer.new(3, room: 3)
  all.add(Shard.x.first_page())
  expect all.add(Shard.x.first_page(2)) fails :fewer_winners
  expect all.add(Shard.y.first_page(per_category: 1)) fails :different_limit
  cursor = Cursor { score: 5.0, arrival: 0, per_category: none, shown: Map() }
  expect all.add(Shard.y.after(cursor)) fails :different_page

  limited = Cursor { ..cursor, per_category: 1 }
  expect all.add(Shard.x.after(limited, 2)) fails :fewer_winners
  expect all.add(Shard.x.after(limited)) fails :different_limit
  expect all.add(Shard.x.after(cursor)) fails :different_page

  edited = json.encode(Shard.y.first_page()).replace(`"arrival":3`, `"arrival":4`)
  expect json.decode<Report<F64, Text>>(edited) fails json.Error { cause: :invalid, .. }
  expect placed(all.winners()) == "B1 A0" and covered(all) == "0-2"
}

test "a cursor's counts are part of which page it is, if there's a limit" {
  cursor = Cursor { score: 5.0, arrival: 0, per_category: 2, shown: Map.of_pairs([(1, 1)]) }
  var all = LetterGatherer.after(cursor, 3, room: 3)
  expect all.add(Shard.y.after(Cursor { ..cursor, shown: Map() })) fails :different_page
  expect all.add(Shard.y.after(Cursor { ..cursor, arrival: 1 })) fails :different_page
  expect all.add(Shard.y.first_page(per_category: 2)) fails :different_page

  var unlimited = LetterGatherer.after(Cursor { ..cursor, per_category: none }, 3, room: 3)
  unlimited.add(Shard.y.after(Cursor { ..cursor, per_category: none, shown: Map() }))
  expect placed(unlimited.winners()) == "C2 D3"
}

test "a report that covers nothing needs no room, but has to match" {
  var all = LetterGatherer.new(3, room: 0)
  var idle = Letters.new(3, first_arrival: 5)
  var small = Letters.new(2, first_arrival: 5)
  all.add(sent(idle.report()))
  expect all.add(sent(small.report())) fails :fewer_winners
  expect all.add(Shard.x.first_page()) fails :no_room
  expect all.winners().is_empty() and covered(all) == ""
}

test "a collector's later report overlaps its earlier one, and infinities are ranked" {
  var best = Letters.new(3, first_arrival: 10)
  best.offer(-F64.infinity(), "P")
  expect best.offer(0.0 / 0.0, "NaN") fails bestfew.NotANumber { arrival: 11 }
  best.offer(F64.infinity(), "Q")
  earlier = sent(best.report())
  best.offer(1.0, "R")
  later = sent(best.report())

  var first = LetterGatherer.new(3, room: 3), second = LetterGatherer.new(3, room: 3)
  first.add(earlier)
  expect placed(first.winners()) == "Q12 P10" and covered(first) == "10-13"
  expect first.add(later) fails :overlapping
  second.add(later)
  expect placed(second.winners()) == "Q12 R13 P10" and covered(second) == "10-14"
}

test "a gatherer's report has its own count, so only one that's no larger accepts it" {
  var early = offered(Letters.new(3, first_arrival: 0), 3)
  var late = offered(Letters.new(3, first_arrival: 3))
  var rack = LetterGatherer.new(2, room: 1)
  rack.add(sent(late.report()))
  rack.add(sent(early.report()))
  report = sent(rack.report())
  expect report.count == 2 and report.stretches == [Stretch { start: 0, end: 6 }]
  expect placed(report.winners) == "B1 E4"

  var larger = LetterGatherer.new(3, room: 1), smaller = LetterGatherer.new(1, room: 1)
  expect larger.add(report) fails :fewer_winners
  smaller.add(report)
  expect covered(larger) == "" and placed(smaller.winners()) == "E4" and covered(smaller) == "0-6"
}

test "a gatherer has its own words for the refusals that it shares with a merge" {
  expect "{GatherError.fewer_winners}"
    == "the report keeps fewer winners, so it may have dropped some"
  expect "{GatherError.different_limit}" == "the report has a different category limit"
  expect "{GatherError.different_page}" == "the report is for a different page"
}
