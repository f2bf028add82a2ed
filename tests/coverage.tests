// The stream is A to F, at the positions 0 to 5. Part X has A, B and C, and part Y has D, E and F.

import bestfew { Collector, GapInPositions, Gatherer, Report, Stretch, Winner }
import json

type Letters = Collector<F64, Text>

const names: List<Text> = ["A", "B", "C", "D", "E", "F"]
const scores: List<F64> = [4.0, 8.0, 6.0, 5.0, 9.0, 6.0]

// A collector for the best 3 that has been offered the letters from `start` up to `end`.
fn letters(start: Size, end: Size) -> Letters {
  var best = Letters.new(3, first_arrival: start)
  for at in start..end { best.offer(scores[at], names[at]) }
  best
}

fn placed(winners: [Winner<F64, Text>]) -> Text {
  winners.map(winner => "{winner.item}{winner.arrival}").join(" ")
}

fn sent(report: Report<F64, Text>) -> Report<F64, Text> {
  json.decode<Report<F64, Text>>(json.encode(report))
}

test "a report leaves out the positions before the first part that was taken in" {
  var relay = Letters.new(3, first_arrival: each(none, some(Size(0)))), x = letters(0, 3)
  relay.merge(letters(3, 6))
  report = sent(relay.report())
  expect report.stretches == [Stretch { start: 3, end: 6 }]

  var all = Gatherer<F64, Text>.new(3, room: 2)
  all.add(report)
  all.add(sent(x.report()))
  expect placed(all.winners()) == "E4 B1 C2" and all.stretches() == [Stretch { start: 0, end: 6 }]
}

test "a gap that a merge skipped stops a report, and changes no winner" {
  var best = letters(0, 1), relay = Letters.new(3)
  best.merge(letters(2, 6))
  expect best.report() fails GapInPositions { gap: Stretch { start: 1, end: 2 } }
  expect placed(best.winners()) == "E4 C2 F5"

  relay.merge(best)
  expect relay.report() fails GapInPositions { gap: Stretch { start: 1, end: 2 } }
}

test "an empty part only leaves a gap once something follows it" {
  var best = letters(0, 3)
  best.merge(Letters.new(3, first_arrival: 10))
  expect sent(best.report()).stretches == [Stretch { start: 0, end: 3 }]

  best.offer(7.0, "G")
  expect placed(best.winners()) == "B1 G10 C2"
  expect best.report() fails GapInPositions { gap: Stretch { start: 3, end: 10 } }
}

test "a batch that stops at a NaN is covered up to there, though a minimum rules out the rest" {
  var part = Letters.new(3, first_arrival: 3), relay = Letters.new(3)
  part.set_minimum(9.0)
  expect part.offer_all([5.0, 0.0 / 0.0, 6.0], at => names[3 + at]) fails _
  relay.merge(part)
  report = sent(relay.report())
  expect report.stretches == [Stretch { start: 3, end: 5 }] and report.winners.is_empty()
}

test "the refusal names the gap" {
  expect "{GapInPositions { gap: Stretch { start: 1, end: 2 } }}"
    == "the collector's positions have a gap, from 1 up to 2"
}

test "parts with a gap between them can be sent by way of a gatherer, and the gap filled" {
  var rack = Gatherer<F64, Text>.new(3, room: 2), all = Gatherer<F64, Text>.new(3, room: 2)
  var first = letters(0, 1), late = letters(1, 2), rest = letters(2, 6)
  rack.add(first.report())
  rack.add(rest.report())
  all.add(sent(rack.report()))
  expect all.stretches() == [Stretch { start: 0, end: 1 }, Stretch { start: 2, end: 6 }]

  all.add(sent(late.report()))
  expect placed(all.winners()) == "E4 B1 C2"
}

test "a position that's passed over leaves no gap" {
  var best = letters(0, 1)
  best.pass_over(1)
  best.merge(letters(2, 6))
  report = sent(best.report())
  expect report.stretches == [Stretch { start: 0, end: 6 }] and placed(report.winners) == "C2 E4 F5"
}

test "a report covers what was passed over, even if nothing was offered" {
  var best = Letters.new(3, first_arrival: 3)
  best.pass_over(3)
  report = sent(best.report())
  expect report.stretches == [Stretch { start: 3, end: 6 }] and report.winners.is_empty()
}
