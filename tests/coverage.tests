// The stream is A to F, at the positions 0 to 5. Part X has A, B and C, and part Y has D, E and F.

import bestfew { Collector, Gatherer, Report, Stretch, Winner }
import json

type Letters = Collector<F64, Text>

const names: List<Text> = ["A", "B", "C", "D", "E", "F"]
const scores: List<F64> = [4.0, 8.0, 6.0, 5.0, 9.0, 6.0]

// A collector for the best 3 that has been offered the letters from `start` up to `end`.
fn letters(start: Size, end: Size) -> Letters {
  var best = Letters.new(3, first_arrival: start)
  for at in start..end { best.offer(scores[at], names[at]) }
  best
}

fn placed(winners: [Winner<F64, Text>]) -> Text {
  winners.map(winner => "{winner.item}{winner.arrival}").join(" ")
}

fn sent(report: Report<F64, Text>) -> Report<F64, Text> {
  json.decode<Report<F64, Text>>(json.encode(report))
}

test "a report leaves out the positions before the first part that was taken in" {
  var relay = Letters.new(3, first_arrival: each(none, some(Size(0)))), x = letters(0, 3)
  relay.merge(letters(3, 6))
  report = sent(relay.report())
  expect report.stretches == [Stretch { start: 3, end: 6 }]

  var all = Gatherer<F64, Text>.new(3, room: 2)
  all.add(report)
  all.add(sent(x.report()))
  expect placed(all.winners()) == "E4 B1 C2" and all.stretches() == [Stretch { start: 0, end: 6 }]
}
