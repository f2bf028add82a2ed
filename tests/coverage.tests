// Which positions a collector's report covers, and when it's refused for them.

import bestfew { Collector, GapInPositions, PositionsNotFixed, Stretch }
import random
import ./letters { LetterGatherer, Letters, names, offered, placed, sent }
import ./model { TestCollector }
import ./streams { offer_each, with_scores }
import ./tracked { Tracked }

// A collector for the best 3 that has been offered the letters from `start` up to `end`.
fn part_of(start: Size, end: Size) -> Letters { offered(Letters.new(3, first_arrival: start), end) }

test "a report leaves out the positions before the first part that was taken in" {
  var relay = Letters.new(3, first_arrival: each(none, some(Size(0)))), x = part_of(0, 3)
  relay.merge(part_of(3, 6))
  report = sent(relay.report())
  expect report.stretches == [Stretch { start: 3, end: 6 }]

  var all = LetterGatherer.new(3, room: 2)
  all.add(report)
  all.add(sent(x.report()))
  expect placed(all.winners()) == "E4 B1 C2" and all.stretches() == [Stretch { start: 0, end: 6 }]
}

test "a gap that a merge skipped stops a report, and changes no winner" {
  var best = part_of(0, 1), relay = Letters.new(3)
  best.merge(part_of(2, 6))
  expect best.report() fails GapInPositions { gap: Stretch { start: 1, end: 2 } }
  expect placed(best.winners()) == "E4 C2 F5"

  relay.merge(best)
  expect relay.report() fails GapInPositions { gap: Stretch { start: 1, end: 2 } }
}

test "a refusal names one of several gaps, and passing over more items doesn't fill it" {
  var best = part_of(0, 1)
  best.merge(part_of(2, 3))
  best.merge(part_of(4, 6))
  expect best.report() fails GapInPositions { gap: Stretch { start: 1, end: 2 } }
  best.pass_over(5)
  expect best.report() fails GapInPositions { gap: Stretch { start: 1, end: 2 } }
  expect placed(best.winners()) == "E4 C2 F5" and best.next_arrival == 11
}

test "an empty part only leaves a gap once something follows it" {
  var best = part_of(0, 3)
  best.merge(Letters.new(3, first_arrival: 10))
  expect sent(best.report()).stretches == [Stretch { start: 0, end: 3 }]

  best.offer(7.0, "G")
  expect placed(best.winners()) == "B1 G10 C2"
  expect best.report() fails GapInPositions { gap: Stretch { start: 3, end: 10 } }
}

test "a batch that stops at a NaN is covered up to there, though a minimum rules out the rest" {
  var part = Letters.new(3, first_arrival: 3), relay = Letters.new(3)
  part.set_minimum(9.0)
  expect part.offer_all([5.0, 0.0 / 0.0, 6.0], at => names[3 + at]) fails _
  relay.merge(part)
  report = sent(relay.report())
  expect report.stretches == [Stretch { start: 3, end: 5 }] and report.winners.is_empty()
}

test "the refusal names the gap" {
  expect "{GapInPositions { gap: Stretch { start: 1, end: 2 } }}"
    == "the collector's positions have a gap, from 1 up to 2"
}

test "parts with a gap between them can be sent by way of a gatherer, and the gap filled" {
  var rack = LetterGatherer.new(3, room: 2), all = LetterGatherer.new(3, room: 2)
  var first = part_of(0, 1), late = part_of(1, 2), rest = part_of(2, 6)
  rack.add(first.report())
  rack.add(rest.report())
  all.add(sent(rack.report()))
  expect all.stretches() == [Stretch { start: 0, end: 1 }, Stretch { start: 2, end: 6 }]

  all.add(sent(late.report()))
  expect placed(all.winners()) == "E4 B1 C2"
}

test "a position that's passed over leaves no gap" {
  var best = part_of(0, 1)
  best.pass_over(1)
  best.merge(part_of(2, 6))
  report = sent(best.report())
  expect report.stretches == [Stretch { start: 0, end: 6 }] and placed(report.winners) == "C2 E4 F5"
}

test "a report covers what was passed over, even if nothing was offered" {
  var best = Letters.new(3, first_arrival: 3)
  best.pass_over(3)
  report = sent(best.report())
  expect report.stretches == [Stretch { start: 3, end: 6 }] and report.winners.is_empty()
}

test "a collector that was given no first position refuses to give a report" {
  var best = TestCollector.new(3)
  best.offer(5, "A")
  expect best.report() fails PositionsNotFixed {}
  expect best.winners().map(winner => winner.item) == ["A"]
}

test "a report covers NaNs, but not the positions that a merge skipped" {
  var best = Collector<F64, Text>.new(3, first_arrival: 10)
  expect best.report().stretches.is_empty()
  expect best.offer(0.0 / 0.0, "NaN") fails bestfew.NotANumber { arrival: 10 }
  expect best.report().stretches == [Stretch { start: 10, end: 11 }]
  best.merge(Collector<F64, Text>.new(3, first_arrival: 20))
  expect best.report().stretches == [Stretch { start: 10, end: 11 }]
}

test "a collector that has taken in fixed positions gives a report" {
  var best = TestCollector.new(3), later = TestCollector.new(3, first_arrival: 4)
  offer_each(edit later, with_scores([1]))
  best.merge(later)
  expect best.report().stretches == [Stretch { start: 4, end: 5 }]
}

test "a report covers just the positions that were offered or passed over, or is refused" (
  seed: Int,
) {
  var rng = random.new(seed)
  var parts = List.filled_by(5, _ => {
    start: Size? = if rng.below(3) > 0 { rng.below(6) } else { none }
    Tracked.new(2, none, start)
  })

  for step in 0..16 {
    later = copy parts[rng.below(parts.size)]
    edit part = parts[rng.below(parts.size)]
    match rng.below(5) {
      0 | 1 => part.offer(rng.below(3), "step {step}", 0)
      2 => part.pass_over(rng.below(3))
      else => part.merge(later)
    }

    expect part.collector.winners() == part.ranking(none).first_items(2)
    var is_seen = List.filled(part.end, false)
    for item in part.items { is_seen[item.arrival] = true }
    for position in part.passed_over { is_seen[position] = true }
    expected = model.stretches_of(is_seen)
    if not part.is_fixed {
      expect part.collector.report() fails PositionsNotFixed {}
    } else if expected.size > 1 {
      expect part.collector.report() fails GapInPositions { .. }
    } else {
      expect part.collector.report().stretches == expected
    }
  }
}
