// Worked examples of a minimum. changing_minimums.tests compares generated ones with the plain
// sort.

import bestfew { NotANumber, Stretch }
import ./letters { LetterGatherer, Letters, Stream, names, offered, placed, sent, usual }

// In this stream C is the best of its category, so it wins under a limit of 1.
const regrouped = Stream { ..usual, categories: [2, 1, 2, 2, 1, 2] }

fn with_minimum(take best: Letters, minimum: F64) -> Letters {
  best.set_minimum(minimum)
  best
}

test "a minimum is the cutoff at once, and what it rules out still takes up its position" {
  var best = with_minimum(Letters.new(3), 6.0)
  expect best.cutoff() == 6.0
  best = offered(best)
  page = best.page()
  expect placed(page.winners) == "E4 B1" and page.next is none and best.next_arrival == 6
}

test "a batch is only asked to make the items that exceed the minimum" {
  var best = with_minimum(Letters.new(3), 6.0), made = ""
  best.offer_all(usual.scores, at => {
    made.add(names[at])
    names[at]
  })

  page = best.page()
  expect placed(page.winners) == "E4 B1" and page.next is none and best.next_arrival == 6
  expect made == "BE"
}

test "a minimum that's set or raised midway rules out earlier items too" {
  var best = offered(Letters.new(3), 4)
  expect placed(best.winners()) == "B1 C2 D3"
  best.set_minimum(6.0)
  expect best.cutoff() == 6.0 and placed(best.winners()) == "B1"
  best = offered(best)
  expect placed(best.winners()) == "E4 B1"
  best.set_minimum(8.0)
  expect best.cutoff() == 8.0 and placed(best.winners()) == "E4"
}

test "a minimum that's the cutoff rules out a winner that ties with it" {
  var best = offered(Letters.new(3))
  expect placed(best.winners()) == "E4 B1 C2" and best.cutoff() == 6.0
  best.set_minimum(6.0)
  expect placed(best.winners()) == "E4 B1"
}

test "a minimum that's below the cutoff leaves it as it is" {
  var best = offered(Letters.new(3))
  expect placed(best.winners()) == "E4 B1 C2"
  best.set_minimum(5.0)
  expect best.cutoff() == 6.0 and placed(best.winners()) == "E4 B1 C2"
}

test "a minimum and a category limit both apply" {
  var above_five = offered(with_minimum(Letters.new(3, per_category: 1), 5.0), stream: regrouped)
  var above_six = offered(with_minimum(Letters.new(3, per_category: 1), 6.0), stream: regrouped)
  expect placed(above_five.winners()) == "E4 C2" and placed(above_six.winners()) == "E4"
}

test "a cursor doesn't carry the minimum" {
  var first = offered(with_minimum(Letters.new(2), 5.0))
  expect placed(first.winners()) == "E4 B1"
  after_first = first.page().next else panic("the page is full")
  var second = offered(with_minimum(Letters.after(after_first, 2), 5.0))
  expect placed(second.winners()) == "C2 F5"
  after_second = second.page().next else panic("the page is full")

  var third = offered(with_minimum(Letters.after(after_second, 2), 5.0))
  expect third.page().winners.is_empty() and third.page().next is none
  var third_without = offered(Letters.after(after_second, 2))
  expect placed(third_without.page().winners) == "D3 A0"
}

test "a minimum applies to the items that are merged in" {
  var x = offered(with_minimum(Letters.new(4, first_arrival: 0), 6.0), 3)
  x.merge(offered(Letters.new(4, first_arrival: 3)))
  expect placed(x.winners()) == "E4 B1"
}

test "a collector doesn't take on the minimum of one that it takes in" {
  var x = offered(Letters.new(4, first_arrival: 0), 3)
  x.merge(offered(with_minimum(Letters.new(4, first_arrival: 3), 6.0)))
  expect placed(x.winners()) == "E4 B1 C2 A0" and x.minimum is none
  x.offer(5.0, "G")
  expect placed(x.winners()) == "E4 B1 C2 G6"
}

test "a report leaves out what the minimum ruled out, but covers its positions" {
  var all = LetterGatherer.new(2, room: 2), x = offered(Letters.new(2, first_arrival: 0), 3)
  all.add(sent(x.report()))
  expect placed(all.winners()) == "B1 C2"

  var y = offered(with_minimum(Letters.new(2, first_arrival: 3), all.winners()[1].score))
  report = sent(y.report())
  expect placed(report.winners) == "E4" and report.stretches == [Stretch { start: 3, end: 6 }]
  all.add(report)
  expect placed(all.winners()) == "E4 B1" and all.stretches() == [Stretch { start: 0, end: 6 }]
}

test "a minimum can be any score but NaN" {
  var best = Letters.new(3)
  expect best.set_minimum(0.0 / 0.0) fails :not_a_number
  expect best.cutoff() is none and best.minimum is none
  best.set_minimum(-0.0)
  best.offer(0.0, "P")
  expect best.offer(0.0 / 0.0, "NaN") fails NotANumber { arrival: 1 }
  best.offer(F64.infinity(), "Q")
  expect placed(best.winners()) == "Q2"
  best.set_minimum(F64.infinity())
  expect best.winners().is_empty()
}

test "the same minimum can be set again, and the two zeros are the same" {
  var best = with_minimum(Letters.new(3), 0.0)
  for minimum in [0.0, -0.0, 0.0] { best.set_minimum(minimum) }
  expect best.cutoff() == 0.0
}

test "a lower minimum is refused while the page is short, and changes nothing" {
  var best = offered(with_minimum(Letters.new(3), 6.0), each(0, 3, 6))
  expect best.set_minimum(5.0) fails :looser
  expect best.cutoff() == 6.0 and best.minimum == 6.0
  best = offered(best)
  expect placed(best.winners()) == "E4 B1"
}

test "candidates that are over the limit don't make a page full enough to lower the minimum" {
  var best = offered(with_minimum(Letters.new(3, per_category: 1), 4.0), stream: regrouped)
  expect best.set_minimum(3.0) fails :looser
  expect best.cutoff() == 4.0 and placed(best.winners()) == "E4 C2"
}

test "a lower minimum is accepted once the page is full, and the cutoff gets no looser" {
  var best = offered(with_minimum(Letters.new(3), 5.0))
  best.set_minimum(1.0)
  expect best.minimum == 1.0 and best.cutoff() == 6.0 and placed(best.winners()) == "E4 B1 C2"
}

test "a page of none is always full, and one with a category limit of 0 never is" {
  var of_none = with_minimum(Letters.new(0), 6.0)
  of_none.set_minimum(5.0)
  expect of_none.cutoff() == 6.0

  var limited = offered(with_minimum(Letters.new(3, per_category: 0), 6.0))
  expect limited.set_minimum(5.0) fails :looser
  expect limited.cutoff() == 6.0 and limited.winners().is_empty()
}

test "a refused minimum says why" {
  expect "{bestfew.MinimumError.not_a_number}" == "the minimum isn't a number"
  expect "{bestfew.MinimumError.looser}".starts_with("the minimum is lower than before")
}
