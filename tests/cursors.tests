// Cursors that go to a client and come back, and those that a client has made up.

import bestfew { Collector, Cursor }
import json
import ./letters { Letters, names, usual }
import ./model { TestCollector }
import ./streams { SmallOffer, offer_each, offers_of, stream_of, with_scores }

test "each page can follow a cursor that was sent by itself" {
  var best = Letters.new(2, per_category: 2), pages = List<Text>()
  for _ in names {
    best.offer_all(usual.scores, at => names[at], at => usual.categories[at])
    page = best.page()
    pages.push(page.winners.map(winner => winner.item).join(" "))
    text = json.encode(page.next else break)
    best = Letters.after(json.decode<Cursor<F64>>(text), 2)
  }

  expect pages == ["E B", "F D", ""]
}

test "a cursor whose score is NaN fails when it's read" {
  expect json.decode<Cursor<F64>>(`{"score":"Infinity","arrival":1,"shown":[]}`).score > 0.0
  expect json.decode<Cursor<F64>>(`{"score":"NaN","arrival":1,"shown":[]}`) fails json.Error {
    cause: :invalid,
    ..,
  }
}

fn expect_to_survive<Score: Number + json.Json>(cursor: Cursor<Score>) {
  text = json.encode(cursor)
  expect json.decode<Cursor<Score>>(text) == cursor

  // A report only keeps the counts if there's a limit.
  if cursor.per_category is none and not cursor.shown.is_empty() { return }
  var best = Collector<Score, Text>.after(cursor, 1)
  expect json.encode(best.report()).contains(`"cursor":` + text)
}

type Price = Decimal(2)

test "any cursor survives JSON by itself, in the form that it has inside a report" (
  whole: Cursor<Int>,
  narrow: Cursor<F32>,
  wide: Cursor<F64>,
  exact: Cursor<Price>,
) {
  expect_to_survive(whole)
  expect_to_survive(narrow)
  expect_to_survive(wide)
  expect_to_survive(exact)
}

test "a cursor can go to a client and come back, for a page of another size" {
  stream = stream_of(:few_scores, 100, 4, category_count: 9)
  var first = TestCollector.new(5, per_category: 2)
  offer_each(edit first, stream)
  cursor = first.page().next else panic("the page is full")

  var second = TestCollector.after(json.decode<Cursor<Int>>(json.encode(cursor)), 3)
  offer_each(edit second, stream)
  expect second.winners() == model.ranking(stream, 2)[5..8]
}

test "a cursor that a client has made up is safe to continue from" (
  cursor: Cursor<Int>,
  small: List<SmallOffer>,
) {
  var best = TestCollector.after(cursor, 2)
  offer_each(edit best, offers_of(small))
  expect best.page().winners.all(winner => winner.score <= cursor.score)
}

test "a cursor's counts can be as large as a Size" {
  most = Size.largest()
  room = each(0, 1)
  shown: Map<Int, Size> = Map.of_pairs([(0, most - room)])
  var best = TestCollector.after(Cursor { score: 9, arrival: 0, per_category: most, shown }, 1)
  offer_each(edit best, with_scores([1, 2, 3]))
  page = best.page()
  expect page.winners.size == room
  expect page.next?.shown.get(0) == if room == 1 { some(most) } else { none }
}

test "a category that has had more than its limit gets no more" {
  cursor = Cursor { score: 9, arrival: 0, per_category: 1, shown: Map.of_pairs([(0, 5)]) }
  var best = TestCollector.after(cursor, 2)
  offer_each(edit best, with_scores([1, 2, 3, 4, 5]))
  expect best.winners().is_empty()
}
