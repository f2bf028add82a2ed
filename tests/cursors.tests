// Sends cursors through JSON by themselves.

import bestfew { Collector, Cursor }
import json
import ./letters { Letters, names, usual }

test "each page can follow a cursor that was sent by itself" {
  var best = Letters.new(2, per_category: 2), pages = List<Text>()
  for _ in names {
    best.offer_all(usual.scores, at => names[at], at => usual.categories[at])
    page = best.page()
    pages.push(page.winners.map(winner => winner.item).join(" "))
    text = json.encode(page.next else break)
    best = Letters.after(json.decode<Cursor<F64>>(text), 2)
  }

  expect pages == ["E B", "F D", ""]
}

test "a cursor whose score is NaN fails when it's read" {
  expect json.decode<Cursor<F64>>(`{"score":"Infinity","arrival":1,"shown":[]}`).score > 0.0
  expect json.decode<Cursor<F64>>(`{"score":"NaN","arrival":1,"shown":[]}`) fails json.Error {
    cause: :invalid,
    ..,
  }
}

fn expect_to_survive<Score: Number + json.Json>(cursor: Cursor<Score>) {
  text = json.encode(cursor)
  expect json.decode<Cursor<Score>>(text) == cursor

  // A report only keeps the counts if there's a limit.
  if cursor.per_category is none and not cursor.shown.is_empty() { return }
  var best = Collector<Score, Text>.after(cursor, 1)
  expect json.encode(best.report()).contains(`"cursor":` + text)
}

type Price = Decimal(2)

test "any cursor survives JSON by itself, in the form that it has inside a report" (
  whole: Cursor<Int>,
  narrow: Cursor<F32>,
  wide: Cursor<F64>,
  exact: Cursor<Price>,
) {
  expect_to_survive(whole)
  expect_to_survive(narrow)
  expect_to_survive(wide)
  expect_to_survive(exact)
}
