// Sends reports through JSON, whole and damaged.

import bestfew { Collector, Cursor, RawReport, Report, Stretch, Winner }
import bytes
import json
import random
import ./any_page { gatherer_for }
import ./letters { Letters, offered, placed }

// Checks the reports of a first page and a second, with the largest positions and categories.
fn expect_to_survive<Score: Number + json.Json>(scores: [Score]) {
  var best = Collector<Score, Text>.new(scores.size - 1, per_category: 9, first_arrival: 1 << 56)
  best.offer_all(scores, at => "item {at}", at => Int.min_value() + at)
  var next = Collector<Score, Text>.after(best.page().next else panic("it's full"), 2, 1 << 56)
  next.offer_all(scores, at => "item {at}")
  for report in [best.report(), next.report()] {
    text = json.encode(report)
    expect json.decode<Report<Score, Text>>(text) == report

    // This tells 0.0 from -0.0.
    expect json.encode(json.decode<Report<Score, Text>>(text)) == text
  }
}

type Price = Decimal(2)

test "a report survives JSON exactly, whatever its scores" {
  infinity = F64.infinity()
  expect_to_survive([0.1, -0.0, 0.0, 5e-324, F64.max_value(), infinity, -infinity, -infinity])
  expect_to_survive<F32>([0.1, -0.0, 1e-45, F32.infinity(), -F32.infinity()])
  expect_to_survive([Int.max_value(), Int.max_value() - 1, Int.min_value()])
  expect_to_survive([u64.max_value(), u64.max_value() - 1, 0])
  expect_to_survive([Price.units(Int.max_value()), Price.units(-1)])
}

test "a later page's report is written in just this form" {
  var first = offered(Letters.new(2, per_category: 2))
  expect placed(first.page().winners) == "E4 B1"
  cursor = first.page().next else panic("the page is full")
  var y = offered(Letters.after(cursor, 2, first_arrival: 3))
  text = `{"count":2,"per_category":2,`
    + `"cursor":{"score":8,"arrival":1,"per_category":2,"shown":[[1,2]]},`
    + `"stretches":[{"start":3,"end":6}],`
    + `"winners":[{"score":5,"item":"D","category":2,"arrival":3},`
    + `{"score":6,"item":"F","category":2,"arrival":5}]}`
  expect json.encode(y.report()) == text and json.decode<Report<F64, Text>>(text) == y.report()
  expect json.encode(json.decode<Report<Int, Text>>(text)) == text
}

data Article { title: Text, pages: Int? }
data Reply is json.Json, bytes.Bytes { shard: Int, report: Report<F64, Article> }

test "a report of the caller's own items goes inside a message, or in another format" {
  var best = Collector<F64, Article>.new(2, first_arrival: 0)
  best.offer(-0.0, Article { title: "Rye", pages: none })
  reply = Reply { shard: 1, report: best.report() }
  expect json.decode<Reply>(json.encode(reply)) == reply
  expect json.decode<Reply>(json.encode(reply)).report.winners[0].score.bits() == (-0.0).bits()
  expect bytes.try_decode<Reply>(bytes.encode(reply)) == reply
}

// A sound report with no slack: it has `count` winners, and category 1 is at its limit.
fn sound_fields() -> RawReport<F64, Int> {
  RawReport {
    count: 3,
    per_category: 2,
    cursor: Cursor { score: 5.0, arrival: 2, per_category: 2, shown: Map.of_pairs([(1, 1)]) },
    stretches: [Stretch { start: 2, end: 4 }, Stretch { start: 6, end: 9 }],
    winners: [
      Winner { score: 5.0, item: 30, category: 1, arrival: 3 },
      Winner { score: 1.0, item: 60, category: 2, arrival: 6 },
      Winner { score: 4.0, item: 80, category: 2, arrival: 8 },
    ],
  }
}

fn read_back(raw: RawReport<F64, Int>) -> Report<F64, Int> {
  json.decode<Report<F64, Int>>(json.encode(raw))
}

type Damage =
  | nan
  | before_a_stretch
  | in_a_gap
  | after_the_stretches
  | shared_position
  | overlapping_stretches
  | backward_stretch
  | stretches_out_of_order
  | over_the_count
  | over_the_limit
  | over_the_limit_with_earlier_pages
  | above_the_cursor
  | at_the_cursor
  | another_limit_than_the_cursor

test "a damaged report fails when it's read" {
  var raw = sound_fields()
  expect read_back(raw).stand_in() == raw
  match each(Damage.all) {
    :nan => raw.winners[1].score = 0.0 / 0.0
    :before_a_stretch => raw.winners[1].arrival = 1
    :in_a_gap => raw.winners[1].arrival = each(4, 5)
    :after_the_stretches => raw.winners[1].arrival = each(9, Int.max_value())
    :shared_position => raw.winners[2].arrival = each(3, 6)
    :overlapping_stretches => raw.stretches[1].start = 3
    :backward_stretch => raw.stretches.push(Stretch { start: 11, end: 10 })
    :stretches_out_of_order => raw.stretches.reverse()
    :over_the_count => raw.count = 2
    :over_the_limit => {
      raw.cursor = none
      raw.winners[0].category = 2
    }
    :over_the_limit_with_earlier_pages => raw.winners[1].category = 1
    :above_the_cursor => raw.winners[1].score = 5.5
    :at_the_cursor => raw.winners[0].arrival = 2
    :another_limit_than_the_cursor => raw.per_category = each(none, 3)
  }

  expect Report<F64, Int>.from_stand_in(raw) is none
  expect read_back(raw) fails json.Error { cause: :invalid, .. }
}

test "a report's winners may come in any order, and its stretches may touch or be empty" {
  var raw = sound_fields()
  raw.winners.reverse()
  raw.stretches =
    [(2, 3), (3, 4), (0, 0), (6, 9), (7, 7)].map(((start, end)) => Stretch { start, end })
  expect read_back(raw).stand_in() == sound_fields()
}

// Whether a report is free of damage, done the slow and obvious way.
fn is_sound(raw: RawReport<F64, Int>) -> Bool {
  filled = raw.stretches.filter(stretch => stretch.start != stretch.end)
  limit = raw.per_category else Int.max_value()
  filled.all(stretch => stretch.start < stretch.end)
    and (every at in 1..filled.size { filled[at - 1].end <= filled[at].start })
    and raw.winners.size <= raw.count
    and (raw.cursor is none or raw.cursor?.per_category == raw.per_category)
    and raw.winners.all(winner => {
      earlier = raw.cursor?.shown.get(winner.category) else 0
      not winner.score.is_nan()
        and filled.any(stretch => stretch.start <= winner.arrival < stretch.end)
        and raw.winners.count(other => other.arrival == winner.arrival) == 1
        and earlier + raw.winners.count(other => other.category == winner.category) <= limit
        and if raw.cursor is some(last) {
          winner.score < last.score
            or (winner.score == last.score and winner.arrival > last.arrival)
        } else {
          true
        }
    })
}

// If a report can be read, a gatherer for its page has its winners, and can pass them on.
fn expect_no_panic(raw: RawReport<F64, Int>) {
  checked = Report<F64, Int>.from_stand_in(raw)
  expect (checked is not none) == is_sound(raw)
  report = checked else return
  (count, room) = (min(report.count, 2), report.stretches.size)
  var all = gatherer_for<F64, Int>(report.cursor, count, report.per_category, room)
  all.add(report)
  best_first = raw.winners.sorted_by(winner => (-winner.score + 0.0, winner.arrival))
  expect all.page().winners == best_first.first_items(count)
  expect read_back(all.report().stand_in()) == all.report()
}

test "a report that's made up causes no panic" (raw: RawReport<F64, Int>) { expect_no_panic(raw) }

test "a report with a few numbers changed is read just if it's still sound" (seed: Int) {
  var rng = random.new(seed), raw = sound_fields()
  for _ in 0..=rng.below(3) {
    position = if rng.below(5) == 0 { Int.max_value() - rng.below(2) } else { rng.below(11) }
    size = if rng.below(3) == 0 { Size.largest() } else { rng.below(5) }
    match rng.below(8) {
      0 => raw.winners[rng.below(3)].arrival = position
      1 => raw.winners[rng.below(3)].score = [5.0, 6.0, -F64.infinity(), 0.0 / 0.0][rng.below(4)]
      2 => raw.winners[rng.below(3)].category = rng.below(4)
      3 => raw.stretches[rng.below(2)].start = position
      4 => raw.stretches[rng.below(2)].end = position
      5 => raw.count = size
      6 => (raw.cursor, raw.per_category) = (none, size)
      else => if edit raw.cursor is some(cursor) { cursor.shown[rng.below(3)] = size }
    }
  }

  expect_no_panic(raw)
}

test "the last position of all can be gathered" {
  end = Int.max_value()
  winner = Winner { score: 1.0, item: 0, category: 0, arrival: end - 1 }
  expect_no_panic(RawReport {
    ..sound_fields(),
    count: Size.largest(),
    stretches: [Stretch { start: 0, end }],
    winners: [winner],
  })
}
