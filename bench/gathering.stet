// Checks that 1,000 reports of 1,000 winners are gathered in well under a second, in any order, and
// that their winners are those of one collector.

import bestfew { Collector, Gatherer, Report }
import json
import random

const count = 1000
const shard_count = 1000
const shard_size = 1500

// The slowest takes about a tenth of this.
const max_time = 500ms

// With level scores, every winner ties with the cutoff.
type Trend = shuffled | rising | falling | level
type Order = forward | backward | odd_then_even | shuffled

type Reports = List<Report<F64, Int>>

fn offer_shard(edit best: Collector<F64, Int>, shard: Size, trend: Trend) {
  var rng = random.new(shard)
  for at in shard * shard_size..(shard + 1) * shard_size {
    score = match trend {
      :shuffled => rng.float()
      :rising => F64(at)
      :falling => -F64(at)
      :level => 1.0
    }

    best.offer(score, at, category: rng.below(600))
  }
}

fn shards_in(order: Order) -> List<Int> {
  var shards = List.filled_by(shard_count, shard => shard), rng = random.new(1)
  match order {
    :forward => {}
    :backward => shards.reverse()
    :odd_then_even => shards.sort_by(shard => 1 - shard % 2)
    :shuffled => rng.shuffle(edit shards)
  }

  shards
}

// Prints how long each order took, and returns whether all were quick enough.
fn check(trend: Trend, per_category: Size?) -> Bool {
  var whole = Collector<F64, Int>.new(count, per_category), reports = Reports()
  for shard in 0..shard_count {
    var best = Collector<F64, Int>.new(count, per_category, shard * shard_size)
    offer_shard(edit best, shard, trend)
    offer_shard(edit whole, shard, trend)
    reports.push(best.report())
    if reports[shard].winners.size != count { panic("each report is full") }
  }

  var is_quick = true
  for order in Order.all {
    began = Clock.monotonic()
    var all = Gatherer<F64, Int>.new(count, room: shard_count, per_category)
    for shard in shards_in(order) { all.add(reports[shard]) }
    page = all.page()
    took = Clock.monotonic() - began

    if page != whole.page() { panic("a gatherer and a collector agree") }
    is_quick &= took <= max_time
    verdict = if took <= max_time { "ok" } else { "TOO SLOW" }
    limit = if per_category is none { "no limit" } else { "a limit" }
    Console.print("{verdict}: {took.ms()} ms for {trend.name} scores with {limit}, {order.name}")
  }

  if trend is :shuffled { time_reading(reports) }
  is_quick
}

// This comes before gathering, and can be spread over many cores, so it's only printed.
fn time_reading(reports: Reports) {
  texts = reports.map(report => json.encode(report))
  began = Clock.monotonic()
  copies = texts.map(text => json.decode<Report<F64, Int>>(text))
  Console.print("{(Clock.monotonic() - began).ms()} ms to read those from JSON")
  if copies != reports { panic("a report survives JSON") }
}

fn main() -> u8 {
  var is_quick = true
  for trend in Trend.all {
    is_quick &= check(trend, none)
    is_quick &= check(trend, 3)
  }

  u8(Int(not is_quick))
}
