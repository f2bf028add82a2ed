// Searches three shards a page at a time. Only JSON goes between the machines.

import bestfew { Collector, Cursor, Gatherer, Report, Stretch }
import json

const page_size = 3
const shard_count = 3
const shard_size = 2
const scores: List<F64> = [5.0, 7.0, 5.0, 5.0, 9.0, 5.0]

// This runs on each shard's machine. `start` is where its items begin in the whole index.
fn search_shard(start: Size, request: Str) -> Text {
  var best = if json.decode<Cursor<F64>?>(request) is some(cursor) {
    Collector<F64, Text>.after(cursor, page_size, first_arrival: start)
  } else {
    Collector<F64, Text>.new(page_size, first_arrival: start)
  }

  for at in start..start + shard_size { best.offer(scores[at], "item {at}") }
  json.encode(best.report())
}

fn main() {
  var next: Cursor<F64>? = none
  loop {
    var all = if next is some(cursor) {
      Gatherer<F64, Text>.after(cursor, page_size, room: shard_count)
    } else {
      Gatherer<F64, Text>.new(page_size, room: shard_count)
    }

    // The shards answer in any order, and one answers twice. Any other refusal ends the search.
    for shard in [2, 0, 2, 1] {
      reply = search_shard(shard * shard_size, json.encode(next))
      report = json.decode<Report<F64, Text>>(reply)
      all.add(report) catch :overlapping {}
    }

    // Paging is only exact if every page covers the same stretches.
    if all.stretches() != [Stretch { start: 0, end: shard_count * shard_size }] {
      return Console.print("A shard hasn't answered")
    }

    page = all.page()
    for winner in page.winners { Console.print("{winner.score} {winner.item}") }
    if page.next is none { return }
    next = page.next
  }
}
