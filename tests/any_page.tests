// Makes a collector or a gatherer for whichever page a test has reached. That's the first if
// there's no cursor, and otherwise the cursor has the category limit.

import bestfew { Collector, Cursor, Gatherer }

pub fn collector_for<Score: Number>(
  cursor: Cursor<Score>?,
  count: Size,
  per_category: Size?,
  start: Size,
  hash_seed: u64 = 0,
) -> Collector<Score, Text> {
  if cursor is some(last) {
    return Collector<Score, Text>.after(last, count, start, hash_seed)
  }

  Collector<Score, Text>.new(count, per_category, start, hash_seed)
}

pub fn gatherer_for<Score: Number, Item: Owned>(
  cursor: Cursor<Score>?,
  count: Size,
  per_category: Size?,
  room: Size,
  hash_seed: u64 = 0,
) -> Gatherer<Score, Item> {
  if cursor is some(last) {
    return Gatherer<Score, Item>.after(last, count, room, hash_seed)
  }

  Gatherer<Score, Item>.new(count, room, per_category, hash_seed)
}
