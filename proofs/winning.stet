// Why a collector may forget an item as soon as it loses.

part of winning

// Whether `part` is a stream that only has items of the stream `all`.
pub spec fn is_part<Score: Number, Item: Owned>(
  part: [Entry<Score, Item>],
  all: [Entry<Score, Item>],
) -> Bool {
  is_stream(part) and is_stream(all) and every entry in part { is_in(entry, all) }
}

// How many of a category's `size` items the limit allows.
pub spec fn Rules.allows(self, category: Int, size: Int) -> Int {
  limit = @limit else return size
  min(size, max(limit.quota(category), 0))
}

// An item that loses in part of a stream loses in all of it.
pub proof fn losers_stay_losers<Score: Number, Item: Owned>(
  rules: Rules<Score>,
  part: [Entry<Score, Item>],
  all: [Entry<Score, Item>],
) {
  require is_part(part, all)
  claim every entry in part {
    if wins(rules, all, entry) { wins(rules, part, entry) }
  } by {
    more_rivals(rules, part, all, entry.category, entry.score, entry.arrival)
    more_ahead(rules, part, all, entry.score, entry.arrival)
  }
}

// If part of a stream has all its winners, nothing else wins in that part.
pub proof fn winners_are_enough<Score: Number, Item: Owned>(
  rules: Rules<Score>,
  part: [Entry<Score, Item>],
  all: [Entry<Score, Item>],
  entry: Entry<Score, Item>,
) {
  require is_part(part, all), wins(rules, part, entry)
  require every other in all {
    if wins(rules, all, other) { is_in(other, part) }
  }

  claim wins(rules, all, entry)

  winners_fill_the_count(rules, part, all, entry.score, entry.arrival)
  winners_fill_the_category(rules, part, all, entry.category, entry.score, entry.arrival)
}

proof fn winners_fill_the_count<Score: Number, Item: Owned>(
  rules: Rules<Score>,
  part: [Entry<Score, Item>],
  all: [Entry<Score, Item>],
  score: Score,
  arrival: Int,
) {
  require is_part(part, all),
    every other in all {
      if wins(rules, all, other) { is_in(other, part) }
    }

  claim allowed_ahead(rules, part, score, arrival)
    >= min(allowed_ahead(rules, all, score, arrival), rules.count)

  winners_ahead(rules, all, score, arrival)
  prove every other in all {
    if is_allowed(rules, all, other) { is_allowed(rules, part, other) }
  } by {
    more_rivals(rules, part, all, other.category, other.score, other.arrival)
  }

  counts_no_more(
    all,
    other => beats(other, score, arrival) and wins(rules, all, other),
    part,
    other => beats(other, score, arrival) and is_allowed(rules, part, other),
  )
}

proof fn winners_fill_the_category<Score: Number, Item: Owned>(
  rules: Rules<Score>,
  part: [Entry<Score, Item>],
  all: [Entry<Score, Item>],
  category: Int,
  score: Score,
  arrival: Int,
) {
  require is_part(part, all),
    every other in all {
      if wins(rules, all, other) { is_in(other, part) }
    }

  require allowed_ahead(rules, all, score, arrival) < rules.count
  claim rivals_ahead(rules, part, category, score, arrival)
    >= rules.allows(category, rivals_ahead(rules, all, category, score, arrival))

  allowed_rivals(rules, all, category, score, arrival)

  counts_no_more(
    all,
    other => is_rival(rules, other, category, score, arrival) and is_allowed(rules, all, other),
    part,
    other => is_rival(rules, other, category, score, arrival),
  )
}

// Whatever is ahead of one rank is ahead of a worse one.
pub proof fn more_ahead_of_worse<Score: Number, Item: Owned>(
  rules: Rules<Score>,
  stream: [Entry<Score, Item>],
  category: Int,
  score: Score,
  arrival: Int,
  worse_score: Score,
  worse_arrival: Int,
) {
  require score > worse_score or (score == worse_score and arrival <= worse_arrival)
  claim allowed_ahead(rules, stream, score, arrival)
    <= allowed_ahead(rules, stream, worse_score, worse_arrival)
  claim rivals_ahead(rules, stream, category, score, arrival)
    <= rivals_ahead(rules, stream, category, worse_score, worse_arrival)
}

pub proof fn more_rivals<Score: Number, Item: Owned>(
  rules: Rules<Score>,
  part: [Entry<Score, Item>],
  all: [Entry<Score, Item>],
  category: Int,
  score: Score,
  arrival: Int,
) {
  require is_part(part, all)
  claim rivals_ahead(rules, part, category, score, arrival)
    <= rivals_ahead(rules, all, category, score, arrival)
}

// More items may push an allowed one over the limit, but only by taking its place.
pub proof fn more_ahead<Score: Number, Item: Owned>(
  rules: Rules<Score>,
  part: [Entry<Score, Item>],
  all: [Entry<Score, Item>],
  score: Score,
  arrival: Int,
) {
  require is_part(part, all)
  claim allowed_ahead(rules, part, score, arrival) <= allowed_ahead(rules, all, score, arrival)

  categories = categories_ahead(rules, part, score, arrival)
  prove every category in categories {
    categories.count_of(category)
      <= rules.allows(category, rivals_ahead(rules, all, category, score, arrival))
  } by {
    counts_category(rules, part, category, score, arrival)
    more_rivals(rules, part, all, category, score, arrival)
  }

  enough_ahead(rules, all, categories, score, arrival)
}

// If some of the items ahead of a rank would all fit within the limit, at least as many are
// allowed.
pub proof fn enough_ahead<Score: Number, Item: Owned>(
  rules: Rules<Score>,
  stream: [Entry<Score, Item>],
  categories: [Int],
  score: Score,
  arrival: Int,
) {
  require is_stream(stream)
  require every category in categories {
    categories.count_of(category)
      <= rules.allows(category, rivals_ahead(rules, stream, category, score, arrival))
  }

  claim categories.size <= allowed_ahead(rules, stream, score, arrival)

  allowed = categories_ahead(rules, stream, score, arrival)
  prove every category in categories {
    categories.count_of(category) <= allowed.count_of(category)
  } by {
    counts_category(rules, stream, category, score, arrival)
  }

  fewer_of_each(categories, allowed)
}

spec fn categories_ahead<Score: Number, Item: Owned>(
  rules: Rules<Score>,
  stream: [Entry<Score, Item>],
  score: Score,
  arrival: Int,
) -> [Int] {
  opaque

  claim result.size == allowed_ahead(rules, stream, score, arrival) by {
    unfold allowed_ahead(rules, stream, score, arrival)
  }

  stream
    .filter(other => beats(other, score, arrival) and is_allowed(rules, stream, other))
    .map(other => other.category)
}

proof fn counts_category<Score: Number, Item: Owned>(
  rules: Rules<Score>,
  stream: [Entry<Score, Item>],
  category: Int,
  score: Score,
  arrival: Int,
) {
  require is_stream(stream)
  claim categories_ahead(rules, stream, score, arrival).count_of(category)
    == rules.allows(category, rivals_ahead(rules, stream, category, score, arrival))

  allowed_rivals(rules, stream, category, score, arrival)
  unfold categories_ahead(rules, stream, score, arrival)
}

proof fn fewer_of_each(fewer: [Int], more: [Int]) {
  require every value in fewer { fewer.count_of(value) <= more.count_of(value) }
  decreases fewer.size
  claim fewer.size <= more.size

  if fewer.size == 0 { return }
  first = fewer[0]
  (rest, more_rest) = (all_but(fewer, first), all_but(more, first))

  fewer_of_each(rest, more_rest)
}

spec fn all_but(values: [Int], gone: Int) -> [Int] {
  claim result.size == values.size - values.count_of(gone)

  values.filter(value => value != gone)
}

// The limit leaves as many of a category's items ahead of a rank as it allows.
proof fn allowed_rivals<Score: Number, Item: Owned>(
  rules: Rules<Score>,
  stream: [Entry<Score, Item>],
  category: Int,
  score: Score,
  arrival: Int,
) {
  require is_stream(stream)
  claim stream.count(
    other => is_rival(rules, other, category, score, arrival) and is_allowed(rules, stream, other)
  ) == rules.allows(category, rivals_ahead(rules, stream, category, score, arrival))

  rivals = stream.filter(other => is_rival(rules, other, category, score, arrival))
  quota = rules.allows(category, rivals.size)
  first_places(rivals, quota)
  prove every rival in rivals {
    is_allowed(rules, stream, rival) == (place(rivals, rival) < quota)
  } by {
    counts_filtered(
      stream,
      other => is_rival(rules, other, category, score, arrival),
      other => beats(other, rival.score, rival.arrival),
      other => is_rival(rules, other, category, rival.score, rival.arrival),
    )
  }

  count_same(
    rivals,
    rival => is_allowed(rules, stream, rival),
    rival => place(rivals, rival) < quota,
  )
}

// The first `count` of the allowed items ahead of a rank are winners.
proof fn winners_ahead<Score: Number, Item: Owned>(
  rules: Rules<Score>,
  stream: [Entry<Score, Item>],
  score: Score,
  arrival: Int,
) {
  require is_stream(stream)
  claim stream.count(other => beats(other, score, arrival) and wins(rules, stream, other))
    == min(allowed_ahead(rules, stream, score, arrival), max(rules.count, 0))

  allowed =
    stream.filter(other => beats(other, score, arrival) and is_allowed(rules, stream, other))
  count = min(allowed.size, max(rules.count, 0))
  first_places(allowed, count)
  prove every entry in allowed {
    wins(rules, stream, entry) == (place(allowed, entry) < count)
  } by {
    counts_filtered(
      stream,
      other => beats(other, score, arrival) and is_allowed(rules, stream, other),
      other => beats(other, entry.score, entry.arrival),
      other => beats(other, entry.score, entry.arrival) and is_allowed(rules, stream, other),
    )
  }

  counts_filtered(
    stream,
    other => beats(other, score, arrival) and is_allowed(rules, stream, other),
    other => wins(rules, stream, other),
    other => beats(other, score, arrival) and wins(rules, stream, other),
  )
}

// Where a sort would put an item.
spec fn place<Score: Number, Item: Owned>(
  stream: [Entry<Score, Item>],
  entry: Entry<Score, Item>,
) -> Int {
  stream.count(other => beats(other, entry.score, entry.arrival))
}

// No two items share a place, so exactly `count` of them are in the first `count` places.
proof fn first_places<Score: Number, Item: Owned>(stream: [Entry<Score, Item>], count: Int) {
  require is_stream(stream), 0 <= count <= stream.size
  claim every entry in stream { place(stream, entry) < stream.size }
  claim stream.count(entry => place(stream, entry) < count) == count

  places = stream.map(entry => place(stream, entry))

  marks.fills_its_range(places, count)
}

pub proof fn filter_is_stream<Score: Number, Item: Owned>(
  stream: [Entry<Score, Item>],
  test: fn(Entry<Score, Item>) -> Bool,
) {
  require is_stream(stream)
  decreases stream.size
  claim is_part(stream.filter(test), stream)

  if stream.size > 0 { filter_is_stream(stream[..stream.size - 1], test) }
}

proof fn counts_filtered<T: Exact>(
  items: [T],
  keep: fn(T) -> Bool,
  test: fn(T) -> Bool,
  both: fn(T) -> Bool,
) {
  require every item in items { both(item) == (keep(item) and test(item)) }
  decreases items.size
  claim items.filter(keep).count(test) == items.count(both)

  if items.size > 0 { counts_filtered(items[..items.size - 1], keep, test, both) }
}

// If each item that one stream counts is counted by another, the other's count is no smaller.
proof fn counts_no_more<Score: Number, Item: Owned>(
  a: [Entry<Score, Item>],
  in_a: fn(Entry<Score, Item>) -> Bool,
  b: [Entry<Score, Item>],
  in_b: fn(Entry<Score, Item>) -> Bool,
) {
  require is_stream(a),
    is_stream(b),
    every entry in a {
      if in_a(entry) { in_b(entry) and is_in(entry, b) }
    }

  decreases a.size + b.size
  claim a.count(in_a) <= b.count(in_b)

  if a.size == 0 { return }
  last = a[a.size - 1]
  if not in_a(last) {
    counts_no_more(a[..a.size - 1], in_a, b, in_b)
  } else if identical(last, b[b.size - 1]) {
    counts_no_more(a[..a.size - 1], in_a, b[..b.size - 1], in_b)
  } else {
    counts_no_more(a, in_a, b[..b.size - 1], in_b)
  }
}

pub proof fn is_only_one<Score: Number, Item: Owned>(
  stream: [Entry<Score, Item>],
  entry: Entry<Score, Item>,
) {
  require is_stream(stream), is_in(entry, stream)
  claim every other in stream {
    if other.arrival == entry.arrival { identical(other, entry) }
  }
}

// There are never more than `count` winners.
pub proof fn few_win<Score: Number, Item: Owned>(
  rules: Rules<Score>,
  stream: [Entry<Score, Item>],
  winners: [Entry<Score, Item>],
) {
  require is_part(winners, stream), every entry in winners { wins(rules, stream, entry) }
  claim winners.size <= max(rules.count, 0)

  if winners.size == 0 { return }
  prove every entry in winners { place(winners, entry) < rules.count } by {
    counts_no_more(
      winners,
      other => beats(other, entry.score, entry.arrival),
      stream,
      other => beats(other, entry.score, entry.arrival) and is_allowed(rules, stream, other),
    )
  }

  first_places(winners, winners.size - 1)
}
