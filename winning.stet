// The spec's rule for who wins, as claims state it. None of this is built, and it shares nothing
// with the code.
//
// Sort the stream, best first, and leave out each item whose category has already had its limit.
// The winners are the first `count` that are left. That's said here by counting who is ahead.

part proofs/covering, proofs/minimum, proofs/pages, proofs/winning

import ./marks
import ./rank { Category, Entry, Rank }
import ./stretches { Stretch, covers }

pub spec data Limit { per_category: Int, shown: Map<Category, Size> }
pub spec data Rules<Score: Number> { count: Int, limit: Limit?, last_shown: Rank<Score>? }

// Whether a list has every winner of a stream and nothing else, best first.
pub spec fn are_the_winners<Score: Number, Item: Owned>(
  rules: Rules<Score>,
  stream: [Entry<Score, Item>],
  list: [Entry<Score, Item>],
) -> Bool {
  (every entry in list { is_in(entry, stream) and wins(rules, stream, entry) })
    and (every entry in stream {
      if wins(rules, stream, entry) { is_in(entry, list) }
    })
    and every later in 0..list.size {
      every earlier in 0..later { beats(list[earlier], list[later].score, list[later].arrival) }
    }
}

// Whether a list has just those of the usual winners that exceed a minimum, best first.
pub spec fn are_the_winners_above<Score: Number, Item: Owned>(
  rules: Rules<Score>,
  stream: [Entry<Score, Item>],
  minimum: Score?,
  list: [Entry<Score, Item>],
) -> Bool {
  (every entry in list {
    is_in(entry, stream) and wins_above(rules, stream, minimum, entry)
  })
    and (every entry in stream {
      if wins_above(rules, stream, minimum, entry) { is_in(entry, list) }
    })
    and every later in 0..list.size {
      every earlier in 0..later { beats(list[earlier], list[later].score, list[later].arrival) }
    }
}

pub spec fn wins_above<Score: Number, Item: Owned>(
  rules: Rules<Score>,
  stream: [Entry<Score, Item>],
  minimum: Score?,
  entry: Entry<Score, Item>,
) -> Bool {
  wins(rules, stream, entry) and exceeds(entry.score, minimum)
}

pub spec fn exceeds<Score: Number>(score: Score, minimum: Score?) -> Bool {
  if minimum is some(least) { score > least } else { true }
}

// The items of a stream that a minimum doesn't rule out.
pub spec fn above<Score: Number, Item: Owned>(
  stream: [Entry<Score, Item>],
  minimum: Score?,
) -> [Entry<Score, Item>] {
  opaque

  claim if minimum is none { identical(result, stream) }

  stream.filter(entry => exceeds(entry.score, minimum))
}

pub spec fn wins<Score: Number, Item: Owned>(
  rules: Rules<Score>,
  stream: [Entry<Score, Item>],
  entry: Entry<Score, Item>,
) -> Bool {
  is_allowed(rules, stream, entry)
    and allowed_ahead(rules, stream, entry.score, entry.arrival) < rules.count
}

// Whether an item is left once those of earlier pages, and those over the limit, are taken out.
pub spec fn is_allowed<Score: Number, Item: Owned>(
  rules: Rules<Score>,
  stream: [Entry<Score, Item>],
  entry: Entry<Score, Item>,
) -> Bool {
  is_new(rules, entry)
    and rules.has_room(
      entry.category,
      rivals_ahead(rules, stream, entry.category, entry.score, entry.arrival),
    )
}

pub spec fn allowed_ahead<Score: Number, Item: Owned>(
  rules: Rules<Score>,
  stream: [Entry<Score, Item>],
  score: Score,
  arrival: Int,
) -> Int {
  opaque

  claim result >= 0

  stream.count(other => beats(other, score, arrival) and is_allowed(rules, stream, other))
}

pub spec fn rivals_ahead<Score: Number, Item: Owned>(
  rules: Rules<Score>,
  stream: [Entry<Score, Item>],
  category: Int,
  score: Score,
  arrival: Int,
) -> Int {
  opaque

  claim result >= 0

  stream.count(other => is_rival(rules, other, category, score, arrival))
}

pub spec fn is_rival<Score: Number, Item: Owned>(
  rules: Rules<Score>,
  other: Entry<Score, Item>,
  category: Int,
  score: Score,
  arrival: Int,
) -> Bool {
  other.category == category and is_new(rules, other) and beats(other, score, arrival)
}

// A higher score is better, and a tie goes to the earlier arrival.
pub spec fn beats<Score: Number, Item: Owned>(
  entry: Entry<Score, Item>,
  score: Score,
  arrival: Int,
) -> Bool {
  entry.score > score or (entry.score == score and entry.arrival < arrival)
}

// Whether an item ranks after the last winner of the page before.
pub spec fn is_new<Score: Number, Item: Owned>(
  rules: Rules<Score>,
  entry: Entry<Score, Item>,
) -> Bool {
  last = rules.last_shown else return true
  entry.score < last.score or (entry.score == last.score and entry.arrival > last.arrival)
}

pub spec fn Rules.first_page(count: Int, per_category: Size?) -> Rules<Score> {
  most = per_category else return Rules { count, limit: none, last_shown: none }
  Rules { count, limit: Limit { per_category: most, shown: Map() }, last_shown: none }
}

// Whether these are the same as the other rules, except that they may have more winners.
pub spec fn Rules.covers(self, other: Rules<Score>) -> Bool {
  @count >= other.count and @limit == other.limit and @last_shown == other.last_shown
}

// Whether a category may have another winner, when it has `taken` besides those of earlier pages.
pub spec fn Rules.has_room(self, category: Int, taken: Int) -> Bool {
  limit = @limit else return true
  taken < limit.quota(category)
}

pub spec fn Limit.quota(self, category: Int) -> Int {
  @per_category - (@shown.get(category) else 0)
}

// Whether these are in the order of their arrivals, with none twice and no NaN.
pub spec fn is_stream<Score: Number, Item: Owned>(entries: [Entry<Score, Item>]) -> Bool {
  (every entry in entries {
    entry.score == entry.score
      and entry.arrival >= 0
      and Int.min_value() <= entry.category <= Int.max_value()
  })
    and every later in 0..entries.size {
      every earlier in 0..later { entries[earlier].arrival < entries[later].arrival }
    }
}

pub spec fn is_in<Score: Number, Item: Owned>(
  entry: Entry<Score, Item>,
  entries: [Entry<Score, Item>],
) -> Bool {
  any other in entries { identical(other, entry) }
}

pub spec fn is_within_limits<Score: Number, Item: Owned>(
  rules: Rules<Score>,
  list: [Entry<Score, Item>],
) -> Bool {
  list.size <= max(rules.count, 0)
    and if rules.limit is some(limit) {
      every category: Category { number_in(category, list) <= max(limit.quota(category), 0) }
    }
}

pub spec fn number_in<Score: Number, Item: Owned>(
  category: Int,
  list: [Entry<Score, Item>],
) -> Int {
  list.count(entry => entry.category == category)
}

// Whether the next page's rules allow just the items that these allow but that don't win.
pub spec fn has_the_rest<Score: Number, Item: Owned>(
  next: Rules<Score>,
  rules: Rules<Score>,
  stream: [Entry<Score, Item>],
) -> Bool {
  every entry in stream {
    is_allowed(next, stream, entry)
      == (is_allowed(rules, stream, entry) and not wins(rules, stream, entry))
  }
}

pub spec fn leaves_none<Score: Number, Item: Owned>(
  rules: Rules<Score>,
  stream: [Entry<Score, Item>],
) -> Bool {
  every entry in stream {
    if is_allowed(rules, stream, entry) { wins(rules, stream, entry) }
  }
}

// The items of a stream that some stretches cover.
pub spec fn within<Score: Number, Item: Owned>(
  stream: [Entry<Score, Item>],
  covered: [Stretch],
) -> [Entry<Score, Item>] {
  opaque

  stream.filter(entry => covers(covered, entry.arrival))
}

// Whether `part` only has items of the stream `all`, and among them is every winner.
pub spec fn has_all_winners<Score: Number, Item: Owned>(
  rules: Rules<Score>,
  part: [Entry<Score, Item>],
  all: [Entry<Score, Item>],
) -> Bool {
  is_part(part, all) and every entry in all {
    if wins(rules, all, entry) { is_in(entry, part) }
  }
}

// The same items, later in the stream.
pub spec fn moved<Score: Number, Item: Owned>(
  entries: [Entry<Score, Item>],
  shift: Int,
) -> [Entry<Score, Item>] {
  opaque

  claim result.size == entries.size
  claim every at in 0..entries.size {
    identical(result[at], Entry { ..entries[at], arrival: entries[at].arrival + shift })
  }

  entries.map(entry => Entry { ..entry, arrival: entry.arrival + shift })
}

// The items of a batch that starts at the position `first`, up to any NaN.
pub spec fn batch_of<Score: Number, Item: Owned>(
  scores: [Score],
  items: [Item],
  categories: [Int],
  first: Int,
) -> [Entry<Score, Item>] {
  opaque

  claim result.size == first_nan(scores)
  claim every at in 0..result.size {
    identical(result[at], entry_at(scores, items, categories, first, at))
  }

  range_list(0, first_nan(scores)).map(at => entry_at(scores, items, categories, first, at))
}

pub spec fn entry_at<Score: Number, Item: Owned>(
  scores: [Score],
  items: [Item],
  categories: [Int],
  first: Int,
  at: Int,
) -> Entry<Score, Item> {
  Entry {
    score: scores.get(at) else 0,
    item: items.get(at),
    category: categories.get(at) else 0,
    arrival: first + at,
  }
}

// This is the size of the list if it has no NaN.
pub spec fn first_nan<Score: Number>(scores: [Score]) -> Int {
  scores.find_where(score => score != score) else scores.size
}
