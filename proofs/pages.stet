// Why a page keeps to the limits, and why its cursor leads to all the rest.

part of winning

// Whether the next rules start after a page's last winner, and count its winners as shown.
pub spec fn follows<Score: Number, Item: Owned>(
  next: Rules<Score>,
  rules: Rules<Score>,
  page: [Entry<Score, Item>],
) -> Bool {
  last = page.last() else return false
  next.last_shown is some(shown)
    and identical(shown.score, last.score)
    and shown.arrival == last.arrival
    and if rules.limit is some(limit) {
      next.limit is some(rest) and every category: Category {
        rest.quota(category) == limit.quota(category) - number_in(category, page)
      }
    } else {
      next.limit is none
    }
}

pub proof fn next_page_has_the_rest<Score: Number, Item: Owned>(
  next: Rules<Score>,
  rules: Rules<Score>,
  stream: [Entry<Score, Item>],
  page: [Entry<Score, Item>],
) {
  require is_stream(stream), are_the_winners(rules, stream, page), follows(next, rules, page)
  claim has_the_rest(next, rules, stream)

  last = page[page.size - 1]
  prove every entry in stream {
    is_allowed(next, stream, entry)
      == (is_allowed(rules, stream, entry) and not wins(rules, stream, entry))
  } by {
    if is_new(next, entry) {
      page_has_its_share(rules, stream, page, entry.category)
      rivals_on_both_sides(next, rules, stream, last, entry)
    }
  }
}

proof fn wins_up_to_the_last<Score: Number, Item: Owned>(
  rules: Rules<Score>,
  stream: [Entry<Score, Item>],
  page: [Entry<Score, Item>],
) {
  require is_stream(stream), are_the_winners(rules, stream, page), page.size > 0

  spec last = page[page.size - 1]
  claim every entry in stream {
    wins(rules, stream, entry)
      == (is_allowed(rules, stream, entry) and beats(entry, last.score, last.arrival + 1))
  }
}

proof fn page_has_its_share<Score: Number, Item: Owned>(
  rules: Rules<Score>,
  stream: [Entry<Score, Item>],
  page: [Entry<Score, Item>],
  category: Int,
) {
  require is_stream(stream), are_the_winners(rules, stream, page), page.size > 0

  spec last = page[page.size - 1]
  claim number_in(category, page)
    == rules.allows(category, rivals_ahead(rules, stream, category, last.score, last.arrival + 1))

  (score, end) = (last.score, last.arrival + 1)
  wins_up_to_the_last(rules, stream, page)
  allowed_rivals(rules, stream, category, score, end)
  ours = stream.filter(
    other => is_rival(rules, other, category, score, end) and is_allowed(rules, stream, other)
  )
  filter_is_stream(
    stream,
    other => is_rival(rules, other, category, score, end) and is_allowed(rules, stream, other),
  )
  page_has_no_repeats(rules, stream, page)
  has_no_more(page.filter(entry => entry.category == category), ours)
  has_no_more(ours, page.filter(entry => entry.category == category))
}

proof fn rivals_on_both_sides<Score: Number, Item: Owned>(
  next: Rules<Score>,
  rules: Rules<Score>,
  stream: [Entry<Score, Item>],
  last: Entry<Score, Item>,
  entry: Entry<Score, Item>,
) {
  require next.last_shown is some(shown)
    and identical(shown.score, last.score)
    and shown.arrival == last.arrival
  require is_new(rules, last), is_new(next, entry)
  decreases stream.size
  claim rivals_ahead(rules, stream, entry.category, entry.score, entry.arrival)
    == rivals_ahead(rules, stream, entry.category, last.score, last.arrival + 1)
      + rivals_ahead(next, stream, entry.category, entry.score, entry.arrival)

  if stream.size > 0 {
    rivals_on_both_sides(next, rules, stream[..stream.size - 1], last, entry)
  }
}

pub proof fn winners_keep_to_limits<Score: Number, Item: Owned>(
  rules: Rules<Score>,
  stream: [Entry<Score, Item>],
  page: [Entry<Score, Item>],
) {
  require is_stream(stream), are_the_winners(rules, stream, page)
  claim is_within_limits(rules, page)

  if page.size == 0 { return }
  winners = stream.filter(entry => wins(rules, stream, entry))
  few_win(rules, stream, winners)
  has_no_more(page, winners)
  if rules.limit is some(limit) {
    prove every category: Category {
      number_in(category, page) <= max(limit.quota(category), 0)
    } by {
      page_has_its_share(rules, stream, page, category)
    }
  }
}

// An allowed item only loses if `count` winners are ahead of it.
pub proof fn short_page_is_last<Score: Number, Item: Owned>(
  rules: Rules<Score>,
  stream: [Entry<Score, Item>],
  page: [Entry<Score, Item>],
) {
  require is_stream(stream), are_the_winners(rules, stream, page)
  claim if page.size < rules.count { leaves_none(rules, stream) }

  prove every entry in stream {
    page.size >= min(allowed_ahead(rules, stream, entry.score, entry.arrival), rules.count)
  } by {
    (score, arrival) = (entry.score, entry.arrival)
    winners_ahead(rules, stream, score, arrival)
    has_no_more(
      stream.filter(other => beats(other, score, arrival) and wins(rules, stream, other)),
      page,
    )
  }
}

spec fn has_no_repeats<Score: Number, Item: Owned>(list: [Entry<Score, Item>]) -> Bool {
  every later in 0..list.size {
    every earlier in 0..later { list[earlier].arrival != list[later].arrival }
  }
}

proof fn page_has_no_repeats<Score: Number, Item: Owned>(
  rules: Rules<Score>,
  stream: [Entry<Score, Item>],
  page: [Entry<Score, Item>],
) {
  require is_stream(stream), are_the_winners(rules, stream, page)
  claim has_no_repeats(page)
}

proof fn has_no_more<Score: Number, Item: Owned>(
  fewer: [Entry<Score, Item>],
  more: [Entry<Score, Item>],
) {
  require has_no_repeats(fewer), every entry in fewer { is_in(entry, more) }
  claim fewer.size <= more.size

  pigeonhole(fewer, entry => entry.arrival, more.map(entry => entry.arrival))
}
