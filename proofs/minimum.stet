// Why the items that a minimum rules out make no difference to the others.

part of winning

pub proof fn above_has_the_exceeding<Score: Number, Item: Owned>(
  stream: [Entry<Score, Item>],
  minimum: Score?,
) {
  require is_stream(stream)

  spec part = above(stream, minimum)
  claim is_part(part, stream), every entry in part { exceeds(entry.score, minimum) }
  claim every entry in stream {
    if exceeds(entry.score, minimum) { is_in(entry, part) }
  }

  unfold above(stream, minimum)
}

// Whether an item wins only depends on those that are ahead of it, which exceed what it does.
pub proof fn wins_the_same_above<Score: Number, Item: Owned>(
  rules: Rules<Score>,
  stream: [Entry<Score, Item>],
  minimum: Score?,
) {
  require is_stream(stream)

  spec part = above(stream, minimum)
  claim every entry in part { wins(rules, part, entry) == wins(rules, stream, entry) }

  above_has_the_exceeding(stream, minimum)
  prove every entry in part {
    is_allowed(rules, part, entry) == is_allowed(rules, stream, entry)
  } by {
    more_rivals(rules, part, stream, entry.category, entry.score, entry.arrival)
    counts_no_more(
      stream,
      other => is_rival(rules, other, entry.category, entry.score, entry.arrival),
      part,
      other => is_rival(rules, other, entry.category, entry.score, entry.arrival),
    )
  }

  prove every entry in part { wins(rules, part, entry) == wins(rules, stream, entry) } by {
    more_ahead(rules, part, stream, entry.score, entry.arrival)
    counts_no_more(
      stream,
      other => beats(other, entry.score, entry.arrival) and is_allowed(rules, stream, other),
      part,
      other => beats(other, entry.score, entry.arrival) and is_allowed(rules, part, other),
    )
  }
}

pub proof fn are_the_usual_winners<Score: Number, Item: Owned>(
  rules: Rules<Score>,
  stream: [Entry<Score, Item>],
  minimum: Score?,
  list: [Entry<Score, Item>],
) {
  require is_stream(stream), are_the_winners(rules, above(stream, minimum), list)
  claim are_the_winners_above(rules, stream, minimum, list)

  above_has_the_exceeding(stream, minimum)
  wins_the_same_above(rules, stream, minimum)
}

// A minimum that leaves a page full has ruled out no winner.
pub proof fn full_page_is_usual<Score: Number, Item: Owned>(
  rules: Rules<Score>,
  stream: [Entry<Score, Item>],
  minimum: Score?,
  page: [Entry<Score, Item>],
) {
  require is_stream(stream), are_the_winners_above(rules, stream, minimum, page)
  require page.size >= rules.count
  claim are_the_winners(rules, stream, page)

  prove every entry in stream {
    exceeds(entry.score, minimum) or not wins(rules, stream, entry)
  } by {
    if not exceeds(entry.score, minimum) {
      has_no_more(
        page,
        stream.filter(
          other => beats(other, entry.score, entry.arrival) and is_allowed(rules, stream, other)
        ),
      )
    }
  }
}

// There are `count` winners if that many allowed items are ahead of any rank.
pub proof fn enough_win<Score: Number, Item: Owned>(
  rules: Rules<Score>,
  stream: [Entry<Score, Item>],
  winners: [Entry<Score, Item>],
  score: Score,
  arrival: Int,
) {
  require is_stream(stream), allowed_ahead(rules, stream, score, arrival) >= rules.count
  require every entry in stream {
    if wins(rules, stream, entry) { is_in(entry, winners) }
  }

  claim winners.size >= rules.count

  winners_ahead(rules, stream, score, arrival)
  has_no_more(
    stream.filter(other => beats(other, score, arrival) and wins(rules, stream, other)),
    winners,
  )
}

// Each allowed item that exceeds a minimum is a winner, until there are `count` of them.
pub proof fn counts_winners_above<Score: Number, Item: Owned>(
  rules: Rules<Score>,
  stream: [Entry<Score, Item>],
  minimum: Score,
  winners: [Entry<Score, Item>],
) {
  require is_part(winners, stream)
  require every entry in winners { wins_above(rules, stream, minimum, entry) }
  require every entry in stream {
    if wins_above(rules, stream, minimum, entry) { is_in(entry, winners) }
  }

  claim winners.size == min(allowed_ahead(rules, stream, minimum, 0), max(rules.count, 0))

  winners_ahead(rules, stream, minimum, 0)
  all = stream.filter(other => beats(other, minimum, 0) and wins(rules, stream, other))
  has_no_more(winners, all)
  has_no_more(all, winners)
}
