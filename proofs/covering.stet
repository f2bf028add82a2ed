// Why the winners of some stretches are all that's needed of them.

part of winning

// A list of winners keeps to the limits, in the order of their positions too.
pub proof fn just_winners_keep_to_limits<Score: Number, Item: Owned>(
  rules: Rules<Score>,
  stream: [Entry<Score, Item>],
  winners: [Entry<Score, Item>],
) {
  require is_part(winners, stream), every entry in winners { wins(rules, stream, entry) }
  claim is_within_limits(rules, winners)

  few_win(rules, stream, winners)
  if rules.limit is some(limit) {
    prove every category: Category {
      number_in(category, winners) <= max(limit.quota(category), 0)
    } by {
      few_are_allowed(rules, stream, winners, category)
    }
  }
}

proof fn few_are_allowed<Score: Number, Item: Owned>(
  rules: Rules<Score>,
  stream: [Entry<Score, Item>],
  allowed: [Entry<Score, Item>],
  category: Int,
) {
  require is_part(allowed, stream), every entry in allowed { is_allowed(rules, stream, entry) }
  claim number_in(category, allowed) == 0
    or rules.has_room(category, number_in(category, allowed) - 1)

  members = allowed.filter(entry => entry.category == category)
  filter_is_stream(allowed, entry => entry.category == category)
  if members.size == 0 { return }
  prove every entry in members { rules.has_room(category, place(members, entry)) } by {
    counts_no_more(
      members,
      other => beats(other, entry.score, entry.arrival),
      stream,
      other => is_rival(rules, other, category, entry.score, entry.arrival),
    )
  }

  first_places(members, members.size - 1)
}

pub proof fn within_has_the_covered<Score: Number, Item: Owned>(
  stream: [Entry<Score, Item>],
  covered: [Stretch],
) {
  require is_stream(stream)

  spec part = within(stream, covered)
  claim is_part(part, stream), every entry in part { covers(covered, entry.arrival) }
  claim every entry in stream {
    if covers(covered, entry.arrival) { is_in(entry, part) }
  }

  unfold within(stream, covered)
}

// Whatever wins in the whole, and lies in some of its stretches, wins in those.
pub proof fn wins_within<Score: Number, Item: Owned>(
  rules: Rules<Score>,
  stream: [Entry<Score, Item>],
  fewer: [Stretch],
  all: [Stretch],
) {
  require is_stream(stream),
    every position: Int {
      if covers(fewer, position) { covers(all, position) }
    }

  spec (part, whole) = (within(stream, fewer), within(stream, all))
  claim is_part(part, whole)
  claim every entry in whole {
    if covers(fewer, entry.arrival) and wins(rules, whole, entry) {
      is_in(entry, part) and wins(rules, part, entry)
    }
  }

  losers_stay_losers(rules, part, whole)
}

// The same items win in a part that has all the winners.
pub proof fn same_winners<Score: Number, Item: Owned>(
  rules: Rules<Score>,
  part: [Entry<Score, Item>],
  all: [Entry<Score, Item>],
) {
  require has_all_winners(rules, part, all)
  claim every entry in part { wins(rules, part, entry) == wins(rules, all, entry) } by {
    losers_stay_losers(rules, part, all)
    if wins(rules, part, entry) { winners_are_enough(rules, part, all, entry) }
  }
}

pub proof fn wins_if_more_may<Score: Number, Item: Owned>(
  rules: Rules<Score>,
  wider: Rules<Score>,
  stream: [Entry<Score, Item>],
) {
  require wider.covers(rules)
  claim every entry in stream {
    if wins(rules, stream, entry) { wins(wider, stream, entry) }
  }

  prove every entry in stream {
    is_allowed(rules, stream, entry) == is_allowed(wider, stream, entry)
  }
}

// In a stream that has every position, one stretch covers a slice.
pub proof fn within_a_slice<Score: Number, Item: Owned>(
  stream: [Entry<Score, Item>],
  covered: [Stretch],
  start: Int,
  end: Int,
) {
  require 0 <= start <= end <= stream.size, every at in 0..stream.size { stream[at].arrival == at }
  require every at in 0..stream.size { covers(covered, at) == (start <= at < end) }
  claim identical(within(stream, covered), stream[start..end])

  unfold within(stream, covered)
}
