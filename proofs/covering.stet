// Why the winners of some stretches are all that's needed of them.

part of winning

// A list of winners keeps to the limits, in the order of their positions too.
pub proof fn just_winners_keep_to_limits<Score: Number, Item: Owned>(
  rules: Rules<Score>,
  stream: [Entry<Score, Item>],
  winners: [Entry<Score, Item>],
) {
  require is_part(winners, stream), every entry in winners { wins(rules, stream, entry) }
  claim is_within_limits(rules, winners)

  few_win(rules, stream, winners)
  if rules.limit is some(limit) {
    prove every category: Category {
      number_in(category, winners) <= max(limit.quota(category), 0)
    } by {
      few_are_allowed(rules, stream, winners, category)
    }
  }
}

proof fn few_are_allowed<Score: Number, Item: Owned>(
  rules: Rules<Score>,
  stream: [Entry<Score, Item>],
  allowed: [Entry<Score, Item>],
  category: Int,
) {
  require is_part(allowed, stream), every entry in allowed { is_allowed(rules, stream, entry) }
  claim number_in(category, allowed) == 0
    or rules.has_room(category, number_in(category, allowed) - 1)

  members = allowed.filter(entry => entry.category == category)
  filter_is_stream(allowed, entry => entry.category == category)
  if members.size == 0 { return }
  prove every entry in members { rules.has_room(category, place(members, entry)) } by {
    counts_no_more(
      members,
      other => beats(other, entry.score, entry.arrival),
      stream,
      other => is_rival(rules, other, category, entry.score, entry.arrival),
    )
  }

  first_places(members, members.size - 1)
}
