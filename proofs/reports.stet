// Why a report that's made or read is free of damage.

part of bestfew

spec fn rules_of<Score: Number>(
  count: Int,
  per_category: Size?,
  cursor: Cursor<Score>?,
) -> Rules<Score> {
  last = cursor else return Rules<Score>.first_page(count, per_category)
  last.rules(count)
}

proof fn keeps_just_the_winners<Score: Number, Item: Owned>(
  now: Collector<Score, Item>,
  was: Collector<Score, Item>,
) {
  spec rules = was.rules()
  spec kept = now.buffer.entries()

  require was.is_valid(), has_just_winners(rules, was.buffer.entries(), kept)

  claim has_just_winners(rules, was.offered, kept)

  winning.losers_stay_losers(rules, was.buffer.entries(), was.offered)
  prove every entry in kept {
    is_in(entry, was.offered) and wins(rules, was.offered, entry)
  } by {
    winning.winners_are_enough(rules, was.buffer.entries(), was.offered, entry)
  }
}
