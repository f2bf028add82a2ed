// Why a report that's made or read is free of damage.

part of bestfew

internal spec fn rules_of<Score: Number>(
  count: Int,
  per_category: Size?,
  cursor: Cursor<Score>?,
) -> Rules<Score> {
  last = cursor else return Rules<Score>.first_page(count, per_category)
  last.rules(count)
}

proof fn keeps_just_the_winners<Score: Number, Item: Owned>(
  now: Collector<Score, Item>,
  was: Collector<Score, Item>,
) {
  spec rules = was.rules()
  spec kept = now.buffer.entries()

  require was.is_valid(), has_just_winners(rules, was.buffer.entries(), kept)

  claim has_just_winners(rules, was.not_ruled_out(), kept), is_part(kept, was.offered)

  has_its_winners(was)
  winning.same_winners(rules, was.buffer.entries(), was.not_ruled_out())
}
