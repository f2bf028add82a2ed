// Why a merge only needs the other collector's candidates, and not all that it was offered.

part of bestfew

// Whether the items from `from` on include every winner that hasn't been dealt with.
spec fn Collector.only_needs(self, coming: [Entry<Score, Item>], from: Int) -> Bool {
  from >= 0
    and is_part(coming, @offered)
    and (every at in from..coming.size { coming[at].arrival >= @settled })
    and every entry in @offered {
      if entry.arrival >= @settled and @has_winner(entry) {
        any at in from..coming.size { identical(coming[at], entry) }
      }
    }
}

proof fn takes_the_next<Score: Number, Item: Owned>(
  best: Collector<Score, Item>,
  coming: [Entry<Score, Item>],
  at: Int,
) {
  require best.is_ready(), best.only_needs(coming, at), at < coming.size
  claim is_in(coming[at], best.offered), best.has_no_winner_before(coming[at].arrival)
  claim if best.gate.has_cutoff and coming[at].score <= best.gate.threshold {
    best.only_needs(coming, at + 1)
  }

  // An item at or below the cutoff is no winner.
  winners_get_in(best)
}

proof fn later_has_its_winners<Score: Number, Item: Owned>(
  rules: Rules<Score>,
  all: [Entry<Score, Item>],
  later: Collector<Score, Item>,
  shift: Int,
) {
  spec theirs = winning.moved(later.not_ruled_out(), shift)
  spec coming = winning.moved(later.buffer.entries(), shift)

  require later.is_valid(), later.rules().covers(rules), is_part(theirs, all)
  require shift == 0 or (shift > 0 and rules.last_shown is none)

  claim is_part(coming, theirs), is_part(coming, all)
  claim every entry in theirs {
    if wins(rules, all, entry) { is_in(entry, coming) }
  }

  has_its_winners(later)
  winning.losers_stay_losers(rules, theirs, all)

  prove every at in 0..theirs.size {
    if wins(rules, theirs, theirs[at]) { is_in(theirs[at], coming) }
  } by {
    wins_unmoved(rules, later.rules(), later.not_ruled_out(), shift, at)
    prove is_in(later.not_ruled_out()[at], later.buffer.entries())
  }
}

proof fn wins_unmoved<Score: Number, Item: Owned>(
  rules: Rules<Score>,
  wider: Rules<Score>,
  stream: [Entry<Score, Item>],
  shift: Int,
  at: Int,
) {
  require wider.covers(rules), shift == 0 or rules.last_shown is none, 0 <= at < stream.size
  require wins(rules, winning.moved(stream, shift), winning.moved(stream, shift)[at])
  claim wins(wider, stream, stream[at])

  moved = winning.moved(stream, shift)
  prove every each in 0..stream.size {
    winning.is_allowed(rules, moved, moved[each]) == winning.is_allowed(wider, stream, stream[each])
  }
}
