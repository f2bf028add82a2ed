// Why striking out what's over the limit, and then keeping a split's best, leaves the winners.

part of bestfew

// Whether `kept` is the winners among the candidates, in order.
spec fn has_just_winners<Score: Number, Item: Owned>(
  rules: Rules<Score>,
  candidates: [Entry<Score, Item>],
  kept: [Entry<Score, Item>],
) -> Bool {
  is_part(kept, candidates)
    and (every entry in kept { wins(rules, candidates, entry) })
    and every entry in candidates {
      if wins(rules, candidates, entry) { is_in(entry, kept) }
    }
}

spec fn is_struck_to_limit<Score: Number, Item: Owned>(
  rules: Rules<Score>,
  candidates: [Entry<Score, Item>],
  struck: Buffer<Score, Item>,
  lowest: Score,
) -> Bool {
  is_stream(candidates) and struck.size == candidates.size and every at in 0..struck.size {
    struck.live()[at] == winning.is_allowed(rules, candidates, candidates[at])
      and if struck.live()[at] {
        identical(struck.entry(at), candidates[at])
      } else {
        identical(struck.scores[at], lowest)
      }
  }
}

spec fn best_in<Score: Number, Item: Owned>(
  struck: Buffer<Score, Item>,
  split: Split<Score>,
) -> [Bool] {
  split.best(struck.scores[..struck.size], struck.live())
}

spec fn marks_winners<Score: Number, Item: Owned>(
  rules: Rules<Score>,
  candidates: [Entry<Score, Item>],
  best: [Bool],
) -> Bool {
  every at in 0..candidates.size {
    is_marked(best, at) == wins(rules, candidates, candidates[at])
  }
}

spec fn has_only_fair_cutoffs<Score: Number, Item: Owned>(
  now: Limiter<Score>?,
  was: Limiter<Score>?,
  full: Buffer<Score, Item>,
) -> Bool {
  after = now else return true
  before = was else return false
  after.has_fair_cutoffs(before, full.scores[..full.size], full.categories[..full.size])
}

proof fn counts_the_live(live: [Bool], excess: [Int]) {
  require marks.has_no_repeats(excess), every at in excess { 0 <= at < live.size }
  require every at in 0..live.size { live[at] == not excess.has(at) }
  claim marked(live, live.size).size == live.size - excess.size

  marks.counts_each_once(excess, live.size)
  prove every end in 0..live.size + 1 {
    marked(live, end).size + marks.number_listed(excess, end) == end
  }
}

// The limiter goes by positions in the buffer, which are in the order of the arrivals.
proof fn over_is_not_allowed<Score: Number, Item: Owned>(
  rules: Rules<Score>,
  limiter: Limiter<Score>,
  full: Buffer<Score, Item>,
) {
  spec entries = full.entries()
  spec scores = full.scores[..full.size]
  spec kinds = full.categories[..full.size]

  require are_candidates(rules, entries), identical(rules.limit, limit_of<Score>(limiter))

  claim every at in 0..full.size {
    limiter.is_over(scores, kinds, at) == not winning.is_allowed(rules, entries, entries[at])
  } by {
    (own, all_scores, all_kinds) = (entries[at], scores, kinds)
    marks.counts_alike(
      range_list(0, full.size),
      other => categories.is_ahead(all_scores, all_kinds, other, at),
      entries,
      other => winning.is_rival(rules, other, own.category, own.score, own.arrival),
    )
  }
}

// How the allowed candidates before `end` that are ahead of a rank show in the struck scores.
// The rank's arrival comes just before that of the candidate at `at`.
proof fn counts_struck<Score: Number, Item: Owned>(
  rules: Rules<Score>,
  candidates: [Entry<Score, Item>],
  struck: Buffer<Score, Item>,
  lowest: Score,
  split: Split<Score>,
  score: Score,
  arrival: Int,
  at: Int,
  end: Int,
) {
  require every entry in candidates { entry.score >= lowest }
  require is_struck_to_limit(rules, candidates, struck, lowest), 0 <= end <= struck.size, at >= 0
  require score >= lowest, split.score >= lowest
  require every other in 0..candidates.size {
    (candidates[other].arrival < arrival) == (other < at)
  }

  decreases end

  spec scores = struck.scores[..end]
  spec ties = marked(split.tying(struck.scores[..struck.size], struck.live()), min(at, end)).size
  spec ahead = candidates[..end].count(
    other => winning.beats(other, score, arrival) and winning.is_allowed(rules, candidates, other)
  )
  claim if score > split.score { ahead <= number_above(scores, split.score) }
  claim if score == split.score { ahead == number_above(scores, split.score) + ties }
  claim if score < split.score { ahead >= number_at_least(scores, split.score) }
  claim if score == split.score and at >= end {
    ahead
      == if score == lowest {
        marked(struck.live(), end).size
      } else {
        number_at_least(scores, split.score)
      }
  }

  if end > 0 {
    counts_struck(rules, candidates, struck, lowest, split, score, arrival, at, end - 1)
  }
}

proof fn best_allowed_win<Score: Number, Item: Owned>(
  rules: Rules<Score>,
  candidates: [Entry<Score, Item>],
  struck: Buffer<Score, Item>,
  lowest: Score,
  split: Split<Score>,
) {
  require every entry in candidates { entry.score >= lowest }
  require is_struck_to_limit(rules, candidates, struck, lowest), split.score >= lowest
  require split.picks(struck.scores[..struck.size], rules.count)
  claim marks_winners(rules, candidates, best_in(struck, split))

  prove every at in 0..candidates.size {
    is_marked(best_in(struck, split), at) == wins(rules, candidates, candidates[at])
  } by {
    own = candidates[at]
    counts_struck(rules, candidates, struck, lowest, split, own.score, own.arrival, at, struck.size)
  }
}

proof fn reaches_the_cutoff<Score: Number, Item: Owned>(
  rules: Rules<Score>,
  candidates: [Entry<Score, Item>],
  struck: Buffer<Score, Item>,
  lowest: Score,
  split: Split<Score>,
  settled: Int,
) {
  require every entry in candidates { entry.score >= lowest }
  require is_struck_to_limit(rules, candidates, struck, lowest), split.score >= lowest
  require split.picks(struck.scores[..struck.size], rules.count),
    marked(struck.live(), struck.size).size >= rules.count
  require every entry in candidates { entry.arrival < settled }
  claim winning.allowed_ahead(rules, candidates, split.score, settled) >= rules.count

  counts_struck(
    rules, candidates, struck, lowest, split, split.score, settled, struck.size, struck.size,
  )
}

proof fn all_allowed_win<Score: Number, Item: Owned>(
  rules: Rules<Score>,
  candidates: [Entry<Score, Item>],
  struck: Buffer<Score, Item>,
  everyone: Split<Score>,
) {
  spec lowest = everyone.score

  require every entry in candidates { entry.score >= lowest }
  require is_struck_to_limit(rules, candidates, struck, lowest),
    marked(struck.live(), struck.size).size == everyone.ties
  require everyone.ties < rules.count

  claim marks_winners(rules, candidates, best_in(struck, everyone))

  live = struck.live()
  tying = everyone.tying(struck.scores[..struck.size], live)
  prove every at in 0..candidates.size {
    is_marked(best_in(struck, everyone), at) == wins(rules, candidates, candidates[at])
  } by {
    own = candidates[at]
    prove every end in 0..struck.size + 1 {
      candidates[..end].count(
        other => winning.beats(other, own.score, own.arrival)
          and winning.is_allowed(rules, candidates, other)
      ) <= marked(live, end).size
    }

    prove every end in 0..struck.size + 1 {
      marked(tying, min(at, end)).size + Int(at < end and live[at]) <= marked(live, end).size
    }
  }
}

proof fn keeps_the_winners<Score: Number, Item: Owned>(
  rules: Rules<Score>,
  candidates: [Entry<Score, Item>],
  struck: Buffer<Score, Item>,
  lowest: Score,
  split: Split<Score>,
  kept: Buffer<Score, Item>,
) {
  spec best = best_in(struck, split)
  spec from = marked(best, struck.size)

  require marks_winners(rules, candidates, best),
    is_struck_to_limit(rules, candidates, struck, lowest)
  require kept.size == from.size,
    every nth in 0..kept.size { identical(kept.entry(nth), struck.entry(from[nth])) }

  claim has_just_winners(rules, candidates, kept.entries())

  marks.marked_in_order(best, struck.size)
  marks.none_is_missed(best, struck.size)
  prove every nth in 0..kept.size { identical(kept.entries()[nth], candidates[from[nth]]) }
}

proof fn stays_on_track<Score: Number, Item: Owned>(
  now: Collector<Score, Item>,
  was: Collector<Score, Item>,
) {
  spec rules = was.rules()
  spec candidates = was.buffer.entries()

  require was.is_on_track(),
    now.settled == was.settled,
    identical(now.rules(), rules),
    identical(now.offered, was.offered),
    identical(now.minimum, was.minimum)
  require has_just_winners(rules, candidates, now.buffer.entries()),
    has_only_fair_cutoffs(now.limiter, was.limiter, was.buffer)
  require (now.gate.has_cutoff == was.gate.has_cutoff
      and identical(now.gate.threshold, was.gate.threshold))
    or winning.allowed_ahead(rules, candidates, now.gate.threshold, now.settled) >= rules.count

  claim now.is_ready()

  winning.losers_stay_losers(rules, candidates, was.offered)
  winning.few_win(rules, candidates, now.buffer.entries())
  winning.more_ahead(rules, candidates, was.offered, now.gate.threshold, now.settled)
  new_cutoffs_are_full(rules, was.offered, now.limiter, was.limiter, was.buffer, was.settled)
}

proof fn new_cutoffs_are_full<Score: Number, Item: Owned>(
  rules: Rules<Score>,
  offered: [Entry<Score, Item>],
  now: Limiter<Score>?,
  was: Limiter<Score>?,
  full: Buffer<Score, Item>,
  settled: Int,
) {
  require is_part(full.entries(), offered),
    every entry in full.entries() { entry.arrival < settled }
  require are_candidates(rules, full.entries()), identical(rules.limit, limit_of(was))
  require are_categories_full(rules, offered, was, settled), has_only_fair_cutoffs(now, was, full)
  claim are_categories_full(rules, offered, now, settled)

  (scores, kinds) = (full.scores[..full.size], full.categories[..full.size])
  prove every category: Category {
    every bar: Score {
      categories.number_reaching(scores, kinds, category, bar)
        <= winning.rivals_ahead(rules, offered, category, bar, settled)
    }
  } by {
    winning.more_rivals(rules, full.entries(), offered, category, bar, settled)
  }
}

proof fn lists_the_winners<Score: Number, Item: Owned>(
  now: Collector<Score, Item>,
  was: Collector<Score, Item>,
  order: [u64],
  list: [Entry<Score, Item>],
) {
  spec rules = was.rules()
  spec kept = now.buffer.entries()

  require was.is_valid(), has_just_winners(rules, was.buffer.entries(), kept)
  require ordering.has_each_position(order, kept.size),
    ordering.is_in_order(now.buffer.scores[..kept.size], order)
  require list.size == order.size,
    every nth in 0..order.size { identical(list[nth], kept[Int(order[nth])]) }

  claim is_stream(was.not_ruled_out()), winning.are_the_winners(rules, was.not_ruled_out(), list)

  keeps_just_the_winners(now, was)
  prove every at in 0..kept.size { is_in(kept[at], list) } by {
    prove any each in order { each == at }
  }
}
