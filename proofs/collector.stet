// What a collector knows about the stream that it has been offered, and why each step keeps that.

part of bestfew

// True of a collector between calls.
internal spec fn Collector.is_valid(self) -> Bool {
  @is_ready()
    and @settled == @next_arrival
    and @tracker.fits(@extent())
    and (@has_fixed_positions or (@first_arrival == 0 and @tracker.jumped.is_empty()))
    and (@last_shown is not none
      or identical(@rules(), Rules<Score>.first_page(@count, @limiter?.limit)))
    and every entry in @offered { @has_seen(entry.arrival) }
}

spec fn Collector.is_ready(self) -> Bool {
  @is_on_track() and (@buffer.size < @buffer.capacity() or @buffer.capacity() == 0)
}

// The buffer has each winner that's been dealt with and exceeds the minimum. `count` allowed items
// reach the cutoff unless that's the minimum, and a category's quota of items reach its own.
spec fn Collector.is_on_track(self) -> Bool {
  has_the_winners(@rules(), @offered, @minimum, @buffer.entries(), @settled)
    and (not @gate.has_cutoff
      or not exceeds(@gate.threshold, @minimum)
      or winning.allowed_ahead(@rules(), @offered, @gate.threshold, @settled) >= @count)
    and are_categories_full(@rules(), @offered, @limiter, @settled)
}

spec fn has_the_winners<Score: Number, Item: Owned>(
  rules: Rules<Score>,
  offered: [Entry<Score, Item>],
  minimum: Score?,
  kept: [Entry<Score, Item>],
  settled: Int,
) -> Bool {
  is_part(kept, offered)
    and are_candidates(rules, kept)
    and settled >= 0
    and (every entry in kept { entry.arrival < settled and exceeds(entry.score, minimum) })
    and every entry in offered {
      if entry.arrival < settled and wins_above(rules, offered, minimum, entry) {
        is_in(entry, kept)
      }
    }
}

spec fn are_candidates<Score: Number, Item: Owned>(
  rules: Rules<Score>,
  entries: [Entry<Score, Item>],
) -> Bool {
  is_stream(entries) and every entry in entries { winning.is_new(rules, entry) }
}

spec fn are_categories_full<Score: Number, Item: Owned>(
  rules: Rules<Score>,
  offered: [Entry<Score, Item>],
  limits: Limiter<Score>?,
  settled: Int,
) -> Bool {
  limiter = limits else return true
  every category: Category {
    every bar: Score {
      if limiter.has_cutoff(category, bar) {
        bar == bar
          and not rules.has_room(
            category,
            winning.rivals_ahead(rules, offered, category, bar, settled),
          )
      }
    }
  }
}

spec fn limit_of<Score: Number>(limits: Limiter<Score>?) -> winning.Limit? {
  limiter = limits else return none
  winning.Limit { per_category: limiter.limit, shown: limiter.shown }
}

spec fn Collector.has_winner(self, entry: Entry<Score, Item>) -> Bool {
  wins_above(@rules(), @offered, @minimum, entry)
}

// Whether it can pass over the items that it hasn't dealt with, up to `end`.
spec fn Collector.has_no_winner_before(self, end: Int) -> Bool {
  @settled <= end and every entry in @offered {
    if @settled <= entry.arrival < end { not @has_winner(entry) }
  }
}

// This and `settle` only change what proofs see, so they compile to nothing.
inline fn Collector.note_offers(edit self, entries: ProofOnly<List<Entry<Score, Item>>>) {
  spec was = old self
  spec is_sound = was.is_ready()
    and is_stream(entries)
    and (every entry in was.offered { entry.arrival < was.settled })
    and every entry in entries { entry.arrival >= was.settled }
  claim identical(@offered, was.offered + entries)
  claim if is_sound { @is_ready() and is_part(entries, @offered) }

  @offered = proof_only(@offered + entries)
  proof if is_sound {
    winning.losers_stay_losers(@rules(), was.offered, @offered)
    winning.more_ahead(@rules(), was.offered, @offered, @gate.threshold, @settled)
    categories_stay_full(@rules(), was.offered, @offered, @limiter, @settled, @settled)
  }
}

inline fn Collector.settle(edit self, end: ProofOnly<Int>) {
  spec is_sound = (old self).is_ready() and (old self).has_no_winner_before(end)
  claim @settled == end
  claim if is_sound { @is_ready() }

  @settled = end
  proof if is_sound { admits_the_winners(self, old self, []) }
}

proof fn categories_stay_full<Score: Number, Item: Owned>(
  rules: Rules<Score>,
  part: [Entry<Score, Item>],
  all: [Entry<Score, Item>],
  limits: Limiter<Score>?,
  settled: Int,
  later: Int,
) {
  require is_part(part, all), settled <= later, are_categories_full(rules, part, limits, settled)
  claim are_categories_full(rules, all, limits, later)

  prove every category: Category {
    every bar: Score {
      if bar == bar {
        winning.rivals_ahead(rules, part, category, bar, settled)
          <= winning.rivals_ahead(rules, all, category, bar, later)
      }
    }
  } by {
    winning.more_rivals(rules, part, all, category, bar, settled)
  }
}

// No cutoff turns away a winner.
proof fn winners_get_in<Score: Number, Item: Owned>(best: Collector<Score, Item>) {
  require best.is_on_track()
  claim every entry in best.offered {
    if entry.arrival >= best.settled and best.has_winner(entry) { best.would_admit(entry) }
  } by {
    if entry.score <= best.gate.threshold {
      winning.more_ahead_of_worse(
        best.rules(),
        best.offered,
        entry.category,
        best.gate.threshold,
        best.settled,
        entry.score,
        entry.arrival,
      )
    }

    prove every bar: Score {
      if entry.score <= bar {
        best.rules().has_room(
          entry.category,
          winning.rivals_ahead(best.rules(), best.offered, entry.category, bar, best.settled),
        )
      }
    }
  }
}

spec fn Collector.would_admit(self, entry: Entry<Score, Item>) -> Bool {
  @buffer.capacity() > 0
    and winning.is_new(@rules(), entry)
    and (not @gate.has_cutoff or entry.score > @gate.threshold)
    and if @limiter is some(limiter) {
      every category: Category {
        every bar: Score {
          if limiter.has_cutoff(category, bar) and category == entry.category { entry.score > bar }
        }
      }
    } else {
      true
    }
}

// It may deal with more of the stream by adding any of those items, so long as it adds the winners.
proof fn admits_the_winners<Score: Number, Item: Owned>(
  now: Collector<Score, Item>,
  was: Collector<Score, Item>,
  added: [Entry<Score, Item>],
) {
  require was.is_on_track(), was.settled <= now.settled
  require identical(now.rules(), was.rules()),
    identical(now.offered, was.offered),
    identical(now.limiter, was.limiter)
  require now.gate.has_cutoff == was.gate.has_cutoff,
    identical(now.gate.threshold, was.gate.threshold)
  require identical(now.minimum, was.minimum)
  require identical(now.buffer.entries(), was.buffer.entries() + added),
    are_candidates(was.rules(), added)
  require every entry in added {
    is_in(entry, was.offered)
      and was.settled <= entry.arrival < now.settled
      and exceeds(entry.score, was.minimum)
  }

  require every entry in was.offered {
    if was.settled <= entry.arrival < now.settled and was.has_winner(entry) { is_in(entry, added) }
  }

  claim now.is_on_track()

  categories_stay_full(was.rules(), was.offered, was.offered, was.limiter, was.settled, now.settled)
}

// Its buffer has all the winners of what its minimum hasn't ruled out, and nothing that it has.
proof fn has_its_winners<Score: Number, Item: Owned>(best: Collector<Score, Item>) {
  require best.is_valid()
  claim is_part(best.not_ruled_out(), best.offered)
  claim winning.has_all_winners(best.rules(), best.buffer.entries(), best.not_ruled_out())

  winning.above_has_the_exceeding(best.offered, best.minimum)
  winning.wins_the_same_above(best.rules(), best.offered, best.minimum)
}

// Once the losers are dropped, a buffer with `count` candidates shows that no winner was ruled out.
proof fn counts_its_winners<Score: Number, Item: Owned>(
  now: Collector<Score, Item>,
  was: Collector<Score, Item>,
  minimum: Score,
) {
  spec rules = was.rules()

  require was.is_valid(), identical(was.minimum, some(minimum))
  require has_just_winners(rules, was.buffer.entries(), now.buffer.entries())

  claim now.buffer.size == min(winning.allowed_ahead(rules, was.offered, minimum, 0), was.count)

  keeps_just_the_winners(now, was)
  winning.above_has_the_exceeding(was.offered, was.minimum)
  winning.wins_the_same_above(rules, was.offered, was.minimum)
  winning.counts_winners_above(rules, was.offered, minimum, now.buffer.entries())
}

// A minimum that's below the cutoff rules out no winner, and lets no other in.
proof fn needs_no_cut<Score: Number, Item: Owned>(
  now: Collector<Score, Item>,
  was: Collector<Score, Item>,
  minimum: Score,
) {
  require was.is_valid(),
    was.refusal(minimum) is none,
    was.gate.has_cutoff,
    minimum < was.gate.threshold
  require identical(now, Collector { ..was, minimum })

  claim now.is_on_track()

  // It's only lowered if `count` allowed items exceed the earlier one, so all the winners do.
  if was.minimum is some(earlier) and minimum < earlier {
    prove every entry in was.offered {
      if wins(was.rules(), was.offered, entry) { entry.score > earlier }
    }
  }
}
