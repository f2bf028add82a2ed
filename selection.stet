// Selects the winners among the candidates, when the buffer fills or the winners are read.

part of bestfew

// Leaves only the winners so far in the buffer, and raises the cutoff if there are enough of them.
//
// An item that loses now can never win later: it's either behind `count` winners or behind a full
// category's, and a winner only ever gives way to a better one. The limit is applied first, since
// a candidate that's over it mustn't count toward the cutoff.
simd fn Collector.drop_losers(edit self) {
  spec was = old self
  spec candidates = was.buffer.entries()
  spec is_sound = was.is_on_track()
  claim never panics
  claim if is_sound { @is_ready() }

  // It keeps just the candidates that win among them all.
  claim if is_sound { has_just_winners(was.rules(), candidates, @buffer.entries()) }
  claim if is_sound and @buffer.size < @count { identical(@cutoff(), was.cutoff()) }

  size = @buffer.size
  if size == 0 { return }
  lowest = if @gate.has_cutoff {
    @gate.threshold
  } else {
    @buffer.scores[..size].min() else panic("not empty")
  }

  allowed = size
    - strike_excess(edit @buffer, edit @limiter, lowest, edit @scratch, proof_only(was.rules()))
  spec struck = @buffer
  spec scores = @buffer.scores[..size]
  if allowed < @count {
    everyone = Split { score: lowest, ties: allowed }
    @buffer.partition(everyone)
    proof if is_sound {
      all_allowed_win(was.rules(), candidates, struck, everyone)
      keeps_the_winners(was.rules(), candidates, struck, lowest, everyone, @buffer)
      stays_on_track(self, was)
    }

    return
  }

  split = splitting.split(@buffer.scores, size, @count, edit @scratch)
  proof splitting.picks_a_score(split, scores, @count)
  @gate.cut_at(split, edit @buffer)
  proof if is_sound {
    best_allowed_win(was.rules(), candidates, struck, lowest, split)
    keeps_the_winners(was.rules(), candidates, struck, lowest, split, @buffer)
    reaches_the_cutoff(was.rules(), candidates, struck, lowest, split, @settled)
    winning.enough_win(was.rules(), candidates, @buffer.entries(), split.score, @settled)
    stays_on_track(self, was)
  }
}

// Strikes out the candidates that are over their category's limit, and returns how many there are.
inline fn strike_excess<Score: Number, Item: Owned>(
  edit candidates: Buffer<Score, Item>,
  edit limits: Limiter<Score>?,
  lowest: Score,
  edit scratch: [Score],
  rules: ProofOnly<Rules<Score>>,
) -> Size {
  require (limits?.capacity() else candidates.size) >= candidates.size,
    rows.padded(candidates.size) <= scratch.size
  spec was = old candidates
  claim never panics
  spec entries = was.entries()
  spec is_sound = was.has_none_struck()
    and are_candidates(rules, entries)
    and identical(rules.limit, limit_of(old limits))
  claim identical(limit_of(limits), limit_of(old limits)),
    limits?.capacity() == (old limits)?.capacity()
  claim every at in 0..was.size {
    identical(candidates.scores[at], was.scores[at]) or identical(candidates.scores[at], lowest)
  }

  claim if counting.has_no_nan(was.scores[..was.size]) {
    every at in was.size..was.capacity() { candidates.is_struck(at) == was.is_struck(at) }
  }

  claim if is_sound { is_struck_to_limit(rules, entries, candidates, lowest) }
  claim if is_sound {
    marked(candidates.live(), was.size).size == was.size - result
  }

  claim if is_sound { has_only_fair_cutoffs(limits, old limits, was) }

  size = candidates.size
  edit limiter = limits else return 0

  spec before = limiter
  excess =
    limiter.find_excess(candidates.scores[..size], candidates.categories[..size], edit scratch)
  candidates.strike(limiter.excess(excess), lowest)
  proof if is_sound {
    over_is_not_allowed(rules, before, was)
    counts_the_live(candidates.live(), limiter.excess(excess))
  }

  excess
}
