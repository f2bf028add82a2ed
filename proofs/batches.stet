// Why `offer_all` gives the winners that its items would give one by one.

part of bestfew

// Whether these have a batch's scores and positions, up to its end or its first NaN.
spec fn is_batch<Score: Number, Item: Owned>(
  batch: [Entry<Score, Item>],
  scores: [Score],
  first: Int,
) -> Bool {
  batch.size <= scores.size
    and (batch.size == scores.size or scores[batch.size] != scores[batch.size])
    and every at in 0..batch.size {
      scores[at] == scores[at]
        and identical(batch[at].score, scores[at])
        and batch[at].arrival == first + at
    }
}

spec fn is_last_batch<Score: Number, Item: Owned>(
  offered: [Entry<Score, Item>],
  batch: [Entry<Score, Item>],
  scores: [Score],
  first: Int,
) -> Bool {
  is_batch(batch, scores, first) and is_part(batch, offered) and every entry in offered {
    if entry.arrival >= first {
      entry.arrival - first < batch.size and identical(entry, batch[entry.arrival - first])
    }
  }
}

spec fn Collector.needed_in(self, batch: [Entry<Score, Item>]) -> [Bool] {
  winners_in(@rules(), @offered, @minimum, batch)
}

// Marks a batch's winners.
spec fn winners_in<Score: Number, Item: Owned>(
  rules: Rules<Score>,
  offered: [Entry<Score, Item>],
  minimum: Score?,
  batch: [Entry<Score, Item>],
) -> [Bool] {
  opaque

  claim result.size == batch.size
  claim every at in 0..batch.size { result[at] == wins_above(rules, offered, minimum, batch[at]) }

  batch.map(entry => wins_above(rules, offered, minimum, entry))
}

// Whether the hits are in order, and those from `from` on include the first NaN, if the scan got
// that far.
spec fn stops_at_nan(hits: Hits, from: Int, nan_at: Int) -> Bool {
  from >= 0
    and (every nth in 0..hits.count { hits.position(nth) < hits.end })
    and (every later in 0..hits.count {
      every earlier in 0..later { hits.position(earlier) < hits.position(later) }
    })
    and (hits.end <= nan_at or any nth in from..hits.count { hits.position(nth) == nan_at })
}

// Whether the hits from `from` on are all from `start` on, and include each needed position there.
spec fn has_the_needed(hits: Hits, from: Int, needed: [Bool], start: Int) -> Bool {
  from >= 0
    and 0 <= start <= hits.end
    and (every nth in from..hits.count { start <= hits.position(nth) < hits.end })
    and (every later in 0..hits.count {
      every earlier in 0..later { hits.position(earlier) < hits.position(later) }
    })
    and every at in start..hits.end {
      if is_marked(needed, at) {
        any nth in from..hits.count { hits.position(nth) == at }
      }
    }
}

proof fn next_hit(hits: Hits, from: Int, needed: [Bool], start: Int) {
  require has_the_needed(hits, from, needed, start), from < hits.count
  claim start <= hits.position(from),
    has_the_needed(hits, from + 1, needed, hits.position(from) + 1)
  claim every at in start..hits.position(from) { not is_marked(needed, at) }
}

proof fn scan_finds_the_needed<Score: Number, Item: Owned>(
  best: Collector<Score, Item>,
  hits: Hits,
  batch: [Entry<Score, Item>],
  scores: [Score],
  first: Int,
) {
  spec start = best.settled - first

  require best.is_ready(),
    is_last_batch(best.offered, batch, scores, first),
    stops_at_nan(hits, 0, batch.size)
  require 0 <= start <= hits.start <= hits.end <= scores.size
  require every at in start..hits.end {
    if scanning.passes(scores[at], best.cutoff()) {
      any nth in 0..hits.count { hits.position(nth) == at }
    }
  }

  claim has_the_needed(hits, 0, best.needed_in(batch), start)

  winners_get_in(best)
}

proof fn none_is_needed<Score: Number, Item: Owned>(
  best: Collector<Score, Item>,
  hits: Hits,
  from: Int,
  batch: [Entry<Score, Item>],
  scores: [Score],
  first: Int,
  end: Int,
) {
  require is_last_batch(best.offered, batch, scores, first), best.settled - first <= end <= hits.end
  require has_the_needed(hits, from, best.needed_in(batch), best.settled - first)
  require from >= hits.count or end <= hits.start
  claim best.has_no_winner_before(first + end)
}

// Whether the buffer has staged some of the batch's items at `start..end`, including those needed.
spec fn has_staged<Score: Number, Item: Owned>(
  staged: Buffer<Score, Item>,
  count: Int,
  rules: Rules<Score>,
  batch: [Entry<Score, Item>],
  needed: [Bool],
  first: Int,
  start: Int,
  end: Int,
) -> Bool {
  (from, to) = (staged.size, staged.size + count)
  0 <= start <= end
    and count >= 0
    and to <= staged.capacity()
    and (every place in from..to {
      at = staged.arrivals[place] - first
      start <= at < min(end, batch.size)
        and winning.is_new(rules, batch[at])
        and identical(staged.scores[place], batch[at].score)
        and staged.categories[place] == batch[at].category
    })
    and (every later in from..to {
      every earlier in from..later { staged.arrivals[earlier] < staged.arrivals[later] }
    })
    and every at in start..end {
      if is_marked(needed, at) {
        any place in from..to { staged.arrivals[place] == first + at }
      }
    }
}

proof fn admits_the_staged<Score: Number, Item: Owned>(
  now: Collector<Score, Item>,
  was: Collector<Score, Item>,
  staged: Buffer<Score, Item>,
  batch: [Entry<Score, Item>],
  scores: [Score],
  first: Int,
) {
  spec needed = was.needed_in(batch)
  spec size = was.buffer.size

  require was.is_on_track(), is_last_batch(was.offered, batch, scores, first), staged.size == size
  require identical(now.rules(), was.rules()),
    identical(now.offered, was.offered),
    identical(now.limiter, was.limiter)
  require now.gate.has_cutoff == was.gate.has_cutoff,
    identical(now.gate.threshold, was.gate.threshold)
  require identical(now.minimum, was.minimum)
  require every at in size..now.buffer.size { exceeds(now.buffer.scores[at], was.minimum) }
  require has_staged(
    staged,
    now.buffer.size - size,
    was.rules(),
    batch,
    needed,
    first,
    was.settled - first,
    now.settled - first,
  )
  require every at in 0..size { identical(now.buffer.entry(at), was.buffer.entry(at)) }
  require every at in size..now.buffer.size {
    identical(now.buffer.entry(at), batch[staged.arrivals[at] - first])
  }

  claim now.is_on_track()

  added = now.buffer.entries()[size..]
  prove every nth in 0..added.size {
    identical(added[nth], batch[staged.arrivals[size + nth] - first])
  }

  admits_the_winners(now, was, added)
}

// Whether these offered items have the scores that are being looked over, unless one is NaN.
spec fn are_coming<Score: Number, Item: Owned>(
  coming: [Entry<Score, Item>],
  offered: [Entry<Score, Item>],
  scores: [Score],
) -> Bool {
  is_part(coming, offered)
    and coming.size <= 1 << 48
    and if counting.has_no_nan(scores) {
      scores.size <= coming.size
        and every at in 0..scores.size { identical(coming[at].score, scores[at]) }
    }
}

proof fn rest_of_batch<Score: Number, Item: Owned>(
  offered: [Entry<Score, Item>],
  batch: [Entry<Score, Item>],
  scores: [Score],
  first: Int,
  start: Int,
  ahead: [Score],
) {
  require is_last_batch(offered, batch, scores, first),
    0 <= start <= batch.size,
    scores.size <= 1 << 48
  require start + ahead.size <= scores.size, identical(ahead, scores[start..start + ahead.size])
  claim are_coming(batch[start..], offered, ahead)
}

proof fn all_between_are_allowed<Score: Number, Item: Owned>(
  rules: Rules<Score>,
  offered: [Entry<Score, Item>],
  coming: [Entry<Score, Item>],
  scores: [Score],
  floor: Score,
) {
  require rules.limit is none, counting.has_no_nan(scores), are_coming(coming, offered, scores)
  claim winning.allowed_ahead(rules, offered, floor, 0)
    >= lookahead.number_between(scores, floor, rules.last_shown?.score)

  winning.more_ahead(rules, coming, offered, floor, 0)
  prove every end in 0..scores.size + 1 {
    coming[..end].count(
      other => winning.beats(other, floor, 0) and winning.is_allowed(rules, coming, other)
    ) >= lookahead.number_between(scores[..end], floor, rules.last_shown?.score)
  }
}

// Whether each of these categories stands for a new item of its own, before `end` and above the
// floor.
spec fn are_above<Score: Number, Item: Owned>(
  counted: [Int],
  rules: Rules<Score>,
  coming: [Entry<Score, Item>],
  end: Int,
  floor: Score,
) -> Bool {
  0 <= end <= coming.size
    and (every category in counted { Int.min_value() <= category <= Int.max_value() })
    and every category: Category {
      counted.count_of(category) <= winning.rivals_ahead(rules, coming[..end], category, floor, 0)
    }
}

proof fn one_more_above<Score: Number, Item: Owned>(
  counted: [Int],
  rules: Rules<Score>,
  coming: [Entry<Score, Item>],
  end: Int,
  floor: Score,
  at: Int,
) {
  require are_above(counted, rules, coming, end, floor), end <= at < coming.size
  require coming[at].score > floor,
    winning.is_new(rules, coming[at]),
    Int.min_value() <= coming[at].category <= Int.max_value()
  claim are_above(counted + [coming[at].category], rules, coming, at + 1, floor)

  prove every category: Category {
    winning.rivals_ahead(rules, coming[..end], category, floor, 0)
        + Int(category == coming[at].category)
      <= winning.rivals_ahead(rules, coming[..at + 1], category, floor, 0)
  }
}

proof fn counted_are_allowed<Score: Number, Item: Owned>(
  counted: [Int],
  rules: Rules<Score>,
  limiter: Limiter<Score>,
  offered: [Entry<Score, Item>],
  coming: [Entry<Score, Item>],
  end: Int,
  floor: Score,
) {
  require is_part(coming, offered), are_above(counted, rules, coming, end, floor)
  require limiter.has_counted(counted), identical(rules.limit, limit_of<Score>(limiter))
  claim winning.allowed_ahead(rules, offered, floor, 0) >= counted.size

  winning.enough_ahead(rules, coming[..end], counted, floor, 0)
  winning.more_ahead(rules, coming[..end], offered, floor, 0)
}

// Nothing at or below a floor wins, if it's the new minimum or `count` allowed items are above it.
proof fn cuts_at_a_floor<Score: Number, Item: Owned>(
  now: Collector<Score, Item>,
  was: Collector<Score, Item>,
  split: Split<Score>,
) {
  spec rules = was.rules()
  spec best = best_in(was.buffer, split)
  spec from = marked(best, was.buffer.size)

  require was.is_ready(),
    now.settled == was.settled,
    identical(now.rules(), rules),
    identical(now.offered, was.offered)
  require identical(now.limiter, was.limiter), identical(now.gate.threshold, split.score)
  require split.ties == 0, reaches(split.score, was.cutoff())
  require identical(now.minimum, some(split.score))
    or (identical(now.minimum, was.minimum)
      and winning.allowed_ahead(rules, was.offered, split.score, 0) >= rules.count)
  require now.buffer.size == from.size,
    every nth in 0..from.size {
      identical(now.buffer.entry(nth), was.buffer.entry(from[nth]))
    }

  claim now.is_ready()

  (candidates, kept) = (was.buffer.entries(), now.buffer.entries())
  marks.marked_in_order(best, was.buffer.size)
  marks.none_is_missed(best, was.buffer.size)
  prove every nth in 0..kept.size { identical(kept[nth], candidates[from[nth]]) }
  prove every at in 0..candidates.size {
    if now.has_winner(candidates[at]) { from.has(at) and is_in(candidates[at], kept) }
  }
}

spec fn Collector.is_as_strict_as(self, was: Collector<Score, Item>) -> Bool {
  not was.gate.has_cutoff or (@gate.has_cutoff and @gate.threshold >= was.gate.threshold)
}

proof fn same_cutoffs<Score: Number, Item: Owned>(
  rules: Rules<Score>,
  offered: [Entry<Score, Item>],
  now: Limiter<Score>,
  was: Limiter<Score>?,
  settled: Int,
) {
  require was is some(before) and now.has_cutoffs_of(before)
  claim if are_categories_full(rules, offered, was, settled) {
    are_categories_full(rules, offered, some(now), settled)
  }
}
