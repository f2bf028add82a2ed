// Why a collector can take in items that came before those that it has.

part of bestfew

// True of a gatherer's collector between calls. Every position counts as dealt with, so its cutoff
// only rules out the scores that are below it.
spec fn Collector.is_open(self) -> Bool {
  @is_valid()
    and @minimum is none
    and @tracker.unbroken_from == 0
    and @next_arrival == Int.max_value()
}

spec fn Collector.can_take_in(self, entries: [Entry<Score, Item>]) -> Bool {
  @is_open()
    and are_candidates(@rules(), entries)
    and (every entry in entries { entry.arrival < Int.max_value() })
    and share_no_position(@offered, entries)
}

spec fn share_no_position<Score: Number, Item: Owned>(
  first: [Entry<Score, Item>],
  second: [Entry<Score, Item>],
) -> Bool {
  every ours in first {
    every theirs in second { ours.arrival != theirs.arrival }
  }
}

// Whether `both` is a stream that has just the items of the other two.
spec fn is_union<Score: Number, Item: Owned>(
  both: [Entry<Score, Item>],
  first: [Entry<Score, Item>],
  second: [Entry<Score, Item>],
) -> Bool {
  is_part(first, both)
    and is_part(second, both)
    and every entry in both { is_in(entry, first) or is_in(entry, second) }
}

// The items of two streams, in the order of their positions.
spec fn woven<Score: Number, Item: Owned>(
  first: [Entry<Score, Item>],
  second: [Entry<Score, Item>],
) -> [Entry<Score, Item>] {
  opaque

  decreases first.size + second.size
  claim result.size == first.size + second.size

  theirs = second.last() else return first
  if first.last() is some(ours) and ours.arrival > theirs.arrival {
    woven(first[..first.size - 1], second) + [ours]
  } else {
    woven(first, second[..second.size - 1]) + [theirs]
  }
}

proof fn woven_has_both<Score: Number, Item: Owned>(
  first: [Entry<Score, Item>],
  second: [Entry<Score, Item>],
) {
  decreases first.size + second.size

  spec both = woven(first, second)
  claim every entry in both { is_in(entry, first) or is_in(entry, second) }
  claim every entry in first { is_in(entry, both) }
  claim every entry in second { is_in(entry, both) }
  claim if is_stream(first) and is_stream(second) and share_no_position(first, second) {
    is_stream(both)
  }

  theirs = second.last() else return
  if first.last() is some(ours) and ours.arrival > theirs.arrival {
    woven_has_both(first[..first.size - 1], second)
  } else {
    woven_has_both(first, second[..second.size - 1])
  }
}

spec fn in_reach<Score: Number, Item: Owned>(
  entries: [Entry<Score, Item>],
  cutoff: Score?,
) -> [Entry<Score, Item>] {
  entries.filter(entry => reaches(entry.score, cutoff))
}

proof fn in_reach_steps<Score: Number, Item: Owned>(
  entries: [Entry<Score, Item>],
  cutoff: Score?,
  at: Int,
) {
  require 0 <= at < entries.size
  claim identical(
    in_reach(entries[..at + 1], cutoff),
    in_reach(entries[..at], cutoff)
      + if reaches(entries[at].score, cutoff) { [entries[at]] } else { [] },
  )
}

// Whether the back of a buffer is woven, with the first `unmoved` candidates and the first `left`
// of those that are coming still to do.
spec fn is_weaving<Score: Number, Item: Owned>(
  now: Buffer<Score, Item>,
  had: [Entry<Score, Item>],
  unmoved: Int,
  coming: [Entry<Score, Item>],
  left: Int,
) -> Bool {
  all = woven(had, coming)
  0 <= unmoved <= had.size
    and 0 <= left <= coming.size
    and now.size == all.size
    and identical(woven(had[..unmoved], coming[..left]), all[..unmoved + left])
    and (every at in 0..unmoved { identical(now.entry(at), had[at]) })
    and every at in unmoved + left..all.size { identical(now.entry(at), all[at]) }
}

proof fn weaves_the_last<Score: Number, Item: Owned>(
  had: [Entry<Score, Item>],
  unmoved: Int,
  coming: [Entry<Score, Item>],
  left: Int,
) {
  spec all = woven(had, coming)

  require 0 <= unmoved <= had.size, 0 < left <= coming.size
  require identical(woven(had[..unmoved], coming[..left]), all[..unmoved + left])

  spec last = unmoved + left - 1
  claim if unmoved > 0 and had[unmoved - 1].arrival > coming[left - 1].arrival {
    identical(all[last], had[unmoved - 1])
      and identical(woven(had[..unmoved - 1], coming[..left]), all[..last])
  } else {
    identical(all[last], coming[left - 1])
      and identical(woven(had[..unmoved], coming[..left - 1]), all[..last])
  }
}

proof fn still_reach<Score: Number, Item: Owned>(
  now: Buffer<Score, Item>,
  was: Buffer<Score, Item>,
  run: [Entry<Score, Item>],
  cutoff: Score?,
) {
  require identical(now.entries(), woven(was.entries(), in_reach(run, cutoff)))
  require every at in 0..was.size { reaches(was.scores[at], cutoff) }
  claim every at in 0..now.size { reaches(now.scores[at], cutoff) }

  woven_has_both(was.entries(), in_reach(run, cutoff))
}

proof fn can_take_a_run<Score: Number, Item: Owned>(
  now: Collector<Score, Item>,
  was: Collector<Score, Item>,
  entries: [Entry<Score, Item>],
  start: Int,
  end: Int,
) {
  require was.can_take_in(entries), 0 <= start <= end <= entries.size
  require now.is_open(), identical(now.rules(), was.rules())
  require is_union(now.offered, was.offered, entries[..start])
  claim now.can_take_in(entries[start..end])
}

proof fn union_grows<Score: Number, Item: Owned>(
  now: [Entry<Score, Item>],
  before: [Entry<Score, Item>],
  first: [Entry<Score, Item>],
  entries: [Entry<Score, Item>],
  start: Int,
  end: Int,
) {
  require 0 <= start <= end <= entries.size, is_stream(entries)
  require is_union(before, first, entries[..start]), is_union(now, before, entries[start..end])
  claim is_union(now, first, entries[..end])
}

// It only needs those of a run that reach the cutoff, and none if it has no buffer.
proof fn takes_the_run<Score: Number, Item: Owned>(
  now: Collector<Score, Item>,
  was: Collector<Score, Item>,
  run: [Entry<Score, Item>],
) {
  spec rules = was.rules()
  spec added = if was.buffer.capacity() > 0 { in_reach(run, was.cutoff()) } else { [] }

  require was.can_take_in(run)
  require identical(now, Collector { ..was, buffer: now.buffer, offered: now.offered })
  require identical(now.offered, woven(was.offered, run))
  require identical(now.buffer.entries(), woven(was.buffer.entries(), added))

  claim now.is_on_track(), is_union(now.offered, was.offered, run)
  claim every entry in now.offered { 0 <= entry.arrival < Int.max_value() }

  woven_has_both(was.offered, run)
  winning.filter_is_stream(run, entry => reaches(entry.score, was.cutoff()))
  woven_has_both(was.buffer.entries(), added)
  winning.losers_stay_losers(rules, was.offered, now.offered)
  winning.more_ahead(rules, was.offered, now.offered, was.gate.threshold, was.settled)
  categories_stay_full(rules, was.offered, now.offered, was.limiter, was.settled, was.settled)
  prove every entry in run {
    if wins(rules, now.offered, entry) { is_in(entry, added) }
  } by {
    if entry.score < was.gate.threshold {
      winning.more_ahead_of_worse(
        rules, now.offered, entry.category, was.gate.threshold, was.settled, entry.score,
        entry.arrival,
      )
    }
  }
}

proof fn stays_true<Score: Number, Item: Owned>(
  now: Gatherer<Score, Item>,
  was: Gatherer<Score, Item>,
  report: Report<Score, Item>,
  stream: [Entry<Score, Item>],
) {
  spec rules = was.rules()

  require was.is_true_to(stream), report.is_true_to(stream), report.rules().covers(rules)
  require now.is_valid(), identical(now.rules(), rules)
  require stretches.covers_both(now.covered(), was.covered(), report.stretches)
  require is_union(now.best.offered, was.best.offered, entries_of(report.winners))

  claim now.is_true_to(stream)

  winning.within_has_the_covered(stream, now.covered())
  winning.wins_within(rules, stream, was.covered(), now.covered())
  winning.wins_within(rules, stream, report.stretches, now.covered())
  winning.wins_if_more_may(rules, report.rules(), within(stream, report.stretches))
}

proof fn wins_in_all<Score: Number, Item: Owned>(
  gatherer: Gatherer<Score, Item>,
  stream: [Entry<Score, Item>],
  list: [Entry<Score, Item>],
) {
  spec (rules, covered) = (gatherer.rules(), within(stream, gatherer.covered()))

  require gatherer.is_true_to(stream)

  claim is_stream(covered)
  claim if winning.are_the_winners(rules, gatherer.best.offered, list) {
    winning.are_the_winners(rules, covered, list)
  }

  winning.same_winners(rules, gatherer.best.offered, covered)
}

proof fn is_a_page<Score: Number, Item: Owned>(
  page: Page<Score, Item>,
  rules: Rules<Score>,
  stream: [Entry<Score, Item>],
) {
  spec list = entries_of(page.winners)

  require is_stream(stream), winning.are_the_winners(rules, stream, list)
  require if page.next is some(cursor) { winning.follows(cursor.rules(0), rules, list) }

  claim page.is_page_of(rules, stream)

  winning.short_page_is_last(rules, stream, list)
  if page.next is some(cursor) {
    prove every count: Size { winning.has_the_rest(cursor.rules(count), rules, stream) } by {
      winning.next_page_has_the_rest(cursor.rules(count), rules, stream, list)
    }
  }
}

proof fn reports_truly<Score: Number, Item: Owned>(
  gatherer: Gatherer<Score, Item>,
  report: Report<Score, Item>,
  stream: [Entry<Score, Item>],
) {
  require gatherer.is_true_to(stream), report.is_valid(), gatherer.best.is_told_by(report)
  require identical(report.stretches, gatherer.covered())
  claim report.is_true_to(stream)

  winning.same_winners(gatherer.rules(), gatherer.best.offered, within(stream, gatherer.covered()))
}
