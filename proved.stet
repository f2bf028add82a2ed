// This file is only here for its proofs. A generic function's claims are proved for the types that
// it's used with, so this uses every call with whole-number scores and with floats.

import ./bestfew { Collector, Cursor, Gatherer, Page, Report, Winner }
import ./rank { Entry }
import ./stretches { Stretch }
import ./winning { Rules, within }

pub fn use_int_scores(scores: [Int], cursor: Cursor<Int>) { use_every_call(scores, cursor) }
pub fn use_f32_scores(scores: [F32], cursor: Cursor<F32>) { use_every_call(scores, cursor) }
pub fn use_f64_scores(scores: [F64], cursor: Cursor<F64>) { use_every_call(scores, cursor) }

fn use_every_call<Score: Number>(scores: [Score], cursor: Cursor<Score>) {
  var first = Collector<Score, Int>.new(10), second = Collector<Score, Int>.after(cursor, 10)
  for at, score in scores { first.offer(score, at) }
  second.set_minimum(cursor.score)
  second.pass_over(scores.size)
  second.offer_all(scores, at => at)
  first.merge(second)
  _ = first.page()

  var rack = Gatherer<Score, Int>.new(10, 1), all = Gatherer<Score, Int>.after(cursor, 10, 1)
  rack.add(Report<Score, Int>.from_stand_in(second.report().stand_in()) else return)
  add_in_fixed_memory(edit all, rack.report())
  _ = (rack.winners(), all.page())
}

// This can't be claimed of `add` itself, which has to allocate to copy an item such as a Text.
fn add_in_fixed_memory<Score: Number>(
  edit gatherer: Gatherer<Score, Int>,
  report: Report<Score, Int>,
) {
  claim never allocates

  gatherer.add(report)
}

// A run of a stream.
pub data Run<Score: Number> { scores: List<Score>, items: List<Int>, categories: List<Int> }
  where items.size == scores.size, categories.size == scores.size

spec fn Run.entries(self, first: Int) -> [Entry<Score, Int>] {
  winning.batch_of(@scores, @items, @categories, first)
}

fn Run.offer_to(self, edit collector: Collector<Score, Int>) {
  collector.offer_batch(
    @scores,
    at => @items.get(at) else 0,
    at => @categories.get(at) else 0,
    proof_only(@entries(collector.next_arrival)),
  )
}

pub fn rank_ints(count: Size, limit: Size?, first: Run<Int>, second: Run<Int>) {
  _ = rank_in_parts(count, limit, first, second)
}

pub fn rank_f32s(count: Size, limit: Size?, first: Run<F32>, second: Run<F32>) {
  _ = rank_in_parts(count, limit, first, second)
}

pub fn rank_f64s(count: Size, limit: Size?, first: Run<F64>, second: Run<F64>) {
  _ = rank_in_parts(count, limit, first, second)
}

// Each call's claims only apply to a valid collector. This shows that they join up, from `new` to
// `winners`, with no such condition. It offers one run singly and one as a batch, and merges them.
fn rank_in_parts<Score: Number>(
  count: Size,
  per_category: Size?,
  first: Run<Score>,
  second: Run<Score>,
) -> List<Winner<Score, Int>> {
  spec stream = first.entries(0) + second.entries(first.scores.size)
  claim fails == (stream.size < first.scores.size + second.scores.size)
  claim if succeeds {
    winning.are_the_winners(
      Rules<Score>.first_page(count, per_category),
      stream,
      bestfew.entries_of(result),
    )
  }

  var best = Collector<Score, Int>.new(count, per_category)
  var later = Collector<Score, Int>.new(count, per_category)
  for at, score in first.scores {
    invariant best.is_valid() and best.next_arrival == at and at <= first.entries(0).size
    invariant identical(best.offered, first.entries(0)[..at])
    invariant identical(best.rules(), later.rules())

    best.offer(score, first.items[at], first.categories[at])
  }

  second.offer_to(edit later)
  best.merge(later)
  prove identical(best.offered, stream)
  best.winners()
}

pub fn place_ints(
  count: Size,
  limit: Size?,
  first: Part<Int>,
  second: Part<Int>,
  is_relayed: Bool,
) {
  _ = rank_in_place(count, limit, first, second, is_relayed)
}

pub fn place_f32s(
  count: Size,
  limit: Size?,
  first: Part<F32>,
  second: Part<F32>,
  is_relayed: Bool,
) {
  _ = rank_in_place(count, limit, first, second, is_relayed)
}

pub fn place_f64s(
  count: Size,
  limit: Size?,
  first: Part<F64>,
  second: Part<F64>,
  is_relayed: Bool,
) {
  _ = rank_in_place(count, limit, first, second, is_relayed)
}

// A run, and the position that its caller says it starts at.
pub data Part<Score: Number> { run: Run<Score>, start: Size }

// Wherever two parts say that they start, they're either refused or ranked at just those positions,
// so no item moves and none is there twice. A part that's relayed is first merged into a collector
// that was given no position, and so starts at 0.
fn rank_in_place<Score: Number>(
  count: Size,
  per_category: Size?,
  first: Part<Score>,
  second: Part<Score>,
  is_relayed: Bool,
) -> List<Winner<Score, Int>> {
  spec stream = first.run.entries(first.start) + second.run.entries(second.start)
  spec has_no_nan = stream.size == first.run.scores.size + second.run.scores.size
  spec later_start = if is_relayed { 0 } else { second.start }
  claim succeeds == (has_no_nan and first.start + first.run.scores.size <= later_start)
  claim if succeeds {
    winning.are_the_winners(
      Rules<Score>.first_page(count, per_category),
      stream,
      bestfew.entries_of(result),
    )
  }

  var best = Collector<Score, Int>.new(count, per_category, first.start)
  var later = Collector<Score, Int>.new(count, per_category, second.start)
  first.run.offer_to(edit best)
  second.run.offer_to(edit later)
  if is_relayed {
    var relay = Collector<Score, Int>.new(count, per_category)
    relay.merge(later)
    later = relay
  }

  best.merge(later)
  best.winners()
}

pub fn bound_ints(count: Size, limit: Size?, first: Bounded<Int>, second: Bounded<Int>) {
  _ = rank_with_minimums(count, limit, first, second)
}

pub fn bound_f32s(count: Size, limit: Size?, first: Bounded<F32>, second: Bounded<F32>) {
  _ = rank_with_minimums(count, limit, first, second)
}

pub fn bound_f64s(count: Size, limit: Size?, first: Bounded<F64>, second: Bounded<F64>) {
  _ = rank_with_minimums(count, limit, first, second)
}

// A run, and the minimum of its collector, if that has one.
pub data Bounded<Score: Number> { run: Run<Score>, minimum: Score? }

// What the later part's minimum rules out counts as never offered, and the first part's applies to
// both. One is set before its items are offered and one after, and only a NaN is refused.
fn rank_with_minimums<Score: Number>(
  count: Size,
  per_category: Size?,
  first: Bounded<Score>,
  second: Bounded<Score>,
) -> List<Winner<Score, Int>> {
  spec ours = first.run.entries(0)
  spec theirs = second.run.entries(first.run.scores.size)
  spec stream = ours + winning.above(theirs, second.minimum)
  claim succeeds
    == (ours.size + theirs.size == first.run.scores.size + second.run.scores.size
      and first.minimum == first.minimum
      and second.minimum == second.minimum)
  claim if succeeds {
    winning.are_the_winners_above(
      Rules<Score>.first_page(count, per_category),
      stream,
      first.minimum,
      bestfew.entries_of(result),
    )
  }

  var best = Collector<Score, Int>.new(count, per_category)
  var later = Collector<Score, Int>.new(count, per_category, first.run.scores.size)
  first.run.offer_to(edit best)
  if first.minimum is some(minimum) { best.set_minimum(minimum) }
  if second.minimum is some(minimum) { later.set_minimum(minimum) }
  second.run.offer_to(edit later)
  prove identical(later.offered, theirs)
  best.merge(later)
  prove identical(best.offered, stream)
  best.winners()
}

pub fn skip_ints(count: Size, limit: Size?, cursor: Cursor<Int>?, run: Run<Int>) {
  _ = page_by_skipping(count, limit, cursor, run)
}

pub fn skip_f32s(count: Size, limit: Size?, cursor: Cursor<F32>?, run: Run<F32>) {
  _ = page_by_skipping(count, limit, cursor, run)
}

pub fn skip_f64s(count: Size, limit: Size?, cursor: Cursor<F64>?, run: Run<F64>) {
  _ = page_by_skipping(count, limit, cursor, run)
}

// A caller who passes over each item that's at or below the cutoff gets the page of the whole run.
fn page_by_skipping<Score: Number>(
  count: Size,
  per_category: Size?,
  cursor: Cursor<Score>?,
  run: Run<Score>,
) -> Page<Score, Int> {
  spec rules = bestfew.rules_of(count, per_category, cursor)
  spec stream = run.entries(0)
  claim fails == (stream.size < run.scores.size)
  claim if succeeds { result.is_page_of(rules, stream) }

  var best = if cursor is some(last) {
    Collector<Score, Int>.after(last, count)
  } else {
    Collector<Score, Int>.new(count, per_category)
  }

  for at, score in run.scores {
    invariant best.is_valid() and best.next_arrival == at and at <= stream.size
    invariant identical(best.offered, stream[..at]) and identical(best.rules(), rules)

    if best.cutoff() is some(cutoff) and score <= cutoff {
      best.pass_over_losers(1, proof_only([stream[at]]))
    } else {
      best.offer(score, run.items[at], run.categories[at])
    }
  }

  best.page()
}

pub fn gather_ints(count: Size, limit: Size?, all: Run<Int>, answers: [Answer], room: Size) {
  _ = gather(count, limit, all, answers, room)
}

pub fn gather_f32s(count: Size, limit: Size?, all: Run<F32>, answers: [Answer], room: Size) {
  _ = gather(count, limit, all, answers, room)
}

pub fn gather_f64s(count: Size, limit: Size?, all: Run<F64>, answers: [Answer], room: Size) {
  _ = gather(count, limit, all, answers, room)
}

// A shard answers the whole search or a rack, or that rack passes on what it has so far.
pub type Answer = to_search(Shard) | to_rack(Shard) | from_rack
pub data Shard { start: Size, end: Size } where start <= end

// However shards are cut, and in whatever order they answer, the winners are those of the positions
// that are covered. This shows that the claims of collectors, reports and gatherers join up.
fn gather<Score: Number>(
  count: Size,
  per_category: Size?,
  all: Run<Score>,
  answers: [Answer],
  room: Size,
) -> (List<Winner<Score, Int>>, List<Stretch>) {
  spec rules = Rules<Score>.first_page(count, per_category)
  spec stream = all.entries(0)
  claim winning.are_the_winners(rules, within(stream, result.1), bestfew.entries_of(result.0))

  var search = Gatherer<Score, Int>.new(count, room, per_category)
  var rack = Gatherer<Score, Int>.new(count, room, per_category)
  for answer in answers {
    invariant search.is_true_to(stream) and rack.is_true_to(stream)
    invariant identical(search.rules(), rules)

    match answer {
      :to_search(shard) => search.add(all.report(shard, count, per_category)) catch _ {}
      :to_rack(shard) => rack.add(all.report(shard, count, per_category)) catch _ {}
      :from_rack => search.add(rack.report()) catch _ {}
    }
  }

  (search.winners(), search.stretches())
}

// It fails if the shard goes past the end of the run, or past a NaN.
fn Run.report(self, shard: Shard, count: Size, per_category: Size?) -> Report<Score, Int> {
  spec stream = @entries(0)
  claim fails == (shard.end > stream.size)
  claim if succeeds { result.is_true_to(stream) }

  if shard.end > @scores.size or @scores[..shard.end].any(score => score != score) {
    fail Beyond {}
  }

  var best = Collector<Score, Int>.new(count, per_category, shard.start)
  for at in shard.start..shard.end {
    invariant best.is_valid() and best.has_fixed_positions
    invariant best.first_arrival == shard.start and best.next_arrival == at
    invariant identical(best.offered, stream[shard.start..at])

    best.offer(@scores[at], @items[at], @categories[at])
  }

  report = best.report()
  proof winning.within_a_slice(stream, report.stretches, shard.start, shard.end)
  report
}

type Beyond {}
