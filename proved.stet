// Shows that the claims of the package's calls join up, from making a collector to reading its
// winners.
//
// Each call's claims only apply to a valid collector or gatherer, so by themselves they could leave
// a gap between one call and the next. Each of these does a whole job with the real calls, and
// claims the right winners with no such condition:
// - `rank_in_parts` offers, batches and merges.
// - `rank_in_place` merges parts whose positions are fixed.
// - `rank_with_minimums` merges parts that have minimums.
// - `page_by_skipping` passes over items, on any page.
// - `gather` gathers shards and racks in any order.
//
// Nothing runs this file. `prove_for_int` and the others at its end choose the types of score.

import ./bestfew { Collector, Cursor, Gatherer, Page, Report, Winner }
import ./rank { Entry }
import ./stretches { Stretch }
import ./winning { Rules, within }

// A run of a stream.
pub data Run<Score: Number> { scores: List<Score>, items: List<Int>, categories: List<Int> }
  where items.size == scores.size, categories.size == scores.size

spec fn Run.entries(self, first: Int) -> [Entry<Score, Int>] {
  winning.batch_of(@scores, @items, @categories, first)
}

fn Run.offer_to(self, edit collector: Collector<Score, Int>) {
  collector.offer_batch(
    @scores,
    at => @items.get(at) else 0,
    at => @categories.get(at) else 0,
    proof_only(@entries(collector.next_arrival)),
  )
}

// A run that's offered singly, merged with one that's offered as a batch, has the winners of the
// two joined. Only a NaN is refused.
fn rank_in_parts<Score: Number>(
  count: Size,
  per_category: Size?,
  first: Run<Score>,
  second: Run<Score>,
) -> List<Winner<Score, Int>> {
  spec stream = first.entries(0) + second.entries(first.scores.size)
  claim fails == (stream.size < first.scores.size + second.scores.size)
  claim if succeeds {
    winning.are_the_winners(
      Rules<Score>.first_page(count, per_category),
      stream,
      bestfew.entries_of(result),
    )
  }

  var best = Collector<Score, Int>.new(count, per_category)
  var later = Collector<Score, Int>.new(count, per_category)
  for at, score in first.scores {
    invariant best.is_valid() and best.next_arrival == at and at <= first.entries(0).size
    invariant identical(best.offered, first.entries(0)[..at])
    invariant identical(best.rules(), later.rules())

    best.offer(score, first.items[at], first.categories[at])
  }

  second.offer_to(edit later)
  best.merge(later)
  prove identical(best.offered, stream)
  best.winners()
}

// A run, and the position that its caller says it starts at.
pub data Part<Score: Number> { run: Run<Score>, start: Size }

// Wherever two parts say that they start, they're either refused or ranked at just those positions,
// so no item moves and none is there twice. A part that's relayed is first merged into a collector
// that was given no position, and so starts at 0.
fn rank_in_place<Score: Number>(
  count: Size,
  per_category: Size?,
  first: Part<Score>,
  second: Part<Score>,
  is_relayed: Bool,
) -> List<Winner<Score, Int>> {
  spec stream = first.run.entries(first.start) + second.run.entries(second.start)
  spec has_no_nan = stream.size == first.run.scores.size + second.run.scores.size
  spec later_start = if is_relayed { 0 } else { second.start }
  claim succeeds == (has_no_nan and first.start + first.run.scores.size <= later_start)
  claim if succeeds {
    winning.are_the_winners(
      Rules<Score>.first_page(count, per_category),
      stream,
      bestfew.entries_of(result),
    )
  }

  var best = Collector<Score, Int>.new(count, per_category, first.start)
  var later = Collector<Score, Int>.new(count, per_category, second.start)
  first.run.offer_to(edit best)
  second.run.offer_to(edit later)
  if is_relayed {
    var relay = Collector<Score, Int>.new(count, per_category)
    relay.merge(later)
    later = relay
  }

  best.merge(later)
  best.winners()
}

// A run, and the minimum of its collector, if that has one.
pub data Bounded<Score: Number> { run: Run<Score>, minimum: Score? }

// What the later part's minimum rules out counts as never offered, and the first part's applies to
// both. One is set before its items are offered and one after, and only a NaN is refused.
fn rank_with_minimums<Score: Number>(
  count: Size,
  per_category: Size?,
  first: Bounded<Score>,
  second: Bounded<Score>,
) -> List<Winner<Score, Int>> {
  spec ours = first.run.entries(0)
  spec theirs = second.run.entries(first.run.scores.size)
  spec stream = ours + winning.above(theirs, second.minimum)
  claim succeeds
    == (ours.size + theirs.size == first.run.scores.size + second.run.scores.size
      and first.minimum == first.minimum
      and second.minimum == second.minimum)
  claim if succeeds {
    winning.are_the_winners_above(
      Rules<Score>.first_page(count, per_category),
      stream,
      first.minimum,
      bestfew.entries_of(result),
    )
  }

  var best = Collector<Score, Int>.new(count, per_category)
  var later = Collector<Score, Int>.new(count, per_category, first.run.scores.size)
  first.run.offer_to(edit best)
  if first.minimum is some(minimum) { best.set_minimum(minimum) }
  if second.minimum is some(minimum) { later.set_minimum(minimum) }
  second.run.offer_to(edit later)
  prove identical(later.offered, theirs)
  best.merge(later)
  prove identical(best.offered, stream)
  best.winners()
}

// A caller who passes over each item that's at or below the cutoff gets the page of the whole run.
fn page_by_skipping<Score: Number>(
  count: Size,
  per_category: Size?,
  cursor: Cursor<Score>?,
  run: Run<Score>,
) -> Page<Score, Int> {
  spec rules = bestfew.rules_of(count, per_category, cursor)
  spec stream = run.entries(0)
  claim fails == (stream.size < run.scores.size)
  claim if succeeds { result.is_page_of(rules, stream) }

  var best = if cursor is some(last) {
    Collector<Score, Int>.after(last, count)
  } else {
    Collector<Score, Int>.new(count, per_category)
  }

  for at, score in run.scores {
    invariant best.is_valid() and best.next_arrival == at and at <= stream.size
    invariant identical(best.offered, stream[..at]) and identical(best.rules(), rules)

    if best.cutoff() is some(cutoff) and score <= cutoff {
      best.pass_over_losers(1, proof_only([stream[at]]))
    } else {
      best.offer(score, run.items[at], run.categories[at])
    }
  }

  best.page()
}

// A shard answers the whole search or a rack, or that rack passes on what it has so far.
pub type Answer = to_search(Shard) | to_rack(Shard) | from_rack
pub data Shard { start: Size, end: Size } where start <= end

// However shards are cut, and in whatever order they answer, the winners are those of the positions
// that are covered.
fn gather<Score: Number>(
  count: Size,
  per_category: Size?,
  all: Run<Score>,
  answers: [Answer],
  room: Size,
) -> (List<Winner<Score, Int>>, List<Stretch>) {
  spec rules = Rules<Score>.first_page(count, per_category)
  spec stream = all.entries(0)
  claim winning.are_the_winners(rules, within(stream, result.1), bestfew.entries_of(result.0))

  var search = Gatherer<Score, Int>.new(count, room, per_category)
  var rack = Gatherer<Score, Int>.new(count, room, per_category)
  for answer in answers {
    invariant search.is_true_to(stream) and rack.is_true_to(stream)
    invariant identical(search.rules(), rules)

    match answer {
      :to_search(shard) => search.add(all.report(shard, count, per_category)) catch _ {}
      :to_rack(shard) => rack.add(all.report(shard, count, per_category)) catch _ {}
      :from_rack => search.add(rack.report()) catch _ {}
    }
  }

  (search.winners(), search.stretches())
}

// It fails if the shard goes past the end of the run, or past a NaN.
fn Run.report(self, shard: Shard, count: Size, per_category: Size?) -> Report<Score, Int> {
  spec stream = @entries(0)
  claim fails == (shard.end > stream.size)
  claim if succeeds { result.is_true_to(stream) }

  if shard.end > @scores.size or @scores[..shard.end].any(score => score != score) {
    fail Beyond {}
  }

  var best = Collector<Score, Int>.new(count, per_category, shard.start)
  for at in shard.start..shard.end {
    invariant best.is_valid() and best.has_fixed_positions
    invariant best.first_arrival == shard.start and best.next_arrival == at
    invariant identical(best.offered, stream[shard.start..at])

    best.offer(@scores[at], @items[at], @categories[at])
  }

  report = best.report()
  proof winning.within_a_slice(stream, report.stretches, shard.start, shard.end)
  report
}

type Beyond {}

// A generic function is only proved for the types that a `pub` function here uses it with.
pub fn prove_for_int(job: Job<Int>, count: Size, limit: Size?) { job.run(count, limit) }
pub fn prove_for_f32(job: Job<F32>, count: Size, limit: Size?) { job.run(count, limit) }
pub fn prove_for_f64(job: Job<F64>, count: Size, limit: Size?) { job.run(count, limit) }

// Each case names a function of this file, and holds its other arguments.
pub type Job<Score: Number> =
  | rank_in_parts(Run<Score>, Run<Score>)
  | rank_in_place(Part<Score>, Part<Score>, Bool)
  | rank_with_minimums(Bounded<Score>, Bounded<Score>)
  | page_by_skipping(Cursor<Score>?, Run<Score>)
  | gather(Run<Score>, List<Answer>, Size)
  | use_every_call(List<Score>, Cursor<Score>)

fn Job.run(self, count: Size, limit: Size?) {
  match self {
    :rank_in_parts(first, second) => _ = rank_in_parts(count, limit, first, second)
    :rank_in_place(first, second, is_relayed) =>
      _ = rank_in_place(count, limit, first, second, is_relayed)
    :rank_with_minimums(first, second) => _ = rank_with_minimums(count, limit, first, second)
    :page_by_skipping(cursor, run) => _ = page_by_skipping(count, limit, cursor, run)
    :gather(all, answers, room) => _ = gather(count, limit, all, answers, room)
    :use_every_call(scores, cursor) => use_every_call(scores, cursor)
  }
}

// This has each call's own claims proved, even if nothing above uses it.
fn use_every_call<Score: Number>(scores: [Score], cursor: Cursor<Score>) {
  var first = Collector<Score, Int>.new(10), second = Collector<Score, Int>.after(cursor, 10)
  for at, score in scores { first.offer(score, at) }
  second.set_minimum(cursor.score)
  second.pass_over(scores.size)
  second.offer_all(scores, at => at)
  first.merge(second)
  _ = first.page()

  var rack = Gatherer<Score, Int>.new(10, 1), all = Gatherer<Score, Int>.after(cursor, 10, 1)
  rack.add(Report<Score, Int>.from_stand_in(second.report().stand_in()) else return)
  add_in_fixed_memory(edit all, rack.report())
  _ = (rack.winners(), all.page())
}

// This can't be claimed of `add` itself, which has to allocate to copy an item such as a Text.
fn add_in_fixed_memory<Score: Number>(
  edit gatherer: Gatherer<Score, Int>,
  report: Report<Score, Int>,
) {
  claim never allocates

  gatherer.add(report)
}
