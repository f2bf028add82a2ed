// This file is only here for its proofs. A generic function's claims are proved for the types that
// it's used with, so this uses every call with whole-number scores and with floats.

import ./bestfew { Collector, Cursor, Winner }
import ./rank { Entry }
import ./winning { Rules }

pub fn use_int_scores(scores: [Int], cursor: Cursor<Int>) { use_every_call(scores, cursor) }
pub fn use_f32_scores(scores: [F32], cursor: Cursor<F32>) { use_every_call(scores, cursor) }
pub fn use_f64_scores(scores: [F64], cursor: Cursor<F64>) { use_every_call(scores, cursor) }

fn use_every_call<Score: Number>(scores: [Score], cursor: Cursor<Score>) {
  var first = Collector<Score, Int>.new(10), second = Collector<Score, Int>.after(cursor, 10)
  for at, score in scores { first.offer(score, at) }
  second.offer_all(scores, at => at)
  first.merge(second)
  _ = first.page()
}

// A run of a stream.
pub data Run<Score: Number> { scores: List<Score>, items: List<Int>, categories: List<Int> }
  where items.size == scores.size, categories.size == scores.size

spec fn Run.entries(self, first: Int) -> [Entry<Score, Int>] {
  winning.batch_of(@scores, @items, @categories, first)
}

pub fn rank_ints(count: Size, limit: Size?, first: Run<Int>, second: Run<Int>) {
  _ = rank_in_parts(count, limit, first, second)
}

pub fn rank_f32s(count: Size, limit: Size?, first: Run<F32>, second: Run<F32>) {
  _ = rank_in_parts(count, limit, first, second)
}

pub fn rank_f64s(count: Size, limit: Size?, first: Run<F64>, second: Run<F64>) {
  _ = rank_in_parts(count, limit, first, second)
}

// Each call's claims only apply to a valid collector. This shows that they join up, from `new` to
// `winners`, with no such condition. It offers one run singly and one as a batch, and merges them.
fn rank_in_parts<Score: Number>(
  count: Size,
  per_category: Size?,
  first: Run<Score>,
  second: Run<Score>,
) -> List<Winner<Score, Int>> {
  spec stream = first.entries(0) + second.entries(first.scores.size)
  claim fails == (stream.size < first.scores.size + second.scores.size)
  claim if succeeds {
    winning.are_the_winners(
      Rules<Score>.first_page(count, per_category),
      stream,
      bestfew.entries_of(result),
    )
  }

  var best = Collector<Score, Int>.new(count, per_category)
  var later = Collector<Score, Int>.new(count, per_category)
  for at, score in first.scores {
    invariant best.is_valid() and best.next_arrival == at and at <= first.entries(0).size
    invariant identical(best.offered, first.entries(0)[..at])
    invariant identical(best.rules(), later.rules())

    best.offer(score, first.items[at], first.categories[at])
  }

  later.offer_batch(
    second.scores,
    at => second.items.get(at) else 0,
    at => second.categories.get(at) else 0,
    proof_only(second.entries(0)),
  )
  best.merge(later)
  prove identical(best.offered, stream)
  best.winners()
}
