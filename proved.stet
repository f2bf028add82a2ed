// This file is only here for its proofs. A generic function's claims are proved for the types that
// it's used with, so this uses every call with whole-number scores and with floats.

import ./bestfew { Collector, Cursor }

pub fn use_int_scores(scores: [Int], cursor: Cursor<Int>) { use_every_call(scores, cursor) }
pub fn use_f32_scores(scores: [F32], cursor: Cursor<F32>) { use_every_call(scores, cursor) }
pub fn use_f64_scores(scores: [F64], cursor: Cursor<F64>) { use_every_call(scores, cursor) }

fn use_every_call<Score: Number>(scores: [Score], cursor: Cursor<Score>) {
  var first = Collector<Score, Int>.new(10), second = Collector<Score, Int>.after(cursor, 10)
  for at, score in scores { first.offer(score, at) }
  second.offer_all(scores, at => at)
  first.merge(second)
  _ = first.page()
}
