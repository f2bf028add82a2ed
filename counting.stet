// How claims count scores, and the facts about those counts that proofs need. None of it is built.

pub spec fn has_no_nan<Score: Number>(scores: [Score]) -> Bool {
  every at in 0..scores.size { scores[at] == scores[at] }
}

pub spec fn number_above<Score: Number>(scores: [Score], bar: Score) -> Int {
  scores.count(score => score > bar)
}

pub spec fn number_at_least<Score: Number>(scores: [Score], bar: Score) -> Int {
  scores.count(score => score >= bar)
}

// Where a stable sort, best first, would put the score at `at`.
pub spec fn place<Score: Number>(scores: [Score], at: Int) -> Int {
  require 0 <= at < scores.size
  claim 0 <= result < scores.size

  number_at_least(scores[..at], scores[at]) + number_above(scores[at..], scores[at])
}

// Some score has none above it, and unless all reach the bar, one has just those above it.
pub proof fn next_below<Score: Number>(scores: [Score], bar: Score) {
  claim if has_no_nan(scores) and scores.size > 0 {
    any at in 0..scores.size { number_above(scores, scores[at]) == 0 }
  }

  claim if has_no_nan(scores) and bar == bar and number_at_least(scores, bar) < scores.size {
    any at in 0..scores.size {
      number_above(scores, scores[at]) == number_at_least(scores, bar)
    }
  }

  if not has_no_nan(scores) or scores.size == 0 { return }
  prove number_above(scores, scores[highest_at(scores)]) == 0
  if bar == bar and number_at_least(scores, bar) < scores.size {
    lower = scores.filter(score => not (score >= bar))
    next = lower[highest_at(lower)]
    prove any at in 0..scores.size { identical(scores[at], next) }
    prove every score in scores { (score > next) == (score >= bar) }
  }
}

spec fn highest_at<Score: Number>(scores: [Score]) -> Int {
  require scores.size > 0, has_no_nan(scores)
  claim 0 <= result < scores.size and every score in scores { score <= scores[result] }

  last = scores.size - 1
  if last == 0 { return 0 }
  earlier = highest_at(scores[..last])
  if scores[last] > scores[earlier] { last } else { earlier }
}
