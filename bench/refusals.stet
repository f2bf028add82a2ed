// Checks that a batch which stops at a NaN doesn't pay for the scores that it never offers. Each
// stream is timed in batches that are resumed after each NaN, and in ones that are cut to end
// there.

import bestfew { Collector }
import random

const stream_size = 400_000

// A run that's cut can be looked over first, which makes it up to five times as fast. The rest of
// this allows for a busy machine.
const max_slowdown = 20

// About one score in `nan_gap` is NaN.
data Load { count: Size, per_category: Size?, is_rising: Bool, nan_gap: Size }

// A run of the stream, which has no NaN before its last score.
type Run { start: Size, end: Size }

fn runs_of(scores: [F64]) -> List<Run> {
  var runs = List<Run>(), start: Size = 0
  for at, score in scores {
    if score.is_nan() or at == scores.size - 1 {
      runs.push(Run { start, end: at + 1 })
      start = at + 1
    }
  }

  runs
}

// Returns the best of a few timings. `end_of` says where each run's batch ends.
fn Load.time(self, scores: [F64], runs: [Run], end_of: fn(Run) -> Size) -> Duration {
  var least = 1h
  for _ in 0..5 {
    var best = Collector<F64, Int>.new(@count, @per_category)
    began = Clock.monotonic()
    for run in runs {
      best.offer_all(scores[run.start..end_of(run)], at => at, at => at) catch _ {}
    }

    least = min(least, Clock.monotonic() - began)
    if best.next_arrival != scores.size { panic("each batch stops at the end of its run") }
  }

  least
}

// Prints the two times, and returns whether they're close enough.
fn Load.check(self) -> Bool {
  var rng = random.new(1)
  scores = List.filled_by(stream_size, at => {
    if rng.below(@nan_gap) == 0 { 0.0 / 0.0 } else if @is_rising { F64(at) } else { rng.float() }
  })

  runs = runs_of(scores)
  cut = @time(scores, runs, run => run.end)
  resumed = @time(scores, runs, _ => scores.size)
  is_close = resumed <= cut * max_slowdown
  verdict = if is_close { "ok" } else { "TOO SLOW" }
  Console.print("{verdict}: {resumed} resumed and {cut} cut, for {self}")
  is_close
}

fn main() -> u8 {
  limits: List<Size?> = [none, 3]
  var failures = 0
  for count in [10, 1000, 30_000] {
    for per_category in limits {
      for is_rising in [false, true] {
        for nan_gap in [10, 100, 1000, 10_000] {
          failures += Int(not Load { count, per_category, is_rising, nan_gap }.check())
        }
      }
    }
  }

  u8(Int(failures > 0))
}
