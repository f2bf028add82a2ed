// Checks that the cutoff turns items away at almost no cost, by `offer` and by `offer_all`, for the
// best 1,000 of a billion shuffled scores. Each is timed against just comparing the scores.
//
// A busy machine mustn't fail this. So the three take turns on each batch, which lasts a few
// microseconds, and each is judged by its median batch. Other work interrupts too few to move that.

import bestfew { Collector }
import random

const count = 1000
const batch_size = 40_000
const batch_count = 25_000

// `offer` takes about 1.2 times as long as the comparisons, or 7 times if its caller's loop isn't
// vectorized.
const max_slowdown = 3

// Adds the time that `work` takes to a list.
fn time<E>(edit times: List<Duration>, work: fn() fails E) fails E {
  began = Clock.monotonic()
  work()
  times.push(Clock.monotonic() - began)
}

fn median(times: [Duration]) -> Duration { times.sorted()[times.size / 2] }

// Prints how long a call took, and returns whether that's close enough to the comparisons' time.
fn check(call: Str, times: [Duration], comparing: [Duration]) -> Bool {
  is_close = median(times) <= median(comparing) * max_slowdown
  verdict = if is_close { "ok" } else { "TOO SLOW" }
  Console.print("{verdict}: {median(times)} by {call}, and {median(comparing)} to compare")
  is_close
}

fn main() -> u8 {
  var singly = Collector<F64, Int>.new(count), batched = Collector<F64, Int>.new(count)
  var comparing = List<Duration>(), offering = List<Duration>(), batching = List<Duration>()
  var rng = random.new(1), scores = List.filled(batch_size, 0.0), above = 0
  for _ in 0..batch_count {
    for edit score in scores { score = rng.float() }
    cutoff = singly.cutoff() else 0.0
    time(edit comparing, () => { above += scores.count(score => score > cutoff) })
    time(edit offering, () => {
      for at, score in scores { singly.offer(score, at) }
    })

    time(edit batching, () => batched.offer_all(scores, at => at))
  }

  if singly.winners() != batched.winners() { panic("offer and offer_all agree") }

  // Printing this keeps the comparisons from being optimized away.
  Console.print("{above.with_commas()} scores were above the cutoff when their batch began")
  is_offer_cheap = check("offer", offering, comparing)
  is_batch_cheap = check("offer_all", batching, comparing)
  u8(Int(not (is_offer_cheap and is_batch_cheap)))
}
