// Times the package against a heap, on the best thousand of a billion scores, and checks that the
// two agree. An argument sets another number of scores, in millions.

import bestfew { Collector }
import splitmix

const count = 1000
const batch_size = 4000

type Stream = shuffled | rising | jittered_rising
type Ranked { score: F64, arrival: Int }

// What one way of ranking found, and how long it took.
type Run { arrivals: List<Int>, time: Duration }

fn score_at(stream: Stream, arrival: Int) -> F64 {
  noise = Int(splitmix.mix(u64(arrival)) >> 34)
  match stream {
    :shuffled => F64(noise)
    :rising => F64(arrival)
    :jittered_rising => F64(arrival + noise % count)
  }
}

// Passes the stream to `consume` in batches, with the position of each. Returns the time that those
// calls took, which leaves out making the scores.
fn time_batches<E>(stream: Stream, size: Int, consume: fn([F64], Int) fails E) -> Duration fails E {
  var scores = List.filled(batch_size, 0.0), time = 0s
  for start in 0..size by batch_size {
    for at, edit score in scores { score = score_at(stream, start + at) }
    began = Clock.monotonic()
    consume(scores, start)
    time += Clock.monotonic() - began
  }

  time
}

fn is_worse(a: Ranked, b: Ranked) -> Bool {
  a.score < b.score or (a.score == b.score and a.arrival > b.arrival)
}

// The usual way: a heap of the best so far, which is only updated by a score above its worst.
fn run_heap(stream: Stream, size: Int) -> Run {
  var heap = Heap<Ranked>()
  time = time_batches(stream, size, (scores, start) => {
    for at, score in scores {
      if heap.size < count {
        heap.push(Ranked { score, arrival: start + at }, is_worse)
      } else if heap.peek() is some(worst) and score > worst.score {
        heap.replace_first(Ranked { score, arrival: start + at }, is_worse)
      }
    }
  })

  var ranked = heap.into_list()
  ranked.sort_with((a, b) => is_worse(b, a))
  Run { arrivals: ranked.map(each => each.arrival), time }
}

fn run_offer(stream: Stream, size: Int) -> Run {
  var best = Collector<F64, Int>.new(count)
  time = time_batches(stream, size, (scores, start) => {
    for at, score in scores { best.offer(score, start + at) }
  })

  Run { arrivals: best.winners().map(winner => winner.item), time }
}

fn run_offer_all(stream: Stream, size: Int) -> Run {
  var best = Collector<F64, Int>.new(count)
  time = time_batches(stream, size, (scores, start) => best.offer_all(scores, at => start + at))
  Run { arrivals: best.winners().map(winner => winner.item), time }
}

fn Run.ns_each(self, size: Int) -> Text { (@time.float_seconds() * 1e9 / F64(size)).to_fixed(2) }

type Usage {}

Usage is Shown {
  fn text(self) -> Text { "usage: bench [MILLIONS]" }
}

fn main() {
  millions = if Env.args() is [argument] { argument.to_int() else fail Usage {} } else { 1000 }
  if not (1 <= millions <= 1_000_000) { fail Usage {} }

  size = millions * 1_000_000
  Console.print("ns for each item, for the best {count} of {size.with_commas()}")
  for stream in Stream.all {
    (heap, single, batched) =
      (run_heap(stream, size), run_offer(stream, size), run_offer_all(stream, size))
    if single.arrivals != heap.arrivals or batched.arrivals != heap.arrivals {
      panic("the collector and the heap agree")
    }

    Console.print(
      "{stream.name}: heap {heap.ns_each(size)}, offer {single.ns_each(size)}, offer_all {batched.ns_each(size)}"
    )
  }
}
