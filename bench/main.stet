// Times the package against heaps, on the best thousand of a billion scores, and checks that they
// agree. Its arguments are another number of scores, in millions, and one workload to run alone.

import bestfew { Collector }
import splitmix

const count = 1000
const batch_size = 4000

// With ten categories there are never enough winners for a cutoff, so only the categories' own
// cutoffs turn items away.
table Workload      | is_rising: Bool | category_count: Size | per_category: Size? {
  shuffled          | false           | 1                    | none
  rising            | true            | 1                    | none
  many_categories   | false           | 5000                 | 2
  ten_categories    | false           | 10                   | 3
  rising_categories | true            | 5000                 | 2
}

// A run of the stream, whose first item is at the position `start`.
type Batch { start: Int, scores: List<F64>, categories: List<Int> }

// The positions of the winners that one way of ranking found, and how long it took.
type Run { arrivals: List<Int>, time: Duration }

type Ranked { score: F64, arrival: Int }

// Passes the stream to `consume`, and returns the time that took, apart from making the batches.
fn time_batches<E>(workload: Workload, size: Int, consume: fn(Batch) fails E) -> Duration fails E {
  var batch = Batch {
    start: 0,
    scores: List.filled(batch_size, 0.0),
    categories: List.filled(batch_size, 0),
  }

  var state: u64 = 1, time = 0s
  for start in 0..size by batch_size {
    batch.start = start
    for at in 0..batch_size {
      bits = splitmix.next(edit state)
      batch.scores[at] =
        F64(if workload.is_rising { start + at + Int(bits >> 54) } else { Int(bits >> 34) })
      batch.categories[at] = (Int(bits & 0xffff_ffff) * workload.category_count) >> 32
    }

    began = Clock.monotonic()
    consume(batch)
    time += Clock.monotonic() - began
  }

  time
}

fn is_worse(a: Ranked, b: Ranked) -> Bool {
  a.score < b.score or (a.score == b.score and a.arrival > b.arrival)
}

// The usual way: a heap of the best so far, which is only updated by a score above its worst.
inline fn offer_to_heap(edit heap: Heap<Ranked>, capacity: Size, ranked: Ranked) {
  if heap.size < capacity {
    heap.push(ranked, is_worse)
  } else if heap.peek() is some(worst) and ranked.score > worst.score {
    heap.replace_first(ranked, is_worse)
  }
}

// With a limit, this needs a heap for every category, so its memory isn't fixed.
fn run_heaps(workload: Workload, size: Int) -> Run {
  var heaps = List.filled_by(workload.category_count, _ => Heap<Ranked>())
  time = time_batches(workload, size, batch => {
    if workload.per_category is some(limit) {
      for at, score in batch.scores {
        offer_to_heap(edit heaps[batch.categories[at]], limit, Ranked {
          score,
          arrival: batch.start + at,
        })
      }
    } else {
      edit heap = heaps[0]
      for at, score in batch.scores {
        offer_to_heap(edit heap, count, Ranked { score, arrival: batch.start + at })
      }
    }
  })

  var ranked = heaps.flat_map(heap => heap.unordered().list())
  ranked.sort_with((a, b) => is_worse(b, a))
  Run { arrivals: ranked.first_items(count).map(each => each.arrival), time }
}

fn run_offer(workload: Workload, size: Int) -> Run {
  var best = Collector<F64, Int>.new(count, workload.per_category)
  time = time_batches(workload, size, batch => {
    for at, score in batch.scores { best.offer(score, batch.start + at, batch.categories[at]) }
  })

  Run { arrivals: best.winners().map(winner => winner.item), time }
}

fn run_offer_all(workload: Workload, size: Int) -> Run {
  var best = Collector<F64, Int>.new(count, workload.per_category)
  time = time_batches(workload, size, batch => {
    best.offer_all(batch.scores, at => batch.start + at, at => batch.categories[at])
  })

  Run { arrivals: best.winners().map(winner => winner.item), time }
}

fn compare(workload: Workload, size: Int) {
  runs = [run_heaps(workload, size), run_offer(workload, size), run_offer_all(workload, size)]
  if runs.any(run => run.arrivals != runs[0].arrivals) {
    panic("the collector and the heaps agree")
  }

  print_row(
    workload.name,
    runs.map(run => (run.time.float_seconds() * 1e9 / F64(size)).to_fixed(2)),
  )
}

fn print_row(title: Str, cells: [Text]) {
  Console.print(title.pad_end(18) + cells.map(cell => cell.pad_start(11)).join(""))
}

type Usage {}

Usage is Shown {
  fn text(self) -> Text { "usage: bench [MILLIONS [WORKLOAD]]" }
}

fn main() {
  arguments = Env.args()
  millions = if arguments.first() is some(word) { word.to_int() else fail Usage {} } else { 1000 }
  if not (1 <= millions <= 1_000_000) or arguments.size > 2 { fail Usage {} }
  only = if arguments.get(1) is some(word) {
    some(Workload.from_name(word.utf8_lossy()) else fail Usage {})
  } else {
    none
  }

  size = millions * 1_000_000
  Console.print("The best {count} of {size.with_commas()}, in nanoseconds for each item:")
  print_row("", ["heaps", "offer", "offer_all"])
  for workload in Workload.all {
    if only is none or only == workload { compare(workload, size) }
  }
}
