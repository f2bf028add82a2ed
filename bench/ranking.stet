// Times a ranking service's work, given one item at a time and in batches, with and without a
// category limit. Its arguments are the percentage of each load to run, and one load to run alone.
// The time that it takes to make up the scores is left out.

import bestfew { Collector, Cursor, Winner }
import splitmix

const batch_size = 4000

type Best = Collector<F64, Int>
type Load = billion | searches | pages | feed | steep_feed

// Makes up scores and categories, and keeps the time and a checksum of the winners.
type Trial {
  is_batched: Bool,
  per_category: Size?,
  random_state: u64 = 1,
  scores: List<F64> = [],
  categories: List<Int> = [],
  time: Duration = 0s,
  checksum: u64 = 0,
}

// Picks one of 131,071 sparse ids. The nth commonest turns up about 1/n as often as the commonest.
fn category_from(bits: u64) -> Int {
  first = u64(1) << Int(((bits >> 32) * 17) >> 32)
  Int(splitmix.mix(first + (bits & (first - 1))) >> 16)
}

// Replaces the scores. `score_of` is given a position and a random number from 0 to 1.
fn Trial.draw(edit self, size: Size, score_of: fn(Int, F64) -> F64) {
  @scores.grow_to(size, 0.0)
  @categories.grow_to(size, 0)
  for at in 0..size {
    bits = splitmix.next(edit @random_state)
    @scores[at] = score_of(at, F64(Int(bits >> 20)) / F64(1 << 44))
    @categories[at] = category_from(splitmix.next(edit @random_state))
  }
}

// Offers the scores at `start..end`, as items that are numbered from `first_id + start`.
fn Trial.offer(self, edit best: Best, start: Size, end: Size, first_id: Int) {
  for from in start..end by batch_size {
    to = min(from + batch_size, end)
    (scores, categories, id) = (@scores[from..to], @categories[from..to], first_id + from)
    if @is_batched {
      best.offer_all(scores, at => id + at, at => categories[at])
    } else {
      for at, score in scores { best.offer(score, id + at, categories[at]) }
    }
  }
}

fn Trial.record(edit self, winners: [Winner<F64, Int>]) {
  for winner in winners {
    @checksum = splitmix.mix(@checksum ^ winner.score.bits()) +% u64.wrap(winner.item)
    @checksum = splitmix.mix(@checksum ^ u64.wrap(winner.category)) +% u64(winner.arrival)
  }
}

// The best 1,000 of one stream, whose scores rise by `drift` times their noise with each item.
fn Trial.stream(edit self, size: Int, drift: F64) {
  var best = Best.new(1000, @per_category)
  for start in 0..size by batch_size {
    @draw(batch_size, (at, noise) => F64(start + at) * drift + noise)
    began = Clock.monotonic()
    @offer(edit best, 0, batch_size, start)
    @time += Clock.monotonic() - began
  }

  @record(best.winners())
}

// The best 1,000 of 100,000 scores, about five of which share each value.
fn Trial.search(edit self) {
  @draw(100_000, (_, noise) => (noise * 20_000.0).floor())
  began = Clock.monotonic()
  var best = Best.new(1000, @per_category)
  @offer(edit best, 0, 100_000, 0)
  winners = best.winners()
  @time += Clock.monotonic() - began
  @record(winners)
}

const shard_count = 16
const shard_size = 10_000

fn Trial.search_shard(self, shard: Size, cursor: Cursor<F64>?) -> Best {
  start = shard * shard_size
  var best = if cursor is some(previous) {
    Best.after(previous, 100, first_arrival: start)
  } else {
    Best.new(100, @per_category, first_arrival: start)
  }

  @offer(edit best, start, start + shard_size, 0)
  best
}

// Three pages of 100, each merged from all the shards.
fn Trial.read_pages(edit self) {
  @draw(shard_count * shard_size, (_, noise) => noise)
  var cursor: Cursor<F64>? = none
  for _ in 0..3 {
    began = Clock.monotonic()
    var best = @search_shard(0, cursor)
    for shard in 1..shard_count { best.merge(@search_shard(shard, cursor)) }
    page = best.page()
    @time += Clock.monotonic() - began
    @record(page.winners)
    cursor = page.next
  }
}

fn Trial.run(edit self, load: Load, percent: Int) {
  match load {
    :billion => @stream(percent * 10_000_000, 0.0)
    :searches => for _ in 0..percent * 50 { @search() }
    :pages => for _ in 0..percent * 5 { @read_pages() }
    // About a fifth of this feed gets in, and nearly all of the steep one.
    :feed => @stream(percent * 1_000_000, 0.000_01)
    :steep_feed => @stream(percent * 1_000_000, 0.001)
  }
}

fn report(load: Load, percent: Int) {
  var row = load.name.pad_end(12), checksum: u64 = 0
  limits: List<Size?> = [none, 3]
  for per_category in limits {
    var singly = Trial { is_batched: false, per_category }
    var batched = Trial { is_batched: true, per_category }
    singly.run(load, percent)
    batched.run(load, percent)
    if singly.checksum != batched.checksum { panic("offer and offer_all agree") }
    checksum ^= singly.checksum
    for time in [singly.time, batched.time] {
      row.add((time.float_seconds() * 1000.0).to_fixed(1).pad_start(12))
    }
  }

  Console.print("{row}  {checksum.hex(16)}")
}

type Usage {}

Usage is Shown {
  fn text(self) -> Text { "usage: ranking [PERCENT [LOAD]]" }
}

fn main() {
  arguments = Env.args()
  percent = if arguments.first() is some(word) { word.to_int() else fail Usage {} } else { 100 }
  if not (1 <= percent <= 100) or arguments.size > 2 { fail Usage {} }
  only = if arguments.get(1) is some(word) {
    some(Load.from_name(word.utf8_lossy()) else fail Usage {})
  } else {
    none
  }

  Console.print("Milliseconds   no limit                at most 3")
  Console.print("                   offer   offer_all       offer   offer_all  checksum")
  for load in Load.all {
    if only is none or only == load { report(load, percent) }
  }
}
