// Checks that categories which collide don't slow down a collector or a gatherer, for the best
// 100,000 of 200,000 items.

import bestfew { Collector, Gatherer, Report, Winner }
import json
import random
import splitmix

const count = 100_000
const size = 200_000
const max_time = 2s

type Best = Collector<Int, Int>
type Way = singly | batched | gathered | in_two_pages

// The scores are those from 0 up to `size`, each once.
type Load { categories: List<Int>, per_category: Size, hash_seed: u64 }

fn score_at(at: Int) -> Int { 7919 * at % size }
fn scores() -> List<Int> { List.filled_by(size, at => score_at(at)) }

// What someone who knows the seed would do: pick hashes that share their top bits, and work back to
// the categories. categories.tests checks that this is still how they're hashed.
fn colliding(hash_seed: u64, per_bucket: Size, members: Size) -> List<Int> {
  multiplier = splitmix.increment ^ (splitmix.mix(hash_seed) <<% 1)

  // Each of Newton's steps doubles the number of bits that are right.
  var inverse = multiplier
  for _ in 0..5 { inverse *%= 2 -% multiplier *% inverse }

  List.filled_by(size, at => {
    number = at / members
    bucket = splitmix.mix(u64(number / per_bucket)) >> 32
    Int.wrap(((bucket << 32) | u64(number)) *% inverse)
  })
}

fn Load.collect(self, start: Size, end: Size) -> Best {
  var best = Best.new(count, @per_category, start, @hash_seed)
  for at in start..end { best.offer(score_at(at), at, @categories[at]) }
  best
}

fn Load.winners(self, way: Way) -> List<Winner<Int, Int>> {
  match way {
    :singly => {
      var best = @collect(0, size)
      best.winners()
    }
    :batched => {
      var best = @collect(0, 0)
      best.offer_all(scores(), at => at, at => @categories[at])
      best.winners()
    }
    :gathered => {
      var all = Gatherer<Int, Int>.new(count, 2, @per_category, @hash_seed)
      for start in [size / 2, 0] {
        var half = @collect(start, start + size / 2)
        all.add(json.decode<Report<Int, Int>>(json.encode(half.report())))
      }

      all.winners()
    }
    :in_two_pages => {
      var first = Best.new(count / 2, @per_category, hash_seed: @hash_seed)
      first.offer_all(scores(), at => at, at => @categories[at])
      page = first.page()
      var second = Best.after(page.next else return page.winners, count / 2, hash_seed: @hash_seed)
      second.offer_all(scores(), at => at, at => @categories[at])
      page.winners + second.winners()
    }
  }
}

// The winners' positions, by a full sort and then the limit.
fn Load.expected(self) -> List<Int> {
  var allowed = List<Int>(), taken = Map<Int, Int>()
  for at in List.filled_by(size, at => at).sorted_by(at => -score_at(at)) {
    taken.increment(@categories[at])
    if taken[@categories[at]] <= @per_category { allowed.push(at) }
  }

  copy allowed.first_items(count)
}

// Prints how long each way took, and ends the program at the first that's too slow.
fn Load.check(self, title: Str) {
  expected = @expected()
  for way in Way.all {
    began = Clock.monotonic()
    winners = @winners(way)
    took = Clock.monotonic() - began

    Console.print("{took.ms()} ms for {title}, {way.name}")
    if took > max_time { fail TooSlow {} }
    if winners.map(winner => winner.item) != expected { panic("the winners are a sort's") }
  }
}

type TooSlow {}

TooSlow is Shown {
  fn text(self) -> Text { "that took more than {max_time}" }
}

fn main() {
  // From a few categories in each bucket to all in one, at the limit or over it.
  var rng = random.new(1)
  for per_bucket in [size, 10_000, 500, 30, 12] {
    for limit in [1, 3, 300] {
      (hash_seed, members) = (u64(rng.below(3)), [1, 2, limit + 1][rng.below(3)])
      var categories = colliding(hash_seed, per_bucket, members)
      if rng.below(2) == 0 { rng.shuffle(edit categories) }
      Load { categories, per_category: limit, hash_seed }.check(
        "{per_bucket} categories of {members} to a bucket, and a limit of {limit}"
      )
    }
  }

  categories = List.filled_by(size, at => 2_971_215_073 * at)
  Load { categories, per_category: 1, hash_seed: 0 }.check("multiples of 2,971,215,073")
}
