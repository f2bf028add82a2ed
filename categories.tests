import random

// Each pair is a score and a category. Returns the positions of those that are over the limit.
fn excess_of(edit limiter: Limiter<Int>, pairs: [(Int, Int)]) -> List<Int> {
  var scratch = List.filled(rows.padded(pairs.size), 0)
  count = limiter.find_excess(pairs.map(pair => pair.0), pairs.map(pair => pair.1), edit scratch)
  limiter.excess(count).sorted()
}

// Does the same by counting who is ahead of each.
fn over_the_limit(limiter: Limiter<Int>, pairs: [(Int, Int)]) -> List<Int> {
  var over = List<Int>()
  for at, (score, category) in pairs {
    ahead = pairs[..at].count(other => other.1 == category and other.0 >= score)
      + pairs[at..].count(other => other.1 == category and other.0 > score)
    if (limiter.shown.get(category) else 0) + ahead >= limiter.limit { over.push(at) }
  }

  over
}

// Returns categories that share the last bucket.
fn colliding_in(limiter: Limiter<Int>, count: Size = 5) -> List<Int> {
  var found = List<Int>(), category = 0
  while found.size < count {
    if hash(category, limiter.multiplier, limiter.bucket_shift) == limiter.buckets.size - 1 {
      found.push(category)
    }

    category += 1
  }

  found
}

test "the best of each category are within the limit, and a tie goes to the first" {
  var limiter = Limiter<Int>.new(2, Map(), 6, 0)
  expect excess_of(edit limiter, [(1, 7), (5, 7), (2, 8), (3, 7), (3, 7), (9, -7)]) == [0, 4]
}

test "a category that has been over its limit gets a cutoff of its own, and the others don't" {
  var limiter = Limiter<Int>.new(2, Map(), 4, 0)
  _ = excess_of(edit limiter, [(5, 7), (3, 7), (9, 8), (1, 7)])
  expect not limiter.admits(7, 3)
  expect limiter.admits(7, 4)
  expect limiter.admits(8, 0)
  expect limiter.admits(9, 0)
}

test "no category has a cutoff at first" (category: Int, seed: u64) {
  limiter = Limiter<Int>.new(1, Map(), 4, seed)
  expect [category, 0, Int.min_value()].all(each => limiter.admits(each, -1))
}

test "categories that share the last bucket are told apart" {
  var limiter = Limiter<Int>.new(1, Map(), 4, 0)
  colliding = colliding_in(limiter)
  expect excess_of(edit limiter, colliding[..4].map(category => (1, category))).is_empty()
  expect limiter.admits(colliding[4], 0)

  reseeded = Limiter<Int>.new(1, Map(), 4, 12345)
  expect colliding != colliding_in(reseeded)
}

type Few = Int where 0 <= it <= 3

test "categories that collide each get their own limit, less what they've been shown" (
  limit: Few,
  shown: [Few; 4],
  picks: List<(Few, Few)>,
) {
  ids = colliding_in(Limiter<Int>.new(limit, Map(), 30, 0))
  pairs = picks.first_items(30).map(pick => (Int(pick.0), ids[pick.1]))
  seen = Map.of(List.filled_by(4, at => at), at => (ids[at], Size(shown[at])))
  var limiter = Limiter<Int>.new(limit, seen, 30, 0)
  expect excess_of(edit limiter, pairs) == over_the_limit(limiter, pairs)
}

test "so do categories that have to be sorted, because so many collide" (limit: Few, seed: Int) {
  var rng = random.new(seed)
  ids = colliding_in(Limiter<Int>.new(limit, Map(), 100, 0), 40)
  ids_and_others = ids + [0, 1, Int.min_value(), Int.max_value()]
  shown = Map.of(ids_and_others.filter(_ => rng.below(4) == 0), id => (id, Size(rng.below(4))))
  var limiter = Limiter<Int>.new(limit, shown, 100, 0)
  for size in [100, rng.below(100)] {
    pairs = List.filled_by(size, _ => (rng.below(4), ids_and_others[rng.below(44)]))
    expect excess_of(edit limiter, pairs) == over_the_limit(limiter, pairs)
  }
}

test "a limit can be more than a bucket counts up to" {
  (limit, shown) = (each(252..258), each(0, 1, 252))
  size = limit - shown + each(0, 1, 40)
  var limiter = Limiter<Int>.new(limit, Map.of_pairs([(7, shown)]), size, 0)
  excess = excess_of(edit limiter, List.filled_by(size, at => (at, 7)))
  expect excess == List.filled_by(size + shown - limit, at => at)
}

test "a count is only sure of as many as the limit allows, less those that have been shown" {
  var limiter = Limiter<Int>.new(3, Map.of_pairs([(7, 1), (8, 9)]), 100, 0)
  limiter.start_count()
  expect [7, 8, 9, 7, 9, 7, 9, 9].map(category => limiter.count(category))
    == [true, false, true, true, true, false, true, false]
}

test "categories are hashed as bench/collisions.stet expects" (category: Int, seed: u64) {
  limiter = Limiter<Int>.new(1, Map(), 4, seed)
  product = u64.wrap(category) *% (splitmix.increment ^ (splitmix.mix(seed) <<% 1))
  expect hash(category, limiter.multiplier, 32) == Int(product >> 32)
}
