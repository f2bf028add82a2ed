// Each pair is a score and a category.
fn candidates_of(pairs: [(Int, Int)]) -> List<Candidate<Int>> {
  List.filled_by(pairs.size, at => {
    (score, category) = pairs[at]
    Candidate { rank: Rank { score, arrival: at }, category, slot: at }
  })
}

test "a trim keeps the best of each category, and loses no slot" {
  var limiter = Limiter<Int>.new(2, Map(), 6, 0)
  var candidates = candidates_of([(1, 7), (5, 7), (2, 8), (3, 7), (3, 7), (9, -7)])
  kept = limiter.trim(edit candidates)
  expect candidates[..kept].map(each => each.slot).sorted() == [1, 2, 3, 5]
  expect candidates[kept..].map(each => each.slot).sorted() == [0, 4]
}

test "a full category gets a cutoff of its own, and the others don't" {
  var limiter = Limiter<Int>.new(2, Map(), 4, 0)
  var candidates = candidates_of([(5, 7), (3, 7), (9, 8)])
  _ = limiter.trim(edit candidates)
  expect not limiter.admits(7, Rank { score: 3, arrival: 3 })
  expect limiter.admits(7, Rank { score: 4, arrival: 3 })
  expect limiter.admits(8, Rank { score: 0, arrival: 3 })
  expect limiter.admits(9, Rank { score: 0, arrival: 3 })
}

test "categories that share the last bucket are told apart" {
  var limiter = Limiter<Int>.new(1, Map(), 4, 0)
  colliding = List
    .filled_by(500, category => category)
    .filter(category => limiter.bucket_for(category) == limiter.buckets.size - 1)
  var candidates = candidates_of(colliding[..4].map(category => (1, category)))
  expect limiter.trim(edit candidates) == 4
  expect limiter.admits(colliding[4], Rank { score: 0, arrival: 4 })

  reseeded = Limiter<Int>.new(1, Map(), 4, 12345)
  expect Set.of(colliding.map(category => reseeded.bucket_for(category))).size > 1
}
