import ./rank { Rank }

test "it gives the order of a stable sort by falling score" (scores: List<i8>) {
  var candidates = List.filled_by(scores.size, at => Candidate {
    rank: Rank { score: scores[at], arrival: at },
    category: 0,
    slot: at,
  })

  expected = candidates.sorted_by(each => -Int(each.rank.score))
  sort_best_first(edit candidates)
  expect candidates == expected
}
