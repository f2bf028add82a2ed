test "a higher score wins, however late it comes" {
  expect Rank { score: 2, arrival: 9 }.beats(Rank { score: 1, arrival: 0 })
  expect not Rank { score: 1, arrival: 0 }.beats(Rank { score: 2, arrival: 9 })
}

test "a tie goes to the earlier arrival" {
  expect Rank { score: 0.0, arrival: 3 }.beats(Rank { score: -0.0, arrival: 4 })
  expect Rank { score: -0.0, arrival: 3 }.beats(Rank { score: 0.0, arrival: 4 })
  expect not Rank { score: 1, arrival: 4 }.beats(Rank { score: 1, arrival: 3 })
  expect not Rank { score: 1, arrival: 3 }.beats(Rank { score: 1, arrival: 3 })
}
