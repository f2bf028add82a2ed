// Scans to the end, and returns the position of every hit.
fn all_hits<Score: Number>(scores: [Score], cutoff: Score?, wanted: Int) -> List<Int> {
  var hits = Hits {}, found = List<Int>()
  while hits.end < scores.size {
    hits.scan(scores, cutoff, wanted)
    for offset in hits.offsets[..hits.count] { found.push(hits.start + offset) }
  }

  found
}

test "a score above the cutoff is found at every position" {
  size = each(0..100)
  var scores = List.filled(size, 5), expected = List<Int>()
  expect all_hits(scores, 5, 1).is_empty()
  for at in reverse 0..size {
    scores[at] = 6
    expected.insert(0, at)
    expect all_hits(scores, 5, 1) == expected
  }
}

test "a NaN isn't skipped" {
  at = each(0, 31, 32, 69)
  var scores = List.filled(70, F32(1))
  scores[at] = 0.0 / 0.0
  expect all_hits(scores, F32.infinity(), 1) == [at]
}

test "with no cutoff, every score is a hit" {
  expect all_hits(List.filled(700, -1), none, each(0, 100, 1000)) == List.filled_by(700, at => at)
}

test "hits are found however far apart they are" {
  gap = each(3, 200, 600, 40_000)
  scores = List.filled_by(70_000, at => u8(Int(at % gap == 0)))
  expect all_hits(scores, 0, 1000) == List.filled_by(scores.size.ceil_div(gap), at => at * gap)
}
