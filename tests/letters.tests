// A stream of six items for worked examples, and short ways to write down what comes of it. The
// items are the letters A to F, at the positions 0 to 5. Part X has A to C, and part Y has D to F.

import bestfew { Collector, Gatherer, Report, Winner }
import json { Json }

pub type Letters = Collector<F64, Text>
pub type LetterGatherer = Gatherer<F64, Text>

pub const names: List<Text> = ["A", "B", "C", "D", "E", "F"]

pub data Stream { scores: List<F64>, categories: List<Int> }

pub const usual = Stream { scores: [4.0, 8.0, 6.0, 5.0, 9.0, 6.0], categories: [2, 1, 1, 2, 1, 2] }

// Four of these tie, so their order depends on their positions.
pub const tied = Stream { scores: [5.0, 7.0, 5.0, 5.0, 9.0, 5.0], categories: [1, 1, 2, 2, 1, 3] }

// Offers the letters from the collector's next position up to `end`.
pub fn offered(take best: Letters, end: Size = 6, stream: Stream = usual) -> Letters {
  for at in best.next_arrival..end {
    best.offer(stream.scores[at], names[at], stream.categories[at])
  }

  best
}

// Lists each winner's item and position, as in "E4 B1".
pub fn placed<Score: Number>(winners: [Winner<Score, Text>]) -> Text {
  winners.map(winner => "{winner.item}{winner.arrival}").join(" ")
}

// Lists a gatherer's stretches, as in "0-2 4-6".
pub fn covered(gatherer: LetterGatherer) -> Text {
  gatherer.stretches().map(stretch => "{stretch.start}-{stretch.end}").join(" ")
}

// The report as another machine would read it.
pub fn sent<Score: Number + Json>(report: Report<Score, Text>) -> Report<Score, Text> {
  json.decode<Report<Score, Text>>(json.encode(report)) catch _ { panic("a report reads back") }
}
