// The spec's own words, done the slow and obvious way. It shares no logic with the package.

import bestfew { Collector, Winner }

// Each item is a Text that names its position, so one that ends up in the wrong slot is noticed.
pub type TestCollector = Collector<Int, Text>
pub type TestWinner = Winner<Int, Text>

pub fn item_at(arrival: Int) -> Text { "item {arrival}" }

// Sorts the whole stream. The sort is stable, so ties stay in the order that they arrived in.
pub fn ranking(scores: [Int]) -> List<TestWinner> {
  var all = List<TestWinner>()
  for arrival, score in scores { all.push(Winner { score, item: item_at(arrival), arrival }) }
  all.sort_with((a, b) => a.score > b.score)
  all
}
