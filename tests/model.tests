// The spec's own words, done the slow and obvious way. It shares no logic with the package.

import bestfew { Collector, Stretch, Winner }

// Each item is a Text that names its position, so one that ends up in the wrong slot is noticed.
pub type TestCollector = Collector<Int, Text>
pub type TestWinner = Winner<Int, Text>
pub data OfferOf<Score: Number> { score: Score, category: Int = 0 }
pub type Offer = OfferOf<Int>

pub fn item_at(arrival: Int) -> Text { "item {arrival}" }

// Sorts the whole stream, and then applies the category limit. The sort is stable, so ties stay in
// the order that they arrived in. A NaN is left out, but takes up its position.
pub fn ranking<Score: Number>(
  stream: [OfferOf<Score>],
  per_category: Size? = none,
) -> List<Winner<Score, Text>> {
  var all = List<Winner<Score, Text>>()
  for arrival, offer in stream {
    if offer.score != offer.score { continue }
    all.push(Winner {
      score: offer.score,
      item: item_at(arrival),
      category: offer.category,
      arrival,
    })
  }

  all.sort_with((a, b) => a.score > b.score)
  limit = per_category else return all

  var allowed = List<Winner<Score, Text>>(), seen = Map<Int, Int>()
  for winner in all {
    seen.increment(winner.category)
    if seen[winner.category] <= limit { allowed.push(winner) }
  }

  allowed
}

// Just those of the usual winners that exceed a minimum.
pub fn exceeding<Score: Number>(
  winners: [Winner<Score, Text>],
  minimum: Score?,
) -> List<Winner<Score, Text>> {
  least = minimum else return copy winners
  winners.filter(winner => winner.score > least)
}

// The same as `ranking`, for just the items at the positions that are covered.
pub fn ranking_of_covered<Score: Number>(
  stream: [OfferOf<Score>],
  is_covered: [Bool],
  per_category: Size?,
) -> List<Winner<Score, Text>> {
  positions = List.filled_by(stream.size, at => at).filter(at => is_covered[at])
  ranking(positions.map(at => stream[at]), per_category).map(winner => {
    arrival = positions[winner.arrival]
    Winner { ..winner, item: item_at(arrival), arrival }
  })
}

pub fn stretches_of(is_covered: [Bool]) -> List<Stretch> {
  var all = List<Stretch>()
  for at in 0..is_covered.size {
    if not is_covered[at] { continue }
    if at == 0 or not is_covered[at - 1] { all.push(Stretch { start: at, end: at }) }
    all[all.size - 1].end += 1
  }

  all
}
