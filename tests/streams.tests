// Streams for the tests to offer.

import random
import ./model { Offer, TestCollector }

pub type Shape = shuffled | few_scores | rising | falling | level | drifting_up

// With so few scores and categories, generated streams are full of ties and full categories.
pub data SmallOffer { score: FewScores, category: FewCategories }
pub type FewScores = Int where -3 <= it <= 3
pub type FewCategories = Int where -1 <= it <= 2
pub type SmallCount = Int where 0 <= it <= 5

pub fn offers_of(small: [SmallOffer]) -> List<Offer> {
  small.map(each => Offer { score: each.score, category: each.category })
}

pub fn with_scores(scores: [Int]) -> List<Offer> { scores.map(score => Offer { score }) }

// The low categories are the commonest.
pub fn stream_of(shape: Shape, size: Size, seed: Int, category_count: Size = 1) -> List<Offer> {
  var rng = random.new(seed)
  List.filled_by(size, at => {
    score = match shape {
      :shuffled => rng.between(-1_000_000, 1_000_000)
      :few_scores => rng.below(4)
      :rising => at
      :falling => -at
      :level => 7
      :drifting_up => at / 8 + rng.below(50)
    }

    highest = rng.below(category_count)
    Offer { score, category: rng.below(highest + 1) }
  })
}

pub fn offer_each(edit collector: TestCollector, stream: [Offer]) {
  for offer in stream {
    collector.offer(offer.score, model.item_at(collector.next_arrival), offer.category)
  }
}

pub fn offer_batch(edit collector: TestCollector, batch: [Offer]) {
  start = collector.next_arrival
  collector.offer_all(
    batch.map(offer => offer.score),
    at => model.item_at(start + at),
    at => batch[at].category,
  )
}
