// Streams for the tests to offer.

import random
import ./model { TestCollector }

pub type Shape = shuffled | few_scores | rising | falling | level | drifting_up

// With so few scores, generated streams are full of ties.
pub type FewScores = Int where -3 <= it <= 3
pub type SmallCount = Int where 0 <= it <= 5

pub fn stream_of(shape: Shape, size: Size, seed: Int) -> List<Int> {
  var rng = random.new(seed)
  List.filled_by(size, at => match shape {
    :shuffled => rng.between(-1_000_000, 1_000_000)
    :few_scores => rng.below(4)
    :rising => at
    :falling => -at
    :level => 7
    :drifting_up => at / 8 + rng.below(50)
  })
}

pub fn offer_each(edit collector: TestCollector, scores: [Int]) {
  for score in scores {
    collector.offer(score, model.item_at(collector.next_arrival))
  }
}
