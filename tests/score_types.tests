// Compares every way of using a collector with the plain sort, for each kind of score. The streams
// are long enough to reach the vector code, and test/optimized.sh runs these on its real
// instructions.

import bestfew { Collector, Cursor }
import random { Rng }
import ./any_page { collector_for }
import ./model { OfferOf }

type Trend = shuffled | rising | falling | level
type Spread = one | few | many | all_different

// Makes a stream of runs that each have a trend and a spread of categories. `levels` holds the
// scores to choose from, lowest first, and `oddities` those that turn up anywhere, now and then.
fn any_stream<Score: Number>(
  edit rng: Rng,
  levels: [Score],
  oddities: [Score],
) -> List<OfferOf<Score>> {
  var stream = List<OfferOf<Score>>()
  for _ in 0..=rng.below(4) {
    (trend, spread) = (pick(edit rng, Trend.all), pick(edit rng, Spread.all))
    (size, rarity) = (1 + rng.below(pick(edit rng, [15, 100, 700])), pick(edit rng, [3, 200, 9000]))
    low = rng.below(levels.size)
    width = 1 + rng.below(levels.size - low)
    for at in 0..size {
      level = match trend {
        :shuffled => rng.below(width)
        :rising => at * width / size
        :falling => (size - 1 - at) * width / size
        :level => 0
      }

      category = match spread {
        :one => 0
        :few => rng.below(4)
        :many => rng.below(100)
        :all_different => stream.size
      }

      score = if rng.below(rarity) == 0 { pick(edit rng, oddities) } else { levels[low + level] }
      stream.push(OfferOf { score, category })
    }
  }

  stream
}

fn pick<T: Plain>(edit rng: Rng, choices: [T]) -> T { choices[rng.below(choices.size)] }

type Way = singly | batched | merged

// Offers the rest of the stream, a part at a time, each in any of the ways that a caller can.
// `make` is given the position that a collector starts at.
fn offer_somehow<Score: Number>(
  edit rng: Rng,
  edit best: Collector<Score, Text>,
  stream: [OfferOf<Score>],
  make: fn(Size) -> Collector<Score, Text>,
) {
  while best.next_arrival < stream.size {
    (start, before) = (best.next_arrival, best.cutoff())
    part = stream[start..].first_items(1 + rng.below(pick(edit rng, [15, 400, 2000])))
    match pick(edit rng, Way.all) {
      :singly => for at, offer in part {
        best.offer(offer.score, model.item_at(start + at), offer.category) catch _ {
          expect offer.score != offer.score
        }
      }
      :batched =>
        expect offer_batch(edit best, part) == part.find_where(offer => offer.score != offer.score)
      :merged => {
        var later = make(start)
        offer_somehow(edit rng, edit later, stream[..start + part.size], make)
        best.merge(later)
      }
    }

    if before is some(earlier) { expect best.cutoff() is some(now) and now >= earlier }
  }
}

// Returns the position in the batch that was refused, if any was.
fn offer_batch<Score: Number>(edit best: Collector<Score, Text>, batch: [OfferOf<Score>]) -> Int? {
  start = best.next_arrival
  var last_made = -1
  best.offer_all(
    batch.map(offer => offer.score),
    at => {
      // Items are made in order, and at most once.
      expect at > replace(edit last_made, at)
      model.item_at(start + at)
    },
    at => batch[at].category,
  ) catch refusal {
    return refusal.arrival - start
  }

  none
}

fn expect_pages_of_a_sort<Score: Number>(seed: Int, levels: [Score], oddities: [Score]) {
  var rng = random.new(seed), cursor: Cursor<Score>? = none
  stream = any_stream(edit rng, levels, oddities)
  count = 1 + rng.below(pick(edit rng, [4, 40, 150]))
  per_category = pick<Size?>(edit rng, [none, none, 1, 3, 40])
  expected = model.ranking(stream, per_category)
  for shown in 0..3 * count by count {
    var best = collector_for(cursor, count, per_category, 0)
    offer_somehow(
      edit rng,
      edit best,
      stream,
      start => collector_for(cursor, count, per_category, start, hash_seed: u64(start)),
    )
    page = best.page()
    expect page.winners == expected[shown..].first_items(count)
    expect (page.next is none) == (expected.size < shown + count)
    if page.next is none { return }
    expect best.cutoff() == page.winners[count - 1].score
    cursor = page.next
  }
}

// Stops a few times in the stream to set a minimum, which is one of the stream's own scores.
fn expect_winners_above_minimums<Score: Number>(seed: Int, levels: [Score], oddities: [Score]) {
  var rng = random.new(seed)
  stream = any_stream(edit rng, levels, oddities)
  count = rng.below(pick(edit rng, [4, 40, 150]))
  per_category = pick<Size?>(edit rng, [none, none, 0, 1, 3, 40])
  var best = collector_for<Score>(none, count, per_category, 0), minimum: Score? = none
  for end in List.filled_by(4, _ => rng.below(stream.size)).sorted() + [stream.size] {
    score = stream[rng.below(stream.size)].score
    usual = model.ranking(stream[..best.next_arrival], per_category)
    is_short = model.exceeding(usual, minimum).size < count
    if score != score {
      expect best.set_minimum(score) fails :not_a_number
    } else if minimum is some(earlier) and score < earlier and is_short {
      expect best.set_minimum(score) fails :looser
    } else {
      best.set_minimum(score)
      minimum = score
      expect best.cutoff() is some(cutoff) and cutoff >= score
    }

    offer_somehow(
      edit rng,
      edit best,
      stream[..end],
      start => collector_for<Score>(none, count, per_category, start, hash_seed: u64(start)),
    )
  }

  usual = model.ranking(stream, per_category)
  expect best.winners() == model.exceeding(usual.first_items(count), minimum)
}

fn expect_a_sort<Score: Number>(seed: Int, levels: [Score], oddities: [Score]) {
  expect_pages_of_a_sort(seed, levels, oddities)
  expect_winners_above_minimums(seed, levels, oddities)
}

test "F64 scores give the pages of a full sort" (seed: Int) {
  oddities = [0.0 / 0.0, 0.0, -0.0, F64.infinity(), -F64.infinity(), 5e-324, 1.0 + F64.epsilon()]
  expect_a_sort(seed, List.filled_by(500, at => F64(at - 400) / 8.0), oddities)
}

test "F32 scores give the pages of a full sort" (seed: Int) {
  oddities: List<F32> = [0.0 / 0.0, 0.0, -0.0, F32.infinity(), -F32.infinity(), 1e-45]
  expect_a_sort(seed, List.filled_by(500, at => F32(at - 400) / 8.0), oddities)
}

// An F64 can't tell the largest of these apart.
test "Int scores give the pages of a full sort" (seed: Int) {
  oddities = [Int.min_value(), Int.max_value() - 1, Int.max_value()]
  expect_a_sort(seed, List.filled_by(500, at => at - 250), oddities)
}

// These are on both sides of the top bit, which a signed comparison would get wrong.
test "u64 scores give the pages of a full sort" (seed: Int) {
  levels = List.filled_by(500, at => u64.max_value() / 2 - 250 + u64(at))
  expect_a_sort(seed, levels, [0, u64.max_value()])
}

test "i8 scores give the pages of a full sort" (seed: Int) {
  expect_a_sort(seed, List.filled_by(256, at => i8(at - 128)), [-128, 127])
}

type Price = Decimal(2)

test "Decimal scores give the pages of a full sort" (seed: Int) {
  levels = List.filled_by(500, at => Price.units(at - 250))
  expect_a_sort(seed, levels, [Price.units(Int.max_value())])
}

type Day = distinct i32

test "distinct scores give the pages of a full sort" (seed: Int) {
  expect_a_sort(seed, List.filled_by(500, at => Day(at - 250)), [Day(i32.max_value())])
}

type Stars = Int where 1 <= it <= 5
type Share = F64 where 0.0 <= it <= 1.0
type Fare = Price where it > 0
type Grade = distinct Int where 0 <= it <= 100

test "a score with a range goes in as its plain type, and is converted back" (
  stars: Stars,
  share: Share,
  fare: Fare,
  grade: Grade,
) {
  var by_stars = Collector<Int, Text>.new(1), by_share = Collector<F64, Text>.new(1)
  var by_fare = Collector<Price, Text>.new(1), by_grade = Collector<Int, Text>.new(1)
  by_stars.offer(stars, "A")
  by_share.offer(share, "A")
  by_fare.offer(fare, "A")
  by_grade.offer(Int(grade), "A")
  expect Stars(by_stars.winners()[0].score) == stars and Share(by_share.winners()[0].score) == share
  expect Fare(by_fare.winners()[0].score) == fare and Grade(by_grade.winners()[0].score) == grade
}
