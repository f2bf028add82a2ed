// Passing over items, as README.md suggests for those that are at or below the cutoff.

import bestfew { PositionsNotFixed }
import random
import ./letters { Letters, offered, placed }
import ./model { Offer, TestCollector, TestWinner }
import ./streams { Shape, SmallCount, stream_of, with_scores }

fn offer_or_skip(edit best: TestCollector, arrival: Int, offer: Offer) {
  if best.cutoff() is some(cutoff) and offer.score <= cutoff { return best.pass_over(1) }
  best.offer(offer.score, model.item_at(arrival), offer.category)
}

test "skipping the items at or below the cutoff leaves the pages of a sort" {
  stream = with_scores([2, 1, 3, 5, 1, 4])
  var best = TestCollector.new(2), pages = List<List<TestWinner>>(), ends = List<Int>()
  for _ in stream {
    for arrival, offer in stream { offer_or_skip(edit best, arrival, offer) }
    page = best.page()
    pages.push(page.winners)
    ends.push(best.next_arrival)
    best = TestCollector.after(page.next else break, 2)
  }

  expect pages.map(page => page.map(winner => winner.score)) == [[5, 4], [3, 2], [1, 1], []]
  expect pages.flatten().map(winner => winner.arrival) == [3, 5, 2, 0, 1, 4]
  expect ends == [6, 6, 6, 6]
}

test "a caller who skips gets the pages and reports of one who offers everything" (
  seed: Int,
  shape: Shape,
  count: SmallCount,
  per_category: SmallCount?,
) {
  var rng = random.new(seed)
  stream = stream_of(shape, rng.below(80), seed, category_count: 6)
  var fresh = TestCollector.new(count, per_category, first_arrival: 0)
  for _ in 0..4 {
    var offering = copy fresh, skipping = copy fresh
    for arrival, offer in stream {
      offering.offer(offer.score, model.item_at(arrival), offer.category)
      offer_or_skip(edit skipping, arrival, offer)

      // Each of these can raise the cutoff.
      if rng.below(20) == 0 { expect skipping.winners() == offering.winners() }
      if rng.below(100) == 0 and offering.minimum is none {
        offering.set_minimum(offer.score)
        skipping.set_minimum(offer.score)
      }
    }

    expect skipping.page() == offering.page() and skipping.report() == offering.report()
    fresh = TestCollector.after(skipping.page().next else break, count)
  }
}

test "passing over any number of items sets no cutoff, and doesn't fix the positions" {
  var best = TestCollector.new(3)
  far = each(1 << 40, 1 << 62)
  best.pass_over(0)
  best.pass_over(far)
  best.offer(4, "A")
  expect best.cutoff() is none
  expect best.winners() == [TestWinner { score: 4, item: "A", category: 0, arrival: far }]
  expect best.report() fails PositionsNotFixed {}
}

test "a winner that's passed over on one page is too good for the next, so it's never shown" {
  var first = offered(Letters.new(3), 4)
  first.pass_over(1)
  first = offered(first)
  expect placed(first.page().winners) == "B1 C2 F5"

  var second = offered(Letters.after(first.page().next else panic("the page is full"), 3))
  expect placed(second.page().winners) == "D3 A0" and second.page().next is none
}
