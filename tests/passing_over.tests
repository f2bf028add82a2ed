// A caller that doesn't make the items that are at or below the cutoff, as README.md suggests.

import ./model { Offer, TestCollector, TestWinner }
import ./streams { with_scores }

fn offer_or_skip(edit best: TestCollector, arrival: Int, offer: Offer) {
  if best.cutoff() is some(cutoff) and offer.score <= cutoff { return }
  best.offer(offer.score, model.item_at(arrival), offer.category)
}

test "skipping the items at or below the cutoff leaves the pages of a sort" {
  stream = with_scores([2, 1, 3, 5, 1, 4])
  var best = TestCollector.new(2), pages = List<List<TestWinner>>(), ends = List<Int>()
  for _ in stream {
    for arrival, offer in stream { offer_or_skip(edit best, arrival, offer) }
    page = best.page()
    pages.push(page.winners)
    ends.push(best.next_arrival)
    best = TestCollector.after(page.next else break, 2)
  }

  expect pages.map(page => page.map(winner => winner.score)) == [[5, 4], [3, 2], [1, 1], []]
  expect pages.flatten().map(winner => winner.arrival) == [3, 5, 2, 0, 1, 4]
  expect ends == [6, 6, 6, 6]
}
