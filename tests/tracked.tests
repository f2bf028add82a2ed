// A slow model of where a collector's items are, through offers, passes and merges.

import ./model { Offer, TestCollector, TestWinner }

// A collector, beside all that it has been offered and where each of those items should be.
pub data Tracked {
  collector: TestCollector,
  items: List<TestWinner>,
  passed_over: List<Int> = [],
  end: Int,
  is_fixed: Bool,
}

pub fn Tracked.new(count: Size, per_category: Size?, start: Size?) -> Tracked {
  collector = if start is some(given) {
    TestCollector.new(count, per_category, given)
  } else {
    TestCollector.new(count, per_category)
  }

  Tracked { collector, items: [], end: start else 0, is_fixed: start is not none }
}

pub fn Tracked.offer(edit self, score: Int, item: Str, category: Int) {
  @collector.offer(score, item, category)
  @items.push(TestWinner { score, item, category, arrival: @end })
  @end += 1
}

pub fn Tracked.pass_over(edit self, count: Size) {
  @collector.pass_over(count)
  @passed_over.append(List.filled_by(count, at => @end + at))
  @end += count
}

pub fn Tracked.merge(edit self, later: Tracked) {
  if later.is_fixed and later.collector.first_arrival < @end {
    expect @collector.merge(later.collector) fails :overlapping_pages
    return
  }

  @collector.merge(later.collector)
  shift = if later.is_fixed { 0 } else { @end }
  for winner in later.items {
    @items.push(TestWinner { ..winner, arrival: winner.arrival + shift })
  }

  @passed_over.append(later.passed_over.map(position => position + shift))
  @end = later.end + shift
  @is_fixed = @is_fixed or later.is_fixed
}

pub fn Tracked.ranking(self, per_category: Size?) -> List<TestWinner> {
  offers = @items.map(item => Offer { score: item.score, category: item.category })
  model.ranking(offers, per_category).map(winner => @items[winner.arrival])
}
