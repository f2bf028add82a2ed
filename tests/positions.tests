// Merges parts in any order and any grouping, as shards that finish late or are retried would be.

import bestfew { Cursor, GapInPositions, PositionsNotFixed }
import random { Rng }
import ./any_page { collector_for }
import ./model { Offer, TestCollector, TestWinner }
import ./streams { SmallCount, offer_each, stream_of }

// Cuts a stream into up to four parts, some of them empty, which are told where they start.
fn parts_of(
  edit rng: Rng,
  stream: [Offer],
  make: fn(Size) -> TestCollector,
) -> List<TestCollector> {
  cuts =
    [0] + List.filled_by(rng.below(4), _ => rng.below(stream.size + 1)).sorted() + [stream.size]
  List.filled_by(cuts.size - 1, at => {
    var part = make(cuts[at])
    offer_each(edit part, stream[cuts[at]..cuts[at + 1]])
    part
  })
}

// Merges any part into any other, until one is left. Returns none if a merge is refused.
fn merge_somehow(edit rng: Rng, take parts: List<TestCollector>) -> TestCollector? {
  while parts.size > 1 {
    is_retried = rng.below(8) == 0
    from = rng.below(parts.size)
    later = parts.remove(from)
    parts[rng.below(parts.size)].merge(later) catch _ { return none }
    if is_retried { parts.push(later) }
  }

  parts.pop()
}

test "if parts have their true positions and no merge is refused, the pages are a full sort's" (
  seed: Int,
  per_category: SmallCount?,
) {
  var rng = random.new(seed), cursor: Cursor<Int>? = none, shown = List<TestWinner>()
  stream = stream_of(:few_scores, rng.below(12), seed, category_count: 3)
  count = 1 + rng.below(4)
  expected = model.ranking(stream, per_category)
  while shown.size <= stream.size {
    parts = parts_of(edit rng, stream, start => collector_for(cursor, count, per_category, start))

    // A caller whose merge is refused starts the page again.
    var best = merge_somehow(edit rng, parts) else continue
    page = best.page()
    shown.append(page.winners)
    cursor = page.next
    if cursor is none { break }
  }

  expect shown == expected
}

// A collector, beside all that it has been offered and where each of those items should be.
type Tracked {
  collector: TestCollector,
  items: List<TestWinner>,
  passed_over: List<Int> = [],
  end: Int,
  is_fixed: Bool,
}

fn Tracked.new(count: Size, per_category: Size?, start: Size?) -> Tracked {
  collector = if start is some(given) {
    TestCollector.new(count, per_category, given)
  } else {
    TestCollector.new(count, per_category)
  }

  Tracked { collector, items: [], end: start else 0, is_fixed: start is not none }
}

fn Tracked.offer(edit self, score: Int, item: Str, category: Int) {
  @collector.offer(score, item, category)
  @items.push(TestWinner { score, item, category, arrival: @end })
  @end += 1
}

fn Tracked.pass_over(edit self, count: Size) {
  @collector.pass_over(count)
  @passed_over.append(List.filled_by(count, at => @end + at))
  @end += count
}

fn Tracked.merge(edit self, later: Tracked) {
  if later.is_fixed and later.collector.first_arrival < @end {
    expect @collector.merge(later.collector) fails :overlapping_pages
    return
  }

  @collector.merge(later.collector)
  shift = if later.is_fixed { 0 } else { @end }
  for winner in later.items {
    @items.push(TestWinner { ..winner, arrival: winner.arrival + shift })
  }

  @passed_over.append(later.passed_over.map(position => position + shift))
  @end = later.end + shift
  @is_fixed = @is_fixed or later.is_fixed
}

fn Tracked.ranking(self, per_category: Size?) -> List<TestWinner> {
  offers = @items.map(item => Offer { score: item.score, category: item.category })
  model.ranking(offers, per_category).map(winner => @items[winner.arrival])
}

test "fixed positions are kept or refused, and any others follow on" (
  seed: Int,
  count: SmallCount,
  per_category: SmallCount?,
) {
  var rng = random.new(seed)
  var parts = List.filled_by(4, _ => {
    start: Size? = if rng.below(2) == 0 { rng.below(8) } else { none }
    Tracked.new(count, per_category, start)
  })

  for step in 0..16 {
    later = copy parts[rng.below(parts.size)]
    edit part = parts[rng.below(parts.size)]
    if rng.below(2) == 0 {
      part.offer(rng.below(3), "step {step}", rng.below(3))
    } else {
      part.merge(later)
    }

    expect part.collector.next_arrival == part.end
    expect part.collector.winners() == part.ranking(per_category).first_items(count)
  }
}

test "a report covers just the positions that were offered or passed over, or is refused" (
  seed: Int,
) {
  var rng = random.new(seed)
  var parts = List.filled_by(5, _ => {
    start: Size? = if rng.below(3) > 0 { rng.below(6) } else { none }
    Tracked.new(2, none, start)
  })

  for step in 0..16 {
    later = copy parts[rng.below(parts.size)]
    edit part = parts[rng.below(parts.size)]
    match rng.below(5) {
      0 | 1 => part.offer(rng.below(3), "step {step}", 0)
      2 => part.pass_over(rng.below(3))
      else => part.merge(later)
    }

    expect part.collector.winners() == part.ranking(none).first_items(2)
    var is_seen = List.filled(part.end, false)
    for item in part.items { is_seen[item.arrival] = true }
    for position in part.passed_over { is_seen[position] = true }
    expected = model.stretches_of(is_seen)
    if not part.is_fixed {
      expect part.collector.report() fails PositionsNotFixed {}
    } else if expected.size > 1 {
      expect part.collector.report() fails GapInPositions { .. }
    } else {
      expect part.collector.report().stretches == expected
    }
  }
}
