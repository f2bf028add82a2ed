// Where items end up when parts are merged in any order and any grouping, as shards that finish
// late or are retried would be.

import bestfew { Cursor }
import random { Rng }
import ./any_page { collector_for }
import ./model { Offer, TestCollector, TestWinner }
import ./streams { SmallCount, offer_each, stream_of }
import ./tracked { Tracked }

// Cuts a stream into up to four parts, some of them empty, which are told where they start.
fn parts_of(
  edit rng: Rng,
  stream: [Offer],
  make: fn(Size) -> TestCollector,
) -> List<TestCollector> {
  cuts =
    [0] + List.filled_by(rng.below(4), _ => rng.below(stream.size + 1)).sorted() + [stream.size]
  List.filled_by(cuts.size - 1, at => {
    var part = make(cuts[at])
    offer_each(edit part, stream[cuts[at]..cuts[at + 1]])
    part
  })
}

// Merges any part into any other, until one is left. Returns none if a merge is refused.
fn merge_somehow(edit rng: Rng, take parts: List<TestCollector>) -> TestCollector? {
  while parts.size > 1 {
    is_retried = rng.below(8) == 0
    from = rng.below(parts.size)
    later = parts.remove(from)
    parts[rng.below(parts.size)].merge(later) catch _ { return none }
    if is_retried { parts.push(later) }
  }

  parts.pop()
}

test "if parts have their true positions and no merge is refused, the pages are a full sort's" (
  seed: Int,
  per_category: SmallCount?,
) {
  var rng = random.new(seed), cursor: Cursor<Int>? = none, shown = List<TestWinner>()
  stream = stream_of(:few_scores, rng.below(12), seed, category_count: 3)
  count = 1 + rng.below(4)
  expected = model.ranking(stream, per_category)
  while shown.size <= stream.size {
    parts = parts_of(edit rng, stream, start => collector_for(cursor, count, per_category, start))

    // A caller whose merge is refused starts the page again.
    var best = merge_somehow(edit rng, parts) else continue
    page = best.page()
    shown.append(page.winners)
    cursor = page.next
    if cursor is none { break }
  }

  expect shown == expected
}

test "fixed positions are kept or refused, and any others follow on" (
  seed: Int,
  count: SmallCount,
  per_category: SmallCount?,
) {
  var rng = random.new(seed)
  var parts = List.filled_by(4, _ => {
    start: Size? = if rng.below(2) == 0 { rng.below(8) } else { none }
    Tracked.new(count, per_category, start)
  })

  for step in 0..16 {
    later = copy parts[rng.below(parts.size)]
    edit part = parts[rng.below(parts.size)]
    if rng.below(2) == 0 {
      part.offer(rng.below(3), "step {step}", rng.below(3))
    } else {
      part.merge(later)
    }

    expect part.collector.next_arrival == part.end
    expect part.collector.winners() == part.ranking(per_category).first_items(count)
  }
}
