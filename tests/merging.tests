// What a merge gives, and when it's refused.

import bestfew { Collector, Cursor, MergeError }
import ./letters { Letters, offered, placed }
import ./model { Offer, TestCollector, TestWinner }
import ./streams { Shape, SmallCount, SmallOffer, offer_each, offers_of, stream_of, with_scores }

test "a tie goes to the collector that's merged into" {
  var first = Collector<Int, Text>.new(3), second = Collector<Int, Text>.new(3)
  for (score, name) in [(1, "ann"), (5, "bo")] { first.offer(score, name) }
  for (score, name) in [(5, "cy"), (8, "di"), (5, "ed")] { second.offer(score, name) }
  first.merge(second)
  expect first.winners().map(winner => winner.item) == ["di", "bo", "cy"]
  expect first.winners().map(winner => winner.arrival) == [3, 1, 2]
  expect first.next_arrival == 5
}

test "parts that say where they start keep their positions" {
  var first = TestCollector.new(2), second = TestCollector.new(2, first_arrival: 1 << 40)
  offer_each(edit first, with_scores([1]))
  offer_each(edit second, with_scores([0, 2]))
  first.merge(second)
  expect first.winners().map(winner => winner.arrival) == [(1 << 40) + 1, 0]
}

// Each step adds to the stream in one of the ways that a caller can.
type Step =
  | offer(List<SmallOffer>)
  | batch(List<SmallOffer>)
  | merge(List<SmallOffer>, SmallCount)
  | look

test "any mix of offers and merges has the winners of one stream" (
  count: SmallCount,
  per_category: SmallCount?,
  steps: List<Step>,
) {
  var best = TestCollector.new(count, per_category), stream = List<Offer>()
  for step in steps {
    before = best.cutoff()
    match step {
      :offer(small) => {
        offer_each(edit best, offers_of(small))
        stream.append(offers_of(small))
      }
      :batch(small) => {
        streams.offer_batch(edit best, offers_of(small))
        stream.append(offers_of(small))
      }
      :merge(small, spare) => {
        var later = TestCollector.new(count + spare, per_category)
        for offer in offers_of(small) {
          later.offer(offer.score, model.item_at(stream.size), offer.category)
          stream.push(offer)
        }

        best.merge(later)
      }
      :look => expect best.winners() == model.ranking(stream, per_category).first_items(count)
    }

    if before is some(earlier) { expect best.cutoff() is some(now) and now >= earlier }
  }

  expect best.winners() == model.ranking(stream, per_category).first_items(count)
}

// Collects a page by halving the stream, down to parts of `part_size`, and merging the halves.
fn collect_in_parts(
  part: [Offer],
  start: Size,
  part_size: Size,
  make: fn(Size) -> TestCollector,
) -> TestCollector {
  if part.size <= part_size {
    var best = make(start)
    offer_each(edit best, part)
    return best
  }

  half = part.size / 2
  var best = collect_in_parts(part[..half], start, part_size, make)
  best.merge(collect_in_parts(part[half..], start + half, part_size, make))
  best
}

test "each page can be collected in different parts" {
  stream = stream_of(each(Shape.all), 400, 6, category_count: 40)
  per_category: Size? = each(none, 3)
  var best = collect_in_parts(stream, 0, 60, start => TestCollector.new(12, per_category, start))
  var winners = List<TestWinner>()
  for part_size in [7, 200, 25] {
    page = best.page()
    winners.append(page.winners)
    cursor = page.next else panic("the page is full")
    best = collect_in_parts(stream, 0, part_size, start => TestCollector.after(cursor, 12, start))
  }

  expect winners + best.winners() == model.ranking(stream, per_category)[..48]
}

// A merge turns away a tie with the cutoff, so it relies on the later collector's candidates being
// in the order that they arrived in, even after a selection.
test "an item that ties with a cutoff from the same merge wins if it came first" {
  var first = TestCollector.new(1), later = TestCollector.new(40, first_arrival: 1)
  offer_each(edit first, with_scores([0]))
  stream = stream_of(:few_scores, 80, each(0..8))
  offer_each(edit later, stream)
  first.merge(later)
  expect first.winners() == model.ranking(with_scores([0]) + stream)[..1]
}

// The limit is below the count, so the category's cutoff is the only one. The first collector's
// buffer has room for 14, and fills partway through the merge.
test "so does an item that ties with its category's cutoff" {
  var first = TestCollector.new(7, per_category: 6), later = TestCollector.new(7, 6, 13)
  start = with_scores([9, 9, 9, 9, 9] + List.filled(8, -1))
  rest = stream_of(:few_scores, 14, each(0..20))
  offer_each(edit first, start)
  offer_each(edit later, rest)
  first.merge(later)
  expect first.winners() == model.ranking(start + rest, 6)
}

fn expect_refused(take first: TestCollector, take later: TestCollector, expected: MergeError) {
  offer_each(edit first, with_scores([1]))
  offer_each(edit later, with_scores([2]))
  error: MergeError? = {
    first.merge(later)
    none
  } catch failure {
    failure
  }

  expect error == expected
  expect first.next_arrival == 1 and first.winners().map(winner => winner.score) == [1]
}

test "a merge that could give wrong winners is refused, and changes nothing" {
  expect_refused(TestCollector.new(2), TestCollector.new(1), :fewer_winners)
  expect_refused(TestCollector.new(2), TestCollector.new(2, 1), :different_limit)
  expect_refused(TestCollector.new(2, 2), TestCollector.new(2, 1), :different_limit)

  cursor = Cursor { score: 9, arrival: 0, per_category: 2, shown: Map() }
  second_page = TestCollector.after(cursor, 2)
  expect_refused(second_page, TestCollector.new(2, 2, 1), :different_page)
  expect_refused(
    second_page,
    TestCollector.after(Cursor { ..cursor, arrival: 1 }, 2, 1),
    :different_page,
  )
  other_counts = Cursor { ..cursor, shown: Map.of_pairs([(0, 1)]) }
  expect_refused(second_page, TestCollector.after(other_counts, 2, 1), :different_page)
  expect_refused(second_page, second_page, :overlapping_pages)
}

// A part whose only item is tied with every other part's.
fn tied_part(name: Str, position: Size, count: Size = 2) -> TestCollector {
  var part = TestCollector.new(count, first_arrival: position)
  part.offer(5, name)
  part
}

test "a part that's merged after one that follows it is refused" {
  var best = tied_part("A", 0)
  best.merge(tied_part("C", 2))
  expect best.merge(tied_part("B", 1)) fails :overlapping_pages
  expect placed(best.winners()) == "A0 C2"
  expect best.next_arrival == 3
}

test "parts that are merged in order have pages that miss nothing" {
  var best = tied_part("A", 0)
  best.merge(tied_part("B", 1))
  best.merge(tied_part("C", 2))
  page = best.page()
  expect placed(page.winners) == "A0 B1"

  var next = TestCollector.after(page.next else panic("the page is full"), 2)
  for name in ["A", "B", "C"] { next.offer(5, name) }
  last = next.page()
  expect placed(last.winners) == "C2"
  expect last.next is none
}

test "a first_arrival of 0 fixes a part's positions too" {
  var best = tied_part("B", 1)
  expect best.merge(tied_part("A", 0)) fails :overlapping_pages
  expect placed(best.winners()) == "B1"
}

test "a part that's merged twice is refused the second time" {
  var best = tied_part("A", 0, count: 3)
  retried = tied_part("B", 1, count: 3)
  best.merge(retried)
  expect best.merge(retried) fails :overlapping_pages
  expect placed(best.winners()) == "A0 B1"
}

test "parts with no first_arrival are numbered in the order of the merges" {
  var a = TestCollector.new(2), b = TestCollector.new(2), c = TestCollector.new(2)
  a.offer(5, "A")
  b.offer(5, "B")
  c.offer(5, "C")
  a.merge(c)
  a.merge(b)
  expect placed(a.winners()) == "A0 C1"
  expect a.next_arrival == 3
}

test "taking in a part whose positions are fixed fixes a collector's own" {
  var best = tied_part("A", 0), gathered = TestCollector.new(2)
  gathered.merge(tied_part("B", 1))
  expect placed(gathered.winners()) == "B1"
  expect best.merge(gathered) fails :overlapping_pages
  expect placed(best.winners()) == "A0"
}

test "an empty part that starts too early is refused, unless another reason comes first" {
  var best = tied_part("A", 0)
  expect best.merge(TestCollector.new(2, first_arrival: 0)) fails :overlapping_pages
  expect best.merge(TestCollector.new(1, first_arrival: 0)) fails :fewer_winners
  expect best.merge(TestCollector.new(2, 1, first_arrival: 0)) fails :different_limit
  cursor = Cursor { score: 9, arrival: 0, per_category: none, shown: Map() }
  expect best.merge(TestCollector.after(cursor, 2)) fails :different_page
  best.merge(TestCollector.new(2, first_arrival: 1))
  expect placed(best.winners()) == "A0"
  expect best.next_arrival == 1
}

test "the reason for refusing an overlap makes sense without a cursor" {
  expect "{MergeError.overlapping_pages}"
    == "the other collector's positions are fixed, and it starts before this one's next_arrival"
}

test "a part with no first position follows on each time, along with what it passed over" {
  var best = offered(Letters.new(3), 3), later = Letters.new(3)
  later.pass_over(1)
  later.offer(9.0, "E")
  later.offer(6.0, "F")
  best.merge(later)
  best.merge(later)
  expect placed(best.winners()) == "E4 E7 B1" and best.next_arrival == 9
}

test "a merge has its own words for the refusals that it shares with a gatherer" {
  expect "{MergeError.fewer_winners}"
    == "the other collector keeps fewer winners, so it may have dropped some"
  expect "{MergeError.different_limit}" == "the collectors have different category limits"
  expect "{MergeError.different_page}" == "the collectors are for different pages"
}
