// Compares collectors that have minimums with the plain sort, through merges, reports and pages.

import bestfew { Cursor, Gatherer }
import ./any_page { collector_for }
import ./model { Offer, TestCollector, TestWinner }
import ./streams { FewScores, Shape, SmallCount, SmallOffer, offer_each, offers_of, stream_of }

// The collector of a part is given its minimum after the first run, and before the second.
data Part { first: List<SmallOffer>, minimum: FewScores?, second: List<SmallOffer> }

fn Part.stream(self) -> List<Offer> { offers_of(@first + @second) }

fn Part.offer_to(self, edit best: TestCollector) {
  offer_each(edit best, offers_of(@first))
  if @minimum is some(minimum) { best.set_minimum(minimum) }
  streams.offer_batch(edit best, offers_of(@second))
}

// A stream, and which of its items count as offered.
type History { stream: List<Offer> = [], counts: List<Bool> = [] }

// Adds some items, of which a part's minimum may have ruled some out.
fn History.add(edit self, offers: [Offer], minimum: Int? = none) {
  @stream.extend(offers)
  @counts.extend(offers.map(offer => offer.score > (minimum else Int.min_value())))
}

fn History.winners(self, count: Size, per_category: Size?, minimum: Int?) -> List<TestWinner> {
  usual = model.ranking_of_covered(@stream, @counts, per_category)
  model.exceeding(usual.first_items(count), minimum)
}

type Step = singly(List<SmallOffer>) | batch(List<SmallOffer>) | merge(Part) | set(FewScores) | look

test "the winners are the usual ones that exceed the minimum, however it changes" (
  count: SmallCount,
  per_category: SmallCount?,
  steps: List<Step>,
) {
  var best = TestCollector.new(count, per_category), history = History {}, minimum: Int? = none
  for step in steps {
    before = best.cutoff()
    match step {
      :singly(run) => {
        offer_each(edit best, offers_of(run))
        history.add(offers_of(run))
      }
      :batch(run) => {
        streams.offer_batch(edit best, offers_of(run))
        history.add(offers_of(run))
      }
      :merge(part) => {
        var later = TestCollector.new(count, per_category, best.next_arrival)
        part.offer_to(edit later)
        best.merge(later)
        history.add(part.stream(), part.minimum)
      }
      :set(score) => {
        is_short = history.winners(count, per_category, minimum).size < count
        if minimum is some(earlier) and score < earlier and is_short {
          expect best.set_minimum(score) fails :looser
          expect best.cutoff() == before
        } else {
          best.set_minimum(score)
          minimum = score
        }
      }
      :look => expect best.winners() == history.winners(count, per_category, minimum)
    }

    expect best.minimum == minimum and best.next_arrival == history.stream.size
    if minimum is some(least) { expect best.cutoff() is some(now) and now >= least }
    if before is some(earlier) { expect best.cutoff() is some(now) and now >= earlier }
  }

  expect best.winners() == history.winners(count, per_category, minimum)
}

test "a gatherer counts what a shard's minimum ruled out as never offered" (
  count: SmallCount,
  per_category: SmallCount?,
  parts: List<Part>,
) {
  var all = Gatherer<Int, Text>.new(count, room: 1, per_category: per_category)
  var history = History {}
  for part in parts {
    var best = TestCollector.new(count, per_category, history.stream.size)
    part.offer_to(edit best)
    all.add(best.report())
    history.add(part.stream(), part.minimum)
  }

  expect all.winners() == history.winners(count, per_category, none)
  expect all.stretches() == model.stretches_of(List.filled(history.stream.size, true))
}

test "pages with the same minimum have each item that exceeds it, once" (
  count: SmallCount,
  per_category: SmallCount?,
  part: Part,
) {
  var best = TestCollector.new(count + 1, per_category), shown = List<TestWinner>()
  loop {
    part.offer_to(edit best)
    page = best.page()
    shown.extend(page.winners)
    expect (page.next is none) == (page.winners.size <= count)
    best = TestCollector.after(page.next else break, count + 1)
  }

  expect shown == model.exceeding(model.ranking(part.stream(), per_category), part.minimum)
}

test "a long batch is asked nothing about an item that the minimum rules out" {
  stream = stream_of(each(Shape.all), 3000, seed: 1, category_count: 40)
  scores = stream.map(offer => offer.score)
  (per_category, minimum) = (each(none, some(Size(2))), scores.sorted()[each(0, 1500, 2990)])
  var best = TestCollector.new(20, per_category)
  best.set_minimum(minimum)
  best.offer_all(
    scores,
    at => {
      expect scores[at] > minimum
      model.item_at(at)
    },
    at => {
      expect scores[at] > minimum
      stream[at].category
    },
  )

  expect best.winners() == model.exceeding(model.ranking(stream, per_category)[..20], minimum)
}

test "a minimum from a full page of the earlier shards changes no page" (
  count: SmallCount,
  per_category: SmallCount?,
  shards: List<List<SmallOffer>>,
) {
  var all = Gatherer<Int, Text>.new(count + 1, room: 1, per_category: per_category)
  var cursor: Cursor<Int>? = none, shown = List<TestWinner>()
  loop {
    var start = 0
    for shard in shards {
      var best = collector_for(cursor, count + 1, per_category, start)
      if all.page().next is some(last) { best.set_minimum(last.score) }
      offer_each(edit best, offers_of(shard))
      all.add(best.report())
      start += shard.size
    }

    page = all.page()
    shown.extend(page.winners)
    cursor = page.next
    all = Gatherer<Int, Text>.after(cursor else break, count + 1, room: 1)
  }

  expect shown == model.ranking(shards.flat_map(shard => offers_of(shard)), per_category)
}

test "16 shards in turn send about 4,300 winners for the best 1,000, and miss none" {
  (count, shard_size) = (1000, 2000)
  stream = stream_of(:shuffled, 16 * shard_size, seed: 1)
  var all = Gatherer<Int, Text>.new(count, room: 1), sent = 0
  for start in 0..stream.size by shard_size {
    var best = TestCollector.new(count, first_arrival: start)
    if all.page().next is some(last) { best.set_minimum(last.score) }
    streams.offer_batch(edit best, stream[start..start + shard_size])
    report = best.report()
    sent += report.winners.size
    all.add(report)
  }

  expect all.winners() == model.ranking(stream)[..count]
  expect 4100 < sent < 4500
}
