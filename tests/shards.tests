// Gathers shards that answer in any order, twice or never, and compares that with the plain sort.

import bestfew { Cursor, GatherError, Gatherer, Report }
import random { Rng }
import ./any_page { collector_for, gatherer_for }
import ./letters { sent }
import ./model { Offer, TestCollector, TestWinner }
import ./streams { Shape, offer_each, stream_of }

type TestGatherer = Gatherer<Int, Text>

// One page of a search. `shown` is how many winners the earlier pages had.
type Search {
  stream: List<Offer>,
  per_category: Size?,
  cursor: Cursor<Int>? = none,
  shown: Size = 0,
}

fn Search.collector(self, count: Size, start: Size) -> TestCollector {
  collector_for(@cursor, count, @per_category, start)
}

fn Search.gatherer(self, count: Size, room: Size) -> TestGatherer {
  gatherer_for<Int, Text>(@cursor, count, @per_category, room, hash_seed: u64(room))
}

// A report that has been through JSON, beside what it should cover.
type Answer { report: Report<Int, Text>, is_covered: List<Bool> }

fn Answer.new(report: Report<Int, Text>, take is_covered: List<Bool>) -> Answer {
  received = sent(report)
  expect received == report
  Answer { report: received, is_covered }
}

fn Search.ask(self, count: Size, start: Size, end: Size) -> Answer {
  var best = @collector(count, start)
  offer_each(edit best, @stream[start..end])
  Answer(best.report(), List.filled_by(@stream.size, at => start <= at < end))
}

// A gatherer, beside what it should cover.
type Rack { gatherer: TestGatherer, count: Size, room: Size, is_covered: List<Bool> }

fn Search.rack(self, count: Size, room: Size) -> Rack {
  is_covered = List.filled(@stream.size, false)
  Rack { gatherer: @gatherer(count, room), count, room, is_covered }
}

fn Rack.add(edit self, answer: Answer) {
  both = List.filled_by(@is_covered.size, at => Int(@is_covered[at]) + Int(answer.is_covered[at]))
  joined = both.map(times => times > 0)
  refusal: GatherError? = if answer.report.count < @count {
    :fewer_winners
  } else if both.has(2) {
    :overlapping
  } else if model.stretches_of(joined).size > @room {
    :no_room
  } else {
    none
  }

  var refused: GatherError? = none
  @gatherer.add(answer.report) catch error { refused = error }
  expect refused == refusal
  if refusal is none { @is_covered = joined }
  expect @gatherer.stretches() == model.stretches_of(@is_covered)
}

fn Rack.answer(edit self) -> Answer { Answer(@gatherer.report(), @is_covered) }

fn Search.expected(self, rack: Rack) -> List<TestWinner> {
  all = model.ranking_of_covered(@stream, rack.is_covered, @per_category)
  copy all[@shown..].first_items(rack.count)
}

// Some streams are long enough to fill a buffer many times.
fn any_search(edit rng: Rng) -> Search {
  shape = Shape.all[rng.below(Shape.all.size)]
  size = rng.below([12, 60, 400][rng.below(3)])
  limits: List<Size?> = [none, none, 0, 1, 2, 9]
  stream = stream_of(shape, size, rng.below(1000), category_count: [3, 40][rng.below(2)])
  Search { stream, per_category: limits[rng.below(limits.size)] }
}

// Up to twelve shards that make up the stream, some of them empty.
fn any_shards(edit rng: Rng, size: Size) -> List<(Int, Int)> {
  cuts = [0] + List.filled_by(rng.below(12), _ => rng.below(size + 1)).sorted() + [size]
  List.filled_by(cuts.size - 1, at => (cuts[at], cuts[at + 1]))
}

test "a gatherer has the winners of just what it accepted, in any order and grouping" (seed: Int) {
  var rng = random.new(seed)
  search = any_search(edit rng)
  shards = any_shards(edit rng, search.stream.size)
  count = rng.below([4, 30][rng.below(2)])
  var racks = List.filled_by(3, at => search.rack(count + at * rng.below(3), rng.below(6)))
  for _ in 0..20 {
    (start, end) = shards[rng.below(shards.size)]
    answer = match rng.below(8) {
      0 | 1 => racks[rng.below(racks.size)].answer()
      2 => search.ask(count + 4, rng.below(start + 1), end)
      3 => search.ask(count + 200, start, end)
      else => search.ask(count + rng.below(5), start, end)
    }

    edit rack = racks[rng.below(racks.size)]
    rack.add(answer)
    if rng.below(3) == 0 { expect rack.gatherer.winners() == search.expected(rack) }
  }

  for edit rack in racks { expect rack.gatherer.winners() == search.expected(rack) }
}

test "pages that cover the same stretches miss no winner and repeat none" (seed: Int) {
  var rng = random.new(seed)
  var search = any_search(edit rng)
  var shards = any_shards(edit rng, search.stream.size).filter(_ => rng.below(5) > 0)
  for _ in 0..4 {
    count = 1 + rng.below(12)
    var racks = List.filled_by(3, _ => search.rack(count, shards.size))
    rng.shuffle(edit shards)
    for (start, end) in shards { racks[rng.below(3)].add(search.ask(count, start, end)) }

    var all = search.rack(count, shards.size)
    for edit rack in racks { all.add(rack.answer()) }
    expect all.is_covered.count(is_in => is_in) == shards.sum(((start, end)) => end - start)

    page = all.gatherer.page()
    expect page.winners == search.expected(all)
    expect (page.next is none) == (page.winners.size < count)
    if page.next is none { return }
    (search.cursor, search.shown) = (page.next, search.shown + count)
  }
}

test "a gatherer's page is a collector's, cursor and all, so either can carry on" (seed: Int) {
  var rng = random.new(seed)
  var search = any_search(edit rng)
  var shards = any_shards(edit rng, search.stream.size)
  for _ in 0..3 {
    var best = search.collector(5, 0), all = search.gatherer(5, shards.size)
    offer_each(edit best, search.stream)
    rng.shuffle(edit shards)
    for (start, end) in shards { all.add(search.ask(5, start, end).report) }
    expect all.page() == best.page() and all.report() == best.report()
    search.cursor = all.page().next else return
  }
}
