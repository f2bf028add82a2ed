import bestfew { Collector, Cursor }
import json { Json }
import ./model { Offer, TestCollector, TestWinner }
import ./streams { Shape, SmallCount, SmallOffer, offer_each, offers_of, stream_of, with_scores }

// Reads pages until one has no cursor.
fn all_pages(stream: [Offer], count: Size, per_category: Size?) -> List<List<TestWinner>> {
  var pages = List<List<TestWinner>>(), best = TestCollector.new(count, per_category)
  loop {
    offer_each(edit best, stream)
    page = best.page()
    pages.push(page.winners)
    expect pages.size <= stream.size + 1
    cursor = page.next else return pages
    best = TestCollector.after(cursor, count)
  }
}

test "a page can end in the middle of a tie" {
  pages = all_pages(with_scores([4, 4, 9, 4, 4]), 2, none)
  expect pages.map(page => page.map(winner => winner.arrival)) == [[2, 0], [1, 3], [4]]
}

test "the category limit counts the winners of earlier pages" {
  stream = [(9, 1), (8, 2), (7, 1), (6, 1), (5, 2), (4, 2), (3, 3)].map(
    ((score, category)) => Offer { score, category }
  )
  pages = all_pages(stream, 2, 2)
  expect pages.map(page => page.map(winner => winner.score)) == [[9, 8], [7, 5], [3]]
}

test "a page of none has no next page" { expect all_pages(with_scores([1, 2]), 0, none).size == 1 }

type PageSize = Int where 1 <= it <= 4

test "the pages, joined, are the full sort with the limit applied" (
  count: PageSize,
  per_category: SmallCount?,
  small: List<SmallOffer>,
) {
  stream = offers_of(small)
  pages = all_pages(stream, count, per_category)
  expect pages.flatten() == model.ranking(stream, per_category)
  expect pages[..pages.size - 1].all(page => page.size == count)
}

test "a long stream's pages miss no winner and repeat none" {
  stream = stream_of(each(Shape.all), 500, 3, category_count: 40)
  per_category: Size? = each(none, 6)
  expect all_pages(stream, 70, per_category).flatten() == model.ranking(stream, per_category)
}

data Link { cursor: Cursor<Int> }

Link is Json

test "a cursor can go to a client and come back, for a page of another size" {
  stream = stream_of(:few_scores, 100, 4, category_count: 9)
  var first = TestCollector.new(5, per_category: 2)
  offer_each(edit first, stream)
  cursor = first.page().next else panic("the page is full")

  var second = TestCollector.after(json.decode<Link>(json.encode(Link { cursor })).cursor, 3)
  offer_each(edit second, stream)
  expect second.winners() == model.ranking(stream, 2)[5..8]
}

test "a cursor that a client has made up is safe to continue from" (
  cursor: Cursor<Int>,
  small: List<SmallOffer>,
) {
  var best = TestCollector.after(cursor, 2)
  offer_each(edit best, offers_of(small))
  expect best.page().winners.all(winner => winner.score <= cursor.score)
}

test "a cursor's counts can be as large as a Size" {
  most = Size.largest()
  room = each(0, 1)
  shown: Map<Int, Size> = Map.of_pairs([(0, most - room)])
  var best = TestCollector.after(Cursor { score: 9, arrival: 0, per_category: most, shown }, 1)
  offer_each(edit best, with_scores([1, 2, 3]))
  page = best.page()
  expect page.winners.size == room
  expect page.next?.shown.get(0) == if room == 1 { some(most) } else { none }
}

test "a category that has had more than its limit gets no more" {
  cursor = Cursor { score: 9, arrival: 0, per_category: 1, shown: Map.of_pairs([(0, 5)]) }
  var best = TestCollector.after(cursor, 2)
  offer_each(edit best, with_scores([1, 2, 3, 4, 5]))
  expect best.winners().is_empty()
}
