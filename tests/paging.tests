// Which winners each page has. Tests of the cursor itself are in cursors.tests.

import ./model { Offer, TestCollector, TestWinner }
import ./streams { Shape, SmallCount, SmallOffer, offer_each, offers_of, stream_of, with_scores }

// Reads pages until one has no cursor.
fn all_pages(stream: [Offer], count: Size, per_category: Size?) -> List<List<TestWinner>> {
  var pages = List<List<TestWinner>>(), best = TestCollector.new(count, per_category)
  loop {
    offer_each(edit best, stream)
    page = best.page()
    pages.push(page.winners)
    expect pages.size <= stream.size + 1
    cursor = page.next else return pages
    best = TestCollector.after(cursor, count)
  }
}

test "a page can end in the middle of a tie" {
  pages = all_pages(with_scores([4, 4, 9, 4, 4]), 2, none)
  expect pages.map(page => page.map(winner => winner.arrival)) == [[2, 0], [1, 3], [4]]
}

test "the category limit counts the winners of earlier pages" {
  stream = [(9, 1), (8, 2), (7, 1), (6, 1), (5, 2), (4, 2), (3, 3)].map(
    ((score, category)) => Offer { score, category }
  )
  pages = all_pages(stream, 2, 2)
  expect pages.map(page => page.map(winner => winner.score)) == [[9, 8], [7, 5], [3]]
}

test "a page of none has no next page" { expect all_pages(with_scores([1, 2]), 0, none).size == 1 }

type PageSize = Int where 1 <= it <= 4

test "the pages, joined, are the full sort with the limit applied" (
  count: PageSize,
  per_category: SmallCount?,
  small: List<SmallOffer>,
) {
  stream = offers_of(small)
  pages = all_pages(stream, count, per_category)
  expect pages.flatten() == model.ranking(stream, per_category)
  expect pages[..pages.size - 1].all(page => page.size == count)
}

test "a long stream's pages miss no winner and repeat none" {
  stream = stream_of(each(Shape.all), 500, 3, category_count: 40)
  per_category: Size? = each(none, 6)
  expect all_pages(stream, 70, per_category).flatten() == model.ranking(stream, per_category)
}
