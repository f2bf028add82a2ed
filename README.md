# bestfew
A Stet package that keeps the best few items of an endless stream, such as the top thousand of a
billion. Candidates are appended to a buffer of twice that size. When it fills, the better half is
selected by branch-free block partitioning, and the worst of those becomes a cutoff that turns away
most later items in one comparison.

Add it to your program with `stet add PATH/TO/bestfew local/bestfew`, and then:

```stet
import local/bestfew { Collector }

fn main() {
  // The best two Texts by an F64 score, with at most one from each category.
  var best = Collector<F64, Text>.new(2, per_category: 1)
  best.offer(0.9, "Sourdough", category: 1)
  best.offer(0.8, "Brioche", category: 1)
  best.offer(0.7, "Rye", category: 2)

  // This prints "0.9 Sourdough" and "0.7 Rye".
  for winner in best.winners() { Console.print("{winner.score} {winner.item}") }
}
```

The winners are those that you'd get by sorting everything and then applying the category limit. A
higher score is better, and a tie goes to the earlier arrival. A score is any kind of number, an
item is any value that can be copied and holds no borrow, and a category is an Int. demo/main.stet
is a longer example, which pages through two merged shards.

| Call | What it does |
|-|-|
| `Collector<Score, Item>.new(count)` | Makes a collector for the best `count`. It can also take `per_category`, `first_arrival` and `hash_seed`. |
| `offer(score, item, category)` | Offers the next item. The category is 0 if it's left out. It fails if the score is NaN. |
| `offer_all(scores, item_at, category_at)` | Offers a slice of scores with a vector scan, and only asks for the items that might win. It may ask for a category several times, and needs the same answer each time. It stops at a NaN, and you can offer the rest again. |
| `cutoff()` | Returns the score that a new item has to exceed, once there is one. |
| `winners()` | Returns a new list of the winners so far, best first. You can go on offering. |
| `page()` | Returns the winners, and a cursor if the page is full. |
| `Collector<Score, Item>.after(cursor, count)` | Makes a collector for the next page. |
| `merge(later)` | Takes in another collector's stream, as though it had followed this one's. |

- **Pages.** Offer each page's collector the whole stream again, in the same order. The category
  limit counts across all the pages, so a cursor holds a count for each category shown so far.
- **A cursor is trusted.** It holds the limit too, so a client that can edit its cursor can lift
  that. If your clients mustn't, keep the cursor on your server, or sign it and check the signature
  when it comes back.
- **Merging.** The parts need the same limit and cursor, and the later one mustn't keep fewer
  winners. A merge that's refused says why, and changes nothing.
- **Parts with fixed positions.** A collector's positions are fixed if you gave it a
  `first_arrival`, even 0, if it was made from a cursor, or if it has taken in one whose positions
  are fixed. A merge never renumbers those. If such a part starts before the `next_arrival` of the
  collector that would take it in, it's refused with `:overlapping_pages`, even if it's empty. A gap
  is allowed, but can't be filled later. So give each part its `first_arrival`, which is where it
  starts in the whole stream, and merge them in that order.
- **Other parts** are renumbered to follow on, so on a first page you can give no positions and
  merge the parts as they finish. Ties then follow the order of the merges, and a part that's merged
  twice counts twice. Paging needs the stream's own order, or the next page can miss or repeat an
  item that ties with the cursor.
- **Memory** is fixed when the collector is made. For each winner it's 64 bytes and room for two
  items, and 85 to 160 bytes more with a category limit. A count under 16 takes about as much as 16
  does, and a limit takes at least 2 KB. A copy of the cursor's counts is extra, and so is what an
  item owns, such as a Text's bytes. `merge` copies the items that pass its cutoff. `winners` and
  `page` allocate their results.
- **Untrusted categories.** If other people choose them, pass a random `hash_seed`. Categories that
  are made to collide can slow a collector down, though they can't change its winners.

## Speed
`stet build bench/ranking.stet -o tmp/ranking && tmp/ranking` times a ranking service's work, with
F64 scores and Int items, in batches of 4,000. The limit is 3 from each of 131,000 categories, of
which a few are far commoner than the rest. These are milliseconds on one core of a Xeon with
AVX-512, and leave out the time to make the scores:

| Load | `offer` | `offer_all` | `offer`, limited | `offer_all`, limited |
|-|-:|-:|-:|-:|
| The best 1,000 of a billion | 124 | 90 | 122 | 90 |
| 5,000 searches for the best 1,000 of 100,000 | 900 | 280 | 1,330 | 590 |
| 500 searches for three pages of 100, from 16 shards of 10,000 | 460 | 120 | 660 | 250 |
| The best 1,000 of 100 million that drift up, so that a fifth get in | 390 | 110 | 550 | 280 |
| The same, but so steeply that nearly all would | 630 | 130 | 1,580 | 300 |

bench/main.stet compares the package with heaps. These are nanoseconds for each item:

| Stream | Heaps | `offer` | `offer_all` |
|-|-:|-:|-:|
| Shuffled | 0.76 | 0.12 | 0.09 |
| Rising, so that nearly every item gets in | 44 | 6.4 | 1.3 |
| Shuffled, at most 2 from each of 5,000 categories | 1.3 | 0.12 | 0.09 |
| Shuffled, at most 3 from each of 10, so that there's never a cutoff | 1.0 | 4.4 | 2.4 |
| Rising, at most 2 from each of 5,000 | 6.7 | 14 | 2.6 |

With a limit, that benchmark keeps a heap for every category, in a list. That can be faster, as the
last two rows show, but it needs the categories to be numbered in advance, and its memory grows with
them.

- **Use `offer_all` if you can.** When most of a batch would get in, it finds a cutoff from the
  batch first, and admits only the batch's best.
- **Keep a loop over `offer` simple.** The compiler vectorizes one that reads its scores from a list,
  in a function that isn't marked `simd`. Otherwise it takes about 1 ns to turn an item away.
- **Keep items small.** A selection moves the items that it keeps, so for a large one, offer its id.

## What's proved
These are proved for Int, F32 and F64 scores with Int items, of the calls that don't panic.
winning.stet states who wins, and shares no code with the collector.
- **The winners are those of a full sort and then the category limit,** best first, with ties to the
  earlier arrival. Each has the score, item, category and arrival that it was offered with. That
  holds after any mix of offers, batches, merges and reads, whatever the `hash_seed`. For batches,
  see "Closures" below.
- **There are never more than `count` winners,** and no category has more than its limit, less what
  earlier pages showed.
- **The cutoff never gets looser.** No candidate is below it, and `count` items that the limit
  allows are at or above it.
- **Pages miss no winner and repeat none,** if each is offered the same stream. A cursor leads to
  exactly what its page left, and a page that isn't full leaves nothing.
- **A merge gives the winners of the two streams joined.** It's refused only for the reasons above,
  and then changes nothing.
- **An item keeps the position that you gave it,** whatever merges follow.
- **A NaN is always refused, and nothing else is.** `offer_all` stops at the first.
- **`offer`, `offer_all`, `merge`, `winners` and `page` always end.** A scan, a selection with its
  category limit, and the final sort never panic.
- **The buffer stays at twice the count,** or is empty if the limit is 0. The compiler checks that
  `offer`, `offer_all` and `merge` allocate nothing.

The parts have claims of their own. A scan lists each score that's above the cutoff or is NaN, once
and in order, and stops soon after a NaN. A split picks out exactly the best scores, a partition
keeps just those candidates, whole and in order, and the limiter finds exactly what's over the
limit.

### Where the proofs stop
- **Closures.** What's proved of a batch's winners takes it that `item_at` and `category_at` return,
  change nothing, and give the same answer if they're asked again. It's proved of `offer_batch`,
  which does all of `offer_all`'s work. That `offer_all`'s one line passes it the closures unchanged
  is only tested.
- **Panics.** Outside the scan, the selection and the sort, indexes and sums are checked at run time,
  and it isn't proved that those checks pass. They can fail if a position nears 2^63, and making
  a collector panics if its `count` is too large for memory. `stet add` reports 59 guards and 3
  loops, since it doesn't use the claims that cover those loops and many of those guards.
- **Libraries.** The proofs assume the claims of std and of `sorted`, including their sorts.

### What's only tested
- Other types of score and item. tests/score_types.tests compares mixed offers, batches, merges and
  pages with a plain sort, for F64, F32, Int, u64, i8 and Decimal scores, with Text items.
- Paging through parts that are merged in any order and grouping, from end to end, in
  tests/positions.tests. Each merge and each page is proved by itself.
- That `offer_all` makes its items in order and at most once, which position a `NotANumber` names,
  which reason a refused merge gives, and that a cursor survives JSON.
- That the cutoff rises at all, and is the last winner's score after a full page.
- How long anything takes. test/cutoff.sh checks that `offer` and `offer_all` turn items away in at
  most three times what it takes to compare their scores. test/refusals.sh checks that a batch
  doesn't pay much for the scores after a NaN.
- The optimized build. test/optimized.sh runs the tests on this processor's vector instructions,
  test/billion.sh compares it with a heap on a billion scores, and test/ranking.sh checks the
  benchmark's winners with AVX-512 and without.
