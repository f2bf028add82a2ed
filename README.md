# bestfew
A Stet package that keeps the best few items of an endless stream, such as the top thousand of a
billion. Candidates are appended to a buffer of twice that size. When it fills, the better half is
selected by branch-free block partitioning, and the worst of those becomes a cutoff that turns away
most later items in one comparison.

Add it to your program with `stet add PATH/TO/bestfew local/bestfew`, and then:

```stet
import local/bestfew { Collector }

fn main() {
  // The best two Texts by an F64 score, with at most one from each category.
  var best = Collector<F64, Text>.new(2, per_category: 1)
  best.offer(0.9, "Sourdough", category: 1)
  best.offer(0.8, "Brioche", category: 1)
  best.offer(0.7, "Rye", category: 2)

  // This prints "0.9 Sourdough" and "0.7 Rye".
  for winner in best.winners() { Console.print("{winner.score} {winner.item}") }
}
```

The winners are those that you'd get by sorting everything and then applying the category limit. A
higher score is better, and a tie goes to the earlier arrival. A score is any kind of number, an
item is any value that holds no borrow, and a category is an Int. demo/main.stet is a longer
example, which pages through two merged shards.

| Call | What it does |
|-|-|
| `Collector<Score, Item>.new(count)` | Makes a collector for the best `count`. It can also take `per_category`, `first_arrival` and `hash_seed`. |
| `offer(score, item, category)` | Offers the next item. The category is 0 if it's left out. It fails if the score is NaN. |
| `offer_all(scores, item_at, category_at)` | Offers a slice of scores with a vector scan, and only asks for the items that might win. |
| `cutoff()` | Returns the score that a new item has to exceed, once there is one. |
| `winners()` | Returns a new list of the winners so far, best first. You can go on offering. |
| `page()` | Returns the winners, and a cursor if the page is full. |
| `Collector<Score, Item>.after(cursor, count)` | Makes a collector for the next page. |
| `merge(later)` | Takes in another collector's stream, as though it had followed this one's. |

- **Pages.** Offer each page's collector the whole stream again, in the same order. The category
  limit counts across all the pages, so a cursor holds a count for each category shown so far.
- **Merging.** Merge the parts in the order of the stream. They need the same limit and cursor, and
  the later one mustn't keep fewer winners. After a cursor, give each part its `first_arrival`,
  which is where it starts in the whole stream. A merge that's refused says why.
- **Memory** is fixed when the collector is made. For each winner it's 64 bytes and room for two
  items, and 256 to 320 bytes more with a category limit. What an item owns, such as a Text's bytes,
  is extra, and `merge` copies the items that it takes. `winners` and `page` allocate their results.
- **Untrusted categories.** If other people choose them, pass a random `hash_seed`. Categories that
  are made to collide can slow a collector down, though they can't change its winners.

## Speed
`stet build bench/main.stet -o tmp/bench && tmp/bench 100` times the best 1,000 of 100 million F64
scores. These are nanoseconds for each item of a billion, on one core of a Xeon with AVX-512:

| Stream | Heaps | `offer` | `offer_all` |
|-|-:|-:|-:|
| Shuffled | 0.95 | 1.1 | 0.16 |
| Rising, so that nearly every item gets in | 63 | 18 | 20 |
| Shuffled, at most 2 from each of 5,000 categories | 1.9 | 1.3 | 0.19 |
| Shuffled, at most 3 from each of 10, so that there's never a cutoff | 1.6 | 7.0 | 7.1 |
| Rising, at most 2 from each of 5,000 | 9.3 | 102 | 99 |

With a limit, the benchmark keeps a heap for every category, in a list. That's faster in the last
two rows, but it needs the categories to be numbered in advance, and its memory grows with them.

## What's proved
These are proved for Int, F32 and F64 scores, with Int items.
- The cutoff never gets looser, whatever is offered, merged or read.
- `offer`, `offer_all` and `merge` allocate nothing, and the buffer stays at twice the count.
- A selection, with its block partitioning, loses no candidate, and never keeps one while dropping
  another that has a higher score, or the same score and an earlier arrival.
- The vector scan skips only scores that are at or below the cutoff.
- `offer` fails exactly when the score is NaN, and a merge that fails changes nothing.

That the whole collector gives the winners of a full sort is only tested, as are the category limit,
paging and merging. The tests compare it with a plain sort (tests/model.tests), and test/billion.sh
compares it with a heap on a billion scores. Many indexes are checked at run time, and the proofs
don't show that those checks always pass.
