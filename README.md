# bestfew
A Stet package that keeps the best few items of an endless stream, such as the top thousand of a
billion. Candidates are appended to a buffer of twice that size. When it fills, the better half is
selected by branch-free block partitioning, and the worst of those becomes a cutoff that turns away
most later items in one comparison.

Add it to your program with `stet add PATH/TO/bestfew local/bestfew`, and then:

```stet
import local/bestfew { Collector }

fn main() {
  // The best two Texts by an F64 score, with at most one from each category.
  var best = Collector<F64, Text>.new(2, per_category: 1)
  best.offer(0.9, "Sourdough", category: 1)
  best.offer(0.8, "Brioche", category: 1)
  best.offer(0.7, "Rye", category: 2)

  // This prints "0.9 Sourdough" and "0.7 Rye".
  for winner in best.winners() { Console.print("{winner.score} {winner.item}") }
}
```

The winners are those that you'd get by sorting everything and then applying the category limit. A
higher score is better, and a tie goes to the earlier arrival. An item is any value that can be
copied and holds no borrow, and a category is an Int. demo/main.stet is a longer example, which
pages through two merged shards.

A score is an integer, a float, a Decimal or a distinct number, whose type has no range. One with a
`where`, such as `Size` or `type Stars = Int where 1 <= it <= 5`, is refused. For those, make the
collector for the plain type, as in `Collector<Int, Text>`, offer `Int(stars)`, and convert back
with `Stars(winner.score)`. A Duration isn't a number, so offer its `micros()`.

| Call | What it does |
|-|-|
| `Collector<Score, Item>.new(count)` | Makes a collector for the best `count`. It can also take `per_category`, `first_arrival` and `hash_seed`. |
| `offer(score, item, category)` | Offers the next item. The category is 0 if it's left out. It fails if the score is NaN. |
| `offer_all(scores, item_at, category_at)` | Offers a slice of scores with a vector scan, and only asks for the items that might win. It may ask for a category several times, and needs the same answer each time. It stops at a NaN, and you can offer the rest again. |
| `pass_over(count)` | Passes over the next `count` items, which take up their positions but can't win. See "Skipping items" below. |
| `set_minimum(score)` | Sets a score that every winner has to exceed. See "A minimum score" below. |
| `cutoff()` | Returns the score that a new item has to exceed, once there is one. It's never below the minimum. |
| `winners()` | Returns a new list of the winners so far, best first. You can go on offering. |
| `page()` | Returns the winners, and a cursor if the page is full. |
| `Collector<Score, Item>.after(cursor, count)` | Makes a collector for the next page. |
| `merge(later)` | Takes in another collector's stream, as though it had followed this one's. |
| `report()` | Returns the winners so far as plain data, for a gatherer on another machine. It fails with `PositionsNotFixed`, or with `GapInPositions` if a merge has left a gap, and then changes nothing. You can go on offering. |

- **Pages.** Give each page's collector the whole stream again, in the same order, and offer or pass
  over every item. The category limit counts across all the pages, so a cursor holds a count for
  each category shown so far.
- **To send a cursor,** write it with `json.encode(cursor)`, and read it with
  `json.decode<Cursor<F64>>(text)`, which fails if its score is NaN. A report holds the same form.
- **A cursor is trusted.** It holds the limit too, so a client that can edit its cursor can lift
  that. If your clients mustn't, keep the cursor on your server, or sign it and check the signature
  when it comes back.
- **Merging.** The parts need the same limit and cursor, and the later one mustn't keep fewer
  winners. A merge that's refused says why, and changes nothing.
- **Parts with fixed positions.** A collector's positions are fixed if you gave it a
  `first_arrival`, even 0, if it was made from a cursor, or if it has taken in one whose positions
  are fixed. A merge never renumbers those. If such a part starts before the `next_arrival` of the
  collector that would take it in, it's refused with `:overlapping_pages`, even if it's empty. A gap
  is allowed, but can't be filled later, and rules out a report. So give each part its
  `first_arrival`, which is where it starts in the whole stream, and merge them in that order.
- **Other parts** are renumbered to follow on, so on a first page you can give no positions and
  merge the parts as they finish. Ties then follow the order of the merges, and a part that's merged
  twice counts twice. Paging needs the stream's own order, or the next page can miss or repeat an
  item that ties with the cursor.
- **Memory** is fixed when the collector is made. For each winner it's 64 bytes and room for two
  items, and 85 to 160 bytes more with a category limit. A count under 16 takes about as much as 16
  does, and a limit takes at least 2 KB. A copy of the cursor's counts is extra, and so is what an
  item owns, such as a Text's bytes. `merge` copies the items that pass its cutoff. `winners` and
  `page` allocate their results.
- **Untrusted categories** can't make the time quadratic, even if whoever chose them knows the
  `hash_seed`. If many collide, a selection sorts them instead, and the best 100,000 of 200,000
  still take under 0.2 s. A random seed avoids that sort, and no seed changes the winners.

## Skipping items
An item that's at or below the cutoff can't win, so you needn't make it. Pass over it instead, and
you get the same winners, positions and pages as if you had offered it.

```stet
import local/bestfew { Collector }

fn main() {
  var best = Collector<Int, Text>.new(1)
  for at, score in [2, 1, 3, 5, 1, 4, 9] {
    if best.cutoff() is some(cutoff) and score <= cutoff {
      best.pass_over(1)
    } else {
      best.offer(score, "item {at}")
    }
  }

  // This prints "item 6 at 6".
  for winner in best.winners() { Console.print("{winner.item} at {winner.arrival}") }
}
```

- **Don't just leave an item out,** as with `continue`. That shifts the positions of the later ones,
  and differently on each page, so a page can repeat a winner or miss one with no warning.
- **`pass_over` takes any number from 0 up,** in the same time. A report covers those positions, and
  passing over them doesn't fix a collector's positions.
- **It never sees their scores.** An item that you pass over can't win even if it's the best.

## A minimum score
With a minimum, you get just those of the usual winners that exceed it, in the same order and at the
same positions. You can set it before the first item or midway, and read it back as `best.minimum`.

```stet
import local/bestfew { Collector }

fn main() {
  var best = Collector<F64, Text>.new(3)
  best.offer(0.4, "Bagel")
  best.set_minimum(0.5)
  best.offer(0.5, "Rye")
  best.offer(0.9, "Sourdough")

  // This only prints "Sourdough at 2".
  for winner in best.winners() { Console.print("{winner.item} at {winner.arrival}") }
}
```

- **An item at or below it can't win,** whether it came before or after, and singly, in a batch or
  by a merge. It still takes up its position. The cutoff takes account of the minimum at once, so
  `offer_all` doesn't ask for such items.
- **You can always raise it, but what it has ruled out is gone.** So a lower minimum fails with
  `:looser`, unless the collector already has `count` winners, when it makes no difference to them.
  A NaN fails with `:not_a_number`. A minimum that's refused changes nothing.
- **A cursor doesn't carry it,** so set it again for the next page if you want it. A page that it
  leaves short has no cursor, like any other.
- **It belongs to one collector.** When that's merged into another or its report is gathered, the
  items that it ruled out count as never offered, though their positions are covered. So a weaker
  item from another part can win in their place, and later pages won't go back for them. A gatherer
  has no minimum.
- **To send less from shards that you ask in turn,** give each the last score of a full page from
  those before it: `if all.page().next is some(last) { shard.set_minimum(last.score) }`. That loses
  no winner, and for the best 1,000 of 16 shards it sends about 4,300 in place of 16,000. Only use
  shards that come earlier in the stream, since an item that ties with a later one should win.

## Shards on other machines
A collector can't be sent to another machine, but its report can, and a gatherer takes in reports in
any order. This is a whole search, which is also in demo/shards.stet:

```stet
import json
import local/bestfew { Collector, Cursor, Gatherer, Report, Stretch }

const page_size = 3
const shard_count = 3
const shard_size = 2
const scores: List<F64> = [5.0, 7.0, 5.0, 5.0, 9.0, 5.0]

// This runs on each shard's machine. `start` is where its items begin in the whole index.
fn search_shard(start: Size, request: Str) -> Text {
  var best = if json.decode<Cursor<F64>?>(request) is some(cursor) {
    Collector<F64, Text>.after(cursor, page_size, first_arrival: start)
  } else {
    Collector<F64, Text>.new(page_size, first_arrival: start)
  }

  for at in start..start + shard_size { best.offer(scores[at], "item {at}") }
  json.encode(best.report())
}

fn main() {
  var next: Cursor<F64>? = none
  loop {
    var all = if next is some(cursor) {
      Gatherer<F64, Text>.after(cursor, page_size, room: shard_count)
    } else {
      Gatherer<F64, Text>.new(page_size, room: shard_count)
    }

    // The shards answer in any order, and one answers twice. Any other refusal ends the search.
    for shard in [2, 0, 2, 1] {
      reply = search_shard(shard * shard_size, json.encode(next))
      report = json.decode<Report<F64, Text>>(reply)
      all.add(report) catch :overlapping {}
    }

    // Paging is only exact if every page covers the same stretches.
    if all.stretches() != [Stretch { start: 0, end: shard_count * shard_size }] {
      return Console.print("A shard hasn't answered")
    }

    page = all.page()
    for winner in page.winners { Console.print("{winner.score} {winner.item}") }
    if page.next is none { return }
    next = page.next
  }
}
```

**Paging is only exact if every page covers the same stretches.** If a shard answers for one page
and not for another, winners can be missed, and nothing is refused. So compare each page's
`stretches()` with the first's. To carry on without a shard, leave it out of every page.

| Call | What it does |
|-|-|
| `Gatherer<Score, Item>.new(count, room)` | Makes a gatherer for the best `count`, with room for that many separate stretches. One for each shard is always enough. It can also take `per_category` and `hash_seed`. |
| `Gatherer<Score, Item>.after(cursor, count, room)` | Makes one for the next page. Any cursor serves both collectors and gatherers. |
| `add(report)` | Takes in a report. One that's refused says why, and changes nothing. |
| `winners()`, `page()` | Return what one collector would, if it had been offered all the covered items at their true positions, apart from any that a shard passed over or its minimum ruled out. You can go on adding. |
| `stretches()` | Lists the positions that it covers, in order, with those that touch joined. A stretch includes its `start` and not its `end`. |
| `report()` | Returns a report that keeps its gaps. So you can gather each rack and then the racks, and a late shard can still fill a gap. |

- **A report** has a `count`, a `per_category`, a `cursor`, its `stretches` and its `winners`, which
  are in the order of their positions. A collector's covers just the positions that it, or a part
  that it took in, was offered or told to pass over. Those include NaNs, and items that a minimum
  ruled out.
- **To send parts that have gaps between them,** don't merge them, since a collector whose positions
  have a gap can't give a report. Send each part's own report, or `add` those to a gatherer and send
  its report, which keeps the gaps.
- **A damaged report fails when it's read,** so a gatherer never sees one. It's damaged if a score
  is NaN, a winner lies outside its stretches or shares a position, its stretches overlap or run
  backward, or its winners break its own count, limit or cursor. The fields are read-only for that
  reason. To change them, or to use a format of your own, `report.stand_in()` gives them as a
  `RawReport`, and `Report<Score, Item>.from_stand_in(raw)` returns none if that's damaged.
- **A report that isn't damaged is trusted.** A shard can make up its scores or leave out winners.
- **Refusals.** `add` gives the first of these that applies: `:fewer_winners`, `:different_limit`,
  `:different_page`, `:overlapping` and `:no_room`. A report that covers nothing can only be refused
  for the first three. One that there's no room for can be added again once a gap is filled.
- **Memory** is fixed when the gatherer is made. It's a collector's, and 32 bytes for each stretch
  of room. `add` copies the items that reach its cutoff, and the other calls allocate their results.

## Speed
`stet build bench/ranking.stet -o tmp/ranking && tmp/ranking` times a ranking service's work, with
F64 scores and Int items, in batches of 4,000. The limit is 3 from each of 131,000 categories, of
which a few are far commoner than the rest. These are milliseconds on one core of a Xeon with
AVX-512, and leave out the time to make the scores:

| Load | `offer` | `offer_all` | `offer`, limited | `offer_all`, limited |
|-|-:|-:|-:|-:|
| The best 1,000 of a billion | 124 | 90 | 122 | 90 |
| 5,000 searches for the best 1,000 of 100,000 | 900 | 280 | 1,330 | 590 |
| 500 searches for three pages of 100, from 16 shards of 10,000 | 460 | 120 | 660 | 250 |
| The best 1,000 of 100 million that drift up, so that a fifth get in | 390 | 110 | 550 | 280 |
| The same, but so steeply that nearly all would | 630 | 130 | 1,580 | 300 |

bench/main.stet compares the package with heaps. These are nanoseconds for each item:

| Stream | Heaps | `offer` | `offer_all` |
|-|-:|-:|-:|
| Shuffled | 0.76 | 0.12 | 0.09 |
| Rising, so that nearly every item gets in | 44 | 6.4 | 1.3 |
| Shuffled, at most 2 from each of 5,000 categories | 1.3 | 0.12 | 0.09 |
| Shuffled, at most 3 from each of 10, so that there's never a cutoff | 1.0 | 4.4 | 2.4 |
| Rising, at most 2 from each of 5,000 | 6.7 | 14 | 2.6 |

With a limit, that benchmark keeps a heap for every category, in a list. That can be faster, as the
last two rows show, but it needs the categories to be numbered in advance, and its memory grows with
them.

- **Use `offer_all` if you can.** When most of a batch would get in, it finds a cutoff from the
  batch first, and admits only the batch's best.
- **Keep a loop over `offer` simple.** The compiler vectorizes one that reads its scores from a list,
  in a function that isn't marked `simd`. Otherwise it takes about 1 ns to turn an item away.
- **Raise a minimum now and then,** and not for each item. Setting it at or above the cutoff passes
  over the candidates, which takes about 1 µs for the best 1,000. Lowering it selects among them.
- **Keep items small.** A selection moves the items that it keeps, so for a large one, offer its id.

bench/gathering.stet gathers the best 1,000 from 1,000 reports of 1,000 winners. That takes 4 to 40
ms, depending on their order and their scores, and reading them from JSON takes about 80 ms more. An
`add` passes over the gatherer's stretches and may move all its candidates, however small the report
is. So as many winners take about 2 s if the count is a million, and 10,000 small reports that never
touch take 80 ms, where 100,000 take 9 s.

## What's proved
These are proved for Int, F32 and F64 scores with Int items. "Where the proofs stop", below, says
what they take for granted. winning.stet states who wins, and shares no code with the collector.

For a collector:
- **The winners are those of a full sort and then the category limit,** best first, with ties to the
  earlier arrival. Each has the score, item, category and arrival that it was offered with. That
  holds after any mix of offers, batches, merges and reads, whatever the `hash_seed`.
- **With a minimum, the winners are just those of the usual ones that exceed it,** however it has
  changed. A minimum is refused just if it's NaN, or is lowered while there are fewer than `count`
  winners. Then the collector keeps its minimum, its cutoff, its position and its winners.
- **There are never more than `count` winners,** and no category has more than its limit, counting
  those of earlier pages.
- **The cutoff never gets looser,** and is never below the minimum. A new item that's at or below
  the cutoff can't win.
- **Passing over items that are at or below the cutoff** gives the winners, positions and pages that
  offering them would.
- **Pages miss no winner and repeat none,** if each is offered the same stream. A cursor leads to
  exactly what its page left, and a page that isn't full leaves nothing that exceeds its minimum.
- **A merge gives the winners of the two streams joined.** It's refused only for the reasons under
  "Merging" and "Parts with fixed positions", and then changes nothing.
- **Once a collector's positions are fixed, its items keep them,** whatever merges follow.
- **An offer fails just if its score is NaN.** `offer_all` stops at the first.
- **`offer`, `offer_all`, `pass_over`, `set_minimum`, `merge`, `winners` and `page` always end.**
- **The buffer stays at twice the count,** or is empty if the limit is 0. The compiler checks that
  `offer`, `offer_all`, `pass_over`, `set_minimum`, `merge` and a gatherer's `add` allocate nothing
  with Int items. With an item that owns memory, such as a Text, `merge` and `add` allocate to copy
  it.

For reports and gatherers:
- **A collector's report has just its winners,** and covers just the positions that it, or a part
  that it took in, was offered or told to pass over. `report` fails just if the positions aren't
  fixed or have a gap, says which, and then changes nothing.
- **A gatherer's winners are those of a full sort of the covered items and then the category
  limit,** in any order and grouping. Its cursor leads to exactly what its page left of those items.
- **A gatherer covers exactly the positions of the reports that it accepted,** and none counts
  twice. It refuses a report only for the reasons under "Refusals", gives the first that applies,
  and then changes nothing.
- **A report that passes the check for damage is free of it,** and has the winners and covers the
  positions that the check was given. That check and `add` always end and never panic, whatever the
  report.

### Where the proofs stop
- **Items that don't count as offered.** A merge or a gatherer knows nothing of the items that a
  part's minimum ruled out, or of those above the cutoff that were passed over, though a report
  covers their positions. Nor does a merge know of those in a gap that it skipped. What's proved of
  winners and pages is about the other items. So one of these can be missing from every page, even
  if it beats a winner. The proofs also take it that a shard doesn't make up its scores or leave out
  winners.
- **Batches.** The proofs take it that `item_at` and `category_at` return, change nothing, and give
  the same answer if they're asked again. A batch's winners are proved for the inner function that
  does all of `offer_all`'s work. That `offer_all` passes it those two unchanged is only tested.
- **Passing over.** That it's the same as offering is proved for the inner function that does all of
  `pass_over`'s work, and tested for `pass_over` itself.
- **Panics.** The rules above are about calls that don't panic. It's proved that `set_minimum`,
  `add` and the check for damage never do. In the other calls, some indexes and sums are checked at
  run time, and it isn't proved that those checks pass. They can fail if a collector's position
  nears 2^63, and making a collector or a gatherer panics if its `count` or its `room` is too large
  for memory. `stet add` reports 63 such checks, and 4 loops that may not end, since it doesn't use
  the claims that cover those loops and many of those checks.
- **Libraries.** The proofs assume the claims of std and of `sorted`, including their sorts.

### What's only tested
- Other types of score and item. tests/score_types.tests compares mixed offers, batches, merges,
  minimums and pages with a plain sort, for F64, F32, Int, u64, i8, Decimal and distinct scores,
  with Text items.
- Paging through parts that are merged in any order and grouping, from end to end, in
  tests/positions.tests. Each merge and each page is proved by itself.
- That `offer_all` makes its items in order and at most once, which position a `NotANumber` names,
  which reason a refused merge gives, and that a cursor survives JSON.
- That a report survives JSON exactly, that every sound report can be read, and that a gatherer's
  `winners`, `page` and `report` don't panic after one that's made up, in tests/reading.tests.
- Paging through shards and racks from end to end, by way of JSON, in tests/shards.tests. Each page
  is proved by itself.
- That `offer_all` asks for no item that the minimum rules out, and gathering from shards that have
  minimums from end to end, including the way to send less, in tests/changing_minimums.tests.
- That the cutoff rises above the minimum at all, and is the last winner's score after a full page.
- How long anything takes. test/cutoff.sh checks that `offer` and `offer_all` turn items away in at
  most three times what it takes to compare their scores. test/refusals.sh checks that a batch
  doesn't pay much for the scores after a NaN, and test/gathering.sh that 1,000 reports of 1,000
  winners take at most half a second. test/collisions.sh checks that the best 100,000 of 200,000
  take at most 2 s, with categories that are made to collide.
- That the programs on this page compile and run, in test/readme.sh.
- The optimized build. test/optimized.sh runs the tests on this processor's vector instructions,
  test/billion.sh compares it with a heap on a billion scores, and test/ranking.sh checks the
  benchmark's winners with AVX-512 and without.
