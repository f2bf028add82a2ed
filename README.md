# bestfew
This Stet package keeps the best few items of an endless stream, such as the top thousand of a
billion, in memory that's fixed in advance. It can also limit how many winners share a category,
continue on a next page, and combine the results of several shards.

In place of updating a heap, it appends candidates to a buffer of twice the size that you want. When
that fills, it selects the better half, and the worst of those becomes a cutoff that turns away most
later items in one comparison.

## Finding the best few
Add the package to your program with `stet add PATH/TO/bestfew local/bestfew`. Then make a
collector, offer it each item with its score, and ask for the winners.

```stet
import local/bestfew { Collector }

fn main() {
  // The best two Texts by an F64 score, with at most one from each category.
  var best = Collector<F64, Text>.new(2, per_category: 1)
  best.offer(0.9, "Sourdough", category: 1)
  best.offer(0.8, "Brioche", category: 1)
  best.offer(0.7, "Rye", category: 2)
  for winner in best.winners() { Console.print("{winner.score} {winner.item}") }
}
```
```text
0.9 Sourdough
0.7 Rye
```

The winners are those that you'd get by sorting everything and then applying the category limit. A
higher score is better, and a tie goes to the item that came first. Each winner also has its
`category`, and its position in the stream as `arrival`. You can go on offering after you read them.

The limit and the category are optional, and the category is an Int that defaults to 0. An offer
fails if its score is NaN, though it still takes up a position. If your scores are in a list,
`offer_all(scores, item_at, category_at)` is faster, and only asks your two functions about the
items that might win.

## The next page
`page()` returns the winners, along with a cursor if the page is full. Make the next page's
collector from that cursor, and **offer it the whole stream again, in the same order.**

```stet
import local/bestfew { Collector }

const names: List<Text> = ["A", "B", "C", "D", "E"]
const scores: List<Int> = [4, 8, 6, 5, 9]

fn main() {
  var best = Collector<Int, Text>.new(2)
  loop {
    best.offer_all(scores, at => names[at])
    page = best.page()
    Console.print(page.winners.map(winner => winner.item).join(" "))
    best = Collector<Int, Text>.after(page.next else break, 2)
  }
}
```
```text
E B
C D
A
```

The category limit counts across all the pages, so a cursor holds the limit and a count for each
category shown so far. To send one to a client, write it with `json.encode(cursor)`, and read it
with `json.decode<Cursor<Int>>(text)`. **A cursor is trusted,** so a client that can edit its cursor
can lift the limit. If yours mustn't, keep the cursor on your server, or sign it and check the
signature when it comes back.

## Merging
To split the work, give each part of the stream its own collector, and tell it where that part
starts. Then merge the parts in the stream's order.

```stet
import local/bestfew { Collector }

fn main() {
  var first = Collector<Int, Text>.new(2, first_arrival: 0)
  first.offer(4, "A")
  first.offer(8, "B")

  var second = Collector<Int, Text>.new(2, first_arrival: 2)
  second.offer(6, "C")
  second.offer(5, "D")

  first.merge(second)
  for winner in first.winners() { Console.print("{winner.item} at {winner.arrival}") }
}
```
```text
B at 1
C at 2
```

The parts need the same limit and cursor, and the later one mustn't keep fewer winners. A merge
that's refused says why, and changes nothing. demo/main.stet pages through two merged parts.

## Shards on other machines
A collector can't be sent to another machine, but its report can, and a gatherer takes in reports in
any order. A gatherer's `room` is how many separate stretches of the stream it can cover, and one
for each shard is always enough. Give it the same `per_category` as the shards, if they have one.

```stet
import json
import local/bestfew { Collector, Gatherer, Report, Stretch }

const scores: List<F64> = [5.0, 7.0, 5.0, 5.0, 9.0, 5.0]

// This runs on each shard's machine, which has the two items from `start` on.
fn search_shard(start: Size) -> Text {
  var best = Collector<F64, Text>.new(3, first_arrival: start)
  for at in start..start + 2 { best.offer(scores[at], "item {at}") }
  json.encode(best.report())
}

fn main() {
  var all = Gatherer<F64, Text>.new(3, room: 3)

  // One shard answers twice. Any other refusal ends the search.
  for start in [4, 0, 4, 2] {
    report = json.decode<Report<F64, Text>>(search_shard(start))
    all.add(report) catch :overlapping {}
  }

  // A stretch includes its start and not its end.
  if all.stretches() != [Stretch { start: 0, end: scores.size }] {
    return Console.print("A shard hasn't answered")
  }

  for winner in all.winners() { Console.print("{winner.score} {winner.item}") }
}
```
```text
9 item 4
7 item 1
5 item 0
```

A gatherer has `page()` too, and any cursor serves both `Collector.after` and
`Gatherer.after(cursor, count, room)`, as demo/shards.stet shows. It also has `report()`, so you can
gather each rack and then the racks.

**Paging is only exact if every page covers the same stretches.** If a shard answers for one page
and not for another, winners can be missed, and nothing is refused. So compare each page's
`stretches()` with the first's. To carry on without a shard, leave it out of every page.

## Skipping items
`cutoff()` is the score that a new item has to exceed, once there is one. An item at or below it
can't win, so you needn't make it. Pass over it instead, and you get the same winners, positions and
pages as if you had offered it.

```stet
import local/bestfew { Collector }

fn main() {
  var best = Collector<Int, Text>.new(1)
  for at, score in [2, 1, 3, 5, 1, 4, 9] {
    if best.cutoff() is some(cutoff) and score <= cutoff {
      best.pass_over(1)
    } else {
      best.offer(score, "item {at}")
    }
  }

  for winner in best.winners() { Console.print("{winner.item} at {winner.arrival}") }
}
```
```text
item 6 at 6
```

**Don't just leave an item out,** as with `continue`. That shifts the positions of the later ones,
and differently on each page, so a page can repeat a winner or miss one with no warning.

`pass_over` takes any number from 0 up, in the same time. It never sees the scores, so an item that
you pass over can't win even if it's the best.

## A minimum score
With a minimum, you get just those of the usual winners that exceed it, in the same order and at the
same positions. You can set it before the first item or midway, and read it back as `best.minimum`.

```stet
import local/bestfew { Collector }

fn main() {
  var best = Collector<F64, Text>.new(3)
  best.offer(0.4, "Bagel")
  best.set_minimum(0.5)
  best.offer(0.5, "Rye")
  best.offer(0.9, "Sourdough")
  for winner in best.winners() { Console.print("{winner.item} at {winner.arrival}") }
}
```
```text
Sourdough at 2
```

You can always raise it, but **what it has ruled out is gone.** So a lower minimum fails with
`:looser`, unless the collector already has `count` winners. A NaN fails with `:not_a_number`.

## What's proved
These are proved for Int, F32 and F64 scores with Int items. winning.stet states who wins, and
shares no code with the collector. proved.stet shows that the claims join up from end to end.

For a collector:
- **The winners are those of a full sort and then the category limit,** best first, with ties to the
  earlier arrival. Each has the score, item, category and arrival that it was offered with. That
  holds after any mix of offers, batches, merges and reads, whatever the `hash_seed`.
- **There are never more than `count` winners,** and no category has more than its limit, counting
  those of earlier pages.
- **Pages miss no winner and repeat none,** if each is offered the same stream. A page that isn't
  full leaves nothing that exceeds its minimum.
- **A merge gives the winners of the two streams joined,** and fixed positions are kept. It's
  refused just for the reasons under "Merging" and "Positions", and then changes nothing.
- **The cutoff never gets looser,** and is never below the minimum. A new item that's at or below it
  can't win, and passing over it is the same as offering it.
- **With a minimum, the winners are just those of the usual ones that exceed it,** however it has
  changed. A minimum is refused just if it's NaN, or is lowered while there are fewer than `count`
  winners. Then the collector keeps its minimum, its cutoff, its position and its winners.
- **An offer fails just if its score is NaN,** and `offer_all` stops at the first.
- **`offer`, `offer_all`, `pass_over`, `set_minimum`, `merge`, `winners` and `page` always end.**
- **The buffer stays at twice the count,** or is empty if the limit is 0. The compiler checks that
  offering, passing over, setting a minimum, merging and adding a report allocate nothing with Int
  items.

For reports and gatherers:
- **A collector's report has just its winners,** and covers just the positions that it, or a part
  that it took in, was offered or told to pass over. `report` fails just if the positions aren't
  fixed or have a gap, says which, and then changes nothing.
- **A gatherer's winners are those of a full sort of the covered items and then the category
  limit,** in any order and grouping. Its cursor leads to exactly what its page left of those items.
- **A gatherer covers exactly the positions of the reports that it accepted,** and none counts
  twice. It refuses a report for just the reasons under "Reports", and then changes nothing.
- **A report that passes the check for damage is free of it,** and has the winners and covers the
  positions that the check was given. That check and `add` always end, whatever the report.

### Where the proofs stop
- What's proved of winners and pages leaves out the items that count as never offered, which are
  listed under "Positions". It also assumes that shards tell the truth.
- The proofs assume that `item_at` and `category_at` return, change nothing, and give the same
  answer each time. They also assume the claims of std and of `sorted`, including their sorts.
- A batch's winners, and that passing over is the same as offering, are proved for the inner
  functions that do all the work. They're only tested for `offer_all` and `pass_over` themselves.
- The rules are about calls that don't panic. It's proved that `set_minimum`, `add` and the check
  for damage never do. The other calls check some indexes and sums at run time, and it isn't proved
  that those pass. They can fail if a position nears 2^63. `stet add` reports 62 such checks, and 3
  loops that may not end, since it doesn't use the claims that cover those loops and many checks.

### What's only tested
- Other types of score and item are compared with a plain sort. The scores are u64, i8, Decimal and
  distinct numbers, and the items are Texts.
- Each merge and each page is proved, but paging from end to end through merged parts, or through
  shards and racks, is only tested. So is gathering from shards that have minimums.
- Tests check that cursors and reports survive JSON, that every sound report can be read, and that a
  gatherer's `winners`, `page` and `report` don't panic after one that's made up.
- They check which items `offer_all` asks for and in what order, which position a `NotANumber`
  names, and which reason a refused merge gives.
- They check that the cutoff rises above the minimum at all, and is the last winner's score after a
  full page.
- The scripts in test/ check the optimized build, with AVX-512 and without. They set time limits on
  turning items away, on batches with NaNs, on gathering and on categories that collide. One checks
  that each program on this page prints just what's shown.

## The fine print
### Scores and items
A score is an integer, a float, a Decimal or a distinct number, whose type has no range. One with a
`where`, such as `Size` or `type Stars = Int where 1 <= it <= 5`, is refused. For those, make a
`Collector<Int, Text>`, offer `Int(stars)`, and convert back with `Stars(winner.score)`. A Duration
isn't a number, so offer its `micros()`. An item is any value that can be copied and holds no
borrow.

### Batches
`offer_all` makes its items in order, and each at most once. It may ask for a category ahead of
earlier items, and more than once. **If the answers differ, winners can be lost with no warning.**
It stops at a NaN, and you can then offer the rest.

### Positions
- **A collector's positions are fixed** if you gave it a `first_arrival`, even 0, if it was made
  from a cursor, or if it has taken in one whose positions are fixed. Passing over items doesn't fix
  them.
- **A merge never renumbers fixed positions.** If such a part starts before the `next_arrival` of
  the collector that would take it in, it's refused with `:overlapping_pages`, even if it's empty. A
  gap is allowed, but can't be filled later.
- **Other parts are renumbered to follow on,** so on a first page you can give no positions and
  merge the parts as they finish. Ties then follow the order of the merges, and a part that's merged
  twice counts twice. Paging needs the stream's own order, or the next page can miss or repeat an
  item that ties with the cursor.
- **Some items count as never offered.** They're those above the cutoff that you passed over, those
  in a gap that a merge skipped, and those that a part's minimum ruled out before it was merged or
  gathered. A weaker item can win in their place, and they can be missing from every page.

### Minimums
- **A minimum belongs to one collector,** and applies to the items that are merged into it too. A
  gatherer has none. A cursor doesn't carry it, so set it again for the next page if you want it.
- **To send less from shards that you ask in turn,** give each the last score of a full page from
  those before it: `if all.page().next is some(last) { shard.set_minimum(last.score) }`. That loses
  no winner, and for the best 1,000 of 16 shards it sends about 4,300 in place of 16,000. Only use
  shards that come earlier in the stream, since an item that ties with a later one should win.

### Reports
- **A report has** a `count`, a `per_category`, a `cursor`, its `stretches` and its `winners`, which
  are in the order of their positions. The stretches include NaNs, and items that were passed over
  or that a minimum ruled out.
- **A collector can't give one** if its positions aren't fixed or have a gap. It fails with
  `PositionsNotFixed` or `GapInPositions`. So don't merge parts that have gaps between them. Send
  each one's report, or send a gatherer's, which keeps the gaps for a late shard to fill.
- **A shard's later report can't replace its earlier one.** You can go on offering after `report()`,
  but a gatherer that took the first refuses the second as `:overlapping`. The later items then need
  a new gatherer, or a collector of their own.
- **With a category limit, reports grow on deep pages,** because each carries the cursor and its
  counts. For 1,000 shards, pages of 1,000 and two items in each category, the first page's reports
  come to 78 MB of JSON, and the hundredth's to 1.1 GB.
- **`add` refuses a report** for the first of these that applies: `:fewer_winners`,
  `:different_limit`, `:different_page`, `:overlapping` and `:no_room`. One that covers nothing can
  only be refused for the first three. One that there's no room for can be added again once a gap is
  filled, since stretches that touch are joined.
- **A damaged report fails when it's read,** as does a cursor whose score is NaN. A report is
  damaged if a score is NaN, a winner lies outside its stretches or shares a position, its stretches
  overlap or run backward, or its winners break its own count, limit or cursor.
- **A report that isn't damaged is trusted.** A shard can make up its scores, leave out winners, or
  shut other shards out by claiming their positions.
- **A report's fields are read-only.** To change them, or to use a format of your own,
  `report.stand_in()` gives them as a `RawReport`. `Report<Score, Item>.from_stand_in(raw)` turns
  that back, and returns none if it's damaged.

### Memory
For each winner, a collector takes 64 bytes and room for two items, and 85 to 160 bytes more with a
category limit. A count under 16 takes about as much as 16 does, and a limit takes at least 2 KB. A
gatherer takes 32 bytes more for each stretch of room. **A `count` or a `room` that's too large for
memory panics,** so limit any that a client chooses.

A copy of the cursor's counts is extra, and so is what an item owns, such as a Text's bytes. `merge`
and `add` copy the items that might win, so they allocate for such items. `winners`, `page`,
`report` and `stretches` allocate their results.

### Speed
The best 1,000 of a billion shuffled scores take about a tenth of a second. bench/README.md has more
times, including two loads with a category limit where a heap for each category beats `offer`.

- **Keep a loop over `offer` simple.** The compiler vectorizes one that reads its scores from a
  list, in a function that isn't marked `simd`. Otherwise it takes about 1 ns to turn an item away.
- **Keep items small.** A selection moves the items that it keeps, so for a large one, offer its id.
- **Raise a minimum now and then,** and not for each item. Setting it at or above the cutoff goes
  through the candidates, which takes about 1 µs for the best 1,000. Lowering it selects among them.
- **Don't gather very many small reports.** Each `add` goes through the gatherer's stretches, and
  may move all its candidates. So 1,000 reports of 1,000 winners take about 2 s if the count is a
  million, and 10,000 small reports that never touch take 80 ms, where 100,000 take 9 s.
- **Untrusted categories can't make the time quadratic.** If many collide, a selection sorts them
  instead, and the best 100,000 of 200,000 still take under 0.2 s. To avoid that sort, give `new` or
  `after` a random `hash_seed`, since the default is a constant.
