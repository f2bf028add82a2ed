# Reviews

## 2027-01-07, after the minimum was added
**No bug was found.** These were tried from a separate program that added the package, in the
optimized build:
- 16,000 random searches against a plain sort, half with AVX-512 and half without. They had up to
  150,000 items, counts up to 6,000, limits from 0 to 2^56, many ties, NaNs, infinities and both
  zeros. Each ran for up to four pages, by merging and by gathering shards and racks through JSON,
  and half had minimums that were set midway.
- Reports through JSON with i128, u8, i16, Decimal, F32 and F64 scores, and with optional, empty and
  NaN items. A report that's cut short at any byte fails. One of 2 million winners is made, sent
  and gathered in 5 s.
- Times for 12 shapes of stream and 9 of categories, with counts from 1 to 100,000, singly and in
  batches, on two pages. The slowest took 645 ns an item. 1,000 pages with a limit took 1.5 s.

### For the owner to decide
README.md or NOTES.md names each of these gaps, so none counts as a bug, but each could hurt a user.
The worst come first. The stream is A to F, at positions 0 to 5, with the scores 4, 8, 6, 5, 9 and
6. Part X has A to C, and part Y has D to F.

1. **A report can cover items that nobody was offered, and the README's check doesn't notice.** A
   collector for the best 3 is given no `first_arrival`, takes in Y, and reports positions 0 to 5. A
   gatherer accepts that, and then refuses X as `:overlapping`. The winners are E, F and D, where a
   sort gives E, B and C. The README's search ignores `:overlapping`, and `stretches()` says that
   all is covered, so there's no warning. A gap that a merge skipped does the same: merging A with C
   to F loses B. Should a report leave out the positions that were skipped?
2. **A part's minimum can hide items from every page.** Both parts are for the best 4, Y has a
   minimum of 6, and X takes in Y. The page is E, B, C and A. The next is empty, even with no
   minimum, so F and D are never shown, though both beat A. The ticket's case 6 asks for that first
   page. Should it have a cursor?
3. **A minimum from a later shard loses a tie.** For the best 2, Y is gathered first, and X is given
   its last score, 6, as a minimum. If B scores 5, the winners are E and F, where a sort gives E and
   C. A gatherer takes shards in any order, so it's an easy slip, and nothing is refused.
4. **Categories that collide take a minute with the default `hash_seed`.** The best 100,000 of
   200,000 items, with a limit of 1 and categories that are multiples of 2,971,215,073, takes 55 s.
   With another seed it takes 49 ms, and for the best 1,000 of 2,000 it takes 4 ms. Multiples of
   powers of 2 and of 10 took at most 78 ms. Should a limit need a seed?
5. **Paging goes wrong with no warning if the pages see different streams.** If Y doesn't answer for
   a first page of 2, no page has E. If parts with no positions are merged as Y and then X for a
   first page of 3, and the next is offered the stream in order, F is shown twice and C never.
6. **A client that can edit its cursor can lift the limit.** With one category and a limit of 1, the
   second page is empty. With `per_category` taken out of the cursor, it has the five other items.
7. **A minimum can't be lowered while the page is short,** even before anything is offered, when
   nothing has been ruled out: 6 and then 5 fails with `:looser`. This is the question in NOTES.md.
8. **A `category_at` that changes its answer loses winners with no warning.** A batch of 1,000
   rising scores, for the best 10 with a limit of 1, has only one winner if each item's category is
   its position when it's first asked for, and 0 after that.
9. **One false report can shut out every shard.** A report with no winners that covers every
   position is accepted, and each true one is then refused as `:overlapping`. The README's check of
   `stretches()` does catch this, unless the report covers just the positions that were expected.
10. **A huge `count` ends the program.** `Collector.new(1 << 40)` runs out of memory, so a caller
    has to limit a page size that a client chooses.

## 2027-01-07, a second look, where the first didn't
**No bug was found.** These were tried from a separate program that added the package:
- **Types.** 3,300 searches against a plain sort, each for up to four pages, by merging and by
  gathering. The scores included u16, u32, i32, i128, Decimal(18) and distinct numbers, and the
  items included empty records, arrays, trees, tuples and Frozen values. The limits included 252 to
  256, and the categories were at both ends of Int.
- **Builds.** 600 more searches in each of the plain, `--dev`, `--min`, `--no-avx512`, JavaScript
  and Wasm builds. The README's three programs run, and its search passes `stet release`. ARM wasn't
  tried.
- **Callers.** Collectors that are filled on several cores, copied midway, returned from
  `tasks.isolated` or merged into themselves. A plain loop over `offer`, with a winner and a NaN at
  every pair of places in up to 149 scores.
- **Formats.** A report and a page through Stet's bytes, 70 million F32 cursors through JSON, and
  reports with missing, null or repeated fields, which are refused.
- **Time and memory.** Categories in each stride under 3,000, and consecutive ones with 3,000 seeds,
  took at most 25 ms for the best 20,000 of 80,000. Resuming a batch of 5 million after each NaN
  took at most 0.7 s. The best 100,000 Texts took 28 MB after 2 million offers, and 33 MB after 100
  million.

### For the owner to decide
These follow from what README.md says, so none counts as a bug. The worst comes first.

11. **Skipping an item by `cutoff()` makes the next page repeat a winner, even with no ties.** The
    README says of an item at or below the cutoff that "it's safe to skip the work of making one".
    But `offer` needs an item, so the obvious way is `if score <= cutoff { continue }`, which shifts
    the later positions, and differently on each page. If A to F score 2, 1, 3, 5, 1 and 4, pages of
    2 are D and F, and then F and C, where a sort gives C and A. For 10,000 different scores in
    pages of 10, the second page repeated a winner in 153 of 200 shuffles, with no warning. "Pages"
    does say to offer the whole stream, and `offer_all([score], _ => make_item())` gave the right
    pages. Should the README warn of this, or a collector have a way to pass over a position?
12. **With a limit, every report carries the whole cursor, so deep pages are slow to gather.** For
    1,000 shards of 1,000 items, pages of 1,000 and two items in each category, the first page's
    reports are 78 MB of JSON, and are read and gathered in 0.1 s. The tenth page's are 174 MB and
    take 0.7 s, and the hundredth's are 1.1 GB and take 7 s. The README's times are for a first
    page.
13. **A shard's later report can't replace its earlier one.** The README says that you can go on
    offering after `report()`. But if X reports after A and again after C, a gatherer that took the
    first refuses the second as `:overlapping`, and its only winner is A. The README's check of
    `stretches()` catches this, but B and C then need a new gatherer, or a collector of their own.
14. **Two things that the README suggests don't compile.** It says "a score is any kind of number",
    but one with a range, such as `Size`, is refused. And `json.encode(page.next)` is refused: a
    cursor has to go inside a record of the caller's, as in the README's `Query`.

## Since those reviews
Numbers 1, 4, 11 and 14 have been mended, and the owner has settled number 7 as it stands.
