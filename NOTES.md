# Notes

## Open questions about the spec
None.

## Rules that must always hold
1. I get the same winners, in the same order, as if I had sorted everything and then applied the
   category limit. With a minimum, I get just those of them that exceed it, in the same order and at
   the same positions.
2. Of two items with the same score, the one that came first wins.
3. The cutoff never gets looser.
4. A collector or a gatherer takes all its memory when I make it, however long the stream is.
5. No category has more winners than its limit.
6. When I page through a stream, no winner is shown twice and none is missed. With gatherers, that
   needs every page to cover the same stretches.
7. Splitting a stream among collectors and merging them in its order doesn't change the winners.
8. An item keeps the position that I gave it, whatever merges follow.
9. If I give every part its true position and every merge is accepted, the pages miss no winner and
   repeat none.
10. A refused merge changes nothing.
11. In whatever order and grouping I gather reports, I get the same winners as if I had sorted all
    the covered items and then applied the category limit.
12. A gatherer covers exactly the positions of the reports that it accepted, and none counts twice.
13. A refused report changes nothing, whether a collector won't give it or a gatherer won't take it.
14. No report, however it was made, causes a panic.
15. No winner is at or below its collector's minimum.
16. A refused minimum changes nothing.
17. When a collector is merged into another or its report is gathered, the items that its minimum
    ruled out count as never offered, though their positions are covered. Rules 1, 6, 7, 9 and 11
    are then about the items that are left.
18. A report never covers a position that nobody was offered or told to pass over.
19. Passing over items that are at or below the cutoff gives the same winners, positions and pages
    as offering them. Any others that are passed over count as never offered, as in rule 17.
20. No choice of categories makes the time grow with the square of the count, whatever the seed.

## Other rules
- A higher score is better.
- The category limit counts across all pages. The pages, joined, are the fully sorted stream with
  the limit applied once.
- A merged collector's stream comes after that of the one that takes it in.
- The default `hash_seed` is a constant.
- A cursor is trusted, along with the limit and the counts that it holds.
- Items that can't be copied, such as open files, aren't supported.
- A collector for 0 items, or with a category limit of 0, is allowed. It has no winners and no next page.
- 0.0 and -0.0 tie, and an infinite score is ranked like any other.
- When the cutoff rises isn't fixed, and depends on how the stream is batched and merged. After
  `winners` or `page` it's the last winner's score, if there are `count` winners.
- Any score but NaN can be a minimum, and it can't be removed. One that equals the present minimum
  isn't lower, so it's accepted.
- The cutoff is never below the minimum, even if the count or the category limit is 0.
- A merge is refused for the first of these that applies: `:fewer_winners`, `:different_limit`,
  `:different_page` and `:overlapping_pages`.
- A collector that's given no `first_arrival` starts at 0, even if all that it holds came from parts
  that start later, though its report starts with the first of those. So to gather some parts and
  merge them into another, give it a `first_arrival`.
- Positions that a merge skipped are only a gap once some on each side have been offered or passed
  over. If there are several gaps, `GapInPositions` names one of them.
- `pass_over` panics if its count is negative, or would take the position past the largest Int.
- `offer_all` makes its items in order, and each at most once. It may ask for a category ahead of
  earlier items, and more than once. If the answers differ, winners can be lost with no warning.
- A report whose stretches are listed out of order "runs backward", so it's damaged. So is one whose
  limit isn't its cursor's.
- A report that's read may list its winners in any order, and may have stretches that touch or are
  empty.
- A gatherer with room for 0 stretches is allowed. It only accepts reports that cover nothing.
