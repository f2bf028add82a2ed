# Notes

## Open questions about the spec
None.

## Rules that must always hold
1. I get the same winners, in the same order, as if I had sorted everything and then applied the
   category limit. With a minimum, I get just those of them that exceed it, in the same order and at
   the same positions.
2. Of two items with the same score, the one that came first wins.
3. The cutoff never gets looser.
4. A collector or a gatherer takes all its memory when I make it, however long the stream is.
5. No category has more winners than its limit.
6. When I page through a stream, no winner is shown twice and none is missed. With merges, that
   needs every part to be given its true position and every merge to be accepted. With gatherers, it
   needs every page to cover the same stretches.
7. Splitting a stream among collectors doesn't change the winners, if I merge them in its order. In
   whatever order and grouping I gather their reports, I get the winners of all the covered items.
8. An item keeps the position that I gave it, whatever merges follow.
9. A report never covers a position that nobody was offered or told to pass over. A gatherer covers
   exactly the positions of the reports that it accepted, and none counts twice.
10. A merge, a minimum or a report that's refused changes nothing, whether it's a collector that
    won't give the report or a gatherer that won't take it.
11. No report, however it was made, causes a panic.
12. Passing over items that are at or below the cutoff gives the same winners, positions and pages
    as offering them.
13. Any other items that are passed over count as never offered. So do those that a collector's
    minimum ruled out, once it's merged into another or its report is gathered. Their positions are
    still covered, and rules 1, 6 and 7 are about the items that are left.
14. No choice of categories makes the time grow with the square of the count, whatever the seed.

## Other rules
- A collector for 0 items, or with a category limit of 0, is allowed. It has no winners and no next
  page.
- 0.0 and -0.0 tie, and an infinite score is ranked like any other.
- When the cutoff rises isn't fixed, and depends on how the stream is batched and merged. After
  `winners` or `page` it's the last winner's score, if there are `count` winners.
- A minimum can't be removed. One that equals the present minimum isn't lower, so it's accepted.
- A merge is refused for the first of these that applies: `:fewer_winners`, `:different_limit`,
  `:different_page` and `:overlapping_pages`.
- A collector that's given no `first_arrival` starts at 0, even if all that it holds came from parts
  that start later, though its report starts with the first of those. So to gather some parts and
  merge them into another, give it a `first_arrival`.
- Positions that a merge skipped are only a gap once some on each side have been offered or passed
  over. If there are several gaps, `GapInPositions` names one of them.
- `pass_over` panics if its count is negative, or would take the position past the largest Int.
- A report whose stretches are listed out of order "runs backward", so it's damaged. So is one whose
  limit isn't its cursor's.
- A report that's read may list its winners in any order, and may have stretches that touch or are
  empty.
- A gatherer with room for 0 stretches is allowed. It only accepts reports that cover nothing.
