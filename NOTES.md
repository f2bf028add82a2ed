# Notes

## Open questions about the spec
- **Does the category limit count one page, or all of them?** All of them. The pages, joined, are
  the fully sorted stream with the limit applied once. A limit for each page would skip an item on
  one page and show a worse one of the same category on the next.
- **Which item arrived first, when two collectors are merged?** Those of the collector that's merged
  into. The other's stream counts as having followed it.
- **Is a higher or a lower score better?** A higher one.

## Rules that must always hold
1. I get the same winners, in the same order, as if I had sorted everything and then applied the
   category limit.
2. Of two items with the same score, the one that came first wins.
3. The cutoff never gets looser.
4. A collector takes all its memory when I make it, however long the stream is.
5. No category has more winners than its limit.
6. When I page through a stream, no winner is shown twice and none is missed.
7. Splitting a stream among collectors and merging them doesn't change the winners.

## Other rules
- A collector for 0 items, or with a category limit of 0, is allowed. It has no winners and no next page.
- 0.0 and -0.0 tie, and an infinite score is ranked like any other.
- When the cutoff rises isn't fixed, and depends on how the stream is batched and merged. After
  `winners` or `page` it's the last winner's score, if there are `count` winners.
- `offer_all` makes its items in order, and each at most once. It may ask for a category twice, or
  ahead of earlier items.
