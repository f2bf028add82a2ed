# Notes

## Open questions about the spec
- **Does the category limit count one page, or all of them?** All of them. The pages, joined, are
  the fully sorted stream with the limit applied once. A limit for each page would skip an item on
  one page and show a worse one of the same category on the next.
- **Which item arrived first, when two collectors are merged?** Those of the collector that's merged
  into. The other's stream counts as having followed it.
- **Is a higher or a lower score better?** A higher one.
- **Should it be safe by default against categories that collide?** It isn't, since a random
  `hash_seed` would need the Random port. For the best 30,000 of 100,000 items, whose categories are
  multiples of 2,971,215,073, the default seed takes 7 s and another 0.01 s.
- **Should a client be able to change the category limit by editing its cursor?** It can. To stop
  that, `after` would have to take the limit from its caller, and the cursor be signed.
- **Should it keep items that can't be copied, such as open files?** They can be offered, but
  `winners`, `page` and `merge` don't compile for them. They would need a call that uses up the
  collector.

## Rules that must always hold
1. I get the same winners, in the same order, as if I had sorted everything and then applied the
   category limit.
2. Of two items with the same score, the one that came first wins.
3. The cutoff never gets looser.
4. A collector takes all its memory when I make it, however long the stream is.
5. No category has more winners than its limit.
6. When I page through a stream, no winner is shown twice and none is missed.
7. Splitting a stream among collectors and merging them in its order doesn't change the winners.
8. An item keeps the position that I gave it, whatever merges follow.
9. If I give every part its true position and every merge is accepted, the pages miss no winner and
   repeat none.
10. A refused merge changes nothing.

## Other rules
- A collector for 0 items, or with a category limit of 0, is allowed. It has no winners and no next page.
- 0.0 and -0.0 tie, and an infinite score is ranked like any other.
- When the cutoff rises isn't fixed, and depends on how the stream is batched and merged. After
  `winners` or `page` it's the last winner's score, if there are `count` winners.
- A merge is refused for the first of these that applies: `:fewer_winners`, `:different_limit`,
  `:different_page` and `:overlapping_pages`.
- A collector that's given no `first_arrival` starts at 0, even if all that it holds came from parts
  that start later. So to gather some parts and merge them into another, give it a `first_arrival`.
- `offer_all` makes its items in order, and each at most once. It may ask for a category ahead of
  earlier items, and more than once. If the answers differ, winners can be lost with no warning.
