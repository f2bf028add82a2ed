# Benchmarks
Build one with `stet build bench/ranking.stet -o tmp/ranking`, and run that. These times are for one
core of a Xeon with AVX-512.

## A ranking service
ranking.stet uses F64 scores and Int items, in batches of 4,000. The limit is 3 from each of 131,000
categories, of which a few are far commoner than the rest. These are milliseconds, and leave out the
time to make the scores:

| Load | `offer` | `offer_all` | `offer`, limited | `offer_all`, limited |
|-|-:|-:|-:|-:|
| The best 1,000 of a billion | 124 | 90 | 122 | 90 |
| 5,000 searches for the best 1,000 of 100,000 | 900 | 280 | 1,330 | 590 |
| 500 searches for three pages of 100, from 16 shards of 10,000 | 460 | 120 | 660 | 250 |
| The best 1,000 of 100 million that drift up, so that a fifth get in | 390 | 110 | 550 | 280 |
| The same, but so steeply that nearly all would | 630 | 130 | 1,580 | 300 |

## Against heaps
main.stet compares the package with heaps. These are nanoseconds for each item:

| Stream | Heaps | `offer` | `offer_all` |
|-|-:|-:|-:|
| Shuffled | 0.76 | 0.12 | 0.09 |
| Rising, so that nearly every item gets in | 44 | 6.4 | 1.3 |
| Shuffled, at most 2 from each of 5,000 categories | 1.3 | 0.12 | 0.09 |
| Shuffled, at most 3 from each of 10, so that there's never a cutoff | 1.0 | 4.4 | 2.4 |
| Rising, at most 2 from each of 5,000 | 6.7 | 14 | 2.6 |

With a limit, that benchmark keeps a heap for every category, in a list. That can be faster, as the
last two rows show, but it needs the categories to be numbered in advance, and its memory grows with
them.

## Gathering
gathering.stet gathers the best 1,000 from 1,000 reports of 1,000 winners, for a first page. That
takes 4 to 40 ms, depending on their order and their scores, and reading them from JSON takes about
80 ms more.
