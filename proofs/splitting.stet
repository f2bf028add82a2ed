part of splitting

// Whether a split of the best `wanted` of some scores is also one of the best `count` of them all.
spec fn stands_for<Score: Number>(part: [Score], wanted: Int, all: [Score], count: Int) -> Bool {
  every found: Split<Score> {
    if found.picks(part, wanted) { found.picks(all, count) }
  }
}

// The answer is either the high pivot, or that for the scores inside the bracket.
proof fn inside_stands_for<Score: Number>(
  bracket: Bracket<Score>,
  source: [Score],
  wanted: Int,
  all: [Score],
  count: Int,
) {
  require has_no_nan(source),
    bracket.surrounds(source, wanted),
    stands_for(source, wanted, all, count)

  spec inside = bracket.inside(source)
  spec ahead = bracket.above_low - inside.size
  claim has_no_nan(inside), ahead >= 0
  claim if ahead >= wanted {
    bracket.no_high == 0 and wanted <= number_at_least(source, bracket.high)
  } else {
    stands_for(inside, wanted - ahead, all, count)
  }

  prove if bracket.no_high == 0 and bracket.no_low == 0 { bracket.low < bracket.high }
  prove every found: Split<Score> {
    if found.picks(inside, wanted - ahead) { found.picks(source, wanted) }
  } by {
    counts_inside(bracket, source, found.score)
  }
}

pub proof fn picks_a_score<Score: Number>(found: Split<Score>, scores: [Score], count: Int) {
  require found.picks(scores, count)
  claim any at in 0..scores.size { scores[at] == found.score }
}

proof fn counts_inside<Score: Number>(bracket: Bracket<Score>, scores: [Score], bar: Score) {
  require has_no_nan(scores), bracket.no_high != 0 or bracket.high == bracket.high
  require bracket.no_high != 0 or bracket.no_low != 0 or bracket.low < bracket.high
  decreases scores.size

  spec inside = bracket.inside(scores)
  spec ahead = if bracket.no_high == 0 { number_at_least(scores, bracket.high) } else { 0 }
  claim ahead + inside.size
    == if bracket.no_low == 0 { number_above(scores, bracket.low) } else { scores.size }
  claim if bracket.has(bar) {
    number_above(scores, bar) == ahead + number_above(inside, bar)
  }

  claim if bracket.has(bar) {
    number_at_least(scores, bar) == ahead + number_at_least(inside, bar)
  }

  if scores.size > 0 { counts_inside(bracket, scores[..scores.size - 1], bar) }
}

proof fn any_order_stands_for<Score: Number>(
  reordered: [Score],
  source: [Score],
  wanted: Int,
  all: [Score],
  count: Int,
) {
  require is_permutation(reordered, source),
    has_no_nan(source),
    stands_for(source, wanted, all, count)
  claim has_no_nan(reordered), stands_for(reordered, wanted, all, count)
}

proof fn inside_next_row<Score: Number>(
  bracket: Bracket<Score>,
  scores: [Score],
  size: Int,
  at: Int,
  row: [Score; row_size],
) {
  require 0 <= at < size <= scores.size, at + row_size <= scores.size
  require every lane in 0..row_size { identical(row[lane], scores[at + lane]) }

  spec width = min(size - at, row_size)
  claim identical(
    bracket.inside(scores[..at + width]),
    bracket.inside(scores[..at]) + bracket.inside(row[..width]),
  )
}

proof fn packs_the_inside<Score: Number>(
  bracket: Bracket<Score>,
  row: [Score; row_size],
  width: Int,
  keep: u8,
) {
  require 0 <= width <= row_size
  require every lane in 0..row_size {
    has_bit(keep, lane) == (lane < width and bracket.has(row[lane]))
  }

  spec inside = bracket.inside(row[..width])
  claim inside.size == keep.count_ones()
  claim every nth in 0..inside.size { identical(inside[nth], row[rows.lanes_of(keep)[nth]]) }

  flags = row[..width].map(score => bracket.has(score))
  rows.next_row(flags, 0, keep)
  marks.filter_keeps_marked(row, score => bracket.has(score), flags, width)
}

proof fn mask_counts<Score: Number>(bits: u16, scores: [Score], bar: Score) {
  require scores.size <= 16
  require every lane in 0..16 {
    has_bit(bits, lane) == (lane < scores.size and scores[lane] > bar)
  }

  claim bits.count_ones() == number_above(scores, bar)

  ones_of_16(bits)
  prove every end in 0..17 {
    rows.set_before(bits, end) == number_above(scores[..min(end, scores.size)], bar)
  }
}

proof fn ones_of_16(bits: u16) { claim bits.count_ones() == rows.set_before(bits, 16) }

// Whether `best` has a row's best scores, and `rest` is the split that's left for the later rows.
pub spec fn Split.takes(
  self,
  row: [Score; row_size],
  live: u8,
  best: u8,
  rest: Split<Score>,
) -> Bool {
  tied = @tied_lanes(row, live)
  identical(rest.score, @score)
    and rest.ties == @ties - min(max(@ties, 0), tied.count_ones())
    and every lane in 0..row_size {
      has_bit(best, lane)
        == ((has_bit(live, lane) and row[lane] > @score)
          or (has_bit(tied, lane) and rows.set_before(tied, lane) < @ties))
    }
}

// Whether `rest` is what's left of this split after the scores before `at`.
pub spec fn Split.leaves(self, rest: Split<Score>, scores: [Score], live: [Bool], at: Int) -> Bool {
  identical(rest.score, @score)
    and max(rest.ties, 0) == max(@ties - marked(@tying(scores, live), at).size, 0)
}

pub proof fn takes_next_row<Score: Number>(
  whole: Split<Score>,
  scores: [Score],
  live: [Bool],
  at: Int,
  before: Split<Score>,
  row: [Score; row_size],
  live_lanes: u8,
  best: u8,
  rest: Split<Score>,
) {
  require at >= 0, whole.leaves(before, scores, live, at), before.takes(row, live_lanes, best, rest)
  require live.size == scores.size
  require every lane in 0..row_size { has_bit(live_lanes, lane) == is_marked(live, at + lane) }
  require every lane in 0..row_size {
    at + lane >= scores.size or identical(row[lane], scores[at + lane])
  }

  claim whole.leaves(rest, scores, live, at + row_size)
  claim every lane in 0..row_size {
    has_bit(best, lane) == is_marked(whole.best(scores, live), at + lane)
  }

  rows.counts_in_row(whole.tying(scores, live), at, before.tied_lanes(row, live_lanes))
}

// The scores that a split picks are the first `count` of a stable sort.
pub proof fn best_are_first<Score: Number>(
  found: Split<Score>,
  scores: [Score],
  count: Int,
  at: Int,
) {
  require has_no_nan(scores), found.picks(scores, count), 0 <= at < scores.size

  spec live = marks.all_of(scores.size)
  claim found.best(scores, live)[at] == (counting.place(scores, at) < count)

  score = scores[at]
  prove every end in 0..at + 1 {
    marked(found.tying(scores, live), end).size + number_above(scores[..end], found.score)
      == number_at_least(scores[..end], found.score)
  }

  // A higher score is placed before all that tie with the split, and a lower one after them.
  if score > found.score {
    prove number_at_least(scores, score) <= number_above(scores, found.score)
  } else if score < found.score {
    prove number_at_least(scores, found.score) <= number_above(scores, score)
  } else {
    prove number_above(scores, score) == number_above(scores, found.score)
    prove number_above(scores[..at], score) == number_above(scores[..at], found.score)
    prove number_at_least(scores[..at], score) == number_at_least(scores[..at], found.score)
  }
}
