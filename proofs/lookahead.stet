part of lookahead

spec fn is_dealt<Score: Number>(
  hand: [Score],
  before: [Score],
  piles: [Score],
  ceiling: Score?,
) -> Bool {
  piles.size == before.size and every at in 0..piles.size {
    identical(
      piles[at],
      if at < hand.size and is_between(hand[at], before[at], ceiling) {
        hand[at]
      } else {
        before[at]
      },
    )
  }
}

// Whether each pile that's above `least` stands for a score of its own.
spec fn are_piles_of<Score: Number>(
  scores: [Score],
  piles: [Score],
  least: Score,
  ceiling: Score?,
) -> Bool {
  (every pile in piles { pile >= least }) and every bar: Score {
    if bar >= least {
      number_above(piles, bar) <= number_between(scores, bar, ceiling)
    }
  }
}

proof fn deals_one_hand<Score: Number>(
  scores: [Score],
  dealt: Int,
  end: Int,
  before: [Score],
  piles: [Score],
  least: Score,
  ceiling: Score?,
) {
  require 0 <= dealt <= end <= scores.size, end - dealt <= piles.size
  require are_piles_of(scores[..dealt], before, least, ceiling),
    is_dealt(scores[dealt..end], before, piles, ceiling)
  claim are_piles_of(scores[..end], piles, least, ceiling)

  prove every bar: Score {
    if bar >= least {
      number_above(piles, bar) <= number_between(scores[..end], bar, ceiling)
    }
  } by {
    piles_rise(scores[dealt..end], before, piles, ceiling, bar, piles.size)
  }
}

proof fn piles_rise<Score: Number>(
  hand: [Score],
  before: [Score],
  piles: [Score],
  ceiling: Score?,
  bar: Score,
  end: Int,
) {
  require is_dealt(hand, before, piles, ceiling), 0 <= end <= piles.size
  decreases end
  claim number_above(piles[..end], bar)
    <= number_above(before[..end], bar) + number_between(hand[..min(end, hand.size)], bar, ceiling)

  if end > 0 { piles_rise(hand, before, piles, ceiling, bar, end - 1) }
}
