// The order in which items win.

// An item's position in the stream.
pub type Arrival = Int where it >= 0

// Any number that the caller chooses, such as the id of an author or a site.
pub type Category = Int

// An item that was offered, as claims see it. A buffer's unused places have no item.
pub spec data Entry<Score: Number, Item: Owned> {
  score: Score,
  item: Item?,
  category: Int,
  arrival: Int,
}

// No two items of a stream have the same Rank, so there's only one right order for them.
pub data Rank<Score: Number> { score: Score, arrival: Arrival } where score == score

// Whether this ranks ahead of the other: it has a higher score, or the same one and came earlier.
pub inline fn Rank.beats(self, other: Rank<Score>) -> Bool {
  claim result
    == if @score == other.score { @arrival < other.arrival } else { @score > other.score }

  @score > other.score or (@score == other.score and @arrival < other.arrival)
}
