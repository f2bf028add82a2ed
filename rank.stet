// The order in which items win, and the record that stands for an item while it's being selected.

// An item's position in the stream.
pub type Arrival = Int where it >= 0

// Any number that the caller chooses, such as the id of an author or a site.
pub type Category = Int

// No two items of a stream have the same Rank, so there's only one right order for them.
pub data Rank<Score: Number> { score: Score, arrival: Arrival } where score == score

// Whether this ranks ahead of the other: it has a higher score, or the same one and came earlier.
pub inline fn Rank.beats(self, other: Rank<Score>) -> Bool {
  claim result
    == if @score == other.score { @arrival < other.arrival } else { @score > other.score }

  // `and` and `or` would compile to branches, which can't be predicted during a selection.
  (@score > other.score) | ((@score == other.score) & (@arrival < other.arrival))
}

// The item itself stays in its slot, so selection moves the same few bytes whatever its size.
pub data Candidate<Score: Number> { rank: Rank<Score>, category: Category, slot: Size }

// Fills a place in a buffer that no item has reached yet.
pub fn Candidate.unused(slot: Size) -> Candidate<Score> {
  Candidate { rank: Rank { score: 0, arrival: 0 }, category: 0, slot }
}
