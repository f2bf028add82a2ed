// Joins the streams of two collectors on the same machine.

part of bestfew

pub type MergeError = fewer_winners | different_limit | different_page | overlapping_pages

MergeError is Shown {
  fn text(self) -> Text {
    match self {
      :fewer_winners => "the other collector keeps fewer winners, so it may have dropped some"
      :different_limit => "the collectors have different category limits"
      :different_page => "the collectors are for different pages"
      :overlapping_pages =>
        "the other collector's positions are fixed, and it starts before this one's next_arrival"
    }
  }
}

// Takes in another collector's stream, as though it had been offered after this one's. If its
// positions are fixed, it has to start at or after `next_arrival`, and its items keep them, which
// fixes this one's too. Otherwise they're renumbered to follow on. What its minimum ruled out
// counts as never offered, and this one keeps its own minimum. A merge that fails changes nothing.
pub fn Collector.merge<Score: Number, Item: Owned + Copy>(edit self, later: Collector<Score, Item>)
    fails MergeError {
  claim never allocates
  claim terminates
  claim if fails { identical(self, old self) }
  claim fails == not (old self).can_merge(later)
  claim if succeeds {
    moved_by = max(old @next_arrival - later.first_arrival, 0)
    identical(@offered, old @offered + winning.moved(later.not_ruled_out(), moved_by))
      and @next_arrival == later.next_arrival + moved_by
      and @has_fixed_positions == (old @has_fixed_positions or later.has_fixed_positions)
  }

  // An item keeps the position that its caller gave it.
  claim if succeeds and later.has_fixed_positions {
    identical(@offered, old @offered + later.not_ruled_out())
      and @next_arrival == later.next_arrival
  }

  claim if (old self).is_valid() and later.is_valid() { @is_valid() }

  // It has seen just what the two had, and nothing that lies between them.
  claim if succeeds and (old self).is_valid() and later.is_valid() {
    every position: Int {
      @has_seen(position)
        == ((old self).has_seen(position)
          or later.has_seen(position - (@next_arrival - later.next_arrival)))
    }
  }

  if @terms().mismatch(later.terms()) is some(mismatch) { fail mismatch.merge_error }
  if later.has_fixed_positions and later.first_arrival < @next_arrival { fail :overlapping_pages }

  spec is_sound = @is_valid() and later.is_valid()
  shift = max(@next_arrival - later.first_arrival, 0)
  if later.has_fixed_positions { @tracker.join(@extent(), later.tracker, later.extent()) }
  @next_arrival = later.next_arrival + shift
  @has_fixed_positions |= later.has_fixed_positions

  proof if is_sound { has_its_winners(later) }
  @note_offers(proof_only(winning.moved(later.not_ruled_out(), shift)))
  spec coming = winning.moved(later.buffer.entries(), shift)
  proof if is_sound { later_has_its_winners(@rules(), @offered, later, shift) }
  for at, score in later.buffer.scores[..later.buffer.size] {
    invariant identical(@rules(), (old self).rules())
    invariant if is_sound { @is_ready() and @settled <= @next_arrival }
    invariant if is_sound { @only_needs(coming, at) }

    proof if is_sound { takes_the_next(self, coming, at) }
    if @gate.has_cutoff and score <= @gate.threshold { continue }
    arrival = later.buffer.arrivals[at] + shift
    @consider(score, later.buffer.item(at), later.buffer.categories[at], arrival)
  }

  @settle(proof_only(@next_arrival))
}

// Whether the two have the same limit and cursor, the later keeps no fewer winners, and its
// positions all come later if they're fixed.
internal spec fn Collector.can_merge(self, later: Collector<Score, Item>) -> Bool {
  later.rules().covers(@rules())
    and (not later.has_fixed_positions or later.first_arrival >= @next_arrival)
}
