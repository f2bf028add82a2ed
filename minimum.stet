// Lets a caller set a score that every winner has to exceed.

part of bestfew

pub type MinimumError = not_a_number | looser

MinimumError is Shown {
  fn text(self) -> Text {
    match self {
      :not_a_number => "the minimum isn't a number"
      :looser => "the minimum is lower than before, and items that it would let win may be gone"
    }
  }
}

// Sets a score that every winner has to exceed, whether it has been offered yet or not. It can be
// raised at any time, but only lowered once there are `count` winners. A minimum that's refused
// changes nothing.
pub fn Collector.set_minimum(edit self, minimum: Score) fails MinimumError {
  spec was = old self
  claim never allocates
  claim never panics
  claim terminates
  claim identical(@offered, was.offered), @next_arrival == was.next_arrival
  claim if was.is_valid() { @is_valid() }
  claim if was.is_valid() {
    if was.refusal(minimum) is some(reason) { fails error and error == reason } else { succeeds }
  }

  claim identical(@minimum, if succeeds { some(minimum) } else { was.minimum })
  claim if fails and was.is_valid() { identical(@cutoff(), was.cutoff()) }

  if minimum != minimum { fail :not_a_number }

  // What the earlier minimum ruled out is gone, so there have to be enough winners without it.
  if @minimum is some(earlier) and minimum < earlier {
    @drop_losers()
    proof if was.is_valid() { counts_its_winners(self, was, earlier) }
    if @buffer.size < @count { fail :looser }
  }

  spec before = self
  @minimum = minimum
  if @gate.has_cutoff and minimum < @gate.threshold {
    proof if was.is_valid() { needs_no_cut(self, before, minimum) }
    return
  }

  // A candidate may tie with the cutoff, but not with the minimum.
  split = Split { score: minimum, ties: 0 }
  @gate.cut_at(split, edit @buffer)
  proof if was.is_valid() { cuts_at_a_floor(self, before, split) }
}

// Why it can't take a minimum, if it can't.
internal spec fn Collector.refusal(self, minimum: Score) -> MinimumError? {
  if minimum != minimum { return :not_a_number }
  earlier = @minimum else return none
  is_short = winning.allowed_ahead(@rules(), @offered, earlier, 0) < @count
  if minimum < earlier and is_short { :looser } else { none }
}
