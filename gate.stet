// Holds a collector's cutoff, and how `offer` tests items against it.

import ./buffer { Buffer }
import ./splitting { Split }

pub type Gate<Score: Number> {
  // The cutoff, if there is one. This isn't an optional, so that the compiler can vectorize a
  // caller's loop over `offer`.
  pub readonly threshold: Score,
  pub readonly has_cutoff: Bool,
  // Whether `offer` branches on the cutoff. While so many items get in that the branch would be
  // mispredicted, it writes every item to the buffer instead.
  pub readonly is_branching: Bool,
}
  claim @threshold == @threshold
  claim @has_cutoff or not @is_branching

pub fn Gate.new() -> Gate<Score> {
  Gate { threshold: 0, has_cutoff: false, is_branching: false }
}

// Makes a split's score the cutoff, and drops the candidates that the split leaves out. It can't be
// a collector's method, since a collector's claims don't hold partway through a selection.
pub inline fn Gate.cut_at<Score: Number, Item: Owned>(
  edit self,
  split: Split<Score>,
  edit candidates: Buffer<Score, Item>,
) {
  require split.score == split.score

  candidates.partition(split)
  (@threshold, @has_cutoff, @is_branching) = (split.score, true, true)
}

// There's nothing to branch on until there's a cutoff.
pub inline fn Gate.branch_if(edit self, is_wanted: Bool) {
  @is_branching = @has_cutoff and is_wanted
}
