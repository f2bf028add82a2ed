// Holds a collector's cutoff, and chooses how `offer` tests items against it.

import ./buffer { Buffer }
import ./rank { Arrival }
import ./splitting { Split }

pub type Gate<Score: Number> {
  // The cutoff, if there is one. This isn't an optional, so that the compiler can vectorize a
  // caller's loop over `offer`.
  pub readonly threshold: Score,
  pub readonly has_cutoff: Bool,
  // Whether `offer` branches on the cutoff. While so many items get in that the branch would be
  // mispredicted, it writes every item to the buffer instead, until `busy_until` at the latest.
  pub readonly is_branching: Bool,
  pub readonly busy_until: Arrival,
  // Where the stream was when it last chose between those.
  round_start: Arrival,
}
  claim @threshold == @threshold
  claim @has_cutoff or not @is_branching

// Makes a gate with no cutoff, for a stream that starts at `start`.
pub fn Gate.new(start: Arrival) -> Gate<Score> {
  Gate {
    threshold: 0,
    has_cutoff: false,
    is_branching: false,
    busy_until: Int.max_value(),
    round_start: start,
  }
}

// Makes a split's score the cutoff, and drops the candidates that the split leaves out. It can't be
// a collector's method, since a collector's claims don't hold partway through a selection.
pub inline fn Gate.cut_at<Score: Number, Item: Owned>(
  edit self,
  split: Split<Score>,
  edit candidates: Buffer<Score, Item>,
) {
  require split.score == split.score

  candidates.partition(split)
  (@threshold, @has_cutoff, @is_branching) = (split.score, true, true)
}

// Chooses how to test the items from the position `start` on, for a collector of `count` winners. A
// branch is the quicker way when fewer than about one in three gets in.
pub inline fn Gate.start_round(edit self, start: Arrival, count: Size, has_buffer_filled: Bool) {
  is_busy = has_buffer_filled and start - @round_start < 3 * count
  @is_branching = @has_cutoff and not is_busy
  @busy_until = if is_busy { start + 4 * count } else { Int.max_value() }
  @round_start = start
}
