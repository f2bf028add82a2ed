// Keeps the best few items of an endless stream, in memory that's fixed when the collector is made.
//
// Candidates are appended to a buffer with room for twice as many as are wanted. When it fills, the
// better half is selected, and the worst of those becomes the cutoff, which turns away most later
// items with one comparison. A higher score is better, and a tie goes to the earlier arrival.
//
// This file makes a collector. The rest of what a caller can do is in its parts:
// - offering.stet has `offer` and `pass_over`, and batches.stet has `offer_all`.
// - minimum.stet has `set_minimum`.
// - paging.stet has `winners`, `page` and the cursor.
// - merging.stet has `merge`.
// - reports.stet has `report`, and gathering.stet has the gatherer that takes reports in.

pub module

part batches, gathering, merging, minimum, offering, paging, reports, selection, terms
part proofs/batches, proofs/collector, proofs/gathering, proofs/merging
part proofs/reports, proofs/selection

import json { Json }
import ./buffer { Buffer }
import ./categories { Limiter }
import ./counting { number_above, number_at_least }
import ./gate { Gate }
import ./lookahead
import ./marks { is_marked, marked }
import ./ordering
import ./rank { Entry, Rank }
import ./rows
import ./scanning { Hits }
import ./seen { SeenPositions, SeenTracker }
import ./splitting { Split }
import ./stretches { StretchSet, are_joined, covers }
import ./winning { Rules, exceeds, is_in, is_part, is_stream, wins, wins_above, within }

pub type Arrival = rank.Arrival
pub type Category = rank.Category
pub type Stretch = stretches.Stretch

pub data Winner<Score: Number, Item: Owned> {
  score: Score,
  item: Item,
  category: Category,
  arrival: Arrival,
}

internal spec fn Winner.entry(self) -> Entry<Score, Item> {
  Entry { score: @score, item: @item, category: @category, arrival: @arrival }
}

internal spec fn entries_of<Score: Number, Item: Owned>(
  winners: [Winner<Score, Item>],
) -> [Entry<Score, Item>] {
  opaque

  claim result.size == winners.size,
    every at in 0..winners.size { identical(result[at], winners[at].entry()) }

  winners.map(winner => winner.entry())
}

pub type Collector<Score: Number, Item: Owned> {
  // How many winners are wanted.
  pub readonly count: Size,
  // The position that it was made to start at, or 0 if it was given none. Its first item comes
  // later than that if it starts by passing over some, or by taking in a part that starts later.
  pub readonly first_arrival: Arrival,
  // The position that the next item will have.
  pub readonly next_arrival: Arrival,
  // Whether a merge has to keep its positions. It does if they came from the caller, or have been
  // compared with a cursor's, or if it has taken in any such positions.
  internal readonly has_fixed_positions: Bool,
  // Which of the positions from `first_arrival` up to `next_arrival` it has seen.
  tracker: SeenTracker,
  // The score that every winner has to exceed, if it has been given one.
  pub readonly minimum: Score?,
  // Its cutoff is the minimum, or else `count` winners are at or above it.
  gate: Gate<Score>,
  // Where the stream was when `offer` last chose whether to branch on the cutoff, and where it has
  // to choose again, at the latest, if it chose not to.
  round_start: Arrival,
  busy_until: Arrival,
  // The last winner of the page before this one.
  last_shown: Rank<Score>?,
  buffer: Buffer<Score, Item>,
  scratch: List<Score>,
  // How many of a batch's best it takes to be sure of `count` winners, as far as is known.
  reach: Size,
  limiter: Limiter<Score>?,
  // For proofs, all that it has been offered, apart from NaNs. That has all of a batch or a merge
  // as soon as it starts, and the items before the position `settled` have been dealt with.
  internal readonly offered: ProofOnly<List<Entry<Score, Item>>>,
  settled: ProofOnly<Int>,
}
  claim @buffer.size + @buffer.room() == if @limiter?.limit == 0 { 0 } else { 2 * @count }
  claim @scratch.size == rows.padded(@buffer.capacity())
  claim if @limiter is some(limiter) { limiter.capacity() >= @buffer.capacity() }
  claim @buffer.has_none_struck()
  claim @has_fixed_positions or @last_shown is none

  // The cutoff takes account of the minimum.
  claim if @minimum is some(least) { @gate.has_cutoff and @gate.threshold >= least }

  // No candidate is NaN, or below the cutoff.
  claim every at in 0..@buffer.size {
    @buffer.scores[at] == @buffer.scores[at]
      and (not @gate.has_cutoff or @buffer.scores[at] >= @gate.threshold)
  }

  claim every method { identical(@rules(), (old self).rules()) }
  claim every method { @first_arrival == old @first_arrival }
  claim every method except [set_minimum] { identical(@minimum, old @minimum) }
  claim every method except [merge] {
    @has_fixed_positions == old @has_fixed_positions and identical(@tracker, old @tracker)
  }

  // The cutoff never gets looser.
  claim every method {
    if (old self).cutoff() is some(earlier) { @cutoff() is some(now) and now >= earlier }
  }

// Whether a score is a number, and isn't below the cutoff.
spec fn reaches<Score: Number>(score: Score, cutoff: Score?) -> Bool {
  if cutoff is some(bar) { score >= bar } else { score == score }
}

// The count, the limit and the cursor that it was made with.
internal spec fn Collector.rules(self) -> Rules<Score> {
  Rules { count: @count, limit: limit_of(@limiter), last_shown: @last_shown }
}

// The items that count as offered when it's merged or gives a report.
internal spec fn Collector.not_ruled_out(self) -> [Entry<Score, Item>] {
  winning.above(@offered, @minimum)
}

inline fn Collector.extent(self) -> Stretch {
  Stretch { start: @first_arrival, end: @next_arrival }
}

// The positions that it, or a part that it took in, was offered or told to pass over. They include
// those of NaNs, and of items that a minimum ruled out.
internal spec fn Collector.seen(self) -> SeenPositions { @tracker.positions(@extent()) }

internal spec fn Collector.has_seen(self, position: Int) -> Bool { @seen().has(position) }

// Whether all that it has seen since then is the next `count` positions.
internal spec fn Collector.has_seen_more(self, was: Collector<Score, Item>, count: Int) -> Bool {
  every position: Int {
    @has_seen(position) == (was.has_seen(position) or 0 <= position - was.next_arrival < count)
  }
}

// Makes a collector for the best `count` items, with all the memory that it will ever use.
// - `per_category` is the most winners that may share a category.
// - `first_arrival` is where its items start in the whole stream, if it only gets a part of that.
//   Giving one, even 0, fixes its positions, so that no merge renumbers them.
// - `hash_seed` never changes the winners. Categories that are made to collide under it only cost
//   a sort at each selection, and a random one keeps anyone from choosing those.
pub fn Collector.new(
  count: Size,
  per_category: Size? = none,
  first_arrival: Size? = none,
  hash_seed: u64 = 0,
) -> Collector<Score, Item> {
  claim result.is_valid(), result.offered.size == 0, result.minimum is none
  claim result.first_arrival == (first_arrival else 0), result.next_arrival == result.first_arrival
  claim result.has_fixed_positions == (first_arrival is not none)
  claim identical(result.rules(), Rules<Score>.first_page(count, per_category))

  limiter = per_category.map(limit => Limiter<Score>.new(limit, Map(), 2 * count, hash_seed))
  Collector<Score, Item>.empty(count, first_arrival, none, limiter)
}

// Makes a collector for the page after a cursor, with the category limit that the cursor has. Offer
// it the same stream again from the start, since ties are settled by position. Its positions are
// always fixed.
pub fn Collector.after(
  cursor: Cursor<Score>,
  count: Size,
  first_arrival: Size = 0,
  hash_seed: u64 = 0,
) -> Collector<Score, Item> {
  claim result.is_valid(), result.offered.size == 0, result.minimum is none
  claim result.first_arrival == first_arrival, result.next_arrival == first_arrival
  claim result.has_fixed_positions
  claim identical(result.rules(), cursor.rules(count))

  limiter =
    cursor.per_category.map(limit => Limiter<Score>.new(limit, cursor.shown, 2 * count, hash_seed))
  Collector<Score, Item>.empty(count, first_arrival, cursor.rank(), limiter)
}

fn Collector.empty(
  count: Size,
  fixed_start: Size?,
  last_shown: Rank<Score>?,
  take limiter: Limiter<Score>?,
) -> Collector<Score, Item> {
  require limiter is none or limiter?.capacity() == 2 * count
  require fixed_start is not none or last_shown is none

  first_arrival = fixed_start else 0

  // With no room in the buffer, nothing is admitted.
  capacity = if limiter?.limit == 0 { 0 } else { 2 * count }
  Collector {
    count,
    first_arrival,
    next_arrival: first_arrival,
    has_fixed_positions: fixed_start is not none,
    tracker: SeenTracker.new(first_arrival),
    minimum: none,
    gate: Gate<Score>.new(),
    round_start: first_arrival,
    busy_until: Int.max_value(),
    last_shown,
    buffer: Buffer<Score, Item>.new(capacity),
    scratch: List.filled(rows.padded(capacity), 0),
    reach: if limiter is none { count + count / 16 } else { count + count / 4 },
    limiter,
    offered: proof_only([]),
    settled: proof_only(first_arrival),
  }
}

// The score that a new item has to exceed, or none if the collector hasn't found one yet.
pub fn Collector.cutoff(self) -> Score? {
  if @gate.has_cutoff { @gate.threshold } else { none }
}
