// Keeps the best few items of an endless stream, in memory that's fixed when the collector is made.
//
// Candidates are appended to a buffer with room for twice as many as are wanted. When it fills, the
// better half is selected, and the worst of those becomes the cutoff, which turns away most later
// items with one comparison. A higher score is better, and a tie goes to the earlier arrival.

pub module

part batches, gathering, merging, paging, reports
part proofs/batches, proofs/collector, proofs/gathering, proofs/merging
part proofs/reports, proofs/selection

import json { Json }
import ./buffer { Buffer }
import ./categories { Limiter }
import ./counting { number_above, number_at_least }
import ./lookahead
import ./marks { is_marked, marked }
import ./ordering
import ./rank { Entry, Rank }
import ./rows
import ./scanning { Hits }
import ./spans { Positions, Span }
import ./splitting { Split }
import ./stretches { Coverage, are_joined, covers }
import ./winning { Rules, exceeds, is_in, is_part, is_stream, wins, wins_above, within }

pub type Arrival = rank.Arrival
pub type Category = rank.Category
pub type Stretch = stretches.Stretch

pub data Winner<Score: Number, Item: Owned> {
  score: Score,
  item: Item,
  category: Category,
  arrival: Arrival,
}

internal spec fn Winner.entry(self) -> Entry<Score, Item> {
  Entry { score: @score, item: @item, category: @category, arrival: @arrival }
}

internal spec fn entries_of<Score: Number, Item: Owned>(
  winners: [Winner<Score, Item>],
) -> [Entry<Score, Item>] {
  opaque

  claim result.size == winners.size,
    every at in 0..winners.size { identical(result[at], winners[at].entry()) }

  winners.map(winner => winner.entry())
}

// A score was NaN, which has no place in any order.
pub data NotANumber { arrival: Arrival }

NotANumber is Shown {
  fn text(self) -> Text { "the score of item {@arrival} isn't a number" }
}

pub type MinimumError = not_a_number | looser

MinimumError is Shown {
  fn text(self) -> Text {
    match self {
      :not_a_number => "the minimum isn't a number"
      :looser => "the minimum is lower than before, and items that it would let win may be gone"
    }
  }
}

pub type Collector<Score: Number, Item: Owned> {
  // How many winners are wanted.
  pub readonly count: Size,
  // The positions in the stream of its first item, and of the next that it will be offered.
  pub readonly first_arrival: Arrival,
  pub readonly next_arrival: Arrival,
  // Whether a merge has to keep its positions. It does if they came from the caller, or have been
  // compared with a cursor's, or if it has taken in any such positions.
  internal readonly has_fixed_positions: Bool,
  // It has seen every position from `unbroken_from` up to `next_arrival`, and `seen_before` sums up
  // those before that. So an offer needn't touch either.
  unbroken_from: Arrival,
  seen_before: Span,
  // The score that every winner has to exceed, if it has been given one.
  pub readonly minimum: Score?,
  // The cutoff, if there is one. It's the minimum, or else `count` winners are at or above it. This
  // isn't an optional, so that the compiler can vectorize a caller's loop over `offer`.
  threshold: Score,
  has_cutoff: Bool,
  // Whether `offer` branches on the cutoff. While so many items get in that the branch would be
  // mispredicted, it writes every item to the buffer instead, until `busy_until` at the latest.
  is_skipping: Bool,
  busy_until: Arrival,
  // Where the stream was when `offer` last chose between those.
  round_start: Arrival,
  // The last winner of the page before this one.
  last_shown: Rank<Score>?,
  buffer: Buffer<Score, Item>,
  scratch: List<Score>,
  // How many of a batch's best it takes to be sure of `count` winners, as far as is known.
  reach: Size,
  limiter: Limiter<Score>?,
  // For proofs, all that it has been offered, apart from NaNs. That has all of a batch or a merge
  // as soon as it starts, and the items before the position `settled` have been dealt with.
  internal readonly offered: ProofOnly<List<Entry<Score, Item>>>,
  settled: ProofOnly<Int>,
  // For proofs, the positions that merges have jumped over.
  jumped: ProofOnly<List<Stretch>>,
}
  claim @buffer.size + @buffer.room() == if @limiter?.limit == 0 { 0 } else { 2 * @count }
  claim @scratch.size == rows.padded(@buffer.capacity())
  claim if @limiter is some(limiter) { limiter.capacity() >= @buffer.capacity() }
  claim @threshold == @threshold
  claim @has_cutoff or not @is_skipping
  claim @buffer.has_none_struck()
  claim @has_fixed_positions or @last_shown is none

  // The cutoff takes account of the minimum.
  claim if @minimum is some(least) { @has_cutoff and @threshold >= least }

  // No candidate is NaN, or below the cutoff.
  claim every at in 0..@buffer.size {
    @buffer.scores[at] == @buffer.scores[at]
      and (not @has_cutoff or @buffer.scores[at] >= @threshold)
  }

  claim every method { identical(@rules(), (old self).rules()) }
  claim every method { @first_arrival == old @first_arrival }
  claim every method except [set_minimum] { identical(@minimum, old @minimum) }
  claim every method except [merge] {
    @has_fixed_positions == old @has_fixed_positions
      and identical(@jumped, old @jumped)
      and (@seen_before, @unbroken_from) == (old @seen_before, old @unbroken_from)
  }

  // The cutoff never gets looser.
  claim every method {
    if (old self).cutoff() is some(earlier) { @cutoff() is some(now) and now >= earlier }
  }

// Whether a score is a number, and isn't below the cutoff.
spec fn reaches<Score: Number>(score: Score, cutoff: Score?) -> Bool {
  if cutoff is some(bar) { score >= bar } else { score == score }
}

// The count, the limit and the cursor that it was made with.
internal spec fn Collector.rules(self) -> Rules<Score> {
  Rules { count: @count, limit: limit_of(@limiter), last_shown: @last_shown }
}

// The items that count as offered when it's merged or gives a report.
internal spec fn Collector.not_ruled_out(self) -> [Entry<Score, Item>] {
  winning.above(@offered, @minimum)
}

// The positions that it, or a part that it took in, was offered or told to pass over. They include
// those of NaNs, and of items that a minimum ruled out.
internal spec fn Collector.seen(self) -> Positions {
  Positions { start: @first_arrival, end: @next_arrival, jumped: @jumped }
}

internal spec fn Collector.has_seen(self, position: Int) -> Bool { @seen().has(position) }

// Whether all that it has seen since then is the next `count` positions.
internal spec fn Collector.has_seen_more(self, was: Collector<Score, Item>, count: Int) -> Bool {
  every position: Int {
    @has_seen(position) == (was.has_seen(position) or 0 <= position - was.next_arrival < count)
  }
}

// Makes a collector for the best `count` items, with all the memory that it will ever use.
// - `per_category` is the most winners that may share a category.
// - `first_arrival` is where its items start in the whole stream, if it only gets a part of that.
//   Giving one, even 0, fixes its positions, so that no merge renumbers them.
// - `hash_seed` never changes the winners. Categories that are made to collide under it only cost
//   a sort at each selection, and a random one keeps anyone from choosing those.
pub fn Collector.new(
  count: Size,
  per_category: Size? = none,
  first_arrival: Size? = none,
  hash_seed: u64 = 0,
) -> Collector<Score, Item> {
  claim result.is_valid(), result.offered.size == 0, result.minimum is none
  claim result.first_arrival == (first_arrival else 0), result.next_arrival == result.first_arrival
  claim result.has_fixed_positions == (first_arrival is not none)
  claim identical(result.rules(), Rules<Score>.first_page(count, per_category))

  limiter = per_category.map(limit => Limiter<Score>.new(limit, Map(), 2 * count, hash_seed))
  Collector<Score, Item>.empty(count, first_arrival, none, limiter)
}

// Makes a collector for the page after a cursor, with the category limit that the cursor has. Offer
// it the same stream again from the start, since ties are settled by position. Its positions are
// always fixed.
pub fn Collector.after(
  cursor: Cursor<Score>,
  count: Size,
  first_arrival: Size = 0,
  hash_seed: u64 = 0,
) -> Collector<Score, Item> {
  claim result.is_valid(), result.offered.size == 0, result.minimum is none
  claim result.first_arrival == first_arrival, result.next_arrival == first_arrival
  claim result.has_fixed_positions
  claim identical(result.rules(), cursor.rules(count))

  limiter =
    cursor.per_category.map(limit => Limiter<Score>.new(limit, cursor.shown, 2 * count, hash_seed))
  Collector<Score, Item>.empty(count, first_arrival, cursor.rank(), limiter)
}

fn Collector.empty(
  count: Size,
  fixed_start: Size?,
  last_shown: Rank<Score>?,
  take limiter: Limiter<Score>?,
) -> Collector<Score, Item> {
  require limiter is none or limiter?.capacity() == 2 * count
  require fixed_start is not none or last_shown is none

  first_arrival = fixed_start else 0

  // With no room in the buffer, nothing is admitted.
  capacity = if limiter?.limit == 0 { 0 } else { 2 * count }
  Collector {
    count,
    first_arrival,
    next_arrival: first_arrival,
    has_fixed_positions: fixed_start is not none,
    unbroken_from: first_arrival,
    seen_before: :empty,
    minimum: none,
    threshold: 0,
    has_cutoff: false,
    is_skipping: false,
    busy_until: Int.max_value(),
    round_start: first_arrival,
    last_shown,
    buffer: Buffer<Score, Item>.new(capacity),
    scratch: List.filled(rows.padded(capacity), 0),
    reach: if limiter is none { count + count / 16 } else { count + count / 4 },
    limiter,
    offered: proof_only([]),
    settled: proof_only(first_arrival),
    jumped: proof_only([]),
  }
}

// The score that a new item has to exceed, or none if the collector hasn't found one yet.
pub fn Collector.cutoff(self) -> Score? {
  if @has_cutoff { @threshold } else { none }
}

// Sets a score that every winner has to exceed, whether it has been offered yet or not. It can be
// raised at any time, but only lowered once there are `count` winners. A minimum that's refused
// changes nothing.
pub fn Collector.set_minimum(edit self, minimum: Score) fails MinimumError {
  spec was = old self
  claim never allocates
  claim never panics
  claim terminates
  claim identical(@offered, was.offered), @next_arrival == was.next_arrival
  claim if was.is_valid() { @is_valid() }
  claim if was.is_valid() {
    if was.refusal(minimum) is some(reason) { fails error and error == reason } else { succeeds }
  }

  claim identical(@minimum, if succeeds { some(minimum) } else { was.minimum })
  claim if fails and was.is_valid() { identical(@cutoff(), was.cutoff()) }

  if minimum != minimum { fail :not_a_number }

  // What the earlier minimum ruled out is gone, so there have to be enough winners without it.
  if @minimum is some(earlier) and minimum < earlier {
    @drop_losers()
    proof if was.is_valid() { counts_its_winners(self, was, earlier) }
    if @buffer.size < @count { fail :looser }
  }

  spec before = self
  @minimum = minimum
  if @has_cutoff and minimum < @threshold {
    proof if was.is_valid() { needs_no_cut(self, before, minimum) }
    return
  }

  // A candidate may tie with the cutoff, but not with the minimum.
  split = Split { score: minimum, ties: 0 }
  @buffer.partition(split)
  (@threshold, @has_cutoff, @is_skipping) = (minimum, true, true)
  proof if was.is_valid() { cuts_at_a_floor(self, before, split) }
}

// Why it can't take a minimum, if it can't.
internal spec fn Collector.refusal(self, minimum: Score) -> MinimumError? {
  if minimum != minimum { return :not_a_number }
  earlier = @minimum else return none
  is_short = winning.allowed_ahead(@rules(), @offered, earlier, 0) < @count
  if minimum < earlier and is_short { :looser } else { none }
}

// Offers the stream's next item. A NaN is refused, but still takes up its position in the stream.
pub inline fn Collector.offer(edit self, score: Score, take item: Item, category: Category = 0)
    fails NotANumber {
  claim never allocates
  spec entry = Entry<Score, Item> { score, item: old item, category, arrival: old @next_arrival }
  claim terminates
  claim fails == (score != score)
  claim @next_arrival == old @next_arrival + 1
  claim identical(@offered, if fails { old @offered } else { old @offered + [entry] })
  claim if (old self).is_valid() { @is_valid() and @has_seen_more(old self, 1) }

  arrival = @next_arrival
  @next_arrival += 1
  @note_offers(proof_only(if score == score { [entry] } else { [] }))
  proof if (old self).is_valid() { winners_get_in(self) }

  // A tie loses, since this item came later. A NaN passes this test, and is caught below.
  if (score <= @threshold) & @is_skipping { return @settle(proof_only(arrival + 1)) }
  if score != score {
    @settle(proof_only(arrival + 1))
    fail NotANumber { arrival }
  }

  @consider(score, item, category, arrival)
}

// The rest of `offer`. It has no vector code, but `simd` keeps it from being inlined, which leaves
// the caller's loop simple enough to vectorize. That loop is otherwise ten times slower, which
// test/cutoff.sh would catch.
simd fn Collector.consider(
  edit self,
  score: Score,
  take item: Item,
  category: Category,
  arrival: Arrival,
) {
  require score == score, arrival < Int.max_value()
  spec was = old self
  spec entry = Entry<Score, Item> { score, item: old item, category, arrival }
  spec is_sound = was.is_ready() and is_in(entry, was.offered) and was.has_no_winner_before(arrival)
  claim @settled == arrival + 1
  claim if is_sound { @is_ready() }

  proof if is_sound {
    winners_get_in(self)
    winning.is_only_one(@offered, entry)
  }

  if @buffer.room() == 0 or @was_shown(score, arrival) { return @settle(proof_only(arrival + 1)) }

  var is_admitted = true
  if @has_cutoff { is_admitted = score > @threshold }
  if @limiter is some(limiter) { is_admitted &= limiter.admits(category, score) }
  @buffer.push_if(is_admitted, score, item, category, arrival)
  @settled = proof_only(arrival + 1)
  proof if is_sound {
    admits_the_winners(self, was, if is_admitted { [entry] } else { [] })
  }

  if @buffer.room() == 0 or arrival >= @busy_until { @end_round() }
}

// Makes room if the buffer is full, and chooses how `offer` tests the next items. A branch is the
// quicker way when fewer than about one in three gets in.
fn Collector.end_round(edit self) {
  claim if (old self).is_on_track() { @is_ready() }

  is_full = @buffer.room() == 0
  if is_full { @drop_losers() }

  is_busy = is_full and @next_arrival - @round_start < 3 * @count
  @is_skipping = @has_cutoff and not is_busy
  @busy_until = if is_busy { @next_arrival + 4 * @count } else { Int.max_value() }
  @round_start = @next_arrival
}

// Passes over the stream's next `count` items, which take up their positions but can't win. For
// items that are at or below the cutoff, that's the same as offering them.
pub inline fn Collector.pass_over(edit self, count: Int) {
  require count >= 0
  claim never allocates
  claim terminates
  claim identical(@offered, old @offered), @next_arrival == old @next_arrival + count
  claim identical(@cutoff(), (old self).cutoff())
  claim if (old self).is_valid() { @is_valid() and @has_seen_more(old self, count) }

  @pass_over_losers(count, proof_only([]))
}

// All the work of `pass_over`. Proofs may count any of the items as offered, so long as those are
// at or below the cutoff. `losers` doesn't exist when the program runs, so it changes no winner.
internal inline fn Collector.pass_over_losers(
  edit self,
  count: Int,
  losers: ProofOnly<List<Entry<Score, Item>>>,
) {
  require count >= 0
  spec was = old self
  spec is_sound = was.is_valid() and is_stream(losers) and every entry in losers {
    0 <= entry.arrival - was.next_arrival < count and not exceeds(entry.score, was.cutoff())
  }

  claim identical(@offered, was.offered + losers), @next_arrival == was.next_arrival + count
  claim if is_sound { @is_valid() }

  @next_arrival += count
  @note_offers(losers)
  proof if is_sound { winners_get_in(self) }
  @settle(proof_only(@next_arrival))
}

// Leaves only the winners so far in the buffer, and raises the cutoff if there are enough of them.
//
// An item that loses now can never win later: it's either behind `count` winners or behind a full
// category's, and a winner only ever gives way to a better one. The limit is applied first, since
// a candidate that's over it mustn't count toward the cutoff.
simd fn Collector.drop_losers(edit self) {
  spec was = old self
  spec candidates = was.buffer.entries()
  spec is_sound = was.is_on_track()
  claim never panics
  claim if is_sound { @is_ready() }

  // It keeps just the candidates that win among them all.
  claim if is_sound { has_just_winners(was.rules(), candidates, @buffer.entries()) }
  claim if is_sound and @buffer.size < @count { identical(@cutoff(), was.cutoff()) }

  size = @buffer.size
  if size == 0 { return }
  lowest = if @has_cutoff {
    @threshold
  } else {
    @buffer.scores[..size].min() else panic("not empty")
  }

  allowed = size
    - strike_excess(edit @buffer, edit @limiter, lowest, edit @scratch, proof_only(was.rules()))
  spec struck = @buffer
  spec scores = @buffer.scores[..size]
  if allowed < @count {
    everyone = Split { score: lowest, ties: allowed }
    @buffer.partition(everyone)
    proof if is_sound {
      all_allowed_win(was.rules(), candidates, struck, everyone)
      keeps_the_winners(was.rules(), candidates, struck, lowest, everyone, @buffer)
      stays_on_track(self, was)
    }

    return
  }

  split = splitting.split(@buffer.scores, size, @count, edit @scratch)
  proof splitting.picks_a_score(split, scores, @count)
  @buffer.partition(split)
  (@threshold, @has_cutoff, @is_skipping) = (split.score, true, true)
  proof if is_sound {
    best_allowed_win(was.rules(), candidates, struck, lowest, split)
    keeps_the_winners(was.rules(), candidates, struck, lowest, split, @buffer)
    reaches_the_cutoff(was.rules(), candidates, struck, lowest, split, @settled)
    winning.enough_win(was.rules(), candidates, @buffer.entries(), split.score, @settled)
    stays_on_track(self, was)
  }
}

// Strikes out the candidates that are over their category's limit, and returns how many there are.
inline fn strike_excess<Score: Number, Item: Owned>(
  edit candidates: Buffer<Score, Item>,
  edit limits: Limiter<Score>?,
  lowest: Score,
  edit scratch: [Score],
  rules: ProofOnly<Rules<Score>>,
) -> Size {
  require (limits?.capacity() else candidates.size) >= candidates.size,
    rows.padded(candidates.size) <= scratch.size
  spec was = old candidates
  claim never panics
  spec entries = was.entries()
  spec is_sound = was.has_none_struck()
    and are_candidates(rules, entries)
    and identical(rules.limit, limit_of(old limits))
  claim identical(limit_of(limits), limit_of(old limits)),
    limits?.capacity() == (old limits)?.capacity()
  claim every at in 0..was.size {
    identical(candidates.scores[at], was.scores[at]) or identical(candidates.scores[at], lowest)
  }

  claim if counting.has_no_nan(was.scores[..was.size]) {
    every at in was.size..was.capacity() { candidates.is_struck(at) == was.is_struck(at) }
  }

  claim if is_sound { is_struck_to_limit(rules, entries, candidates, lowest) }
  claim if is_sound {
    marked(candidates.live(), was.size).size == was.size - result
  }

  claim if is_sound { has_only_fair_cutoffs(limits, old limits, was) }

  size = candidates.size
  edit limiter = limits else return 0

  spec before = limiter
  excess =
    limiter.find_excess(candidates.scores[..size], candidates.categories[..size], edit scratch)
  candidates.strike(limiter.excess(excess), lowest)
  proof if is_sound {
    over_is_not_allowed(rules, before, was)
    counts_the_live(candidates.live(), limiter.excess(excess))
  }

  excess
}
