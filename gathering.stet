// Gathers reports in any order.
//
// A gatherer keeps its candidates in a collector, which selects among them as it always does. But a
// report's winners may have come before those, so they're put among them in the order of their
// positions, and one that ties with the cutoff gets in.

part of bestfew

pub type GatherError = fewer_winners | different_limit | different_page | overlapping | no_room

GatherError is Shown {
  fn text(self) -> Text {
    match self {
      :fewer_winners => "the report keeps fewer winners, so it may have dropped some"
      :different_limit => "the report has a different category limit"
      :different_page => "the report is for a different page"
      :overlapping => "the report covers a position that's already covered"
      :no_room => "the gatherer has no room for so many separate stretches"
    }
  }
}

pub type Gatherer<Score: Number, Item: Owned> { best: Collector<Score, Item>, coverage: StretchSet }
  claim every method {
    identical(@rules(), (old self).rules()) and @room() == (old self).room()
  }
  claim every method except [add] { identical(@covered(), (old self).covered()) }

internal spec fn Gatherer.rules(self) -> Rules<Score> { @best.rules() }
internal spec fn Gatherer.room(self) -> Int { @coverage.room() }
internal spec fn Gatherer.covered(self) -> [Stretch] { @coverage.stretches() }

// True of a gatherer between calls, whatever reports it has been given.
internal spec fn Gatherer.is_valid(self) -> Bool {
  @best.is_open()
    and are_joined(@covered())
    and every entry in @best.offered { covers(@covered(), entry.arrival) }
}

// Whether it has been given all the winners of the part of a stream that it covers, and nothing
// from elsewhere. A gatherer never sees the stream, so its claims are about any that its reports
// are true to.
internal spec fn Gatherer.is_true_to(self, stream: [Entry<Score, Item>]) -> Bool {
  opaque

  @is_valid()
    and is_stream(stream)
    and winning.has_all_winners(@rules(), @best.offered, within(stream, @covered()))
}

internal spec fn Gatherer.is_new(self) -> Bool {
  @is_valid() and @covered().is_empty() and every stream: List<Entry<Score, Item>> {
    if is_stream(stream) { @is_true_to(stream) }
  }
}

// Makes a gatherer for the best `count` items, with all the memory that it will ever use. `room` is
// the most separate stretches that it can cover, and one for each shard is always enough. The rest
// are as for `Collector.new`.
pub fn Gatherer.new(
  count: Size,
  room: Size,
  per_category: Size? = none,
  hash_seed: u64 = 0,
) -> Gatherer<Score, Item> {
  claim result.is_new(), result.room() == room
  claim identical(result.rules(), Rules<Score>.first_page(count, per_category))

  Gatherer<Score, Item>.around(Collector<Score, Item>.new(count, per_category, 0, hash_seed), room)
}

// Makes a gatherer for the page after a cursor, with the category limit that the cursor has. Paging
// is only exact if every page covers the same stretches.
pub fn Gatherer.after(
  cursor: Cursor<Score>,
  count: Size,
  room: Size,
  hash_seed: u64 = 0,
) -> Gatherer<Score, Item> {
  claim result.is_new(), result.room() == room, identical(result.rules(), cursor.rules(count))

  Gatherer<Score, Item>.around(Collector<Score, Item>.after(cursor, count, 0, hash_seed), room)
}

fn Gatherer.around(take best: Collector<Score, Item>, room: Size) -> Gatherer<Score, Item> {
  spec was = old best
  claim result.room() == room, identical(result.rules(), was.rules())
  claim if was.is_valid()
      and was.minimum is none
      and was.next_arrival == 0
      and was.offered.is_empty() {
    result.is_new()
  }

  best.see_all_for_proofs()
  Gatherer { best, coverage: StretchSet.new(room) }
}

// Has a gatherer's collector say that it has seen every position. Only the proofs need this, since
// they let a collector hold no item from a position that it hasn't seen. A gatherer's code never
// reads its collector's positions, and goes by `coverage`.
fn Collector.see_all_for_proofs(edit self) {
  claim identical(@offered, old @offered)
  claim if (old self).is_valid() and @minimum is none and @tracker.unbroken_from == 0 { @is_open() }

  @next_arrival = Int.max_value()
  @settle(proof_only(@next_arrival))
}

// Takes in a report. One that's refused changes nothing.
pub fn Gatherer.add<Score: Number, Item: Owned + Copy>(edit self, report: Report<Score, Item>)
    fails GatherError {
  spec was = old self
  spec is_sound = was.is_valid() and report.is_valid()
  claim never panics
  claim terminates
  claim if is_sound { @is_valid() }
  claim if is_sound {
    if was.refusal(report) is some(reason) { fails error and error == reason } else { succeeds }
  }

  // A refusal changes nothing but the coverage's spare list, which is never read before it's
  // written.
  claim if fails {
    identical(@best, was.best) and identical(@covered(), was.covered())
  }

  // It covers just the positions of the reports that it accepted, and none counts twice.
  claim if is_sound and succeeds {
    stretches.covers_both(@covered(), was.covered(), report.stretches)
      and stretches.are_apart(was.covered(), report.stretches)
  }

  // So a gatherer with room for each shard never runs out.
  claim if is_sound {
    @covered().size <= was.covered().size + report.stretches.size
  }

  claim every stream: List<Entry<Score, Item>> {
    if was.is_true_to(stream) and (fails or report.is_true_to(stream)) { @is_true_to(stream) }
  }

  if @best.terms().mismatch(report.terms()) is some(mismatch) { fail mismatch.gather_error }
  @coverage.add(report.stretches) catch obstacle {
    fail if obstacle is :overlapping { GatherError.overlapping } else { GatherError.no_room }
  }

  @best.take_in(report.winners)
  prove every stream: List<Entry<Score, Item>> {
    if was.is_true_to(stream) and report.is_true_to(stream) { @is_true_to(stream) }
  } by {
    stays_true(self, was, report, stream)
  }
}

// The first reason that applies, if any does.
internal spec fn Gatherer.refusal(self, report: Report<Score, Item>) -> GatherError? {
  (ours, theirs) = (@rules(), report.rules())
  if theirs.count < ours.count { return :fewer_winners }
  if theirs.limit?.per_category != ours.limit?.per_category { return :different_limit }
  if not theirs.covers(ours) { return :different_page }
  if not stretches.are_apart(@covered(), report.stretches) { return :overlapping }
  if stretches.number_joined(@covered(), report.stretches) > @room() { return :no_room }
  none
}

// Takes in winners that are in the order of their positions, as many at a time as will fit.
fn Collector.take_in<Score: Number, Item: Owned + Copy>(edit self, winners: [Winner<Score, Item>]) {
  spec entries = entries_of(winners)
  spec is_sound = (old self).can_take_in(entries)
  claim never panics
  claim terminates
  claim if is_sound { @is_open() and is_union(@offered, old @offered, entries) }

  var done = 0
  while done < winners.size and @buffer.room() > 0 {
    invariant 0 <= done <= winners.size
    invariant identical(@rules(), (old self).rules()) and @is_as_strict_as(old self)
    invariant if is_sound {
      @is_open() and is_union(@offered, old @offered, entries[..done])
    }

    decreases winners.size - done

    (start, cutoff) = (done, @cutoff())
    var admitted = 0
    while done < winners.size and admitted < @buffer.room() {
      invariant start <= done <= winners.size and 0 <= admitted <= @buffer.room()
      invariant admitted == in_reach(entries[start..done], cutoff).size

      admitted += Int(might_win(winners[done].score, cutoff))
      done += 1
    }

    spec (was, run) = (self, entries[start..done])
    prove identical(entries_of(winners[start..done]), run)
    proof if is_sound { can_take_a_run(self, old self, entries, start, done) }
    weave(edit @buffer, winners[start..done], cutoff, admitted)
    @offered = proof_only(woven(@offered, run))
    proof still_reach(@buffer, was.buffer, run, cutoff)
    proof if is_sound {
      takes_the_run(self, was, run)
      union_grows(@offered, was.offered, old @offered, entries, start, done)
    }

    if @buffer.room() == 0 { @drop_losers() }
  }

  // Any that are left can't win, since the count or the limit is 0.
  spec (full, rest) = (self, entries[done..])
  proof if is_sound { can_take_a_run(self, old self, entries, done, entries.size) }
  @offered = proof_only(woven(@offered, rest))
  proof if is_sound {
    takes_the_run(self, full, rest)
    union_grows(@offered, full.offered, old @offered, entries, done, entries.size)
  }
}

// A score that ties with the cutoff might win, by having come earlier.
inline fn might_win<Score: Number>(score: Score, cutoff: Score?) -> Bool {
  if cutoff is some(bar) { score >= bar } else { score == score }
}

// Puts the `admitted` winners that might win among the candidates, in the order of their positions.
// It works from the back, so that no candidate moves twice.
inline fn weave<Score: Number, Item: Owned + Copy>(
  edit candidates: Buffer<Score, Item>,
  winners: [Winner<Score, Item>],
  cutoff: Score?,
  admitted: Size,
) {
  spec had = (old candidates).entries()
  spec coming = in_reach(entries_of(winners), cutoff)
  spec is_sound = admitted == coming.size
  claim candidates.size == old candidates.size + admitted
  claim candidates.capacity() == (old candidates).capacity()
  claim if is_sound { identical(candidates.entries(), woven(had, coming)) }

  var unmoved = candidates.size, left = admitted
  candidates.grow(admitted)
  for at, winner in reverse winners {
    invariant if is_sound { is_weaving(candidates, had, unmoved, coming, left) }
    invariant if is_sound {
      identical(coming[..left], in_reach(entries_of(winners)[..at], cutoff))
    }

    proof in_reach_steps(entries_of(winners), cutoff, at)
    if not might_win(winner.score, cutoff) { continue }
    prove if is_sound { left > 0 and identical(coming[left - 1], winner.entry()) }
    while unmoved > 0 and candidates.arrivals[unmoved - 1] > winner.arrival {
      invariant if is_sound { is_weaving(candidates, had, unmoved, coming, left) }

      proof if is_sound { weaves_the_last(had, unmoved, coming, left) }
      unmoved -= 1
      candidates.move(unmoved, unmoved + left)
    }

    proof if is_sound { weaves_the_last(had, unmoved, coming, left) }
    left -= 1
    candidates.put(unmoved + left, winner.score, winner.item, winner.category, winner.arrival)
  }
}

// The positions that it covers, in order, with no stretch empty and no two touching.
pub fn Gatherer.stretches(self) -> List<Stretch> {
  claim identical(result, @covered())

  copy @coverage.stretches()
}

// Returns the winners so far, best first. More reports can be added afterward.
pub fn Gatherer.winners<Score: Number, Item: Owned + Copy>(edit self) -> List<Winner<Score, Item>> {
  claim terminates
  claim @goes_on_from(old self)
  claim if (old self).is_valid() { winning.is_within_limits(@rules(), entries_of(result)) }
  claim every stream: List<Entry<Score, Item>> {
    if (old self).is_true_to(stream) {
      winning.are_the_winners(@rules(), within(stream, @covered()), entries_of(result))
    }
  } by {
    if (old self).is_true_to(stream) { wins_in_all(old self, stream, entries_of(result)) }
  }

  @best.winners()
}

// Returns the winners so far, with a cursor for collectors and gatherers to continue from.
pub fn Gatherer.page<Score: Number, Item: Owned + Copy>(edit self) -> Page<Score, Item> {
  claim terminates
  claim @goes_on_from(old self)
  claim (result.next is not none) == (result.winners.size == @rules().count > 0)
  claim every stream: List<Entry<Score, Item>> {
    if (old self).is_true_to(stream) { result.is_page_of(@rules(), within(stream, @covered())) }
  } by {
    if (old self).is_true_to(stream) {
      wins_in_all(old self, stream, entries_of(result.winners))
      is_a_page(result, @rules(), within(stream, @covered()))
    }
  }

  @best.page()
}

// Returns the winners so far, for another gatherer. The report keeps any gaps, so that a late shard
// can still fill one there.
pub fn Gatherer.report<Score: Number, Item: Owned + Copy>(edit self) -> Report<Score, Item> {
  claim terminates
  claim @goes_on_from(old self)
  claim identical(result.stretches, @covered())
  claim if (old self).is_valid() { result.is_valid() and identical(result.rules(), @rules()) }
  claim every stream: List<Entry<Score, Item>> {
    if (old self).is_true_to(stream) { result.is_true_to(stream) }
  } by {
    if (old self).is_true_to(stream) { reports_truly(old self, result, stream) }
  }

  @best.report_of(@stretches())
}

// Whether reading it has left it as good as it was.
internal spec fn Gatherer.goes_on_from(self, was: Gatherer<Score, Item>) -> Bool {
  (not was.is_valid() or @is_valid()) and every stream: List<Entry<Score, Item>> {
    if was.is_true_to(stream) { @is_true_to(stream) }
  }
}

// Whether it has a stream's winners, and its cursor leads to just what it leaves. A page that isn't
// full leaves nothing.
internal spec fn Page.is_page_of(self, rules: Rules<Score>, stream: [Entry<Score, Item>]) -> Bool {
  winning.are_the_winners(rules, stream, entries_of(@winners))
    and (@winners.size >= rules.count or winning.leaves_none(rules, stream))
    and if @next is some(cursor) {
      every count: Size { winning.has_the_rest(cursor.rules(count), rules, stream) }
    } else {
      true
    }
}
