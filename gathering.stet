// Gathers reports in any order.
//
// A gatherer keeps its candidates in a collector, which selects among them as it always does. But a
// report's winners may have come before those, so they're put among them in the order of their
// positions, and one that ties with the cutoff gets in.

part of bestfew

pub type GatherError = fewer_winners | different_limit | different_page | overlapping | no_room

GatherError is Shown {
  fn text(self) -> Text {
    match self {
      :fewer_winners => "the report keeps fewer winners, so it may have dropped some"
      :different_limit => "the report has a different category limit"
      :different_page => "the report is for a different page"
      :overlapping => "the report covers a position that's already covered"
      :no_room => "the gatherer has no room for so many separate stretches"
    }
  }
}

pub type Gatherer<Score: Number, Item: Owned> { best: Collector<Score, Item>, coverage: Coverage }

// Makes a gatherer for the best `count` items, with all the memory that it will ever use. `room` is
// the most separate stretches that it can cover, and one for each shard is always enough. The rest
// are as for `Collector.new`.
pub fn Gatherer.new(
  count: Size,
  room: Size,
  per_category: Size? = none,
  hash_seed: u64 = 0,
) -> Gatherer<Score, Item> {
  Gatherer<Score, Item>.around(Collector<Score, Item>.new(count, per_category, 0, hash_seed), room)
}

// Makes a gatherer for the page after a cursor, with the category limit that the cursor has. Paging
// is only exact if every page covers the same stretches.
pub fn Gatherer.after(
  cursor: Cursor<Score>,
  count: Size,
  room: Size,
  hash_seed: u64 = 0,
) -> Gatherer<Score, Item> {
  Gatherer<Score, Item>.around(Collector<Score, Item>.after(cursor, count, 0, hash_seed), room)
}

fn Gatherer.around(take best: Collector<Score, Item>, room: Size) -> Gatherer<Score, Item> {
  best.skip_to_the_end()
  Gatherer { best, coverage: Coverage.new(room) }
}

// Counts every position as passed, so that an item can be taken in at any of them.
fn Collector.skip_to_the_end(edit self) {
  claim identical(@offered, old @offered)
  claim if (old self).is_valid() and @first_arrival == 0 { @is_open() }

  @next_arrival = Int.max_value()
  @settle(proof_only(@next_arrival))
}

// Takes in a report. One that's refused changes nothing.
pub fn Gatherer.add<Score: Number, Item: Owned + Copy>(edit self, report: Report<Score, Item>)
    fails GatherError {
  claim never allocates

  if @best.mismatch(report) is some(error) { fail error }
  @coverage.add(report.stretches) catch obstacle {
    fail if obstacle is :overlapping { GatherError.overlapping } else { GatherError.no_room }
  }

  @best.take_in(report.winners)
}

fn Collector.mismatch(self, report: Report<Score, Item>) -> GatherError? {
  if report.count < @count { return :fewer_winners }
  if report.per_category != @limiter?.limit { return :different_limit }
  if report.cursor?.rank() != @last_shown { return :different_page }
  if @limiter is some(ours) and report.cursor is some(theirs) and ours.shown != theirs.shown {
    return :different_page
  }

  none
}

// Takes in winners that are in the order of their positions, as many at a time as will fit.
fn Collector.take_in<Score: Number, Item: Owned + Copy>(edit self, winners: [Winner<Score, Item>]) {
  spec entries = entries_of(winners)
  spec is_sound = (old self).can_take_in(entries)
  claim never panics
  claim terminates
  claim if is_sound { @is_open() and is_union(@offered, old @offered, entries) }

  var done = 0
  while done < winners.size and @buffer.room() > 0 {
    invariant 0 <= done <= winners.size
    invariant identical(@rules(), (old self).rules()) and @is_as_strict_as(old self)
    invariant if is_sound {
      @is_open() and is_union(@offered, old @offered, entries[..done])
    }

    decreases winners.size - done

    (start, cutoff) = (done, @cutoff())
    var admitted = 0
    while done < winners.size and admitted < @buffer.room() {
      invariant start <= done <= winners.size and 0 <= admitted <= @buffer.room()
      invariant admitted == in_reach(entries[start..done], cutoff).size

      admitted += Int(might_win(winners[done].score, cutoff))
      done += 1
    }

    spec (was, run) = (self, entries[start..done])
    prove identical(entries_of(winners[start..done]), run)
    proof if is_sound { can_take_a_run(self, old self, entries, start, done) }
    weave(edit @buffer, winners[start..done], cutoff, admitted)
    @offered = proof_only(woven(@offered, run))
    proof still_reach(@buffer, was.buffer, run, cutoff)
    proof if is_sound {
      takes_the_run(self, was, run)
      union_grows(@offered, was.offered, old @offered, entries, start, done)
    }

    if @buffer.room() == 0 { @drop_losers() }
  }

  // Any that are left can't win, since the count or the limit is 0.
  spec (full, rest) = (self, entries[done..])
  proof if is_sound { can_take_a_run(self, old self, entries, done, entries.size) }
  @offered = proof_only(woven(@offered, rest))
  proof if is_sound {
    takes_the_run(self, full, rest)
    union_grows(@offered, full.offered, old @offered, entries, done, entries.size)
  }
}

// A score that ties with the cutoff might win, by having come earlier.
inline fn might_win<Score: Number>(score: Score, cutoff: Score?) -> Bool {
  if cutoff is some(bar) { score >= bar } else { score == score }
}

// Puts the `admitted` winners that might win among the candidates, in the order of their positions.
// It works from the back, so that no candidate moves twice.
inline fn weave<Score: Number, Item: Owned + Copy>(
  edit candidates: Buffer<Score, Item>,
  winners: [Winner<Score, Item>],
  cutoff: Score?,
  admitted: Size,
) {
  spec had = (old candidates).entries()
  spec coming = in_reach(entries_of(winners), cutoff)
  spec is_sound = admitted == coming.size
  claim candidates.size == old candidates.size + admitted
  claim candidates.capacity() == (old candidates).capacity()
  claim if is_sound { identical(candidates.entries(), woven(had, coming)) }

  var unmoved = candidates.size, left = admitted
  candidates.grow(admitted)
  for at, winner in reverse winners {
    invariant if is_sound { is_weaving(candidates, had, unmoved, coming, left) }
    invariant if is_sound {
      identical(coming[..left], in_reach(entries_of(winners)[..at], cutoff))
    }

    proof in_reach_steps(entries_of(winners), cutoff, at)
    if not might_win(winner.score, cutoff) { continue }
    prove if is_sound { left > 0 and identical(coming[left - 1], winner.entry()) }
    while unmoved > 0 and candidates.arrivals[unmoved - 1] > winner.arrival {
      invariant if is_sound { is_weaving(candidates, had, unmoved, coming, left) }

      proof if is_sound { weaves_the_last(had, unmoved, coming, left) }
      unmoved -= 1
      candidates.move(unmoved, unmoved + left)
    }

    proof if is_sound { weaves_the_last(had, unmoved, coming, left) }
    left -= 1
    candidates.put(unmoved + left, winner.score, winner.item, winner.category, winner.arrival)
  }
}

// The positions that it covers, in order, with no stretch empty and no two touching.
pub fn Gatherer.stretches(self) -> List<Stretch> { copy @coverage.stretches() }

// Returns the winners so far, best first. More reports can be added afterward.
pub fn Gatherer.winners<Score: Number, Item: Owned + Copy>(edit self) -> List<Winner<Score, Item>> {
  @best.winners()
}

// Returns the winners so far, with a cursor for collectors and gatherers to continue from.
pub fn Gatherer.page<Score: Number, Item: Owned + Copy>(edit self) -> Page<Score, Item> {
  @best.page()
}

// Returns the winners so far, for another gatherer. The report keeps any gaps, so that a late shard
// can still fill one there.
pub fn Gatherer.report<Score: Number, Item: Owned + Copy>(edit self) -> Report<Score, Item> {
  @best.report_of(@stretches())
}
