// What a collector sends to another machine, in place of itself.

part of bestfew

// The winners of some stretches of a stream, and what they were chosen by. It's plain data, which
// any format can write. One that's damaged fails when it's read, so no Report is ever damaged.
pub type Report<Score: Number, Item: Owned> {
  pub readonly count: Size,
  pub readonly per_category: Size?,
  // Where the page before ended, if this isn't for the first.
  pub readonly cursor: Cursor<Score>?,
  // The positions that it covers, in order, with no stretch empty and no two touching.
  pub readonly stretches: List<Stretch>,
  // These are in the order of their positions, and not best first.
  pub readonly winners: List<Winner<Score, Item>>,
}

internal spec fn Report.rules(self) -> Rules<Score> { rules_of(@count, @per_category, @cursor) }

// Whether it's free of damage, which is true of every report that's made or read.
internal spec fn Report.is_valid(self) -> Bool {
  (@cursor is none or @cursor?.per_category == @per_category)
    and are_joined(@stretches)
    and are_candidates(@rules(), entries_of(@winners))
    and (every entry in entries_of(@winners) { covers(@stretches, entry.arrival) })
    and winning.is_within_limits(@rules(), entries_of(@winners))
}

// Whether it has all the winners of the part of a stream that it covers, and nothing from
// elsewhere.
internal spec fn Report.is_true_to(self, stream: [Entry<Score, Item>]) -> Bool {
  @is_valid()
    and is_stream(stream)
    and winning.has_all_winners(@rules(), entries_of(@winners), within(stream, @stretches))
}

// A collector was asked for a report, but doesn't know where its items are in the whole stream.
pub data PositionsNotFixed {}

PositionsNotFixed is Shown {
  fn text(self) -> Text { "a collector needs a first_arrival to give a report" }
}

// A collector was asked for a report, but a merge has left a gap among the positions that it has
// seen. If there are several gaps, this is one of them.
pub data GapInPositions { gap: Stretch }

GapInPositions is Shown {
  fn text(self) -> Text {
    "the collector's positions have a gap, from {@gap.start} up to {@gap.end}"
  }
}

// Returns the winners so far, for a `Gatherer`. The report covers just the positions that this
// collector, or a part that it took in, was offered or told to pass over. More items can be offered
// afterward. A report that's refused changes nothing.
pub fn Collector.report<Score: Number, Item: Owned + Copy>(edit self) -> Report<Score, Item>
    fails PositionsNotFixed | GapInPositions {
  spec is_sound = (old self).is_valid()
  claim terminates
  claim (fails PositionsNotFixed) == not @has_fixed_positions
  claim if is_sound and fails GapInPositions { gap } { @seen().has_gap(gap) }
  claim if fails { identical(self, old self) }
  claim identical(@offered, old @offered), @next_arrival == old @next_arrival
  claim if is_sound { @is_valid() }
  claim if succeeds { result.stretches.size <= 1 }
  claim if succeeds and is_sound {
    every position: Int { covers(result.stretches, position) == @has_seen(position) }
  }

  claim if succeeds and is_sound { result.is_valid() and @is_told_by(result) }

  if not @has_fixed_positions { fail PositionsNotFixed {} }

  covered: List<Stretch> = match @tracker.summary(@extent()) {
    :empty => []
    :unbroken(only) => [only]
    :has_gap(gap) => fail GapInPositions { gap }
  }

  @report_of(covered)
}

// Whether a report has the same rules, and just the winners of all that isn't ruled out.
internal spec fn Collector.is_told_by(self, report: Report<Score, Item>) -> Bool {
  identical(report.rules(), @rules())
    and has_just_winners(@rules(), @not_ruled_out(), entries_of(report.winners))
}

fn Collector.report_of<Score: Number, Item: Owned + Copy>(
  edit self,
  take covered: List<Stretch>,
) -> Report<Score, Item> {
  spec is_sound = (old self).is_valid()
    and are_joined(old covered)
    and every entry in old @offered { covers(old covered, entry.arrival) }
  claim identical(@offered, old @offered), @next_arrival == old @next_arrival
  claim if (old self).is_valid() { @is_valid() }
  claim identical(result.stretches, old covered)
  claim if is_sound { result.is_valid() and @is_told_by(result) }

  @drop_losers()
  winners = List.filled_by(@buffer.size, at => @winner_at(at))
  proof if is_sound {
    prove identical(entries_of(winners), @buffer.entries())
    keeps_just_the_winners(self, old self)
    winning.just_winners_keep_to_limits(@rules(), @not_ruled_out(), @buffer.entries())
  }

  Report {
    count: @count,
    per_category: @limiter?.limit,
    cursor: @cursor_before(),
    stretches: covered,
    winners,
  }
}

// The cursor that it was made from.
fn Collector.cursor_before(self) -> Cursor<Score>? {
  claim if @is_valid() {
    identical(rules_of(@count, @limiter?.limit, result), @rules())
  }

  @terms().cursor_at(try @last_shown)
}

// A report's fields as they're sent, which nothing has checked. For a format of your own, get them
// from `report.stand_in()`, and turn them back with `Report.from_stand_in`.
pub data RawReport<Score: Number, Item: Owned> {
  count: Size,
  per_category: Size?,
  cursor: Cursor<Score>?,
  stretches: List<Stretch>,
  winners: List<Winner<Score, Item>>,
}

pub RawReport<Score: Number + Json, Item: Owned + Json> is Json

// The checks need memory in proportion to the report, which is why a gatherer can't make them.
pub Report<Score: Number, Item: Owned + Copy> is StandIn {
  rejection = "is a damaged report"

  fn stand_in(self) -> RawReport<Score, Item> {
    RawReport {
      count: @count,
      per_category: @per_category,
      cursor: @cursor,
      stretches: @stretches,
      winners: @winners,
    }
  }

  fn from_stand_in(take raw: RawReport<Score, Item>) -> Report<Score, Item>? { raw.checked() }
}

fn RawReport.checked(take self) -> Report<Score, Item>? {
  spec raw = old self
  claim never panics
  claim terminates

  // What's read is free of damage, and says what was sent.
  claim if result is some(report) {
    report.is_valid()
      and identical(report.rules(), rules_of(raw.count, raw.per_category, raw.cursor))
      and is_permutation(report.winners, raw.winners)
      and every position: Int {
        covers(report.stretches, position) == covers(raw.stretches, position)
      }
  }

  if @cursor is some(cursor) and cursor.per_category != @per_category { return none }
  if @winners.size > @count or not are_after(@winners, @cursor) { return none }
  if @per_category is some(limit) and not are_within(@winners, limit, @cursor) { return none }

  covered = try stretches.joined(@stretches)
  var winners = take @winners
  winners.sort_by(winner => winner.arrival)
  if not are_placed(winners, covered) { return none }

  Report {
    count: @count,
    per_category: @per_category,
    cursor: @cursor,
    stretches: covered,
    winners,
  }
}

// Whether each score is a number, and each winner ranks after those of earlier pages.
fn are_after<Score: Number, Item: Owned>(
  winners: [Winner<Score, Item>],
  cursor: Cursor<Score>?,
) -> Bool {
  if winners.any(winner => winner.score != winner.score) { return false }
  last = cursor?.rank() else return true
  winners.all(winner => last.beats(Rank { score: winner.score, arrival: winner.arrival }))
}

// Whether no winner takes its category over the limit, counting those of earlier pages.
fn are_within<Score: Number, Item: Owned>(
  winners: [Winner<Score, Item>],
  limit: Size,
  cursor: Cursor<Score>?,
) -> Bool {
  claim if result {
    every category: Category {
      winners.count(winner => winner.category == category)
        <= max(limit - (cursor?.shown.get(category) else 0), 0)
    }
  }

  var taken = Map<Category, Size>()
  for done, winner in winners {
    invariant every category: Category {
      seen = winners[..done].count(each => each.category == category)
      if taken.get(category) is some(number) {
        number == (cursor?.shown.get(category) else 0) + seen and number <= limit
      } else {
        seen == 0
      }
    }

    edit number = taken.get_or_insert(winner.category, cursor?.shown.get(winner.category) else 0)
    if number >= limit { return false }
    number += 1
  }

  true
}

// Whether the winners' positions rise, and are all covered.
fn are_placed<Score: Number, Item: Owned>(
  winners: [Winner<Score, Item>],
  covered: [Stretch],
) -> Bool {
  claim if result {
    (every winner in winners { covers(covered, winner.arrival) })
      and every later in 0..winners.size {
        every earlier in 0..later { winners[earlier].arrival < winners[later].arrival }
      }
  }

  var passed = 0
  for at, winner in winners {
    if at > 0 and winner.arrival <= winners[at - 1].arrival { return false }
    while passed < covered.size and covered[passed].end <= winner.arrival { passed += 1 }
    if passed == covered.size or winner.arrival < covered[passed].start { return false }
  }

  true
}
