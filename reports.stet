// What a collector sends to another machine, in place of itself.

part of bestfew

// The winners of some stretches of a stream, and what they were chosen by. It's plain data, which
// any format can write.
pub type Report<Score: Number, Item: Owned> {
  pub readonly count: Size,
  pub readonly per_category: Size?,
  // Where the page before ended, if this isn't for the first.
  pub readonly cursor: Cursor<Score>?,
  // The positions that it covers, in order, with no stretch empty and no two touching.
  pub readonly stretches: List<Stretch>,
  // These are in the order of their positions, and not best first.
  pub readonly winners: List<Winner<Score, Item>>,
}

// A collector was asked for a report, but doesn't know where its items are in the whole stream.
pub data PositionsNotFixed {}

PositionsNotFixed is Shown {
  fn text(self) -> Text { "a collector needs a first_arrival to give a report" }
}

// Returns the winners so far, for a `Gatherer`. The report covers the positions from
// `first_arrival` up to `next_arrival`. More items can be offered afterward.
pub fn Collector.report<Score: Number, Item: Owned + Copy>(edit self) -> Report<Score, Item>
    fails PositionsNotFixed {
  if not @has_fixed_positions { fail PositionsNotFixed {} }

  covered = Stretch { start: @first_arrival, end: @next_arrival }
  @report_of(if covered.start < covered.end { [covered] } else { [] })
}

fn Collector.report_of<Score: Number, Item: Owned + Copy>(
  edit self,
  take covered: List<Stretch>,
) -> Report<Score, Item> {
  @drop_losers()
  Report {
    count: @count,
    per_category: @limiter?.limit,
    cursor: @cursor_before(),
    stretches: covered,
    winners: List.filled_by(@buffer.size, at => @winner_at(at)),
  }
}

// The cursor that it was made from.
fn Collector.cursor_before(self) -> Cursor<Score>? {
  last = try @last_shown
  shown = if @limiter is some(limiter) { limiter.shown } else { Map<Category, Size>() }
  Cursor { score: last.score, arrival: last.arrival, per_category: @limiter?.limit, shown }
}
