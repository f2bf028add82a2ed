// Says which page a collector or a report is for, in the one shape that's compared and that cursors
// are made from.

part of bestfew

// What a page's winners are chosen by. The counts can be large, so this borrows them from the
// limiter or the cursor that needs them anyway.
type Terms<Score: Number> {
  count: Size,
  per_category: Size?,
  // The last winner of the page before.
  last_shown: Rank<Score>?,
  // How many winners each category has had on earlier pages. It's empty if there's no limit.
  shown: read Map<Category, Size>,
}

const none_shown: Map<Category, Size> = Map()

inline fn Collector.terms(self) -> Terms<Score> {
  Terms {
    count: @count,
    per_category: @limiter?.limit,
    last_shown: @last_shown,
    shown: if @limiter is some(limiter) { limiter.shown } else { none_shown },
  }
}

inline fn Report.terms(self) -> Terms<Score> {
  Terms {
    count: @count,
    per_category: @per_category,
    last_shown: @cursor?.rank(),
    shown: if @per_category is not none and @cursor is some(last) {
      last.shown
    } else {
      none_shown
    },
  }
}

// Why winners that were chosen by other terms can't be taken in, as a merge and a gatherer say it.
table Mismatch    | merge_error: MergeError | gather_error: GatherError {
  fewer_winners   | :fewer_winners          | :fewer_winners
  different_limit | :different_limit        | :different_limit
  different_page  | :different_page         | :different_page
}

// The first reason that applies, if any does.
fn Terms.mismatch(self, theirs: Terms<Score>) -> Mismatch? {
  if theirs.count < @count { return :fewer_winners }
  if theirs.per_category != @per_category { return :different_limit }
  if theirs.last_shown != @last_shown or theirs.shown != @shown { return :different_page }
  none
}

// Makes a cursor that has these terms' limit and counts.
fn Terms.cursor_at(self, last: Rank<Score>) -> Cursor<Score> {
  Cursor { score: last.score, arrival: last.arrival, per_category: @per_category, shown: @shown }
}
