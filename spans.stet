// Sums up the positions that a collector has seen. A collector has no room for a list of them, so
// once they have a gap it only remembers that.

import ./rank { Arrival }
import ./stretches { Stretch, covers }

// `broken` holds one of the gaps.
pub type Span = empty | unbroken(Stretch) | broken(Stretch)

pub fn between(start: Arrival, end: Arrival) -> Span {
  if start < end { :unbroken(Stretch { start, end }) } else { :empty }
}

// Adds positions that all come after these.
pub fn Span.then(self, later: Span) -> Span {
  :unbroken(ours) = self else return if self is :empty { later } else { self }
  :unbroken(theirs) = later else return if later is :empty { self } else { later }
  if ours.end < theirs.start {
    return :broken(Stretch { start: ours.end, end: theirs.start })
  }

  :unbroken(Stretch { start: ours.start, end: theirs.end })
}

// The positions from `start` up to `end`, apart from those that were jumped over.
pub spec data Positions { start: Int, end: Int, jumped: List<Stretch> }

pub spec fn Positions.has(self, position: Int) -> Bool {
  @start <= position < @end and not covers(@jumped, position)
}

// Whether these have the positions on both sides of a stretch, and none of those in it.
pub spec fn Positions.has_gap(self, gap: Stretch) -> Bool {
  gap.start < gap.end
    and @has(gap.start - 1)
    and @has(gap.end)
    and every position in gap.start..gap.end { not @has(position) }
}

pub spec fn Span.sums_up(self, all: Positions) -> Bool {
  match self {
    :empty => every position: Int { not all.has(position) }
    :unbroken(only) => only.start < only.end
      and every position: Int { all.has(position) == (only.start <= position < only.end) }
    :broken(gap) => all.has_gap(gap)
  }
}

pub proof fn sums_up_both(
  first: Span,
  earlier: Positions,
  second: Span,
  later: Positions,
  both: Positions,
) {
  require first.sums_up(earlier), second.sums_up(later), earlier.end <= later.start
  require every position: Int {
    both.has(position) == (earlier.has(position) or later.has(position))
  }

  claim first.then(second).sums_up(both)

  if first is :unbroken(ours) { prove earlier.has(ours.start) and earlier.has(ours.end - 1) }
  if second is :unbroken(theirs) { prove later.has(theirs.start) and later.has(theirs.end - 1) }
}
