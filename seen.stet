// Keeps track of the positions that a collector has seen, which are those that it, or a part that
// it took in, was offered or told to pass over.
//
// They all lie in its extent, which is the stretch from its `first_arrival` up to its
// `next_arrival`. An offer only makes that longer, but a merge can jump over positions. A collector
// has no room for a list of the jumps, so it keeps a summary, and only proofs know every position.

import ./rank { Arrival }
import ./stretches { Stretch, covers }

// What a collector keeps besides its extent. Only a merge changes it.
pub type SeenTracker {
  // Every position from here to the end of the extent has been seen.
  pub readonly unbroken_from: Arrival,
  // Those that were seen before that.
  earlier: SeenSummary,
  // For proofs, all the positions that merges have jumped over.
  pub readonly jumped: ProofOnly<List<Stretch>>,
}

pub fn SeenTracker.new(start: Arrival) -> SeenTracker {
  SeenTracker { unbroken_from: start, earlier: :empty, jumped: proof_only([]) }
}

pub spec fn SeenTracker.positions(self, extent: Stretch) -> SeenPositions {
  SeenPositions { start: extent.start, end: extent.end, jumped: @jumped }
}

// Whether its jumps lie in the extent, and `earlier` is right.
pub spec fn SeenTracker.fits(self, extent: Stretch) -> Bool {
  extent.start <= @unbroken_from <= extent.end
    and (every jump in @jumped { extent.start <= jump.start and jump.end <= @unbroken_from })
    and @earlier.sums_up(@earlier_positions(extent.start))
}

spec fn SeenTracker.earlier_positions(self, start: Int) -> SeenPositions {
  SeenPositions { start, end: @unbroken_from, jumped: @jumped }
}

// Sums up all the positions that have been seen.
pub fn SeenTracker.summary(self, extent: Stretch) -> SeenSummary {
  claim if @fits(extent) { result.sums_up(@positions(extent)) }

  latest = between(@unbroken_from, extent.end)
  proof if @fits(extent) {
    unbroken = SeenPositions { start: @unbroken_from, end: extent.end, jumped: [] }
    sums_up_both(@earlier, @earlier_positions(extent.start), latest, unbroken, @positions(extent))
  }

  @earlier.then(latest)
}

// Jumps to the start of a later extent, and adds the positions that were seen there. Its own extent
// then has to end where that one does.
pub fn SeenTracker.join(edit self, extent: Stretch, later: SeenTracker, later_extent: Stretch) {
  spec was = old self
  spec is_sound = was.fits(extent) and later.fits(later_extent) and extent.end <= later_extent.start
  spec both = Stretch { start: extent.start, end: later_extent.end }
  claim if is_sound { @fits(both) }
  claim if is_sound {
    every position: Int {
      @positions(both).has(position)
        == (was.positions(extent).has(position) or later.positions(later_extent).has(position))
    }
  }

  (ours, theirs) = (@summary(extent), later.summary(later_extent))
  (@earlier, @unbroken_from) = (ours.then(theirs), later_extent.end)
  spec jump = Stretch { start: extent.end, end: later_extent.start }
  @jumped = proof_only(@jumped + [jump] + later.jumped)
  proof if is_sound {
    sums_up_both(
      ours,
      was.positions(extent),
      theirs,
      later.positions(later_extent),
      @positions(both),
    )
  }
}

// All that a report needs to know of the positions: the one stretch that they make up, or else one
// of their gaps.
pub type SeenSummary = empty | unbroken(Stretch) | has_gap(Stretch)

fn between(start: Arrival, end: Arrival) -> SeenSummary {
  if start < end { :unbroken(Stretch { start, end }) } else { :empty }
}

// Adds positions that all come after these.
fn SeenSummary.then(self, later: SeenSummary) -> SeenSummary {
  :unbroken(ours) = self else return if self is :empty { later } else { self }
  :unbroken(theirs) = later else return if later is :empty { self } else { later }
  if ours.end < theirs.start {
    return :has_gap(Stretch { start: ours.end, end: theirs.start })
  }

  :unbroken(Stretch { start: ours.start, end: theirs.end })
}

// Every position that has been seen, for claims to check a summary against. They're those from
// `start` up to `end`, apart from those that were jumped over.
pub spec data SeenPositions { start: Int, end: Int, jumped: List<Stretch> }

pub spec fn SeenPositions.has(self, position: Int) -> Bool {
  @start <= position < @end and not covers(@jumped, position)
}

// Whether these have the positions on both sides of a stretch, and none of those in it.
pub spec fn SeenPositions.has_gap(self, gap: Stretch) -> Bool {
  gap.start < gap.end
    and @has(gap.start - 1)
    and @has(gap.end)
    and every position in gap.start..gap.end { not @has(position) }
}

pub spec fn SeenSummary.sums_up(self, all: SeenPositions) -> Bool {
  match self {
    :empty => every position: Int { not all.has(position) }
    :unbroken(only) => only.start < only.end
      and every position: Int { all.has(position) == (only.start <= position < only.end) }
    :has_gap(gap) => all.has_gap(gap)
  }
}

proof fn sums_up_both(
  first: SeenSummary,
  earlier: SeenPositions,
  second: SeenSummary,
  later: SeenPositions,
  both: SeenPositions,
) {
  require first.sums_up(earlier), second.sums_up(later), earlier.end <= later.start
  require every position: Int {
    both.has(position) == (earlier.has(position) or later.has(position))
  }

  claim first.then(second).sums_up(both)

  if first is :unbroken(ours) { prove earlier.has(ours.start) and earlier.has(ours.end - 1) }
  if second is :unbroken(theirs) { prove later.has(theirs.start) and later.has(theirs.end - 1) }
}
