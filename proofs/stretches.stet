// Why one pass over two lists of stretches finds every overlap, and every two that touch.

part of stretches

// Whether a pass has taken the first `ours` of one list and `theirs` of the other, with no overlap
// among those, and the last of them ended at `end`.
spec fn has_passed(had: [Stretch], ours: Int, more: [Stretch], theirs: Int, end: Int) -> Bool {
  0 <= ours <= had.size
    and 0 <= theirs <= more.size
    and (every at in 0..ours { had[at].end <= end })
    and (every at in 0..theirs { more[at].end <= end })
    and are_in_order(more[..theirs])
    and (every a in 0..ours {
      every b in 0..theirs { had[a].end <= more[b].start or more[b].end <= had[a].start }
    })
    and (ours == 0
      or theirs == more.size
      or not are_joined(more)
      or had[ours - 1].start < more[theirs].start)
    and (theirs == 0 or ours == had.size or more[theirs - 1].start <= had[ours].start)
    and ((ours > 0 and had[ours - 1].end == end)
      or (theirs > 0 and more[theirs - 1].end == end)
      or (ours + theirs == 0 and end == 0))
}

proof fn passes_the_next(
  had: [Stretch],
  ours: Int,
  more: [Stretch],
  theirs: Int,
  end: Int,
  is_ours: Bool,
) {
  require are_joined(had), every stretch in more { stretch.start < stretch.end }
  require has_passed(had, ours, more, theirs, end), ours < had.size or theirs < more.size
  require is_ours
    == (theirs == more.size or (ours < had.size and had[ours].start < more[theirs].start))

  spec next = if is_ours { had[ours] } else { more[theirs] }
  spec others = if is_ours { more } else { had }
  claim if next.start >= end {
    has_passed(had, ours + Int(is_ours), more, theirs + Int(not is_ours), next.end)
  }

  claim if are_joined(more) and next.start < end {
    covers(had, next.start) and covers(more, next.start)
  }

  claim if are_joined(more) and next.start >= end {
    covers(others, next.start - 1) == (ours + theirs > 0 and next.start == end)
  }
}
