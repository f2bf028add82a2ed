// Stretches of a stream's positions, and the set of them that a gatherer covers. A collector has no
// room for such a set, and keeps less, in seen.stet.

part proofs/stretches

import ./rank { Arrival }

// The positions from `start` up to `end`, which isn't one of them.
pub data Stretch { start: Arrival, end: Arrival }

pub spec fn covers(all: [Stretch], position: Int) -> Bool {
  any stretch in all { stretch.start <= position < stretch.end }
}

// Whether these are in order, with none empty and no two touching.
pub spec fn are_joined(all: [Stretch]) -> Bool {
  (every stretch in all { stretch.start < stretch.end }) and every later in 0..all.size {
    every earlier in 0..later { all[earlier].end < all[later].start }
  }
}

// Whether each ends by the time that the next starts.
pub spec fn are_in_order(all: [Stretch]) -> Bool {
  every later in 0..all.size {
    every earlier in 0..later { all[earlier].end <= all[later].start }
  }
}

// Whether no position is covered by both.
pub spec fn are_apart(first: [Stretch], second: [Stretch]) -> Bool {
  every position: Int { not (covers(first, position) and covers(second, position)) }
}

// Whether `both` covers just the positions that either of the others does.
pub spec fn covers_both(both: [Stretch], first: [Stretch], second: [Stretch]) -> Bool {
  every position: Int {
    covers(both, position) == (covers(first, position) or covers(second, position))
  }
}

// How many stretches two lists that are apart come to, once those that touch are joined.
pub spec fn number_joined(first: [Stretch], second: [Stretch]) -> Int {
  number_separate(first, second) + number_separate(second, first)
}

// How many of these don't carry on from one of the others.
spec fn number_separate(these: [Stretch], others: [Stretch]) -> Int {
  claim 0 <= result <= these.size

  these.count(stretch => not covers(others, stretch.start - 1))
}

pub type Obstacle = overlapping | no_room

// Any positions that make up no more than a fixed number of separate stretches.
pub type StretchSet {
  // The first `size` are in order, with none empty and a gap after each.
  slots: List<Stretch>,
  size: Size,
  // The next slots are written here, so that an `add` can give up partway.
  spare: List<Stretch>,
} where size <= slots.size, spare.size == slots.size

// `room` is the most separate stretches that it can hold.
pub fn StretchSet.new(room: Size) -> StretchSet {
  slots = List.filled(room, Stretch { start: 0, end: 0 })
  StretchSet { slots, size: 0, spare: slots }
}

pub spec fn StretchSet.room(self) -> Int { @slots.size }

pub fn StretchSet.stretches(self) -> [Stretch] { @slots[..@size] }

// Covers more stretches, each of which has to end after it starts, and joins any that touch. Two
// that are out of order count as overlapping. If it fails, it covers what it did before.
pub fn StretchSet.add(edit self, more: [Stretch]) fails Obstacle {
  spec had = (old self).stretches()
  spec is_sound = are_joined(had) and every stretch in more { stretch.start < stretch.end }
  spec is_orderly = is_sound and are_joined(more)
  claim never panics
  claim terminates
  claim @room() == (old self).room()
  claim if fails { identical(@stretches(), had) }
  claim if is_sound and succeeds {
    are_joined(@stretches()) and covers_both(@stretches(), had, more) and are_in_order(more)
  }

  claim if is_orderly { (fails :overlapping) == not are_apart(had, more) }
  claim if is_orderly and are_apart(had, more) { fails == (number_joined(had, more) > @room()) }
  claim if is_orderly and succeeds { @stretches().size == number_joined(had, more) }

  var ours = 0, theirs = 0, size = 0, last = Stretch { start: 0, end: 0 }
  while ours < @size or theirs < more.size {
    invariant 0 <= ours <= @size and 0 <= theirs <= more.size and 0 <= size <= ours + theirs
    invariant if is_sound { has_passed(had, ours, more, theirs, last.end) }
    invariant if is_sound and 0 < size <= @spare.size { @spare[size - 1] == last }
    invariant if is_sound and size <= @spare.size {
      are_joined(@spare[..size]) and covers_both(@spare[..size], had[..ours], more[..theirs])
    }

    invariant if is_orderly and are_apart(had, more) {
      size == number_separate(had[..ours], more) + number_separate(more[..theirs], had)
    }

    decreases @size + more.size - ours - theirs

    is_ours = theirs == more.size or (ours < @size and @slots[ours].start < more[theirs].start)
    next = if is_ours { @slots[ours] } else { more[theirs] }
    proof if is_sound { passes_the_next(had, ours, more, theirs, last.end, is_ours) }
    if is_ours { ours += 1 } else { theirs += 1 }

    if next.start < last.end { fail :overlapping }
    if size > 0 and next.start == last.end {
      last.end = next.end
    } else {
      last = next
      size += 1
    }

    // It carries on when it's out of room, since an overlap is the reason to give if there is one.
    if size <= @spare.size { @spare[size - 1] = last }
  }

  if size > @spare.size { fail :no_room }
  swap(edit @slots, edit @spare)
  @size = size
}

// Joins the stretches that touch, and leaves out those that are empty. Returns none if any overlap
// or run backward.
pub fn joined(given: [Stretch]) -> List<Stretch>? {
  claim never panics
  claim if result is some(all) {
    are_joined(all) and every position: Int { covers(all, position) == covers(given, position) }
  }

  claim if result is not none {
    every stretch in given { stretch.start <= stretch.end }
  }

  claim if result is not none {
    are_in_order(given.filter(stretch => stretch.start < stretch.end))
  }

  claim if are_joined(given) { result is not none }

  if given.any(stretch => stretch.end < stretch.start) { return none }

  var coverage = StretchSet.new(given.size)
  coverage.add(given.filter(stretch => stretch.start < stretch.end)) catch _ { return none }
  copy coverage.stretches()
}
