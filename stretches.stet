// Keeps track of which positions of a stream are covered, in fixed memory.

import ./rank { Arrival }

// The positions from `start` up to `end`, which isn't one of them.
pub data Stretch { start: Arrival, end: Arrival }

pub type Obstacle = overlapping | no_room

pub type Coverage {
  // The first `size` are in order, with none empty and a gap after each.
  slots: List<Stretch>,
  size: Size,
  // The next slots are written here, so that an `add` can give up partway.
  spare: List<Stretch>,
} where size <= slots.size, spare.size == slots.size

// `room` is the most separate stretches that it can hold.
pub fn Coverage.new(room: Size) -> Coverage {
  slots = List.filled(room, Stretch { start: 0, end: 0 })
  Coverage { slots, size: 0, spare: slots }
}

pub fn Coverage.stretches(self) -> [Stretch] { @slots[..@size] }

// Covers more stretches, each of which has to end after it starts, and joins any that touch. Two
// that are out of order count as overlapping. If it fails, it covers what it did before.
pub fn Coverage.add(edit self, more: [Stretch]) fails Obstacle {
  var ours = 0, theirs = 0, size = 0, last = Stretch { start: 0, end: 0 }
  while ours < @size or theirs < more.size {
    is_ours = theirs == more.size or (ours < @size and @slots[ours].start < more[theirs].start)
    next = if is_ours { @slots[ours] } else { more[theirs] }
    if is_ours { ours += 1 } else { theirs += 1 }

    if next.start < last.end { fail :overlapping }
    if size > 0 and next.start == last.end {
      last.end = next.end
    } else {
      last = next
      size += 1
    }

    // It carries on when it's out of room, since an overlap is the reason to give if there is one.
    if size <= @spare.size { @spare[size - 1] = last }
  }

  if size > @spare.size { fail :no_room }
  swap(edit @slots, edit @spare)
  @size = size
}

// Joins the stretches that touch, and leaves out those that are empty. Returns none if any overlap
// or run backward.
pub fn joined(given: [Stretch]) -> List<Stretch>? {
  if given.any(stretch => stretch.end < stretch.start) { return none }

  var coverage = Coverage.new(given.size)
  coverage.add(given.filter(stretch => stretch.start < stretch.end)) catch _ { return none }
  copy coverage.stretches()
}
