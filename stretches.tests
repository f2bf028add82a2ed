fn listed(pairs: [(Size, Size)]) -> List<Stretch> {
  pairs.map(((start, end)) => Stretch { start, end })
}

test "stretches that touch are joined, and only then counted" {
  var coverage = StretchSet.new(2)
  coverage.add(listed([(2, 4), (6, 8)]))
  coverage.add(listed([(0, 1), (4, 6)]))
  expect coverage.stretches() == listed([(0, 1), (2, 8)])
}

test "an overlap is found even after the room has run out" {
  var coverage = StretchSet.new(1)
  coverage.add(listed([(8, 9)]))
  expect coverage.add(listed([(0, 1), (2, 3)])) fails :no_room
  expect coverage.add(listed([(0, 1), (2, 3), (7, 9)])) fails :overlapping
  expect coverage.stretches() == listed([(8, 9)])
}

// The runs of a mask's set bits.
fn runs_of(mask: u8) -> List<Stretch> {
  var runs = List<Stretch>()
  for at in 0..8 {
    if ((mask >> at) & 1) == 0 { continue }
    if runs.last()?.end == at {
      runs[runs.size - 1].end += 1
    } else {
      runs.push(Stretch { start: at, end: at + 1 })
    }
  }

  runs
}

test "every two sets of eight positions are joined or refused as their masks would be" {
  room = each(0..=4)
  for first in 0..256 {
    var before = StretchSet.new(room)
    before.add(runs_of(u8(first))) catch _ { continue }
    for second in 0..256 {
      var coverage = copy before
      (more, both) = (runs_of(u8(second)), runs_of(u8(first | second)))
      if (first & second) != 0 {
        expect coverage.add(more) fails :overlapping
        expect coverage.stretches() == before.stretches()
      } else if both.size > room {
        expect coverage.add(more) fails :no_room
        expect coverage.stretches() == before.stretches()
      } else {
        coverage.add(more)
        expect coverage.stretches() == both
      }
    }
  }
}
