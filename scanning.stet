// Skips the scores that a cutoff turns away, many at a time.

import ./counting { has_no_nan }
import ./marks { is_marked, marked }
import ./rows { block_size, row_size }

// A scan stops soon after it has found this many.
const max_wanted = 256

// A scan stops once it has gone this far for each hit, since skipping is quicker from then on.
const sparse_gap = 512

// A scan goes no further than this from `start`, so that an offset fits in a u16.
const max_reach = 1 << 15

// The scores at `start..end` that might win. The first `count` offsets count from `start`.
pub data Hits {
  start: Size = 0,
  end: Size = 0,
  count: Size = 0,
  offsets: [u16; max_wanted + block_size] = [0; max_wanted + block_size],
}

// Goes on from `end`, and lists the scores that are above the cutoff or are NaN, or all of them if
// there's no cutoff. It stops soon after it has `wanted` or a NaN, and always gets further.
pub simd fn Hits.scan<Score: Number>(edit self, scores: [Score], cutoff: Score?, wanted: Int) {
  require @end < scores.size
  claim never panics
  claim old @end < @end <= scores.size
  claim old @end <= @start <= @end, @count <= @offsets.size

  // Each hit is a score that passes, and they're in order, so none is listed twice.
  claim every nth in 0..@count {
    @position(nth) < @end and passes(scores[@position(nth)], cutoff)
  }

  claim every later in 0..@count {
    every earlier in 0..later { @position(earlier) < @position(later) }
  }

  // None is missed.
  claim every at in old @end..@end {
    if passes(scores[at], cutoff) {
      any nth in 0..@count { @position(nth) == at }
    }
  }

  // A batch ends at a NaN, so little time is spent on what follows one.
  claim every at in old @end..@end - max_wanted { scores[at] == scores[at] }

  bar = cutoff else return @take_all(min(scores.size - @end, max_wanted))
  @start = @end + skip_blocks(scores[@end..], bar)
  rest = scores[@start..].first_items(max_reach)

  spec passing = rest.map(score => not (score <= bar))
  var count = 0, at = 0
  while at + block_size <= rest.size {
    // The offsets so far are those of just the scores before `at` that pass.
    invariant lists(@offsets, count, marked(passing, at))
    invariant has_no_nan(rest[..at])

    block = rest[at..at + block_size]
    for row in 0..block_size / row_size {
      invariant lists(@offsets, count, marked(passing, at + row * row_size))

      part = rows.load(block, row * row_size)
      passed = rows.mask(lane => not (part[lane] <= bar))
      proof rows.next_row(passing, at + row * row_size, passed)
      lanes = rows.lanes_of(passed)
      edit target = @offsets[count..count + row_size]
      for lane in 0..row_size { target[lane] = (lanes[lane] | u16(row * row_size)) + u16(at) }
      count += passed.count_ones()
    }

    at += block_size
    if count >= min(wanted, max_wanted) or at > count * sparse_gap or rows.has_nan(block) {
      proof {
        marks.marked_in_order(passing, at)
        marks.none_is_missed(passing, at)
      }

      (@count, @end) = (count, @start + at)
      return
    }
  }

  for offset in at..rest.size {
    invariant count < max_wanted + offset - at
    invariant lists(@offsets, count, marked(passing, offset))

    @offsets[count] = u16(offset)
    count += Int(not (rest[offset] <= bar))
  }

  proof { marks.none_is_missed(passing, rest.size) }

  (@count, @end) = (count, @start + rest.size)
}

pub spec fn Hits.position(self, nth: Int) -> Int { @start + Int(@offsets.get(nth) else 0) }

spec fn lists(offsets: [u16], count: Int, positions: [Int]) -> Bool {
  count == positions.size
    and count <= offsets.size
    and every nth in 0..count { offsets[nth] == positions[nth] }
}

pub spec fn passes<Score: Number>(score: Score, cutoff: Score?) -> Bool {
  if cutoff is some(bar) { not (score <= bar) } else { true }
}

inline fn Hits.take_all(edit self, count: Size) {
  for offset in 0..count { @offsets[offset] = u16(offset) }
  (@start, @end, @count) = (@end, @end + count, count)
}

// Returns a position that every score before is at or below the cutoff. Either the half block from
// there has a score that isn't, or it's too short to be one.
inline fn skip_blocks<Score: Number>(scores: [Score], cutoff: Score) -> Size {
  claim result <= scores.size
  claim every skipped in 0..result { scores[skipped] <= cutoff }

  var at: Size = 0
  while at + 32 <= scores.size {
    part = scores[at..at + 32]
    passed = rows.mask(lane => {
      not ((part[lane] <= cutoff)
        & (part[lane + 8] <= cutoff)
        & (part[lane + 16] <= cutoff)
        & (part[lane + 24] <= cutoff))
    })

    if passed != 0 { break }
    at += 32
  }

  at
}
