part of rows

// How many of the lanes before this one are set.
pub spec fn set_before(bits: u64, lane: Int) -> Int {
  decreases lane
  claim 0 <= result <= max(lane, 0)

  if lane <= 0 { 0 } else { set_before(bits, lane - 1) + Int(has_bit(bits, lane - 1)) }
}

proof fn lane_is_listed(bits: u8, lane: Lane) {
  require has_bit(bits, lane)
  claim lanes_of(bits)[set_before(bits, lane)] == lane

  ones_are_set_before(bits, lane)
  table_is_right(bits, lane)
}

proof fn table_is_right(bits: u8, lane: Lane) {
  claim if has_bit(bits, lane) {
    set_lanes[bits][(bits & u8((1 << lane) - 1)).count_ones()] == lane
  }
}

// If a mask has the marks of the row at `at`, its lanes are the next marked positions.
pub proof fn next_row(flags: [Bool], at: Int, bits: u8) {
  require at >= 0, every lane in 0..row_size { has_bit(bits, lane) == is_marked(flags, at + lane) }

  spec before = marked(flags, at)
  spec after = marked(flags, at + row_size)
  claim after.size == before.size + bits.count_ones()
  claim every nth in 0..after.size {
    after[nth]
      == if nth < before.size { before[nth] } else { at + lanes_of(bits)[nth - before.size] }
  }

  next_lanes(flags, at, bits, row_size)
}

proof fn next_lanes(flags: [Bool], at: Int, bits: u8, count: Int) {
  require at >= 0, 0 <= count <= row_size
  require every lane in 0..row_size { has_bit(bits, lane) == is_marked(flags, at + lane) }
  decreases count

  spec before = marked(flags, at)
  spec after = marked(flags, at + count)
  claim after.size == before.size + set_before(bits, count)
  claim every nth in 0..after.size {
    after[nth]
      == if nth < before.size { before[nth] } else { at + lanes_of(bits)[nth - before.size] }
  }

  if count > 0 {
    next_lanes(flags, at, bits, count - 1)
    if has_bit(bits, count - 1) { lane_is_listed(bits, count - 1) }
  }
}

// In a mask of a row's marks, the bits before a lane count the marks before it.
pub proof fn counts_in_row(flags: [Bool], at: Int, bits: u8) {
  require at >= 0, every lane in 0..row_size { has_bit(bits, lane) == is_marked(flags, at + lane) }
  claim every lane in 0..row_size {
    marked(flags, at + lane).size == marked(flags, at).size + set_before(bits, lane)
  }
}

// What `pack` does to a list when it's given that list's own next row.
pub proof fn packs_next_row<T: Exact>(
  now: [T],
  before: [T],
  was: [T],
  flags: [Bool],
  at: Int,
  keep: u8,
) {
  spec to = marked(flags, at).size

  require is_packed(before, was, flags, at), now.size == before.size, at + row_size <= now.size
  require every lane in 0..row_size { has_bit(keep, lane) == is_marked(flags, at + lane) }
  require every index in 0..now.size {
    identical(
      now[index],
      if to <= index < to + row_size {
        before[at + lanes_of(keep)[index - to]]
      } else {
        before[index]
      },
    )
  }

  claim is_packed(now, was, flags, at + row_size)
  claim marked(flags, at + row_size).size == to + keep.count_ones()

  next_row(flags, at, keep)
}

spec fn ones_before(bits: u8, lane: Lane) -> Int { (bits & u8((1 << lane) - 1)).count_ones() }

// Whether `left` is `bits` without its lowest `count` ones.
spec fn lacks_lowest(left: u8, bits: u8, count: Int) -> Bool {
  0 <= count <= row_size and count + left.count_ones() == bits.count_ones() and every lane in 0..8 {
    has_bit(left, lane) == (has_bit(bits, lane) and ones_before(bits, lane) >= count)
  }
}

proof fn lacks_one_more(left: u8, bits: u8, count: Int) {
  require left != 0, lacks_lowest(left, bits, count)
  claim lacks_lowest(left & (left - 1), bits, count + 1) by bits
}

proof fn ones_are_set_before(bits: u8, lane: Lane) {
  claim ones_before(bits, lane) == set_before(bits, lane)
}
