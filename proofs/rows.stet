part of rows

// How many of the lanes before this one are set.
pub spec fn set_before(bits: u64, lane: Int) -> Int {
  decreases lane
  claim 0 <= result <= max(lane, 0)

  if lane <= 0 { 0 } else { set_before(bits, lane - 1) + Int(has_bit(bits, lane - 1)) }
}

proof fn ones_are_set_lanes(bits: u8) {
  claim bits.count_ones() == set_before(bits, row_size) by { unfold set_before(bits, row_size) 9 }
}

proof fn lane_is_listed(bits: u8, lane: Lane) {
  require has_bit(bits, lane)
  claim lanes_of(bits)[set_before(bits, lane)] == lane

  prove set_before(bits, lane) == (bits & u8((1 << lane) - 1)).count_ones() by {
    cases lane
    unfold set_before(bits, lane) 9
  }

  table_is_right(bits, lane)
}

proof fn table_is_right(bits: u8, lane: Lane) {
  claim if has_bit(bits, lane) {
    set_lanes[bits][(bits & u8((1 << lane) - 1)).count_ones()] == lane
  } by {
    cases bits
  }
}

// If a mask has the marks of the row at `at`, its lanes are the next marked positions.
pub proof fn next_row(flags: [Bool], at: Int, bits: u8) {
  require at >= 0, every lane in 0..row_size { has_bit(bits, lane) == is_marked(flags, at + lane) }

  spec before = marked(flags, at)
  spec after = marked(flags, at + row_size)
  claim after.size == before.size + bits.count_ones()
  claim every nth in 0..after.size {
    after[nth]
      == if nth < before.size { before[nth] } else { at + lanes_of(bits)[nth - before.size] }
  }

  next_lanes(flags, at, bits, row_size)
  ones_are_set_lanes(bits)
}

proof fn next_lanes(flags: [Bool], at: Int, bits: u8, count: Int) {
  require at >= 0, 0 <= count <= row_size
  require every lane in 0..row_size { has_bit(bits, lane) == is_marked(flags, at + lane) }
  decreases count

  spec before = marked(flags, at)
  spec after = marked(flags, at + count)
  claim after.size == before.size + set_before(bits, count)
  claim every nth in 0..after.size {
    after[nth]
      == if nth < before.size { before[nth] } else { at + lanes_of(bits)[nth - before.size] }
  }

  if count > 0 {
    next_lanes(flags, at, bits, count - 1)
    if has_bit(bits, count - 1) { lane_is_listed(bits, count - 1) }
  }
}
