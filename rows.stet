// Vector code for a row of eight numbers. A list that's read by rows is padded, so that its last
// rows need no code of their own.

part proofs/rows

import ./counting { has_no_nan }
import ./marks { is_marked, is_packed, marked }

pub const row_size = 8

// The rows of a block have one bit for each number in a u64.
pub const block_size = 64

pub type Lane = Int where 0 <= it < row_size
pub type ShortLane = u16 where it < row_size

// The most that's read at once is four rows.
pub fn padded(size: Size) -> Int { size.round_up(4 * row_size) }

// Returns a mask in which a lane's bit is set if it passes the test.
pub inline fn mask(test: fn(Lane) -> Bool) -> u8 {
  claim every lane in 0..row_size { has_bit(result, lane) == test(lane) }

  var bits: u8 = 0
  for lane in 0..row_size {
    bits |= if test(lane) { u8(1) << lane } else { 0 }
  }

  bits
}

// For each mask, the lanes whose bits are set, in order.
const set_lanes: [[ShortLane; row_size]; 256] = list_set_lanes()

fn list_set_lanes() -> [[ShortLane; row_size]; 256] {
  var lanes: [[ShortLane; row_size]; 256] = [[0; row_size]; 256]
  for bits in 0..256 {
    var count = 0
    for lane in 0..row_size {
      if ((bits >> lane) & 1) == 1 {
        lanes[bits][count] = u16(lane)
        count += 1
      }
    }
  }

  lanes
}

// Returns the lanes whose bits are set, in order, and then zeros.
pub inline fn lanes_of(bits: u8) -> [ShortLane; row_size] { set_lanes[bits] }

pub inline fn load<T: Number>(numbers: [T], at: Int) -> [T; row_size] {
  claim every lane in 0..row_size { identical(result[lane], numbers[at + lane]) }

  source = numbers[at..at + row_size]
  var row: [T; row_size] = [0; row_size]
  for lane in 0..row_size { row[lane] = source[lane] }
  row
}

pub inline fn store<T: Number>(row: [T; row_size], edit numbers: [T], at: Int) {
  claim every to in 0..numbers.size {
    identical(numbers[to], if at <= to < at + row_size { row[to - at] } else { (old numbers)[to] })
  }

  edit target = numbers[at..at + row_size]
  for lane in 0..row_size { target[lane] = row[lane] }
}

// Whether any of these whole rows has a NaN. It reads no further than the first that does.
pub inline fn has_nan<T: Number>(numbers: [T]) -> Bool {
  require numbers.size % row_size == 0
  claim result == not has_no_nan(numbers)

  for number in 0..numbers.size / row_size {
    row = load(numbers, number * row_size)
    if mask(lane => row[lane] != row[lane]) != 0 { return true }
  }

  false
}

// Writes the lanes that `keep` has bits for at `at`, in order. It overwrites a whole row there.
pub inline fn pack<T: Number>(row: [T; row_size], keep: u8, edit numbers: [T], at: Int) {
  claim every to in 0..numbers.size {
    identical(
      numbers[to],
      if at <= to < at + row_size { row[lanes_of(keep)[to - at]] } else { (old numbers)[to] },
    )
  }

  lanes = set_lanes[keep]
  var packed: [T; row_size] = [0; row_size]
  for lane in 0..row_size { packed[lane] = row[lanes[lane]] }
  store(packed, edit numbers, at)
}

// Returns the mask of a row's first `count` lanes, or of all of them if that's more than it has.
pub inline fn first_lanes(count: Int) -> u8 {
  claim every lane in 0..row_size { has_bit(result, lane) == (lane < count) }

  u8((1 << min(count, row_size)) - 1)
}

// Returns up to `wanted` of a mask's lowest bits, and takes that many off `wanted`.
pub inline fn take_lowest(bits: u8, edit wanted: Int) -> u8 {
  claim every lane in 0..row_size {
    has_bit(result, lane) == (has_bit(bits, lane) and set_before(bits, lane) < old wanted)
  }

  claim wanted == old wanted - min(max(old wanted, 0), bits.count_ones())

  var left = bits
  while left != 0 and wanted > 0 {
    invariant lacks_lowest(left, bits, old wanted - wanted)
    invariant wanted >= 0 or wanted == old wanted

    proof lacks_one_more(left, bits, old wanted - wanted)
    left &= left - 1
    wanted -= 1
  }

  bits ^ left
}
