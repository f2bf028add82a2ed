part of buffer

spec fn Buffer.has_packed(self, was: Buffer<Score, Item>, best: [Bool], end: Int) -> Bool {
  is_packed(@scores, was.scores, best, end)
    and is_packed(@arrivals, was.arrivals, best, end)
    and is_packed(@categories, was.categories, best, end)
}

proof fn packs_no_more<Score: Number, Item: Owned>(
  now: Buffer<Score, Item>,
  was: Buffer<Score, Item>,
  best: [Bool],
  from: Int,
  to: Int,
) {
  require now.has_packed(was, best, from), best.size <= from <= to
  claim now.has_packed(was, best, to)
}

proof fn row_of_block(block: u64, row: Int) {
  require 0 <= row < 8
  claim every lane in 0..8 {
    has_bit(u8.wrap(block >> (row * row_size)), lane) == has_bit(block, row * row_size + lane)
  }
}

proof fn adds_row(moves: u64, keep: u8, row: Int, best: [Bool], start: Int) {
  spec done = row * row_size

  require 0 <= row < 8
  require every bit in 0..64 {
    has_bit(moves, bit) == (bit < done and is_marked(best, start + bit))
  }

  require every lane in 0..8 { has_bit(keep, lane) == is_marked(best, start + done + lane) }

  claim every bit in 0..64 {
    has_bit(moves | (u64(keep) << done), bit)
      == (bit < done + row_size and is_marked(best, start + bit))
  }
}
