// The words in which proofs say which items of a list the vector code picks out. None of it is
// built.

// Nothing is marked past the end of the list, so a padded row needs no case of its own.
pub spec fn is_marked(marks: [Bool], at: Int) -> Bool { 0 <= at < marks.size and marks[at] }

// The marked positions before `end`, each once and in order.
pub spec fn marked(marks: [Bool], end: Int) -> [Int] {
  decreases end
  claim result.size <= max(end, 0)
  claim every nth in 0..result.size { nth <= result[nth] < end and is_marked(marks, result[nth]) }

  if end <= 0 { return [] }
  if is_marked(marks, end - 1) {
    marked(marks, end - 1) + [end - 1]
  } else {
    marked(marks, end - 1)
  }
}

pub proof fn marked_in_order(marks: [Bool], end: Int) {
  decreases end

  spec all = marked(marks, end)
  claim every later in 0..all.size {
    every earlier in 0..later { all[earlier] < all[later] }
  }

  if end > 0 { marked_in_order(marks, end - 1) }
}

pub proof fn none_is_missed(marks: [Bool], end: Int) {
  decreases end
  claim every at in 0..end {
    if is_marked(marks, at) { marked(marks, end).has(at) }
  }

  if end > 0 { none_is_missed(marks, end - 1) }
}

pub proof fn none_between(marks: [Bool], from: Int, to: Int) {
  require 0 <= from <= to, every at in from..to { not is_marked(marks, at) }
  decreases to
  claim marked(marks, to) == marked(marks, from)

  if to > from { none_between(marks, from, to - 1) }
}

// A filter keeps the items at the positions that pass its test.
pub proof fn filter_keeps_marked<T: Exact>(
  items: [T],
  test: fn(T) -> Bool,
  marks: [Bool],
  end: Int,
) {
  require 0 <= end <= items.size, every at in 0..end { is_marked(marks, at) == test(items[at]) }
  decreases end

  spec kept = items[..end].filter(test)
  claim kept.size == marked(marks, end).size
  claim every nth in 0..kept.size { identical(kept[nth], items[marked(marks, end)[nth]]) }

  if end > 0 { filter_keeps_marked(items, test, marks, end - 1) }
}

// Whether a list's marked items before `end` have moved to its front, and those from `end` on are
// as they were.
pub spec fn is_packed<T: Exact>(now: [T], was: [T], marks: [Bool], end: Int) -> Bool {
  kept = marked(marks, end)
  end >= 0
    and now.size == was.size
    and marks.size <= was.size
    and (every nth in 0..kept.size { identical(now[nth], was[kept[nth]]) })
    and every at in end..now.size { identical(now[at], was[at]) }
}

pub proof fn packs_none<T: Exact>(now: [T], was: [T], marks: [Bool], from: Int, to: Int) {
  require is_packed(now, was, marks, from),
    from <= to,
    every at in from..to { not is_marked(marks, at) }
  claim is_packed(now, was, marks, to), marked(marks, to) == marked(marks, from)
}

pub spec fn all_of(size: Int) -> [Bool] {
  opaque

  claim result.size == max(size, 0), every at in 0..size { result[at] }

  range_list(0, size).map(_ => true)
}

pub spec fn has_no_repeats(positions: [Int]) -> Bool {
  every later in 0..positions.size {
    every earlier in 0..later { positions[earlier] != positions[later] }
  }
}

// To count the marked positions that pass a test, it's enough to look at those.
pub proof fn counts_marked(marks: [Bool], end: Int, test: fn(Int) -> Bool) {
  require every at in 0..end {
    if test(at) { is_marked(marks, at) }
  }

  decreases end
  claim range_list(0, end).count(test) == marked(marks, end).count(test)

  if end > 0 { counts_marked(marks, end - 1, test) }
}

// Two lists have the same count if their items pass in the same places.
pub proof fn counts_alike<A: Exact, B: Exact>(
  a: [A],
  in_a: fn(A) -> Bool,
  b: [B],
  in_b: fn(B) -> Bool,
) {
  require a.size == b.size, every at in 0..a.size { in_a(a[at]) == in_b(b[at]) }
  decreases a.size
  claim a.count(in_a) == b.count(in_b)

  if a.size > 0 { counts_alike(a[..a.size - 1], in_a, b[..a.size - 1], in_b) }
}

// A list of all the positions up to its size, in any order, has `count` that are below `count`.
pub proof fn fills_its_range(positions: [Int], count: Int) {
  require has_no_repeats(positions), 0 <= count <= positions.size
  require every at in positions { 0 <= at < positions.size }
  claim positions.count(at => at < count) == count

  counts_each_once(positions, positions.size)
  prove every end in count..positions.size + 1 {
    number_listed(positions, end) <= number_listed(positions, count) + end - count
  }
}

// How many of the positions before `end` are in the list.
pub spec fn number_listed(positions: [Int], end: Int) -> Int {
  decreases end
  claim 0 <= result <= max(end, 0)

  if end <= 0 {
    0
  } else {
    number_listed(positions, end - 1) + Int(positions.has(end - 1))
  }
}

pub proof fn counts_each_once(positions: [Int], end: Int) {
  require has_no_repeats(positions), end >= 0, every at in positions { at >= 0 }
  decreases end
  claim positions.count(at => at < end) == number_listed(positions, end)

  if end > 0 { counts_each_once(positions, end - 1) }
}
