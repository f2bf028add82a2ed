// The words in which proofs say which items of a list the vector code picks out. None of it is
// built.

// Nothing is marked past the end of the list, so a padded row needs no case of its own.
pub spec fn is_marked(marks: [Bool], at: Int) -> Bool { 0 <= at < marks.size and marks[at] }

// The marked positions before `end`, each once and in order.
pub spec fn marked(marks: [Bool], end: Int) -> [Int] {
  decreases end
  claim result.size <= max(end, 0)
  claim every nth in 0..result.size { nth <= result[nth] < end and is_marked(marks, result[nth]) }

  if end <= 0 { return [] }
  if is_marked(marks, end - 1) {
    marked(marks, end - 1) + [end - 1]
  } else {
    marked(marks, end - 1)
  }
}

pub proof fn marked_in_order(marks: [Bool], end: Int) {
  decreases end

  spec all = marked(marks, end)
  claim every later in 0..all.size {
    every earlier in 0..later { all[earlier] < all[later] }
  }

  if end > 0 { marked_in_order(marks, end - 1) }
}

pub proof fn none_is_missed(marks: [Bool], end: Int) {
  decreases end
  claim every at in 0..end {
    if is_marked(marks, at) { marked(marks, end).has(at) }
  }

  if end > 0 { none_is_missed(marks, end - 1) }
}

pub proof fn none_past_the_end(marks: [Bool], end: Int) {
  require end >= marks.size
  decreases end
  claim marked(marks, end) == marked(marks, marks.size)

  if end > marks.size { none_past_the_end(marks, end - 1) }
}

// A filter keeps the items at the positions that pass its test.
pub proof fn filter_keeps_marked<T: Exact>(
  items: [T],
  test: fn(T) -> Bool,
  marks: [Bool],
  end: Int,
) {
  require 0 <= end <= items.size, every at in 0..end { is_marked(marks, at) == test(items[at]) }
  decreases end

  spec kept = items[..end].filter(test)
  claim kept.size == marked(marks, end).size
  claim every nth in 0..kept.size { identical(kept[nth], items[marked(marks, end)[nth]]) }

  if end > 0 { filter_keeps_marked(items, test, marks, end - 1) }
}
