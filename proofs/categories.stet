// Why the limiter finds exactly what's over the limit. The proofs give each candidate a key, which
// is its bucket while it's on that bucket's chain, and -1 once its category has been dealt with.

part of categories

spec fn Limiter.buckets_of(self, categories: [Category]) -> [Int] {
  hashes(categories, @multiplier, @bucket_shift)
}

spec fn hashes(categories: [Category], multiplier: u64, shift: Shift) -> [Int] {
  opaque

  claim result.size == categories.size
  claim every at in 0..result.size { result[at] == hash(categories[at], multiplier, shift) }

  categories.map(category => hash(category, multiplier, shift))
}

spec fn sorted_buckets(sorted: [Category], categories: [Category]) -> [Int] {
  opaque

  claim result.size == categories.size
  claim every at in 0..result.size { result[at] == sorted_bucket(sorted, categories[at]) }

  categories.map(category => sorted_bucket(sorted, category))
}

// Whether the buckets before `first` have all been dealt with.
spec fn are_left_from(first: Int, keys: [Int]) -> Bool {
  every key in keys { key == -1 or first <= key <= keys.size }
}

// Whether the candidates that are left are chained, and the first `excess` positions are right for
// those that have been dealt with.
spec fn Limiter.is_partway(
  self,
  was: Limiter<Score>,
  excess: Int,
  keys: [Int],
  scores: [Score],
  categories: [Category],
) -> Bool {
  @limit == was.limit
    and identical(@shown, was.shown)
    and keeps_together(keys, categories)
    and is_chained(@links, keys)
    and 0 <= excess <= keys.count_of(-1) <= keys.size
    and (every nth in 0..excess { 0 <= @positions[nth] < keys.size })
    and if has_no_nan(scores) {
      was.lists_excess(@positions[..excess], keys, scores, categories)
        and @has_fair_cutoffs(was, scores, categories)
    }
}

// Whether the members of each category share a key.
spec fn keeps_together(keys: [Int], categories: [Category]) -> Bool {
  keys.size == categories.size and every a in 0..keys.size {
    every b in 0..keys.size {
      if categories[a] == categories[b] { keys[a] == keys[b] }
    }
  }
}

spec fn Limiter.are_keys(self, keys: [Int], categories: [Category]) -> Bool {
  keeps_together(keys, categories) and every at in 0..keys.size {
    -1 <= keys[at] < @buckets.size and (keys[at] == -1 or keys[at] == @buckets_of(categories)[at])
  }
}

spec fn keys_without(keys: [Int], categories: [Int], category: Int) -> [Int] {
  opaque

  claim result.size == keys.size
  claim every at in 0..keys.size {
    result[at] == if at < categories.size and categories[at] == category { -1 } else { keys[at] }
  }

  range_list(0, keys.size)
    .map(at => if at < categories.size and categories[at] == category { -1 } else { keys[at] })
}

spec fn only_takes_from(bucket: Int, keys: [Int], before: [Int]) -> Bool {
  keys.size == before.size and every at in 0..keys.size {
    keys[at] == before[at] or (keys[at] == -1 and before[at] == bucket)
  }
}

spec fn members_of(categories: [Int], category: Int) -> [Bool] {
  opaque

  claim result.size == categories.size
  claim every at in 0..result.size { result[at] == (categories[at] == category) }

  categories.map(each => each == category)
}

spec fn has_members<Score: Number>(
  member_scores: [Score],
  positions: [Int],
  start: Int,
  size: Int,
  scores: [Score],
  members: [Int],
) -> Bool {
  size == members.size
    and start >= 0
    and start + size <= positions.size
    and size <= member_scores.size
    and every nth in 0..size {
      0 <= members[nth] < scores.size
        and positions[start + nth] == members[nth]
        and identical(member_scores[nth], scores[members[nth]])
    }
}

spec fn Limiter.first_link(self, bucket: Int) -> Int {
  if 0 <= bucket < @buckets.size { link_of(@buckets[bucket]) } else { 0 }
}

spec fn Limiter.is_crowded(self, keys: [Int], bucket: Int) -> Bool {
  0 <= bucket < @head_starts.size
    and keys.count_of(bucket) + Int(@head_starts[bucket]) >= crowded_at(@limit)
}

// Whether a link leads to the bucket's first candidate from `from` on, or is 0 if it has none.
spec fn is_next(keys: [Int], bucket: Int, from: Int, link: Int) -> Bool {
  from >= 0
    and (link == 0 or (from < link <= keys.size and keys[link - 1] == bucket))
    and every at in from..keys.size {
      if keys[at] == bucket { 0 < link <= at + 1 }
    }
}

spec fn is_chained(links: [Int], keys: [Int]) -> Bool {
  keys.size <= links.size and every at in 0..keys.size {
    if keys[at] >= 0 { is_next(keys, keys[at], at + 1, links[at]) }
  }
}

// Whether the bucket's candidates before `done` are on a chain of their own, from `first` to
// `last`.
spec fn is_relinked(
  links: [Int],
  before: [Int],
  keys: [Int],
  bucket: Int,
  done: Int,
  first: Int,
  last: Int,
) -> Bool {
  links.size == before.size
    and 0 <= last <= done <= keys.size <= links.size
    and (if last == 0 {
      first == 0
    } else {
      keys[last - 1] == bucket and links[last - 1] == 0 and is_next(keys, bucket, 0, first)
    })
    and (every at in last..done { keys[at] != bucket })
    and (every at in 0..last - 1 {
      if keys[at] == bucket { is_next(keys, bucket, at + 1, links[at]) }
    })
    and every at in 0..keys.size {
      if at >= done or keys[at] != bucket { links[at] == before[at] }
    }
}

// Whether these are the candidates that are over the limit, of those that have been dealt with.
spec fn Limiter.lists_excess(
  self,
  positions: [Int],
  keys: [Int],
  scores: [Score],
  categories: [Int],
) -> Bool {
  marks.has_no_repeats(positions)
    and (every at in positions {
      0 <= at < keys.size and keys[at] == -1 and @is_over(scores, categories, at)
    })
    and every at in 0..keys.size {
      if keys[at] == -1 and @is_over(scores, categories, at) { positions.has(at) }
    }
}

spec fn Limiter.is_excess_in(
  self,
  category: Int,
  positions: [Int],
  scores: [Score],
  categories: [Int],
) -> Bool {
  are_past(@quota(category), category, positions, scores, categories)
}

spec fn are_past<Score: Number>(
  quota: Int,
  category: Int,
  positions: [Int],
  scores: [Score],
  categories: [Int],
) -> Bool {
  marks.has_no_repeats(positions)
    and (every at in positions {
      0 <= at < categories.size
        and categories[at] == category
        and number_ahead(scores, categories, at) >= quota
    })
    and every at in 0..categories.size {
      if categories[at] == category and number_ahead(scores, categories, at) >= quota {
        positions.has(at)
      }
    }
}

spec fn losers<Score: Number>(split: Split<Score>, scores: [Score]) -> [Bool] {
  opaque

  claim result.size == scores.size
  claim every at in 0..scores.size {
    result[at] == not split.best(scores, marks.all_of(scores.size))[at]
  }

  split.best(scores, marks.all_of(scores.size)).map(is_best => not is_best)
}

spec fn are_scores_of<Score: Number>(
  category: Int,
  ours: [Score],
  scores: [Score],
  categories: [Int],
) -> Bool {
  members = marked(members_of(categories, category), scores.size)
  has_no_nan(scores)
    and scores.size == categories.size
    and ours.size == members.size
    and every nth in 0..ours.size { identical(ours[nth], scores[members[nth]]) }
}

proof fn unused_hashes(multiplier: u64, shift: Shift) {
  require multiplier & 1 == 1
  claim hash(0, multiplier, shift) == 0, hash(Int.min_value(), multiplier, shift) != 0
}

proof fn one_more_key(keys: [Int], at: Int, bucket_count: Int) {
  require 0 <= at < keys.size
  claim every bucket in 0..bucket_count {
    keys[at..].count_of(bucket) == keys[at + 1..].count_of(bucket) + Int(keys[at] == bucket)
  }
}

proof fn counts_none(keys: [Int], bucket: Int, from: Int, to: Int) {
  require 0 <= from <= to <= keys.size, every at in from..to { keys[at] != bucket }
  claim keys[..to].count_of(bucket) == keys[..from].count_of(bucket)
}

proof fn relinked_is_chained(
  links: [Int],
  before: [Int],
  rest: [Int],
  keys: [Int],
  bucket: Int,
  done: Int,
  first: Int,
  last: Int,
) {
  require bucket >= 0,
    is_chained(before, keys),
    only_takes_from(bucket, rest, keys),
    is_next(keys, bucket, done, 0)
  require is_relinked(links, before, rest, bucket, done, first, last)
  claim is_chained(links, rest), is_next(rest, bucket, 0, first)
}

proof fn other_buckets_stay(bucket: Int, keys: [Int], before: [Int]) {
  require only_takes_from(bucket, keys, before)
  claim every other: Int {
    if other >= 0 and other != bucket { keys.count_of(other) == before.count_of(other) }
  }
}

proof fn lists_more_excess<Score: Number>(
  limiter: Limiter<Score>,
  listed: [Int],
  more: [Int],
  all: [Int],
  keys: [Int],
  scores: [Score],
  categories: [Int],
  category: Int,
) {
  require keys.size == categories.size,
    every at in 0..keys.size {
      if categories[at] == category { keys[at] >= 0 }
    }

  require limiter.lists_excess(listed, keys, scores, categories),
    limiter.is_excess_in(category, more, scores, categories)
  require all == listed + more
  claim limiter.lists_excess(all, keys_without(keys, categories, category), scores, categories)
}

// A candidate that's over the limit would make its bucket crowded.
proof fn none_is_left_over<Score: Number>(
  was: Limiter<Score>,
  filled: Limiter<Score>,
  listed: [Int],
  keys: [Int],
  scores: [Score],
  categories: [Category],
) {
  require was.limit == filled.limit,
    identical(was.shown, filled.shown),
    scores.size == categories.size
  require filled.are_keys(keys, categories), was.lists_excess(listed, keys, scores, categories)
  require every bucket in 0..filled.buckets.size { not filled.is_crowded(keys, bucket) }
  claim was.is_excess(listed, scores, categories)

  prove every at in 0..keys.size {
    if keys[at] >= 0 { not was.is_over(scores, categories, at) }
  } by {
    fewer_ahead_than_in_bucket(keys, scores, categories, at)
  }
}

proof fn fewer_ahead_than_in_bucket<Score: Number>(
  keys: [Int],
  scores: [Score],
  categories: [Int],
  at: Int,
) {
  require 0 <= at < keys.size, keys.size == scores.size, keys.size == categories.size
  require every other in 0..keys.size {
    if categories[other] == categories[at] { keys[other] == keys[at] }
  }

  claim number_ahead(scores, categories, at) < keys.count_of(keys[at])

  prove every end in 0..keys.size + 1 {
    range_list(0, end).count(other => is_ahead(scores, categories, other, at)) + Int(at < end)
      <= keys[..end].count_of(keys[at])
  }
}

// A member's place in its category can be worked out from the members' scores alone.
proof fn place_of_member<Score: Number>(
  ours: [Score],
  scores: [Score],
  categories: [Int],
  category: Int,
  nth: Int,
) {
  require are_scores_of(category, ours, scores, categories), 0 <= nth < ours.size

  spec flags = members_of(categories, category)
  spec members = marked(flags, scores.size)
  claim number_ahead(scores, categories, members[nth]) == counting.place(ours, nth)

  (at, own) = (members[nth], ours[nth])
  marks.marked_in_order(flags, scores.size)
  marks.counts_marked(flags, scores.size, other => is_ahead(scores, categories, other, at))
  marks.counts_alike(
    members[..nth],
    other => is_ahead(scores, categories, other, at),
    ours[..nth],
    score => score >= own,
  )
  marks.counts_alike(
    members[nth..],
    other => is_ahead(scores, categories, other, at),
    ours[nth..],
    score => score > own,
  )
}

proof fn members_in_order<Score: Number>(
  ours: [Score],
  scores: [Score],
  categories: [Int],
  category: Int,
) {
  require are_scores_of(category, ours, scores, categories)

  spec members = marked(members_of(categories, category), scores.size)
  claim has_no_nan(ours), marks.has_no_repeats(members)
  claim every at in 0..scores.size {
    if categories[at] == category {
      members.has(at) and 0 <= number_ahead(scores, categories, at) < ours.size
    }
  }

  marks.marked_in_order(members_of(categories, category), scores.size)
  marks.none_is_missed(members_of(categories, category), scores.size)
  prove every nth in 0..ours.size {
    0 <= number_ahead(scores, categories, members[nth]) < ours.size
  } by {
    place_of_member(ours, scores, categories, category, nth)
  }
}

proof fn members_reaching<Score: Number>(
  ours: [Score],
  scores: [Score],
  categories: [Int],
  category: Int,
  bar: Score,
) {
  require are_scores_of(category, ours, scores, categories)
  claim number_reaching(scores, categories, category, bar) == counting.number_at_least(ours, bar)

  flags = members_of(categories, category)
  marks.counts_marked(flags, scores.size, at => reaches(scores, categories, at, category, bar))
  marks.counts_alike(
    marked(flags, scores.size),
    at => reaches(scores, categories, at, category, bar),
    ours,
    score => score >= bar,
  )
}

proof fn losers_are_excess<Score: Number>(
  limiter: Limiter<Score>,
  positions: [Int],
  ours: [Score],
  split: Split<Score>,
  scores: [Score],
  categories: [Int],
  category: Int,
) {
  spec members = marked(members_of(categories, category), scores.size)
  spec losing = marked(losers(split, ours), ours.size)
  spec quota = limiter.quota(category)

  require are_scores_of(category, ours, scores, categories), split.picks(ours, quota)
  require positions.size == losing.size,
    every nth in 0..losing.size { positions[nth] == members[losing[nth]] }

  claim limiter.is_excess_in(category, positions, scores, categories)

  members_in_order(ours, scores, categories, category)
  marks.marked_in_order(losers(split, ours), ours.size)
  marks.none_is_missed(losers(split, ours), ours.size)
  prove every nth in 0..ours.size {
    losers(split, ours)[nth] == (number_ahead(scores, categories, members[nth]) >= quota)
  } by {
    place_of_member(ours, scores, categories, category, nth)
    splitting.best_are_first(split, ours, quota, nth)
  }

  prove every nth in 0..ours.size {
    if is_marked(losers(split, ours), nth) { losing.has(nth) and positions.has(members[nth]) }
  }
}

pub spec fn Limiter.has_cutoffs_of(self, other: Limiter<Score>) -> Bool {
  identical(@cutoffs, other.cutoffs)
    and @multiplier == other.multiplier
    and @cutoff_shift == other.cutoff_shift
}

// Every chain ends, since each link leads to a later candidate.
spec fn links_lead_on(links: [Int]) -> Bool {
  every at in 0..links.size { links[at] == 0 or links[at] > at + 1 }
}

spec fn only_shown_start_ahead(
  head_starts: [u8],
  shown: Map<Category, Size>,
  multiplier: u64,
  shift: Shift,
) -> Bool {
  every bucket in 0..head_starts.size {
    head_starts[bucket] == 0
      or any entry in shown.entry_list() { hash(entry.key, multiplier, shift) == bucket }
  }
}

proof fn counts_taken(keys: [Int], categories: [Int], category: Int) {
  require keys.size == categories.size,
    every at in 0..keys.size {
      if categories[at] == category { keys[at] >= 0 }
    }

  spec rest = keys_without(keys, categories, category)
  claim rest.count_of(-1)
    == keys.count_of(-1) + marked(members_of(categories, category), keys.size).size
  claim every end in 0..keys.size + 1 {
    keys.count_of(-1) + marked(members_of(categories, category), end).size <= keys.size
  }

  prove every end in 0..keys.size + 1 {
    rest[..end].count_of(-1)
      == keys[..end].count_of(-1) + marked(members_of(categories, category), end).size
  }
}

// A bucket needs a head start or several candidates to be crowded, so their list has room for one
// more.
proof fn few_are_crowded<Score: Number>(limiter: Limiter<Score>, crowded: [Int], keys: [Int]) {
  require marks.has_no_repeats(crowded), keys.size <= limiter.links.size
  require every bucket in crowded { limiter.is_crowded(keys, bucket) }
  claim crowded.size < limiter.crowded.size

  (multiplier, shift) = (limiter.multiplier, limiter.bucket_shift)
  ahead = with_head_starts(limiter.head_starts, crowded)
  crowds_add_up(limiter, crowded, keys)
  theirs = hashes(limiter.shown.entry_list().map(entry => entry.key), multiplier, shift)
  pigeonhole(ahead, bucket => bucket, theirs)
}

spec fn with_head_starts(head_starts: [u8], buckets: [Int]) -> [Int] {
  buckets.filter(bucket => (head_starts.get(bucket) else 0) > 0)
}

proof fn crowds_add_up<Score: Number>(limiter: Limiter<Score>, crowded: [Int], keys: [Int]) {
  require marks.has_no_repeats(crowded),
    every bucket in crowded { limiter.is_crowded(keys, bucket) }
  decreases crowded.size

  spec ahead = with_head_starts(limiter.head_starts, crowded)
  claim marks.has_no_repeats(ahead), crowded.size <= number_among(keys, crowded)
  claim (crowded.size - ahead.size) * crowded_at(limiter.limit) <= number_among(keys, crowded)

  last = crowded.size - 1
  if last < 0 { return }
  crowds_add_up(limiter, crowded[..last], keys)
  prove every end in 0..keys.size + 1 {
    number_among(keys[..end], crowded)
      == number_among(keys[..end], crowded[..last]) + keys[..end].count_of(crowded[last])
  }
}

spec fn number_among(keys: [Int], buckets: [Int]) -> Int { keys.count(key => buckets.has(key)) }
