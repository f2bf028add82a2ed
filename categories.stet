// Limits how many candidates share a category, in fixed memory however many categories there are.
//
// Most categories are nowhere near their limit, so the candidates are only counted by their hashes,
// and categories are told apart just in the few buckets that are crowded. If so many collide that
// this gets slow, they're sorted instead.

part proofs/categories

import splitmix
import ./counting { has_no_nan }
import ./heapsort
import ./marks { is_marked, is_packed, marked }
import ./rank { Category }
import ./rows { row_size }
import ./splitting { Split }

// A bucket is a tally in its low byte, which stops at this, and a link in the rest.
const max_tally = 255

// A chain is walked once for each category on it. Unless they're made to collide, that comes to far
// fewer steps than this for each candidate.
const max_walks = 8

inline fn tally_of(bucket: Int) -> Int { bucket & max_tally }
inline fn link_of(bucket: Int) -> Int { bucket >> 8 }

inline fn bucket_with(link: Int, tally: Int) -> Int {
  require 0 <= link < 1 << 55, 0 <= tally <= max_tally
  claim tally_of(result) == tally, link_of(result) == link

  (link << 8) | tally
}

// A later item of the category has to exceed the score.
type Cutoff<Score: Number> { category: Category, score: Score }

pub type Limiter<Score: Number> {
  pub readonly limit: Size,
  // How many winners each category had on earlier pages. This is only ever read.
  pub readonly shown: Map<Category, Size>,
  multiplier: u64,
  // The cutoffs of categories that have been over their limit, by hash. Without those, a stream
  // that a few categories dominate would put nearly every item in the buffer. One that's lost in a
  // collision only costs time.
  cutoffs: List<Cutoff<Score>>,
  cutoff_shift: Shift,
  // For each bucket, the most that any of its categories has been shown.
  head_starts: List<u8>,
  // This and the lists below are working space, which means nothing once its result has been read.
  // A bucket has a tally of its head start and its candidates, and a link to the first of those.
  // `chain_by_category` only needs the links and `count` the tallies, so they leave the other at 0.
  buckets: List<Int>,
  bucket_shift: Shift,
  // For each candidate, a link to the next in its bucket. A link is a position plus 1, or else 0.
  links: List<Int>,
  // The buckets that may have a category that's over the limit.
  crowded: List<Int>,
  // The positions of the candidates found to be over the limit, and then of one category's members.
  // Before it has any of those, `find_excess_by_sorting` borrows it to sort the categories in.
  positions: List<Int>,
  // The scores of those members.
  member_scores: List<Score>,
}
  where cutoffs.size == 1 << (64 - cutoff_shift),
    buckets.size == 1 << (64 - bucket_shift),
    head_starts.size == buckets.size,
    links.size < buckets.size,
    positions.size == links.size + row_size,
    member_scores.size == rows.padded(links.size)
  claim links_lead_on(@links)
  claim @crowded.size > min(@links.size / crowded_at(@limit) + @shown.size, @links.size)
  claim only_shown_start_ahead(@head_starts, @shown, @multiplier, @bucket_shift)
  claim @head_starts.all(head_start => head_start < crowded_at(@limit))
  claim every category, count in @shown {
    @head_starts[hash(category, @multiplier, @bucket_shift)] >= min(count, crowded_at(@limit) - 1)
  }

pub fn Limiter.capacity(self) -> Size { @links.size }

// How many more winners a category may have.
pub spec fn Limiter.quota(self, category: Int) -> Int { @limit - (@shown.get(category) else 0) }

// Whether a candidate's category has its quota of better ones: with a higher score, or the same
// score and an earlier position.
pub spec fn Limiter.is_over(self, scores: [Score], categories: [Int], at: Int) -> Bool {
  0 <= at < categories.size and number_ahead(scores, categories, at) >= @quota(categories[at])
}

pub spec fn number_ahead<Score: Number>(scores: [Score], categories: [Int], at: Int) -> Int {
  opaque
  range_list(0, scores.size).count(other => is_ahead(scores, categories, other, at))
}

pub spec fn is_ahead<Score: Number>(
  scores: [Score],
  categories: [Int],
  other: Int,
  at: Int,
) -> Bool {
  scores.size == categories.size
    and 0 <= at < scores.size
    and 0 <= other < scores.size
    and categories[other] == categories[at]
    and (scores[other] > scores[at] or (scores[other] == scores[at] and other < at))
}

// How many of a category's candidates have at least this score.
pub spec fn number_reaching<Score: Number>(
  scores: [Score],
  categories: [Int],
  category: Int,
  bar: Score,
) -> Int {
  opaque

  claim result >= 0

  range_list(0, scores.size).count(at => reaches(scores, categories, at, category, bar))
}

pub spec fn reaches<Score: Number>(
  scores: [Score],
  categories: [Int],
  at: Int,
  category: Int,
  bar: Score,
) -> Bool {
  scores.size == categories.size
    and 0 <= at < scores.size
    and categories[at] == category
    and scores[at] >= bar
}

// Whether these are the positions of just the candidates that are over the limit, each once.
pub spec fn Limiter.is_excess(self, positions: [Int], scores: [Score], categories: [Int]) -> Bool {
  marks.has_no_repeats(positions)
    and (every at in positions { @is_over(scores, categories, at) })
    and every at in 0..scores.size {
      if @is_over(scores, categories, at) { positions.has(at) }
    }
}

// Whether each cutoff is one that it already had, or one that its category's quota of candidates
// reach.
pub spec fn Limiter.has_fair_cutoffs(
  self,
  was: Limiter<Score>,
  scores: [Score],
  categories: [Int],
) -> Bool {
  every category: Category {
    every bar: Score {
      if @has_cutoff(category, bar) and not was.has_cutoff(category, bar) {
        bar == bar and number_reaching(scores, categories, category, bar) >= was.quota(category)
      }
    }
  }
}

// Whether a later item of the category has to exceed just this score.
pub spec fn Limiter.has_cutoff(self, category: Category, score: Score) -> Bool {
  cutoff = @cutoffs[hash(category, @multiplier, @cutoff_shift)]
  cutoff.category == category and identical(cutoff.score, score)
}

type Shift = Int where 1 <= it < 64

// Returns the shift that leaves a hash with more than `size` values, and at least 64.
fn shift_for(size: Int) -> Shift { 64 - u64(max(size, 63)).bit_width() }

inline fn hash(category: Category, multiplier: u64, shift: Shift) -> Int {
  claim 0 <= result < 1 << (64 - shift)

  Int((u64.wrap(category) *% multiplier) >> shift)
}

// `capacity` is the most candidates that will be checked at once.
pub fn Limiter.new(
  limit: Size,
  take shown: Map<Category, Size>,
  capacity: Size,
  hash_seed: u64,
) -> Limiter<Score> {
  claim result.limit == limit, identical(result.shown, shown), result.capacity() == capacity
  claim every category: Category {
    every score: Score { not result.has_cutoff(category, score) }
  }

  multiplier = splitmix.increment ^ (splitmix.mix(hash_seed) <<% 1)
  bucket_shift = shift_for(2 * capacity)
  var head_starts = List.filled(1 << (64 - bucket_shift), u8(0))
  for category, count in shown {
    edit head_start = head_starts[hash(category, multiplier, bucket_shift)]
    head_start = max(head_start, u8(min(count, crowded_at(limit) - 1)))
  }

  // An unused entry holds a category that's never looked for there. Category 0 hashes to the first
  // entry, and since the multiplier is odd, the lowest Int hashes to the middle one.
  cutoff_shift = shift_for(capacity / (limit + 1))
  var cutoffs = List.filled(1 << (64 - cutoff_shift), Cutoff<Score> { category: 0, score: 0 })
  cutoffs[0].category = Int.min_value()
  proof unused_hashes(multiplier, cutoff_shift)

  // A bucket needs a head start or several candidates to be crowded.
  max_crowded = min(capacity / crowded_at(limit) + shown.size, capacity)
  Limiter {
    limit,
    shown,
    multiplier,
    cutoffs,
    cutoff_shift,
    buckets: List.filled(head_starts.size, 0),
    head_starts,
    bucket_shift,
    links: List.filled(capacity, 0),
    crowded: List.filled(max_crowded + 1, 0),
    positions: List.filled(capacity + row_size, 0),
    member_scores: List.filled(rows.padded(capacity), 0),
  }
}

// A bucket whose tally stays below this has no category that's over the limit.
fn crowded_at(limit: Size) -> Int { min(limit + 1, max_tally - 1) }

// False if the category is known to have all the winners that it may, none of them with less.
pub inline fn Limiter.admits(self, category: Category, score: Score) -> Bool {
  claim result or any bar: Score { @has_cutoff(category, bar) and not (score > bar) }

  cutoff = @cutoffs[hash(category, @multiplier, @cutoff_shift)]
  prove cutoff.category != category or @has_cutoff(category, cutoff.score)
  (cutoff.category != category) | (score > cutoff.score)
}

// Finds the candidates that are over their category's limit, and returns how many there are. They
// have to be in the order that they arrived in.
pub simd fn Limiter.find_excess(
  edit self,
  scores: [Score],
  categories: [Category],
  edit scratch: [Score],
) -> Size {
  require scores.size == categories.size,
    scores.size <= @capacity(),
    rows.padded(scores.size) <= scratch.size
  spec was = old self
  spec is_sound = has_no_nan(scores)
  claim never panics
  claim terminates
  claim result <= scores.size, every nth in 0..result { 0 <= @positions[nth] < scores.size }

  // It lists exactly those that are over the limit, and none twice.
  claim if is_sound { was.is_excess(@excess(result), scores, categories) }

  // A category only gets a cutoff that its quota of candidates reach.
  claim if is_sound { @has_fair_cutoffs(was, scores, categories) }

  var excess = 0, steps_left: Int? = max_walks * scores.size
  crowded_count = @fill_buckets(categories)
  spec filled = self
  var keys: ProofOnly<List<Int>> = proof_only(@buckets_of(categories))
  for number in 0..crowded_count {
    invariant links_lead_on(@links) and @is_partway(was, excess, keys, scores, categories)
    invariant filled.are_keys(keys, categories)
    invariant every later in number..crowded_count {
      is_next(keys, @crowded[later], 0, filled.first_link(@crowded[later]))
    }

    invariant every bucket in 0..@buckets.size {
      if filled.is_crowded(keys, bucket) {
        any later in number..crowded_count { @crowded[later] == bucket }
      }
    }

    bucket = @crowded[number]
    crowd = crowded_at(@limit) - Int(@head_starts[bucket])
    spec first_keys = keys
    is_done = @trim_chain(
      scores,
      categories,
      bucket,
      crowd,
      edit steps_left,
      edit excess,
      edit scratch,
      edit keys,
      proof_only(was),
    )
    if not is_done {
      return @find_excess_by_sorting(scores, categories, edit scratch)
    }

    proof other_buckets_stay(bucket, keys, first_keys)
  }

  proof if is_sound {
    none_is_left_over(was, filled, @positions[..excess], keys, scores, categories)
  }

  excess
}

// Does all the work of `find_excess` again, in n log n time whatever the categories are.
simd fn Limiter.find_excess_by_sorting(
  edit self,
  scores: [Score],
  categories: [Category],
  edit scratch: [Score],
) -> Size {
  require scores.size == categories.size,
    scores.size <= @capacity(),
    rows.padded(scores.size) <= scratch.size
  spec was = old self
  spec is_sound = has_no_nan(scores)
  claim never panics
  claim terminates
  claim result <= scores.size, every nth in 0..result { 0 <= @positions[nth] < scores.size }
  claim if is_sound { was.is_excess(@excess(result), scores, categories) }
  claim if is_sound { @has_fair_cutoffs(was, scores, categories) }

  // The sorted categories are only needed until they're chained, so they go in `positions`.
  for at, category in categories { @positions[at] = category }
  heapsort.sort_first(edit @positions, categories.size)
  var keys: ProofOnly<List<Int>> =
    proof_only(sorted_buckets(@positions[..categories.size], categories))
  chain_by_category(@positions[..categories.size], categories, edit @buckets, edit @links)

  var excess = 0, steps_left: Int? = none
  for bucket in 0..categories.size + 1 {
    invariant links_lead_on(@links) and @is_partway(was, excess, keys, scores, categories)
    invariant are_left_from(bucket, keys)
    invariant every later in bucket..categories.size + 1 {
      is_next(keys, later, 0, @first_link(later))
    }

    // Each chain has just one category. But it's walked to its end, so only speed depends on the
    // sort.
    _ = @trim_chain(
      scores,
      categories,
      bucket,
      1,
      edit steps_left,
      edit excess,
      edit scratch,
      edit keys,
      proof_only(was),
    )
  }

  excess
}

// Gives each category a bucket of its own, which holds a link to the first of its candidates.
fn chain_by_category(
  sorted: [Category],
  categories: [Category],
  edit buckets: [Int],
  edit links: [Int],
) {
  require sorted.size < buckets.size, categories.size <= links.size
  spec keys = sorted_buckets(sorted, categories)
  claim is_chained(links, keys)
  claim every bucket in 0..buckets.size { is_next(keys, bucket, 0, link_of(buckets[bucket])) }
  claim if links_lead_on(old links) { links_lead_on(links) }

  buckets.fill(0)
  for at, category in reverse categories {
    invariant every bucket in 0..buckets.size {
      is_next(keys, bucket, at, link_of(buckets[bucket]))
    }

    invariant every done in at..keys.size { is_next(keys, keys[done], done + 1, links[done]) }

    edit bucket = buckets[sorted_bucket(sorted, category)]
    links[at] = link_of(bucket)
    bucket = bucket_with(at + 1, 0)
  }
}

// A category's bucket is the place where it first appears among the sorted ones.
fn sorted_bucket(sorted: [Category], category: Category) -> Int {
  claim 0 <= result <= sorted.size

  sorted.partition_point(other => other < category)
}

// Takes one category after another off a bucket's chain, until fewer than `crowd` candidates are
// left on it. If it has `steps_left`, it spends one on each candidate that it walks past, and
// returns false if they run out.
inline fn Limiter.trim_chain(
  edit self,
  scores: [Score],
  categories: [Category],
  bucket: Int,
  crowd: Int,
  edit steps_left: Int?,
  edit excess: Int,
  edit scratch: [Score],
  edit keys: ProofOnly<List<Int>>,
  was: ProofOnly<Limiter<Score>>,
) -> Bool {
  require scores.size == categories.size, 0 <= bucket < @buckets.size, crowd > 0
  spec is_sound = (old self).is_partway(was, old excess, old keys, scores, categories)
    and is_next(old keys, bucket, 0, (old self).first_link(bucket))
  claim if old steps_left is none { result and steps_left is none }
  claim if is_sound {
    @is_partway(was, excess, keys, scores, categories) and only_takes_from(bucket, keys, old keys)
  }

  claim if is_sound and result { keys.count_of(bucket) < crowd }

  var link = link_of(@buckets[bucket])
  while link != 0 {
    invariant links_lead_on(@links) and (steps_left is none) == (old steps_left is none)
    invariant if is_sound {
      @is_partway(was, excess, keys, scores, categories) and only_takes_from(bucket, keys, old keys)
    }

    invariant if is_sound {
      if link == 0 { keys.count_of(bucket) < crowd } else { is_next(keys, bucket, 0, link) }
    }

    decreases if link == 0 { 0 } else { categories.size + 1 - link }

    chain = @trim_first_category(
      scores,
      categories,
      link,
      edit excess,
      edit scratch,
      was,
      keys,
      proof_only(bucket),
    )
    keys = proof_only(keys_without(keys, categories, categories[link - 1]))
    link = if chain.other_count >= crowd { chain.first_other } else { 0 }
    if edit steps_left is some(steps) {
      steps -= chain.other_count
      if steps < 0 { return false }
    }
  }

  true
}

// Takes a chain's first category off it, and adds the members that are over the limit to the
// `excess` that are in `positions`.
inline fn Limiter.trim_first_category(
  edit self,
  scores: [Score],
  categories: [Category],
  first: Int,
  edit excess: Int,
  edit scratch: [Score],
  was: ProofOnly<Limiter<Score>>,
  keys: ProofOnly<List<Int>>,
  bucket: ProofOnly<Int>,
) -> Chain {
  require scores.size == categories.size, 1 <= first <= categories.size
  require 0 <= excess <= @positions.size
  spec rest = keys_without(keys, categories, categories[first - 1])
  spec is_sound = bucket >= 0
    and (old self).is_partway(was, old excess, keys, scores, categories)
    and is_next(keys, bucket, 0, first)
  claim if is_sound { @is_partway(was, excess, rest, scores, categories) }
  claim if is_sound {
    is_next(rest, bucket, 0, result.first_other) and result.other_count == rest.count_of(bucket)
  }

  category = categories[first - 1]
  proof if is_sound { counts_taken(keys, categories, category) }
  spec listed = @positions[..excess]
  chain = @take_members(scores, categories, first, excess, keys, bucket)
  prove @positions[..excess] == listed
  excess = @trim_members(
    category,
    chain.member_count,
    excess,
    edit scratch,
    proof_only(scores),
    proof_only(categories),
  )
  proof if is_sound and has_no_nan(scores) {
    lists_more_excess(
      was,
      listed,
      @positions[listed.size..excess],
      @positions[..excess],
      keys,
      scores,
      categories,
      category,
    )
  }

  chain
}

// What was taken off a bucket's chain, and what's left on it.
type Chain { member_count: Int, first_other: Int, other_count: Int }

// Takes the members of a chain's first category off it, and leaves any others on it. Their scores
// go in `member_scores`, and their positions in `positions` from `start` on.
inline fn Limiter.take_members(
  edit self,
  scores: [Score],
  categories: [Category],
  first: Int,
  start: Size,
  keys: ProofOnly<List<Int>>,
  bucket: ProofOnly<Int>,
) -> Chain {
  require scores.size == categories.size, 1 <= first <= categories.size, start <= @positions.size
  spec members = members_of(categories, categories[first - 1])
  spec rest = keys_without(keys, categories, categories[first - 1])
  spec is_sound = bucket >= 0
    and keys.size == categories.size
    and is_chained(old @links, keys)
    and is_next(keys, bucket, 0, first)
    and every at in 0..keys.size {
      if categories[at] == categories[first - 1] { keys[at] == bucket }
    }

  claim every at in 0..start { @positions[at] == (old @positions)[at] }
  claim result.member_count >= 0,
    start + result.member_count <= @positions.size,
    result.member_count <= @member_scores.size
  claim if is_sound {
    is_chained(@links, rest) and is_next(rest, bucket, 0, result.first_other)
  }

  claim every nth in start..start + result.member_count { 0 <= @positions[nth] < scores.size }
  claim if is_sound { result.other_count == rest.count_of(bucket) }
  claim if is_sound {
    has_members(
      @member_scores,
      @positions,
      start,
      result.member_count,
      scores,
      marked(members, scores.size),
    )
  }

  category = categories[first - 1]
  var link = first, size = 0, first_other = 0, last_other = 0, other_count = 0
  spec var done = 0
  while link != 0 {
    invariant links_lead_on(@links) and (link == 0 or link > last_other)
    invariant 0 <= done <= scores.size
      and size >= 0
      and start + size <= @positions.size
      and size <= @member_scores.size
    invariant every at in 0..start { @positions[at] == (old @positions)[at] }
    invariant every nth in start..start + size { 0 <= @positions[nth] < scores.size }
    invariant if is_sound { is_next(keys, bucket, done, link) }
    invariant if is_sound {
      has_members(@member_scores, @positions, start, size, scores, marked(members, done))
    }

    invariant if is_sound { other_count == rest[..done].count_of(bucket) }
    invariant if is_sound {
      is_relinked(@links, old @links, rest, bucket, done, first_other, last_other)
    }

    decreases if link == 0 { 0 } else { scores.size + 1 - link }

    at = link - 1
    link = @links[at]
    proof if is_sound {
      marks.none_between(members, done, at)
      prove rest[..at].count_of(bucket) == other_count by { counts_none(rest, bucket, done, at) }
      prove is_next(keys, bucket, at + 1, link)
      prove marked(members, at + 1).size == size + Int(categories[at] == category)
    }

    if categories[at] == category {
      @member_scores[size] = scores[at]
      @positions[start + size] = at
      size += 1
    } else {
      if last_other == 0 { first_other = at + 1 } else { @links[last_other - 1] = at + 1 }
      last_other = at + 1
      @links[at] = 0
      other_count += 1
    }

    spec done = at + 1
  }

  proof if is_sound {
    marks.none_between(members, done, scores.size)
    counts_none(rest, bucket, done, scores.size)
    relinked_is_chained(@links, old @links, rest, keys, bucket, done, first_other, last_other)
  }

  Chain { member_count: size, first_other, other_count }
}

// The positions of the `count` candidates that `find_excess` has just found.
pub fn Limiter.excess(self, count: Size) -> [Int] { @positions[..count] }

// Empties the buckets, so that each has just its head start, for `count` or `fill_buckets`.
pub simd fn Limiter.start_count(edit self) {
  claim every bucket in 0..@buckets.size { @buckets[bucket] == @head_starts[bucket] }

  edit buckets = @buckets[..@head_starts.size]
  for at, head_start in @head_starts { buckets[at] = head_start }
}

// Whether it has counted at least these since `start_count`, and they're all within the limit.
pub spec fn Limiter.has_counted(self, counted: [Int]) -> Bool {
  every category: Category {
    bucket = hash(category, @multiplier, @bucket_shift)
    counted.count_of(category)
      <= min(tally_of(@buckets[bucket]) - Int(@head_starts[bucket]), max(@quota(category), 0))
  }
}

// Counts one more item, and returns whether it's sure that the limit has room for it. Categories
// that share a bucket are counted as one, which can only make that less likely.
pub inline fn Limiter.count(edit self, category: Category) -> Bool {
  edit bucket = @buckets[hash(category, @multiplier, @bucket_shift)]
  tally = min(tally_of(bucket) + 1, max_tally)
  bucket = bucket_with(0, tally)
  tally < crowded_at(@limit)
}

// Chains the candidates of each bucket in order, lists the crowded buckets, and returns how many.
inline fn Limiter.fill_buckets(edit self, categories: [Category]) -> Size {
  spec was = old self
  spec keys = was.buckets_of(categories)
  claim result <= @crowded.size, is_chained(@links, keys)
  claim every bucket in 0..@buckets.size { is_next(keys, bucket, 0, @first_link(bucket)) }
  claim every nth in 0..result { 0 <= @crowded[nth] < @buckets.size }
  claim every later in 0..result {
    every earlier in 0..later { @crowded[earlier] != @crowded[later] }
  }

  claim every bucket in 0..@buckets.size {
    if was.is_crowded(keys, bucket) {
      any nth in 0..result { @crowded[nth] == bucket }
    }
  }

  @start_count()
  edit buckets = @buckets[..]
  edit links = @links[..categories.size]
  last_roomy = crowded_at(@limit) - 1
  var count = 0
  for at, category in reverse categories {
    invariant 0 <= count <= @crowded.size
    invariant links_lead_on(links)
    invariant every each in 0..buckets.size {
      tally_of(buckets[each])
        == min(Int(was.head_starts[each]) + keys[at..].count_of(each), max_tally)
    }

    invariant every each in 0..buckets.size { is_next(keys, each, at, link_of(buckets[each])) }
    invariant every done in at..keys.size { is_next(keys, keys[done], done + 1, links[done]) }
    invariant every nth in 0..count {
      0 <= @crowded[nth] < buckets.size and tally_of(buckets[@crowded[nth]]) > last_roomy
    }

    invariant every later in 0..count {
      every earlier in 0..later { @crowded[earlier] != @crowded[later] }
    }

    invariant every each in 0..buckets.size {
      if tally_of(buckets[each]) > last_roomy {
        any nth in 0..count { @crowded[nth] == each }
      }
    }

    bucket = hash(category, @multiplier, @bucket_shift)
    prove bucket == keys[at]
    proof few_are_crowded(was, @crowded[..count], keys[at + 1..])
    proof one_more_key(keys, at, buckets.size)
    tally = tally_of(buckets[bucket])
    links[at] = link_of(buckets[bucket])
    buckets[bucket] = bucket_with(at + 1, min(tally + 1, max_tally))
    @crowded[count] = bucket
    count += Int(tally == last_roomy)
  }

  count
}

// Of a category's `size` members, whose positions start at `start`, leaves only those that are over
// the limit there. Returns where they end.
inline fn Limiter.trim_members(
  edit self,
  category: Category,
  size: Size,
  start: Size,
  edit scratch: [Score],
  scores: ProofOnly<List<Score>>,
  categories: ProofOnly<List<Category>>,
) -> Size {
  require start + size <= @positions.size, size <= @member_scores.size
  spec was = old self
  spec members = marked(members_of(categories, category), scores.size)
  spec is_sound = has_no_nan(scores)
    and scores.size == categories.size
    and has_members(was.member_scores, was.positions, start, size, scores, members)
  claim start <= result <= start + size
  claim every nth in start..result {
    any from in start..start + size { @positions[nth] == was.positions[from] }
  }

  claim every at in 0..start { @positions[at] == was.positions[at] }
  claim if is_sound {
    was.is_excess_in(category, @positions[start..result], scores, categories)
  }

  claim if is_sound { @has_fair_cutoffs(was, scores, categories) }

  spec ours = @member_scores[..size]
  proof if is_sound { members_in_order(ours, scores, categories, category) }
  quota = if @shown.is_empty() { @limit } else { @limit - (@shown.get(category) else 0) }
  prove quota == was.quota(category)
  if size <= max(quota, 0) { return start }

  split = splitting.split(@member_scores, size, max(quota, 1), edit scratch)
  proof if is_sound {
    splitting.picks_a_score(split, ours, max(quota, 1))
    members_reaching(ours, scores, categories, category, split.score)
  }

  @cutoffs[hash(category, @multiplier, @cutoff_shift)] = Cutoff { category, score: split.score }
  prove if is_sound { @has_fair_cutoffs(was, scores, categories) }
  prove if is_sound { @positions[start..start + size] == members }
  if quota <= 0 { return start + size }

  end = keep_losers(edit @positions, start, @member_scores, size, split)
  prove every nth in start..end {
    @positions[nth] == was.positions[start + marked(losers(split, ours), size)[nth - start]]
  }

  proof if is_sound {
    losers_are_excess(was, @positions[start..end], ours, split, scores, categories, category)
  }

  end
}

// Of the `size` positions from `start` on, keeps those whose scores a split leaves out. Returns
// where they end.
inline fn keep_losers<Score: Number>(
  edit positions: [Int],
  start: Size,
  scores: [Score],
  size: Size,
  split: Split<Score>,
) -> Size {
  require start + size <= positions.size, size <= scores.size
  spec losing = losers(split, scores[..size])
  claim result == start + marked(losing, size).size
  claim every at in 0..start { positions[at] == (old positions)[at] }
  claim every nth in 0..result - start {
    positions[start + nth] == (old positions)[start + marked(losing, size)[nth]]
  }

  var rest = copy split, end = start, at = 0
  while at < size {
    invariant at >= 0 and at % row_size == 0 and end == start + marked(losing, at).size
    invariant every earlier in 0..start { positions[earlier] == (old positions)[earlier] }
    invariant is_packed(positions[start..], (old positions)[start..], losing, at)
    invariant split.leaves(rest, scores[..size], marks.all_of(size), at)

    spec (before, rest_before) = (positions[start..], rest)
    members = rows.first_lanes(size - at)
    row = rows.load(scores, at)
    best = rest.take_best(row, members)
    over = members & ~best
    rows.pack(rows.load(positions, start + at), over, edit positions, end)
    proof {
      splitting.takes_next_row(
        split,
        scores[..size],
        marks.all_of(size),
        at,
        rest_before,
        row,
        members,
        best,
        rest,
      )
      prove every lane in 0..row_size {
        has_bit(over, lane) == (has_bit(members, lane) and not has_bit(best, lane))
      }

      rows.packs_next_row(positions[start..], before, (old positions)[start..], losing, at, over)
    }

    end += over.count_ones()
    at += row_size
  }

  proof marks.none_between(losing, size, at)
  end
}
