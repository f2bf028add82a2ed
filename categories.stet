// Limits how many candidates share a category, in fixed memory however many categories there are.
//
// Most categories are nowhere near their limit, so the candidates are only counted by their hashes,
// and categories are told apart just in the few buckets that are crowded.

import splitmix
import ./rank { Category }
import ./rows { row_size }
import ./splitting

// A bucket's low byte counts its candidates, and stops at this. The rest is a link to the first.
const max_tally = 255

// A later item of the category has to exceed the score.
type Cutoff<Score: Number> { category: Category, score: Score }

pub type Limiter<Score: Number> {
  pub readonly limit: Size,
  // How many winners each category had on earlier pages. This is only ever read.
  pub readonly shown: Map<Category, Size>,
  multiplier: u64,
  // The cutoffs of categories that have been over their limit, by hash. Without those, a stream
  // that a few categories dominate would put nearly every item in the buffer. One that's lost in a
  // collision only costs time.
  cutoffs: List<Cutoff<Score>>,
  cutoff_shift: Shift,
  // For each bucket, the most that any of its categories has been shown.
  head_starts: List<u8>,
  buckets: List<Int>,
  bucket_shift: Shift,
  // For each candidate, a link to the next in its bucket. A link is a position plus 1, or else 0.
  links: List<Int>,
  crowded: List<Int>,
  // The positions of the candidates found to be over the limit, and then of one category's members.
  positions: List<Int>,
  member_scores: List<Score>,
}

type Shift = Int where 1 <= it < 64

// Returns the shift that leaves a hash with more than `size` values, and at least 64.
fn shift_for(size: Int) -> Shift { 64 - u64(max(size, 63)).bit_width() }

inline fn hash(category: Category, multiplier: u64, shift: Shift) -> Int {
  Int((u64.wrap(category) *% multiplier) >> shift)
}

// `capacity` is the most candidates that will be checked at once.
pub fn Limiter.new(
  limit: Size,
  take shown: Map<Category, Size>,
  capacity: Size,
  hash_seed: u64,
) -> Limiter<Score> {
  multiplier = splitmix.increment ^ (splitmix.mix(hash_seed) <<% 1)
  bucket_shift = shift_for(2 * capacity)
  var head_starts = List.filled(1 << (64 - bucket_shift), u8(0))
  for category, count in shown {
    edit head_start = head_starts[hash(category, multiplier, bucket_shift)]
    head_start = max(head_start, u8(min(count, crowded_at(limit) - 1)))
  }

  // An unused entry holds a category that's never looked for there. Category 0 hashes to the first
  // entry, and since the multiplier is odd, the lowest Int hashes to the middle one.
  cutoff_shift = shift_for(capacity / (limit + 1))
  var cutoffs = List.filled(1 << (64 - cutoff_shift), Cutoff<Score> { category: 0, score: 0 })
  cutoffs[0].category = Int.min_value()

  // A bucket needs a head start or several candidates to be crowded.
  max_crowded = min(capacity / crowded_at(limit) + shown.size, capacity)
  Limiter {
    limit,
    shown,
    multiplier,
    cutoffs,
    cutoff_shift,
    buckets: List.filled(head_starts.size, 0),
    head_starts,
    bucket_shift,
    links: List.filled(capacity, 0),
    crowded: List.filled(max_crowded + 1, 0),
    positions: List.filled(capacity + row_size, 0),
    member_scores: List.filled(rows.padded(capacity), 0),
  }
}

// A bucket whose tally stays below this has no category that's over the limit.
fn crowded_at(limit: Size) -> Int { min(limit + 1, max_tally - 1) }

// False if the category is known to have all the winners that it may, none of them with less.
pub inline fn Limiter.admits(self, category: Category, score: Score) -> Bool {
  cutoff = @cutoffs[hash(category, @multiplier, @cutoff_shift)]
  (cutoff.category != category) | (score > cutoff.score)
}

// Finds the candidates that are over their category's limit, and returns how many there are. They
// have to be in the order that they arrived in.
pub simd fn Limiter.find_excess(
  edit self,
  scores: [Score],
  categories: [Category],
  edit scratch: [Score],
) -> Size {
  var excess = 0
  for number in 0..@fill_buckets(categories) {
    bucket = @crowded[number]
    var link = @buckets[bucket] >> 8
    while link != 0 {
      // Takes the first category's members off the chain, and leaves any others on it.
      category = categories[link - 1]
      var size = 0, first_other = 0, last_other = 0, other_count = 0
      while link != 0 {
        at = link - 1
        link = @links[at]
        if categories[at] == category {
          @member_scores[size] = scores[at]
          @positions[excess + size] = at
          size += 1
        } else {
          if last_other == 0 { first_other = at + 1 } else { @links[last_other - 1] = at + 1 }
          last_other = at + 1
          @links[at] = 0
          other_count += 1
        }
      }

      excess = @trim_members(category, size, excess, edit scratch)
      if other_count + Int(@head_starts[bucket]) >= crowded_at(@limit) { link = first_other }
    }
  }

  excess
}

// The positions of the `count` candidates that `find_excess` has just found.
pub fn Limiter.excess(self, count: Size) -> [Int] { @positions[..count] }

// Starts a count of how many items are sure to be within their limits. See `Limiter.count`.
pub simd fn Limiter.start_count(edit self) {
  edit buckets = @buckets[..@head_starts.size]
  for at, head_start in @head_starts { buckets[at] = head_start }
}

// Counts one more item, and returns whether it's sure that the limit has room for it. Categories
// that share a bucket are counted as one, which can only make that less likely.
pub inline fn Limiter.count(edit self, category: Category) -> Bool {
  edit tally = @buckets[hash(category, @multiplier, @bucket_shift)]
  tally += 1
  tally < crowded_at(@limit)
}

// Chains the candidates of each bucket in order, lists the crowded buckets, and returns how many.
inline fn Limiter.fill_buckets(edit self, categories: [Category]) -> Size {
  @start_count()
  edit buckets = @buckets[..]
  edit links = @links[..categories.size]
  last_roomy = crowded_at(@limit) - 1
  var count = 0
  for at, category in reverse categories {
    bucket = hash(category, @multiplier, @bucket_shift)
    tally = buckets[bucket] & max_tally
    links[at] = buckets[bucket] >> 8
    buckets[bucket] = ((at + 1) << 8) | min(tally + 1, max_tally)
    @crowded[count] = bucket
    count += Int(tally == last_roomy)
  }

  count
}

// Of a category's `size` members, whose positions start at `start`, leaves only those that are over
// the limit there. Returns where they end.
inline fn Limiter.trim_members(
  edit self,
  category: Category,
  size: Size,
  start: Size,
  edit scratch: [Score],
) -> Size {
  quota = if @shown.is_empty() { @limit } else { @limit - (@shown.get(category) else 0) }
  if size <= quota { return start }

  var split = splitting.split(@member_scores, size, max(quota, 1), edit scratch)
  @cutoffs[hash(category, @multiplier, @cutoff_shift)] = Cutoff { category, score: split.score }
  if quota <= 0 { return start + size }

  var end = start
  for at in 0..size by row_size {
    members = rows.first_lanes(size - at)
    over = members & ~split.take_best(rows.load(@member_scores, at), members)
    rows.pack(rows.load(@positions, start + at), over, edit @positions, end)
    end += over.count_ones()
  }

  end
}
