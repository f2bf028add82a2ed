// Limits how many candidates share a category, in fixed memory however many categories there are.
//
// Only the categories that were in the buffer at the latest trim are remembered. Each one that was
// full then has a cutoff of its own. Without those, a stream with too few categories to fill the
// collector, or one that a single category dominates, would put nearly every item in the buffer.

import splitmix
import ./rank { Candidate, Category, Rank }
import ./selection

// The candidates of one category. While they're trimmed, they're at `start..start + size`.
type Group<Score: Number> {
  category: Category,
  quota: Int,
  start: Size = 0,
  size: Size = 0,
  // The worst that was kept, if the category was full.
  threshold: Rank<Score>? = none,
}

pub type Limiter<Score: Number> {
  pub readonly limit: Size,
  // How many winners each category had on earlier pages. This is only ever read.
  pub readonly shown: Map<Category, Size>,
  hash_seed: u64,
  // A hash table with linear probing, which is never more than a quarter full. Each bucket holds 0
  // if it's empty, and otherwise one more than a position in `groups`.
  buckets: List<Size>,
  groups: List<Group<Score>>,
  // For each candidate that's being trimmed, its position in `groups`.
  group_numbers: List<Size>,
  scratch: List<Candidate<Score>>,
}

// `capacity` is the most candidates that will be trimmed at once.
pub fn Limiter.new(
  limit: Size,
  take shown: Map<Category, Size>,
  capacity: Size,
  hash_seed: u64,
) -> Limiter<Score> {
  Limiter {
    limit,
    shown,
    hash_seed,
    buckets: List.filled(1 << u64(4 * capacity).bit_width(), 0),
    groups: List.filled(capacity, Group<Score> { category: 0, quota: 0 }),
    group_numbers: List.filled(capacity, 0),
    scratch: List.filled(capacity, Candidate<Score>.unused(0)),
  }
}

// How many winners the category may have on this page.
fn Limiter.quota(self, category: Category) -> Int { @limit - (@shown.get(category) else 0) }

// False if the category is known to have all the winners that it may, each of them better.
pub fn Limiter.admits(self, category: Category, rank: Rank<Score>) -> Bool {
  entry = @buckets[@bucket_for(category)]
  if entry == 0 { return @quota(category) > 0 }
  if @groups[entry - 1].threshold is some(last) { rank.beats(last) } else { true }
}

// Moves the candidates that are within their category's limit to the front, and returns how many
// there are. All of them must have been admitted. The others are kept behind those, since each
// holds a slot that will be used again.
pub fn Limiter.trim(edit self, edit candidates: [Candidate<Score>]) -> Size {
  require candidates.size <= @scratch.size
  claim result <= candidates.size
  claim comes_from(candidates, old candidates)

  group_count = @count_groups(candidates)
  @sort_into_groups(edit candidates, group_count)

  var kept = 0
  for edit group in @groups[..group_count] {
    if group.size >= group.quota {
      edit members = candidates[group.start..group.start + group.size]
      selection.select_best(edit members, group.quota)
      group.threshold = members[group.quota - 1].rank
    }

    for at in group.start..group.start + min(group.size, group.quota) {
      candidates.swap(kept, at)
      kept += 1
    }
  }

  kept
}

spec fn comes_from<Score: Number>(after: [Candidate<Score>], before: [Candidate<Score>]) -> Bool {
  every candidate in after {
    any other in before { identical(candidate, other) }
  }
}

// Starts the table afresh, with a group for each category that's here, and returns their number.
fn Limiter.count_groups(edit self, candidates: [Candidate<Score>]) -> Size {
  @buckets.fill(0)
  var group_count = 0
  for at, candidate in candidates {
    bucket = @bucket_for(candidate.category)
    if @buckets[bucket] == 0 {
      @groups[group_count] = Group {
        category: candidate.category,
        quota: @quota(candidate.category),
      }

      group_count += 1
      @buckets[bucket] = group_count
    }

    number = @buckets[bucket] - 1
    @group_numbers[at] = number
    @groups[number].size += 1
  }

  group_count
}

// A counting sort. Each group is filled from its end, which leaves `start` right.
fn Limiter.sort_into_groups(edit self, edit candidates: [Candidate<Score>], group_count: Size) {
  claim comes_from(candidates, old candidates)

  var end = 0
  for edit group in @groups[..group_count] {
    end += group.size
    group.start = end
  }

  edit unsorted = @scratch[..candidates.size]
  unsorted.copy_from(candidates)
  for at, candidate in unsorted {
    edit group = @groups[@group_numbers[at]]
    group.start -= 1
    candidates[group.start] = candidate
  }
}

// Returns the bucket that holds the category, or else the empty one where it would go.
fn Limiter.bucket_for(self, category: Category) -> Size {
  mask = @buckets.size - 1
  var bucket = Int(splitmix.mix(u64.wrap(category) ^ @hash_seed) >> 1) & mask
  while @buckets[bucket] != 0 and @groups[@buckets[bucket] - 1].category != category {
    bucket = (bucket + 1) & mask
  }

  bucket
}
