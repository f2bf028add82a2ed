// Offers many items at once. A vector scan finds the scores that pass the cutoff, which are called
// hits, and only those are looked at one by one.

part of bestfew

// Offers a run of items, with the winners that `offer` would give one by one, but compares many
// scores at a time. `item_at` and `category_at` are given a position in `scores`, and are only
// called for items that might win. Items are made in order and at most once, but a category may be
// asked for again, and mustn't change. It stops at a NaN, with the items before it offered and
// those after it not.
pub fn Collector.offer_all(
  edit self,
  scores: [Score],
  item_at: fn(Size) -> Item,
  category_at: fn(Size) -> Category = no_category,
) fails NotANumber {
  spec offered_count = winning.first_nan(scores)
  claim never allocates
  claim terminates
  claim fails == (offered_count < scores.size)
  claim @next_arrival == old @next_arrival + offered_count + Int(fails)
  claim if (old self).is_valid() { @has_seen_more(old self, offered_count + Int(fails)) }

  @offer_batch(
    scores,
    item_at,
    category_at,
    proof_only(winning.batch_of<Score, Item>(scores, [], [], @next_arrival)),
  )
}

// Puts every item of a batch in category 0, for a caller that has no categories.
pub fn no_category(_position: Size) -> Category { 0 }

// All the work of `offer_all`. A proof can't store what a function that's passed in would return,
// so it has to be told that by `batch`, which doesn't exist when the program runs. proved.stet
// passes one that has the items and the categories, and `offer_all` one that has only the scores.
internal fn Collector.offer_batch(
  edit self,
  scores: [Score],
  item_at: fn(Size) -> Item,
  category_at: fn(Size) -> Category,
  batch: ProofOnly<List<Entry<Score, Item>>>,
) fails NotANumber {
  spec has_the_scores = is_batch(batch, scores, old @next_arrival)
  spec is_sound = has_the_scores and (old self).is_valid() and every at in 0..batch.size {
    identical(batch[at].item, some(item_at(at))) and batch[at].category == category_at(at)
  }

  claim identical(@offered, old @offered + batch)
  claim if has_the_scores {
    fails == (batch.size < scores.size)
      and @next_arrival == old @next_arrival + batch.size + Int(fails)
  }

  claim if is_sound { @is_valid() }

  first = @next_arrival
  @next_arrival += scores.size
  @note_offers(proof_only(batch))
  prove if is_sound { is_last_batch(@offered, batch, scores, first) }

  // A few scores that all lose aren't worth starting a scan for.
  if scores.size < 16 and @gate.has_cutoff and scores.all(score => score <= @gate.threshold) {
    proof if is_sound { winners_get_in(self) }
    return @settle(proof_only(@next_arrival))
  }

  var hits = Hits {}, looked_to: Size = 0
  while hits.end < scores.size {
    invariant if has_the_scores { hits.end <= batch.size }
    invariant if is_sound { @is_ready() and @settled == first + hits.end }
    decreases (scores.size - looked_to, scores.size - hits.end)

    hits.scan(scores, @cutoff(), @buffer.room())

    proof if is_sound { scan_finds_the_needed(self, hits, batch, scores, first) }
    if hits.count > 0 and hits.start >= looked_to {
      start = hits.start
      ahead = lookahead.window(scores[start..], @count)
      looked_to = start + ahead.size
      proof if is_sound { rest_of_batch(@offered, batch, scores, first, start, ahead) }
      if @look_ahead(
        ahead,
        at => category_at(start + at),
        proof_only(batch[min(start, batch.size)..]),
      ) {
        proof if is_sound { none_is_needed(self, hits, 0, batch, scores, first, start) }
        @settle(proof_only(first + start))
        hits.end = start
        continue
      }
    }

    var done: Size = 0
    while done < hits.count {
      invariant @is_as_strict_as(old self)
      invariant if has_the_scores { stops_at_nan(hits, done, batch.size) }
      invariant @next_arrival == first + scores.size
      invariant identical(@rules(), (old self).rules())
      invariant if is_sound {
        @is_ready() and has_the_needed(hits, done, @needed_in(batch), @settled - first)
      }

      done = @take_hits(scores, first, hits, done, item_at, category_at, proof_only(batch))
    }

    proof if is_sound {
      none_is_needed(self, hits, done, batch, scores, first, hits.end)
    }

    @settle(proof_only(first + hits.end))
  }
}

// Raises the cutoff, and returns true, if it finds one that `count` winners among these scores are
// above. The caller has to offer all of them next.
fn Collector.look_ahead(
  edit self,
  scores: [Score],
  category_at: fn(Size) -> Category,
  coming: ProofOnly<List<Entry<Score, Item>>>,
) -> Bool {
  spec is_sound = (old self).is_ready()
    and are_coming(coming, old @offered, scores)
    and every at in 0..coming.size { coming[at].category == category_at(at) }
  claim if is_sound { @is_ready() }
  claim if result { scores.size > 0 }

  while @reach < @scratch.size and lookahead.has_many_above(scores, @cutoff(), 2 * @reach) {
    invariant identical(@rules(), (old self).rules())
    invariant if is_sound { @is_ready() }

    floor =
      lookahead.find_floor(scores, @last_shown?.score, @reach, edit @scratch) else return false
    if floor.above < @count or (@gate.has_cutoff and floor.score <= @gate.threshold) {
      return false
    }

    if @has_winners_above(floor.score, scores, category_at, coming) {
      spec was = self
      split = Split { score: floor.score, ties: 0 }
      @gate.cut_at(split, edit @buffer)
      proof if is_sound {
        if @limiter is none {
          all_between_are_allowed(@rules(), @offered, coming, scores, floor.score)
        }

        cuts_at_a_floor(self, was, split)
      }

      return true
    }

    // If the limit keeps leaving too few, this outgrows the scratch, and it never looks again.
    @reach += @count / 4 + 1
  }

  false
}

// Whether the category limit is sure to leave `count` of the scores that are above the floor.
fn Collector.has_winners_above(
  edit self,
  floor: Score,
  scores: [Score],
  category_at: fn(Size) -> Category,
  coming: ProofOnly<List<Entry<Score, Item>>>,
) -> Bool {
  spec rules = (old self).rules()
  spec is_sound = floor == floor
    and counting.has_no_nan(scores)
    and are_coming(coming, old @offered, scores)
    and every at in 0..coming.size { coming[at].category == category_at(at) }
  claim if (old self).is_ready() { @is_ready() }
  claim if is_sound and result and @limiter is not none {
    winning.allowed_ahead(rules, @offered, floor, 0) >= @count
  }

  edit limiter = @limiter else return true
  limiter.start_count()
  var hits = Hits {}, sure = 0
  spec var counted: [Int] = []
  spec var done = 0
  while hits.end < scores.size and sure < @count {
    invariant sure == counted.size and 0 <= done <= hits.end <= scores.size
    invariant limiter.has_counted(counted)
    invariant if is_sound { are_above(counted, rules, coming, done, floor) }

    hits.scan(scores, floor, @count)
    for nth, offset in hits.offsets[..hits.count] {
      invariant sure == counted.size and 0 <= done <= hits.end
      invariant every later in nth..hits.count { done <= hits.position(later) }
      invariant limiter.has_counted(counted)
      invariant if is_sound { are_above(counted, rules, coming, done, floor) }

      at = hits.start + offset
      prove at == hits.position(nth)
      if @last_shown is some(last) and scores[at] >= last.score { continue }
      category = category_at(at)
      has_room = limiter.count(category)
      sure += Int(has_room)
      proof if is_sound { one_more_above(counted, rules, coming, done, floor, at) }
      spec counted = if has_room { counted + [category] } else { counted }
      spec done = if has_room { at + 1 } else { done }
    }
  }

  proof same_cutoffs(rules, @offered, limiter, old @limiter, @settled)
  proof if is_sound {
    counted_are_allowed(counted, rules, limiter, @offered, coming, done, floor)
  }

  sure >= @count
}

// Offers the hits from `from` on, until the buffer fills, and returns the first that it didn't
// reach. `first` is the position of the batch in the stream.
inline fn Collector.take_hits(
  edit self,
  scores: [Score],
  first: Arrival,
  hits: Hits,
  from: Size,
  item_at: fn(Size) -> Item,
  category_at: fn(Size) -> Category,
  batch: ProofOnly<List<Entry<Score, Item>>>,
) -> Size fails NotANumber {
  require from < hits.count <= hits.offsets.size
  spec was = old self
  spec needed = was.needed_in(batch)
  spec is_before_nan = is_batch(batch, scores, first) and stops_at_nan(hits, from, batch.size)
  spec is_sound = is_before_nan
    and was.is_ready()
    and is_last_batch(was.offered, batch, scores, first)
    and has_the_needed(hits, from, needed, was.settled - first)
    and every at in 0..batch.size {
      identical(batch[at].item, some(item_at(at))) and batch[at].category == category_at(at)
    }

  claim if succeeds {
    from < result <= hits.count and @next_arrival == was.next_arrival
  }

  claim if succeeds and is_before_nan { stops_at_nan(hits, result, batch.size) }
  claim if fails and is_before_nan {
    batch.size < scores.size and @next_arrival == first + batch.size + 1
  }

  claim if fails { @settled == @next_arrival }
  claim if is_sound { @is_ready() }
  claim if succeeds and is_sound { has_the_needed(hits, result, needed, @settled - first) }

  Staged { count, done, is_at_nan } = @stage_hits(scores, first, hits, from, category_at, batch)
  spec staged = @buffer
  @buffer.add_staged(count, arrival => item_at(arrival - first))
  last = first + hits.start + hits.offsets[done - 1]
  @settled = proof_only(last + 1)
  proof if is_sound {
    // With its item made, each new candidate is the batch's own entry for that position.
    prove every at in was.buffer.size..@buffer.size {
      identical(@buffer.entry(at), batch[staged.arrivals[at] - first])
    }

    admits_the_staged(self, was, staged, batch, scores, first)
  }

  if @buffer.room() == 0 { @drop_losers() }
  if is_at_nan {
    @next_arrival = last + 1
    fail NotANumber { arrival: last }
  }

  done
}

// How many hits were staged, how many are done, and whether the last of those was a NaN.
type Staged { count: Size, done: Size, is_at_nan: Bool }

// Stages the hits that get in, until there's no room for more or it has reached a NaN.
inline fn Collector.stage_hits(
  edit self,
  scores: [Score],
  first: Arrival,
  hits: Hits,
  from: Size,
  category_at: fn(Size) -> Category,
  batch: ProofOnly<List<Entry<Score, Item>>>,
) -> Staged {
  require from < hits.count <= hits.offsets.size, first + scores.size <= Int.max_value()
  spec was = old self
  spec needed = was.needed_in(batch)
  spec start = was.settled - first
  spec is_before_nan = is_batch(batch, scores, first) and stops_at_nan(hits, from, batch.size)
  spec is_sound = is_before_nan
    and was.is_ready()
    and is_last_batch(was.offered, batch, scores, first)
    and has_the_needed(hits, from, needed, start)
    and every at in 0..batch.size { batch[at].category == category_at(at) }
  claim from < result.done <= hits.count, hits.position(result.done - 1) < scores.size
  claim @buffer.size + result.count <= @buffer.capacity()
  claim every at in 0..@buffer.size + result.count { reaches(@buffer.scores[at], was.cutoff()) }
  claim every at in @buffer.size..@buffer.size + result.count {
    exceeds(@buffer.scores[at], was.minimum)
  }

  claim every at in 0..@buffer.size { identical(@buffer.entry(at), was.buffer.entry(at)) }
  claim if is_before_nan {
    if result.is_at_nan {
      hits.position(result.done - 1) == batch.size
    } else {
      stops_at_nan(hits, result.done, batch.size)
    }
  }

  claim if is_sound {
    has_staged(
      @buffer,
      result.count,
      was.rules(),
      batch,
      needed,
      first,
      start,
      hits.position(result.done - 1) + 1,
    )
  }

  proof if is_sound { winners_get_in(self) }
  room = @buffer.room()
  var count = 0, done = from
  spec var end = start
  for nth, offset in hits.offsets[from..hits.count] {
    invariant done == from + nth and count >= 0 and (count < room or (count == 0 and room == 0))
    invariant nth == 0 or (end == hits.position(done - 1) + 1 and end <= scores.size)
    invariant if is_before_nan { stops_at_nan(hits, done, batch.size) }
    invariant if is_sound { has_the_needed(hits, done, needed, end) }
    invariant if is_sound {
      has_staged(@buffer, count, was.rules(), batch, needed, first, start, end)
    }

    at = hits.start + offset
    score = scores[at]
    prove at == hits.position(done)
    prove if is_before_nan { at <= batch.size and (at == batch.size) == (score != score) }
    proof if is_sound { next_hit(hits, done, needed, end) }
    prove if is_sound and is_marked(needed, at) {
      is_in(batch[at], was.offered) and was.would_admit(batch[at])
    }

    done += 1
    spec end = at + 1
    if score != score { return Staged { count, done, is_at_nan: true } }
    if room == 0
        or (@gate.has_cutoff and score <= @gate.threshold)
        or @was_shown(score, first + at) {
      continue
    }

    // A category's cutoff is hard to predict, so it only decides whether this is overwritten.
    category = category_at(at)
    @buffer.stage(count, score, category, first + at)
    count += Int(@limiter?.admits(category, score) else true)
    if count == room { break }
  }

  Staged { count, done, is_at_nan: false }
}
