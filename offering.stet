// Offers items one at a time, or passes over them.

part of bestfew

// A score was NaN, which has no place in any order.
pub data NotANumber { arrival: Arrival }

NotANumber is Shown {
  fn text(self) -> Text { "the score of item {@arrival} isn't a number" }
}

// Offers the stream's next item. A NaN is refused, but still takes up its position in the stream.
pub inline fn Collector.offer(edit self, score: Score, take item: Item, category: Category = 0)
    fails NotANumber {
  claim never allocates
  spec entry = Entry<Score, Item> { score, item: old item, category, arrival: old @next_arrival }
  claim terminates
  claim fails == (score != score)
  claim @next_arrival == old @next_arrival + 1
  claim identical(@offered, if fails { old @offered } else { old @offered + [entry] })
  claim if (old self).is_valid() { @is_valid() and @has_seen_more(old self, 1) }

  arrival = @next_arrival
  @next_arrival += 1
  @note_offers(proof_only(if score == score { [entry] } else { [] }))
  proof if (old self).is_valid() { winners_get_in(self) }

  // A tie loses, since this item came later. A NaN passes this test, and is caught below.
  if (score <= @gate.threshold) & @gate.is_branching { return @settle(proof_only(arrival + 1)) }
  if score != score {
    @settle(proof_only(arrival + 1))
    fail NotANumber { arrival }
  }

  @consider(score, item, category, arrival)
}

// The rest of `offer`. It has no vector code, but `simd` keeps it from being inlined, which leaves
// the caller's loop simple enough to vectorize. That loop is otherwise ten times slower, which
// test/cutoff.sh would catch.
simd fn Collector.consider(
  edit self,
  score: Score,
  take item: Item,
  category: Category,
  arrival: Arrival,
) {
  require score == score, arrival < Int.max_value()
  spec was = old self
  spec entry = Entry<Score, Item> { score, item: old item, category, arrival }
  spec is_sound = was.is_ready() and is_in(entry, was.offered) and was.has_no_winner_before(arrival)
  claim @settled == arrival + 1
  claim if is_sound { @is_ready() }

  proof if is_sound {
    winners_get_in(self)
    winning.is_only_one(@offered, entry)
  }

  if @buffer.room() == 0 or @was_shown(score, arrival) { return @settle(proof_only(arrival + 1)) }

  var is_admitted = true
  if @gate.has_cutoff { is_admitted = score > @gate.threshold }
  if @limiter is some(limiter) { is_admitted &= limiter.admits(category, score) }
  @buffer.push_if(is_admitted, score, item, category, arrival)
  @settled = proof_only(arrival + 1)
  proof if is_sound {
    admits_the_winners(self, was, if is_admitted { [entry] } else { [] })
  }

  if @buffer.room() == 0 or arrival >= @busy_until { @end_round() }
}

// Makes room if the buffer is full, and chooses how `offer` tests the next items. A branch is the
// quicker way when fewer than about one in three gets in.
fn Collector.end_round(edit self) {
  claim if (old self).is_on_track() { @is_ready() }

  is_full = @buffer.room() == 0
  if is_full { @drop_losers() }

  is_busy = is_full and @next_arrival - @round_start < 3 * @count
  @gate.branch_if(not is_busy)
  @busy_until = if is_busy { @next_arrival + 4 * @count } else { Int.max_value() }
  @round_start = @next_arrival
}

// Passes over the stream's next `count` items, which take up their positions but can't win. For
// items that are at or below the cutoff, that's the same as offering them.
pub inline fn Collector.pass_over(edit self, count: Int) {
  require count >= 0
  claim never allocates
  claim terminates
  claim identical(@offered, old @offered), @next_arrival == old @next_arrival + count
  claim identical(@cutoff(), (old self).cutoff())
  claim if (old self).is_valid() { @is_valid() and @has_seen_more(old self, count) }

  @pass_over_losers(count, proof_only([]))
}

// All the work of `pass_over`. Proofs may count any of the items as offered, so long as those are
// at or below the cutoff. `losers` doesn't exist when the program runs, so it changes no winner.
internal inline fn Collector.pass_over_losers(
  edit self,
  count: Int,
  losers: ProofOnly<List<Entry<Score, Item>>>,
) {
  require count >= 0
  spec was = old self
  spec is_sound = was.is_valid() and is_stream(losers) and every entry in losers {
    0 <= entry.arrival - was.next_arrival < count and not exceeds(entry.score, was.cutoff())
  }

  claim identical(@offered, was.offered + losers), @next_arrival == was.next_arrival + count
  claim if is_sound { @is_valid() }

  @next_arrival += count
  @note_offers(losers)
  proof if is_sound { winners_get_in(self) }
  @settle(proof_only(@next_arrival))
}
