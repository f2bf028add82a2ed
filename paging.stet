// Reads the winners, and says where the next page starts.

part of bestfew

// Where a page ended. It's plain data, so it can be saved or sent to a client.
pub data Cursor<Score: Number> {
  // The score and the position of the page's last winner.
  score: Score,
  arrival: Arrival,
  per_category: Size?,
  // With a limit, how many winners each category has had on this page and those before it.
  shown: Map<Category, Size>,
} where score == score, "a cursor's score can't be NaN"

pub Cursor<Score: Number + Json> is Json

fn Cursor.rank(self) -> Rank<Score> { Rank { score: @score, arrival: @arrival } }

// The rules of the page that follows.
internal spec fn Cursor.rules(self, count: Int) -> Rules<Score> {
  limit = if @per_category is some(per_category) {
    some(winning.Limit { per_category, shown: @shown })
  } else {
    none
  }

  Rules { count, limit, last_shown: Rank { score: @score, arrival: @arrival } }
}

// `next` is none if the page isn't full, which means that the stream has no more winners, or none
// that exceed the minimum.
pub data Page<Score: Number, Item: Owned> {
  winners: List<Winner<Score, Item>>,
  next: Cursor<Score>?,
}

// Returns the winners so far, best first. More items can be offered afterward.
pub fn Collector.winners<Score: Number, Item: Owned + Copy>(
  edit self,
) -> List<Winner<Score, Item>> {
  claim terminates
  claim identical(@offered, old @offered), @next_arrival == old @next_arrival
  claim if (old self).is_valid() { @is_valid() }
  claim if (old self).is_valid() {
    winning.are_the_winners_above(@rules(), @offered, @minimum, entries_of(result))
      and winning.are_the_winners(@rules(), @not_ruled_out(), entries_of(result))
  }

  // None is at or below the minimum.
  claim if (old self).is_valid() and @minimum is some(least) {
    every winner in result { winner.score > least }
  }

  // There are never too many, in all or from one category.
  claim if (old self).is_valid() { winning.is_within_limits(@rules(), entries_of(result)) }

  @drop_losers()
  order = ordering.best_first(@buffer.scores[..@buffer.size])
  winners = order.map(position => @winner_at(Int(position)))

  proof if (old self).is_valid() {
    lists_the_winners(self, old self, order, entries_of(winners))
    winning.winners_keep_to_limits(@rules(), @not_ruled_out(), entries_of(winners))
    winning.are_the_usual_winners(@rules(), @offered, @minimum, entries_of(winners))
  }

  winners
}

inline fn Collector.winner_at<Score: Number, Item: Owned + Copy>(
  self,
  at: Size,
) -> Winner<Score, Item> {
  require at < @buffer.size
  claim identical(result.entry(), @buffer.entries()[at])

  Winner<Score, Item> {
    score: @buffer.scores[at],
    item: @buffer.item(at),
    category: @buffer.categories[at],
    arrival: @buffer.arrivals[at],
  }
}

// Returns the winners so far, with a cursor for `Collector.after` to continue from.
pub fn Collector.page<Score: Number, Item: Owned + Copy>(edit self) -> Page<Score, Item> {
  spec is_sound = (old self).is_valid()
  claim if is_sound {
    @is_valid()
      and winning.are_the_winners_above(@rules(), @offered, @minimum, entries_of(result.winners))
      and winning.are_the_winners(@rules(), @not_ruled_out(), entries_of(result.winners))
  }

  claim identical(@offered, old @offered), @next_arrival == old @next_arrival
  claim terminates
  claim (result.next is not none) == (result.winners.size == @count and @count > 0)

  // The later pages have just what this one leaves, so no winner is shown twice and none is missed.
  claim if is_sound and result.next is some(cursor) {
    every count: Size {
      winning.has_the_rest(cursor.rules(count), @rules(), @offered)
    }
  }

  claim if result.next is some(cursor) {
    winning.follows(cursor.rules(0), @rules(), entries_of(result.winners))
  }

  claim if is_sound and result.winners.size < @count {
    winning.leaves_none(@rules(), @not_ruled_out())
  }

  winners = @winners()
  next = if winners.size == @count { @cursor_after(winners) } else { none }
  proof if is_sound {
    if next is some(cursor) {
      winning.full_page_is_usual(@rules(), @offered, @minimum, entries_of(winners))
      prove every count: Size {
        winning.has_the_rest(cursor.rules(count), @rules(), @offered)
      } by {
        winning.next_page_has_the_rest(cursor.rules(count), @rules(), @offered, entries_of(winners))
      }
    }

    winning.above_has_the_exceeding(@offered, @minimum)
    winning.short_page_is_last(@rules(), @not_ruled_out(), entries_of(winners))
  }

  Page { winners, next }
}

// The cursor that leads on from a page with these winners.
fn Collector.cursor_after(self, winners: [Winner<Score, Item>]) -> Cursor<Score>? {
  claim (result is none) == winners.is_empty()
  claim if result is some(cursor) {
    winning.follows(cursor.rules(0), @rules(), entries_of(winners))
  }

  last = try winners.last()
  var cursor = @terms().cursor_at(Rank { score: last.score, arrival: last.arrival })
  if @limiter is some(limiter) {
    edit shown = cursor.shown
    for done, winner in winners {
      invariant every category: Category {
        (shown.get(category) else 0)
          == (limiter.shown.get(category) else 0)
            + winning.number_in(category, entries_of(winners)[..done])
      }

      shown.get_or_insert(winner.category, 0) += 1
    }
  }

  cursor
}

// Whether an item ranks with those of earlier pages.
inline fn Collector.was_shown(self, score: Score, arrival: Arrival) -> Bool {
  @last_shown is some(last) and not last.beats(Rank { score, arrival })
}
