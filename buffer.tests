import random

test "a partition keeps the better candidates whole and in order, but none that's struck out" {
  size = each(1, 8, 63, 64, 65, 200)
  var rng = random.new(size), buffer = Buffer<Int, Text>.new(size)
  scores = List.filled_by(size, _ => rng.below(5))
  for at, score in scores { buffer.push_if(true, score, "item {at}", -at, 10 + at) }
  struck = List.filled_by(size, at => at).filter(_ => rng.below(4) == 0)
  buffer.strike(struck, each(0, 2))

  ties = each(0, 3, size)
  buffer.partition(Split { score: 2, ties })
  live = List.filled_by(size, at => at).filter(at => not struck.has(at))
  kept = live.filter(at => scores[at] > 2) + live.filter(at => scores[at] == 2).first_items(ties)
  expect buffer.size == kept.size
  for to, from in kept.sorted() {
    expect (buffer.scores[to], buffer.arrivals[to]) == (scores[from], 10 + from)
    expect buffer.categories[to] == -from and buffer.item(to) == "item {from}"
  }

  expect buffer.struck.all(bits => bits == 0)
}
