// Ranks a few articles that are held in two shards, and prints them in pages of three, with at most
// two articles by any author.

import bestfew { Collector }

table Author | title: Str {
  ann        | "Ann"
  bo         | "Bo"
  cy         | "Cy"
}

data Article { title: Text, author: Author, relevance: F64 }

const articles: List<Article> = [
  Article { title: "Sourdough", author: :ann, relevance: 0.9 },
  Article { title: "Rye", author: :bo, relevance: 0.7 },
  Article { title: "Brioche", author: :ann, relevance: 0.8 },
  Article { title: "Bagels", author: :ann, relevance: 0.75 },
  Article { title: "Pita", author: :cy, relevance: 0.7 },
  Article { title: "Naan", author: :bo, relevance: 0.4 },
  Article { title: "Focaccia", author: :bo, relevance: 0.2 },
]

const page_size = 3
const per_author = 2
const second_shard_start = 4

// Collects one shard's part of a page. Each item is an article's position in `articles`.
fn search_shard(start: Size, end: Size, cursor: bestfew.Cursor<F64>?) -> Collector<F64, Int> {
  var best = if cursor is some(previous) {
    Collector<F64, Int>.after(previous, page_size, first_arrival: start)
  } else {
    Collector<F64, Int>.new(page_size, per_category: per_author, first_arrival: start)
  }

  for at in start..end {
    best.offer(articles[at].relevance, at, Int(articles[at].author))
  }

  best
}

fn main() {
  var cursor: bestfew.Cursor<F64>? = none, page_number = 1
  loop {
    var best = search_shard(0, second_shard_start, cursor)
    best.merge(search_shard(second_shard_start, articles.size, cursor))
    page = best.page()

    Console.print("Page {page_number}")
    for winner in page.winners {
      article = articles[winner.item]
      Console.print("  {winner.score.to_fixed(2)} {article.title}, by {article.author.title}")
    }

    if page.next is none { return }
    cursor = page.next
    page_number += 1
  }
}
