// Checks the rankings' times on large hierarchies with few items, and prints them.

import likeness { Taxonomy }
import random
import ./measures { check_drawn_queries, check_query_time, drawn_categories, timed }

fn four_times_or_a_millisecond(one_way: Duration) -> Duration { max(one_way * 4, 1ms) }

// With so few items, a ranking's time nearly all goes on the hierarchy.
fn large_vocabulary(category_count: Size, sizes: [Size]) {
  var rng = random.new(1)
  categories = drawn_categories(category_count, edit rng)
  var taxonomy = Taxonomy.new(categories)
  timed("{category_count.with_commas()} categories, and 3,000 items of 14 tags", () => {
    for item in 0..3_000 {
      taxonomy.add("i{item}", List.filled_by(14, _ => "c{rng.below(category_count)}"))
    }
  })

  for size in [1, 2, 5, 0] {
    query = categories.last_items(size).map(category => category.name)
    check_query_time(taxonomy, query, four_times_or_a_millisecond)
  }

  check_drawn_queries(edit taxonomy, categories, sizes, four_times_or_a_millisecond)
}

fn main() {
  large_vocabulary(50_000, [1, 2, 14, 50])
  large_vocabulary(350_000, [1, 3])
}
