// What the scripts beside this file use to draw a large hierarchy, and to check a ranking's time.

import likeness { Category, Lookalike, Problem, Taxonomy }
import random

pub data Wrong { what: Text }

pub fn check(is_right: Bool, what: Str) {
  if not is_right { fail Wrong { what } }
}

pub fn timed<T, E>(what: Str, work: fn() -> T fails E) -> T fails E {
  start = Clock.monotonic()
  answer = work()
  Console.print("{what}: {(Clock.monotonic() - start).ms()} ms")
  answer
}

fn time_of<T, E>(work: fn() -> T fails E) -> Duration fails E {
  start = Clock.monotonic()
  _ = work()
  Clock.monotonic() - start
}

// Checks that `ranking` takes no longer than is allowed, given the time of `rank`'s best ten for
// the query. They take turns and the fastest runs count, since a busy machine only ever adds time.
fn check_time(
  taxonomy: Taxonomy,
  query: [Text],
  what: Str,
  allowed: fn(Duration) -> Duration,
  ranking: fn() -> List<Lookalike> fails Problem,
) {
  // Each run of `rank` has the other on both sides, so a quiet spell can't favor it.
  var one_way = forever, both_ways = time_of(ranking)
  for round in 1..=25 {
    one_way = min(one_way, time_of(() => taxonomy.rank(query, 10)))
    both_ways = min(both_ways, time_of(ranking))

    // A miss gets more rounds, which only bring both times closer to the true ones.
    if round >= 5 and both_ways <= allowed(one_way) { break }
  }

  times = "{what}: {both_ways.micros()} µs, against {one_way.micros()} µs one way"
  Console.print(times)
  check(both_ways <= allowed(one_way), times)
}

pub fn check_query_time(taxonomy: Taxonomy, query: [Text], allowed: fn(Duration) -> Duration) {
  what = "resembling {query.size.with_noun("tag", "tags")} {query.first_items(1)}"
  check_time(taxonomy, query, what, allowed, () => taxonomy.rank_by_resemblance(query, 10, 0.0))
}

pub fn check_item_time(
  taxonomy: Taxonomy,
  item: Str,
  tags: [Text],
  allowed: fn(Duration) -> Duration,
) {
  what = "like an item of {tags.size.with_noun("tag", "tags")} {tags.first_items(1)}"
  check_time(taxonomy, tags, what, allowed, () => taxonomy.items_like(item, 10, 0.0))
}

// Tries queries of each size, from just the root to the narrowest categories, since the earlier a
// category is, the broader it tends to be. Each is also added as an item, to find those like it.
pub fn check_drawn_queries(
  edit taxonomy: Taxonomy,
  categories: [Category],
  sizes: [Size],
  allowed: fn(Duration) -> Duration,
) {
  var rng = random.new(2)
  for size in sizes {
    for among in [1, 10, 100, categories.size] {
      query = List.filled_by(size, _ => copy categories[rng.below(among)].name)
      check_query_time(taxonomy, query, allowed)

      item = "{size} among {among}"
      taxonomy.add(item, query)
      check_item_time(taxonomy, item, query, allowed)
    }
  }
}

// About the shape of a large ontology, where a third of the categories have two parents.
pub fn drawn_categories(count: Size, edit rng: random.Rng) -> List<Category> {
  List.filled_by(count, at => {
    parent_count = if at == 0 { 0 } else if at % 3 == 0 { 2 } else { 1 }
    Category { name: "c{at}", parents: List.filled_by(parent_count, _ => "c{rng.below(at)}") }
  })
}
