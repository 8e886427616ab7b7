// Runs the package on large and awkward hierarchies, checks its answers and prints its times.

import likeness { Category, Lookalike, Problem, Taxonomy }
import random

data Wrong { what: Text }

fn check(is_right: Bool, what: Str) {
  if not is_right { fail Wrong { what } }
}

fn timed<T, E>(what: Str, work: fn() -> T fails E) -> T fails E {
  start = Clock.monotonic()
  answer = work()
  Console.print("{what}: {(Clock.monotonic() - start).ms()} ms")
  answer
}

fn time_of<T, E>(work: fn() -> T fails E) -> Duration fails E {
  start = Clock.monotonic()
  _ = work()
  Clock.monotonic() - start
}

// Checks that `ranking` takes no longer than is allowed, given the time of `rank`'s best ten for
// the query. They take turns and the fastest runs count, since a busy machine only ever adds time.
fn check_time(
  taxonomy: Taxonomy,
  query: [Text],
  what: Str,
  allowed: fn(Duration) -> Duration,
  ranking: fn() -> List<Lookalike> fails Problem,
) {
  // Each run of `rank` has the other on both sides, so a quiet spell can't favor it.
  var one_way = forever, both_ways = time_of(ranking)
  for _ in 0..5 {
    one_way = min(one_way, time_of(() => taxonomy.rank(query, 10)))
    both_ways = min(both_ways, time_of(ranking))
  }

  times = "{what}: {both_ways.micros()} µs, against {one_way.micros()} µs one way"
  Console.print(times)
  check(both_ways <= allowed(one_way), times)
}

fn check_query_time(taxonomy: Taxonomy, query: [Text], allowed: fn(Duration) -> Duration) {
  what = "resembling {query.size.with_noun("tag", "tags")} {query.first_items(1)}"
  check_time(taxonomy, query, what, allowed, () => taxonomy.rank_by_resemblance(query, 10, 0.0))
}

fn check_item_time(taxonomy: Taxonomy, item: Str, tags: [Text], allowed: fn(Duration) -> Duration) {
  what = "like an item of {tags.size.with_noun("tag", "tags")} {tags.first_items(1)}"
  check_time(taxonomy, tags, what, allowed, () => taxonomy.items_like(item, 10, 0.0))
}

// Tries queries of each size, from just the root to the narrowest categories, since the earlier a
// category is, the broader it tends to be. Each is also added as an item, to find those like it.
fn check_drawn_queries(
  edit taxonomy: Taxonomy,
  categories: [Category],
  sizes: [Size],
  allowed: fn(Duration) -> Duration,
) {
  var rng = random.new(2)
  for size in sizes {
    for among in [1, 10, 100, categories.size] {
      query = List.filled_by(size, _ => copy categories[rng.below(among)].name)
      check_query_time(taxonomy, query, allowed)

      item = "{size} among {among}"
      taxonomy.add(item, query)
      check_item_time(taxonomy, item, query, allowed)
    }
  }
}

fn three_times(one_way: Duration) -> Duration { one_way * 3 }

fn four_times_or_a_millisecond(one_way: Duration) -> Duration { max(one_way * 4, 1ms) }

// About the shape of a large ontology, where a third of the categories have two parents.
fn drawn_categories(count: Size, edit rng: random.Rng) -> List<Category> {
  List.filled_by(count, at => {
    parent_count = if at == 0 { 0 } else if at % 3 == 0 { 2 } else { 1 }
    Category { name: "c{at}", parents: List.filled_by(parent_count, _ => "c{rng.below(at)}") }
  })
}

fn large_catalog() {
  (category_count, item_count) = (50_000, 1_000_000)
  var rng = random.new(1)
  categories = drawn_categories(category_count, edit rng)
  var taxonomy = timed("50,000 categories", () => Taxonomy.new(categories))
  query = List.filled_by(5, at => "c{category_count - 1 - at}")
  var mistagged = List<(Text, List<Text>)>()
  timed("1,000,000 items of five tags", () => {
    for item in 1..item_count {
      tags = List.filled_by(5, _ => "c{rng.below(category_count)}")
      taxonomy.add("i{item}", tags)
      if item % 1_000 == 1 { mistagged.push(("i{item}", tags)) }
    }
  })

  taxonomy.add("exact", query)
  check(taxonomy.count("c0") == item_count, "the root's count")

  best = timed("the best ten for five tags", () => taxonomy.rank(query, 10))
  check(best.size == 10 and best[0].item == "exact", "the best item")
  many = timed("the best 100,000", () => taxonomy.rank(query, 100_000))
  check(many[..10] == best, "a longer ranking's start")

  closest =
    timed("the ten that most resemble them", () => taxonomy.rank_by_resemblance(query, 10, 0.0))
  check(closest.size == 10 and closest[0].item == "exact", "the closest item")
  check(closest[0].resemblance.score == 1.0, "a perfect match")
  more = timed("the closest 100,000", () => taxonomy.rank_by_resemblance(query, 100_000, 0.0))
  check(more[..10] == closest, "a longer ranking by resemblance's start")

  for size in [0, 1, 5] { check_query_time(taxonomy, query[..size], three_times) }

  like = timed("the ten most like an item", () => taxonomy.items_like("exact", 10, 0.0))
  check(like == more[1..11], "the items like an item")

  all = categories.map(category => category.name)
  comparison = timed("every category against every category", () => taxonomy.compare(all, all))
  check(comparison.matches.all(each => each.via?.partner == each.tag), "a set against itself")
  resemblance = timed("the same, both ways", () => taxonomy.resemblance(all, all))
  check(resemblance.score == 1.0, "a set's resemblance to itself")

  taxonomy.add("blank", [])
  check_item_time(taxonomy, "blank", [], three_times)
  check_drawn_queries(edit taxonomy, categories, [1, 2], three_times)

  taxonomy.add("wide", categories.last_items(200).map(category => category.name))
  _ = timed("the ten most like an item of 200 tags", () => taxonomy.items_like("wide", 10, 0.0))

  correct_items(edit taxonomy, mistagged)
}

// Takes each item's deepest tag off it, and then the rest.
fn correct_items(edit taxonomy: Taxonomy, items: [(Text, List<Text>)]) {
  tagged = taxonomy.count("c0")
  specific = items.map(((item, tags)) => (item, taxonomy.compare(tags, []).matches))

  start = Clock.monotonic()
  for (item, matches) in specific { taxonomy.remove_tag(item, matches[0].tag) }
  time = Clock.monotonic() - start
  Console.print("{items.size.with_commas()} corrections: {time.ms()} ms")
  check(time < 250ms, "the time that the corrections take")

  for (item, matches) in specific {
    for each in matches[1..] { taxonomy.remove_tag(item, each.tag) }
  }

  check(taxonomy.count("c0") == tagged - items.size, "the root's count after the corrections")
}

// With so few items, a ranking's time nearly all goes on the hierarchy.
fn large_vocabulary(category_count: Size, sizes: [Size]) {
  var rng = random.new(1)
  categories = drawn_categories(category_count, edit rng)
  var taxonomy = Taxonomy.new(categories)
  timed("{category_count.with_commas()} categories, and 3,000 items of 14 tags", () => {
    for item in 0..3_000 {
      taxonomy.add("i{item}", List.filled_by(14, _ => "c{rng.below(category_count)}"))
    }
  })

  for size in [1, 2, 5, 0] {
    query = categories.last_items(size).map(category => category.name)
    check_query_time(taxonomy, query, four_times_or_a_millisecond)
  }

  check_drawn_queries(edit taxonomy, categories, sizes, four_times_or_a_millisecond)
}

// Each of a level's two categories has both of the level above as parents, so the number of routes
// doubles 100,000 times.
fn deep_ladder() {
  levels = 100_000
  var categories = List.filled_by(2 * levels, at => {
    above = at / 2 * 2 - 2
    Category { name: "c{at}", parents: if above < 0 { [] } else { ["c{above}", "c{above + 1}"] } }
  })

  (left, right) = ("c{2 * levels - 2}", "c{2 * levels - 1}")
  var taxonomy = timed("100,000 levels", () => Taxonomy.new(categories))
  taxonomy.add("bottom", [left])
  taxonomy.add("top", ["c0"])
  check(taxonomy.count("c0") == 2 and taxonomy.count("c1") == 1, "the counts at the top")

  hits = timed("a search from the bottom", () => taxonomy.rank([right], 10))
  check(hits.map(hit => hit.item) == ["bottom", "top"], "the ranking")
  like = timed("the items like the bottom one", () => taxonomy.items_like("bottom", 10, 0.0))
  check(like.map(hit => hit.item) == ["top"], "the items like the bottom one")

  categories[0].parents.push(left)
  _ = Taxonomy.new(categories) catch :cycle(names) {
    check(names.size == levels, "the cycle's length")
    return
  }

  fail Wrong { what: "a long cycle was accepted" }
}

// Rounding matters most when tags are worth next to nothing. In this chain, the category at each
// depth lacks just that many of the million items.
fn nearly_universal_tags() {
  (levels, item_count) = (20, 1_000_000)
  var taxonomy = Taxonomy.new(List.filled_by(levels, at => {
    Category { name: "c{at}", parents: if at == 0 { [] } else { ["c{at - 1}"] } }
  }))

  for item in 0..item_count { taxonomy.add("i{item}", ["c{min(item, levels - 1)}"]) }

  worths = List.filled_by(levels, at => (F64(item_count + 1) / F64(item_count - at + 1)).log2())
  var worst = 0.0
  for low in 1..levels {
    for high in 1..=low {
      expected = (1.0 + worths[high] / worths[low]) / 2.0
      error = (taxonomy.resemblance(["c{high}"], ["c{low}"]).score - expected).abs()
      check(error <= 1e-8 / worths[high], "README.md's limit on rounding")
      worst = max(worst, error)
    }
  }

  Console.print("the worst rounding of a resemblance: {worst.to_fixed(6)}")
}

fn main() {
  large_vocabulary(50_000, [1, 2, 14, 50])
  large_vocabulary(350_000, [1, 3])
  large_catalog()
  deep_ladder()
  nearly_universal_tags()
}
