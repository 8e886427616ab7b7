// Runs the package on large and awkward hierarchies, checks its answers and prints its times.

import likeness { Category, Taxonomy }
import random
import ./measures {
  Wrong, check, check_drawn_queries, check_item_time, check_query_time, drawn_categories, timed,
}

const category_count = 50_000
const catalog_size = 1_000_000

fn three_times(one_way: Duration) -> Duration { one_way * 3 }

data Catalog {
  taxonomy: Taxonomy,
  categories: List<Category>,
  // Five narrow tags. The last item, "exact", has just these.
  query: List<Text>,
  // Every thousandth item, with the tags that it was given.
  mistagged: List<(Text, List<Text>)>,
}

fn large_catalog() {
  var catalog = million_items()

  // These only read. They come first, since they count on the items being just the million.
  catalog.check_rankings()
  catalog.check_largest_sets()
  catalog.check_query_limits()
  catalog.print_times()

  // These change the catalog, but none needs what another adds or takes off.
  catalog.check_limits_with_new_items()
  catalog.print_time_of_wide_item()
  correct_items(edit catalog.taxonomy, catalog.mistagged)
}

fn million_items() -> Catalog {
  var rng = random.new(1)
  categories = drawn_categories(category_count, edit rng)
  var taxonomy = timed("50,000 categories", () => Taxonomy.new(categories))
  var mistagged = List<(Text, List<Text>)>()
  timed("1,000,000 items of five tags", () => {
    for item in 1..catalog_size {
      tags = List.filled_by(5, _ => "c{rng.below(category_count)}")
      taxonomy.add("i{item}", tags)
      if item % 1_000 == 1 { mistagged.push(("i{item}", tags)) }
    }
  })

  query = List.filled_by(5, at => "c{category_count - 1 - at}")
  taxonomy.add("exact", query)
  Catalog { taxonomy, categories, query, mistagged }
}

fn Catalog.names(self) -> List<Text> { @categories.map(category => category.name) }

fn Catalog.check_rankings(self) {
  check(@taxonomy.count("c0") == catalog_size, "the root's count")

  best = @taxonomy.rank(@query, 10)
  check(best.size == 10 and best[0].item == "exact", "the best item")
  check(@taxonomy.rank(@query, 100_000)[..10] == best, "a longer ranking's start")

  closest = @taxonomy.rank_by_resemblance(@query, 10, 0.0)
  check(closest.size == 10 and closest[0].item == "exact", "the closest item")
  check(closest[0].resemblance.score == 1.0, "a perfect match")

  more = @taxonomy.rank_by_resemblance(@query, 100_000, 0.0)
  check(more[..10] == closest, "a longer ranking by resemblance's start")
  check(@taxonomy.items_like("exact", 10, 0.0) == more[1..11], "the items like an item")
}

fn Catalog.check_largest_sets(self) {
  all = @names()
  matches = @taxonomy.compare(all, all).matches
  check(matches.all(each => each.via?.partner == each.tag), "a set against itself")
  check(@taxonomy.resemblance(all, all).score == 1.0, "a set's resemblance to itself")
}

fn Catalog.check_query_limits(self) {
  for size in [0, 1, 5] { check_query_time(@taxonomy, @query[..size], three_times) }
}

// These are the times for README.md, which no limit applies to.
fn Catalog.print_times(self) {
  _ = timed("the best ten for five tags", () => @taxonomy.rank(@query, 10))
  _ = timed("the best 100,000", () => @taxonomy.rank(@query, 100_000))
  _ = timed("the ten that most resemble them", () => @taxonomy.rank_by_resemblance(@query, 10, 0.0))
  _ = timed("the closest 100,000", () => @taxonomy.rank_by_resemblance(@query, 100_000, 0.0))
  _ = timed("the ten most like an item", () => @taxonomy.items_like("exact", 10, 0.0))

  all = @names()
  _ = timed("every category against every category", () => @taxonomy.compare(all, all))
  _ = timed("the same, both ways", () => @taxonomy.resemblance(all, all))
}

// `items_like` can only be asked about an item, so each set of tags that's tried is added as one.
fn Catalog.check_limits_with_new_items(edit self) {
  @taxonomy.add("blank", [])
  check_item_time(@taxonomy, "blank", [], three_times)
  check_drawn_queries(edit @taxonomy, @categories, [1, 2], three_times)
}

fn Catalog.print_time_of_wide_item(edit self) {
  @taxonomy.add("wide", @names().last_items(200))
  _ = timed("the ten most like an item of 200 tags", () => @taxonomy.items_like("wide", 10, 0.0))
}

// Takes each item's deepest tag off it, and then the rest.
fn correct_items(edit taxonomy: Taxonomy, items: [(Text, List<Text>)]) {
  tagged = taxonomy.count("c0")
  specific = items.map(((item, tags)) => (item, taxonomy.compare(tags, []).matches))

  start = Clock.monotonic()
  for (item, matches) in specific { taxonomy.remove_tag(item, matches[0].tag) }
  time = Clock.monotonic() - start
  Console.print("{items.size.with_commas()} corrections: {time.ms()} ms")
  check(time < 250ms, "the time that the corrections take")

  for (item, matches) in specific {
    for each in matches[1..] { taxonomy.remove_tag(item, each.tag) }
  }

  check(taxonomy.count("c0") == tagged - items.size, "the root's count after the corrections")
}

// Each of a level's two categories has both of the level above as parents, so the number of routes
// doubles 100,000 times.
fn deep_ladder() {
  levels = 100_000
  var categories = List.filled_by(2 * levels, at => {
    above = at / 2 * 2 - 2
    Category { name: "c{at}", parents: if above < 0 { [] } else { ["c{above}", "c{above + 1}"] } }
  })

  (left, right) = ("c{2 * levels - 2}", "c{2 * levels - 1}")
  var taxonomy = timed("100,000 levels", () => Taxonomy.new(categories))
  taxonomy.add("bottom", [left])
  taxonomy.add("top", ["c0"])
  check(taxonomy.count("c0") == 2 and taxonomy.count("c1") == 1, "the counts at the top")

  hits = timed("a search from the bottom", () => taxonomy.rank([right], 10))
  check(hits.map(hit => hit.item) == ["bottom", "top"], "the ranking")
  like = timed("the items like the bottom one", () => taxonomy.items_like("bottom", 10, 0.0))
  check(like.map(hit => hit.item) == ["top"], "the items like the bottom one")

  categories[0].parents.push(left)
  _ = Taxonomy.new(categories) catch :cycle(names) {
    check(names.size == levels, "the cycle's length")
    return
  }

  fail Wrong { what: "a long cycle was accepted" }
}

// Rounding matters most when tags are worth next to nothing. In this chain, the category at each
// depth lacks just that many of the million items.
fn nearly_universal_tags() {
  (levels, item_count) = (20, 1_000_000)
  var taxonomy = Taxonomy.new(List.filled_by(levels, at => {
    Category { name: "c{at}", parents: if at == 0 { [] } else { ["c{at - 1}"] } }
  }))

  for item in 0..item_count { taxonomy.add("i{item}", ["c{min(item, levels - 1)}"]) }

  worths = List.filled_by(levels, at => (F64(item_count + 1) / F64(item_count - at + 1)).log2())
  var worst = 0.0
  for low in 1..levels {
    for high in 1..=low {
      expected = (1.0 + worths[high] / worths[low]) / 2.0
      error = (taxonomy.resemblance(["c{high}"], ["c{low}"]).score - expected).abs()
      check(error <= 1e-8 / worths[high], "README.md's limit on rounding")
      worst = max(worst, error)
    }
  }

  Console.print("the worst rounding of a resemblance: {worst.to_fixed(6)}")
}

fn main() {
  large_catalog()
  deep_ladder()
  nearly_universal_tags()
}
