// No claim is about cost, so this checks that a call's work and memory stay in proportion to its
// input. It gives each kind of tag list to each call that takes one, in each shape of hierarchy.

import likeness { Category, Taxonomy }
import random
import tasks

const category_count = 5_000

// For each category, link and tag. These are a few times what any call needs, and far less than one
// would need if its cost grew with the square of its input. A test counts CPU time in steps, so the
// machine's speed makes no difference.
const bytes_each = 500
const cpu_each = 4us

type Shape = chain | comb | ladder | star | funnel | tangle
type Tags = top_down | bottom_up | leaves | most_parents_repeated | drawn

type Call =
  | add
  | remove_tag
  | compare_query
  | compare_tags
  | compare_both
  | rank_query
  | rank_item
  | rank_all
  | resemble_one
  | resemble_both
  | closest_query
  | closest_item
  | closest_all
  | like_item

// A category's parents all have lower numbers than it does.
fn Shape.parents(self, at: Int, edit rng: random.Rng) -> List<Int> {
  if at == 0 { return [] }
  match self {
    :chain => [at - 1]
    // The even categories are a chain, and each has a leaf.
    :comb => [(at - 1) / 2 * 2]
    :ladder => if at < 2 { [] } else { [at / 2 * 2 - 2, at / 2 * 2 - 1] }
    :star => [0]
    // The middle category has all those before it as parents, and all those after it as children.
    :funnel => {
      hub = category_count / 2
      if at < hub { [] } else if at == hub { List.filled_by(hub, each => each) } else { [hub] }
    }
    // Parents are drawn from nearby, which makes it deep.
    :tangle => List.filled_by(1 + rng.below(3), _ => at - 1 - rng.below(min(at, 20)))
  }
}

fn Tags.among(self, categories: [Category], edit rng: random.Rng) -> List<Text> {
  names = categories.map(category => category.name)
  match self {
    :top_down => names
    :bottom_up => names.reversed()
    :leaves => {
      parents = Set.of(categories.flat_map(category => category.parents))
      names.filter(name => not parents.has(name))
    }
    :most_parents_repeated => {
      hub = categories.max_by(category => category.parents.size) else panic("there are categories")
      List.filled(names.size, copy hub.name)
    }
    :drawn => List.filled_by(names.size, _ => names[rng.below(names.size)])
  }
}

fn Call.make(self, take taxonomy: Taxonomy, tags: [Text]) {
  match self {
    :add => taxonomy.add("item", tags)
    // The first match is for the deepest tag, which no other implies.
    :remove_tag => {
      taxonomy.add("item", tags)
      taxonomy.remove_tag("item", taxonomy.compare(tags, []).matches[0].tag)
    }
    :compare_query => _ = taxonomy.compare(tags, ["c0"])
    :compare_tags => _ = taxonomy.compare(["c0"], tags)
    :compare_both => _ = taxonomy.compare(tags, tags)
    // A ranking takes a pass for each query tag that's left, so that number is kept small.
    :rank_query => {
      if taxonomy.compare(tags, []).matches.size <= 2 { _ = taxonomy.rank(tags, 1) }
    }
    :rank_item => {
      taxonomy.add("item", tags)
      _ = taxonomy.rank(["c0"], 1)
    }
    // There's a hit for each tag in the list, and the query is its last tag.
    :rank_all => {
      for at in 0..tags.size { taxonomy.add("i{at}", ["c0"]) }
      _ = taxonomy.rank(tags.last_items(1), tags.size)
    }
    :resemble_one => _ = taxonomy.resemblance(tags, ["c0"])
    :resemble_both => _ = taxonomy.resemblance(tags, tags)
    :closest_query => {
      if taxonomy.compare(tags, []).matches.size <= 2 {
        _ = taxonomy.rank_by_resemblance(tags, 1, 0.0)
      }
    }
    :closest_item => {
      taxonomy.add("item", tags)
      _ = taxonomy.rank_by_resemblance(["c0"], 1, 0.0)
    }
    :closest_all => {
      for at in 0..tags.size { taxonomy.add("i{at}", ["c0"]) }
      _ = taxonomy.rank_by_resemblance(tags.last_items(1), tags.size, 0.0)
    }
    :like_item => {
      taxonomy.add("asked", tags.last_items(1))
      taxonomy.add("item", tags)
      _ = taxonomy.items_like("asked", 1, 0.0)
    }
  }
}

test "a call's cost is in proportion to its input" {
  set_time_limit(120s)
  var rng = random.new(1)
  shape = each(Shape.all)
  categories = List.filled_by(category_count, at => {
    Category { name: "c{at}", parents: shape.parents(at, edit rng).map(parent => "c{parent}") }
  })

  taxonomy = Taxonomy.new(categories)
  tags = each(Tags.all).among(categories, edit rng)
  call = each(Call.all)
  input = categories.size + categories.sum(category => category.parents.size) + tags.size
  limits = tasks.Limits { cpu: :total(cpu_each * input), memory: bytes_each * input }
  expect tasks.isolated(limits: limits, () => call.make(taxonomy, tags)) succeeds
}
