// No claim is about cost, so this checks that a call's memory stays in proportion to its input. It
// gives each kind of tag list to each call that takes one, in each shape of hierarchy.

import likeness { Category, Taxonomy }
import random
import tasks

const category_count = 5_000

// For each category, link and tag. This is several times what any call needs, and far less than one
// would need if its cost grew with the square of its input.
const bytes_each = 500

type Shape = chain | comb | ladder | star | funnel | tangle
type Tags = top_down | bottom_up | leaves | most_parents_repeated | drawn
type Call = add | compare_query | compare_tags | compare_both | rank_query | rank_item

data TooCostly { shape: Text, tags: Text, call: Text, reason: Text }

// A category's parents all have lower numbers than it does.
fn Shape.parents(self, at: Int, edit rng: random.Rng) -> List<Int> {
  if at == 0 { return [] }
  match self {
    :chain => [at - 1]
    // The even categories are a chain, and each has a leaf.
    :comb => [(at - 1) / 2 * 2]
    :ladder => if at < 2 { [] } else { [at / 2 * 2 - 2, at / 2 * 2 - 1] }
    :star => [0]
    // The middle category has all those before it as parents, and all those after it as children.
    :funnel => {
      hub = category_count / 2
      if at < hub { [] } else if at == hub { List.filled_by(hub, each => each) } else { [hub] }
    }
    // Parents are drawn from nearby, which makes it deep.
    :tangle => List.filled_by(1 + rng.below(3), _ => at - 1 - rng.below(min(at, 20)))
  }
}

fn Tags.among(self, categories: [Category], edit rng: random.Rng) -> List<Text> {
  names = categories.map(category => category.name)
  match self {
    :top_down => names
    :bottom_up => names.reversed()
    :leaves => {
      parents = Set.of(categories.flat_map(category => category.parents))
      names.filter(name => not parents.has(name))
    }
    :most_parents_repeated => {
      hub = categories.max_by(category => category.parents.size) else panic("there are categories")
      List.filled(names.size, copy hub.name)
    }
    :drawn => List.filled_by(names.size, _ => names[rng.below(names.size)])
  }
}

fn Call.make(self, take taxonomy: Taxonomy, tags: [Text]) {
  match self {
    :add => taxonomy.add("item", tags)
    :compare_query => _ = taxonomy.compare(tags, ["c0"])
    :compare_tags => _ = taxonomy.compare(["c0"], tags)
    :compare_both => _ = taxonomy.compare(tags, tags)
    // A ranking takes a pass for each query tag that's left, so that number is kept small.
    :rank_query => {
      if taxonomy.compare(tags, []).matches.size <= 2 { _ = taxonomy.rank(tags, 1) }
    }
    :rank_item => {
      taxonomy.add("item", tags)
      _ = taxonomy.rank(["c0"], 1)
    }
  }
}

fn main() {
  var rng = random.new(1)
  for shape in Shape.all {
    categories = List.filled_by(category_count, at => {
      Category { name: "c{at}", parents: shape.parents(at, edit rng).map(parent => "c{parent}") }
    })

    taxonomy = Taxonomy.new(categories)
    for kind in Tags.all {
      tags = kind.among(categories, edit rng)
      input = categories.size + categories.sum(category => category.parents.size) + tags.size
      limits = tasks.Limits { memory: input * bytes_each }
      for call in Call.all {
        tasks.isolated(
          limits: limits,
          () => call.make(taxonomy, tags),
        ) catch tasks.StopReport(stop) {
          fail TooCostly { shape: shape.name, tags: kind.name, call: call.name, reason: "{stop}" }
        }
      }
    }
  }
}
