// Compares the package with a slow model that was written from SPEC.md and NOTES.md. It works on
// names and floats, and sees only what a user of the package would.

import likeness { Category, Comparison, Connection, Lookalike, Problem, Resemblance, Taxonomy }
import random

data Item { name: Text, tags: List<Text> }
data World { categories: List<Category>, items: List<Item>, query: List<Text> }

// A category's parents come before it until the list is shuffled, so there's no cycle. Links and
// tags may be repeated, and some items have no tags.
fn world_from(seed: u32) -> World {
  var rng = random.new(seed)
  var names = List.filled_by(1 + rng.below(9), at => "c{at}")
  rng.shuffle(edit names)

  var categories = List<Category>(), items = List<Item>()
  for at, name in names {
    categories.push(Category { name, parents: some_of(names[..at], edit rng) })
  }

  rng.shuffle(edit categories)

  for at in 0..rng.below(10) {
    items.push(Item { name: "i{at}", tags: some_of(names, edit rng) })
  }

  World { categories, items, query: some_of(names, edit rng) }
}

fn some_of(names: [Text], edit rng: random.Rng) -> List<Text> {
  if names.is_empty() { return [] }
  List.filled_by(rng.below(4), _ => names[rng.below(names.size)])
}

fn World.taxonomy(self) -> Taxonomy {
  var taxonomy = Taxonomy.new(@categories)
  for item in @items { taxonomy.add(item.name, item.tags) }
  taxonomy
}

fn World.names(self) -> List<Text> { @categories.map(category => category.name) }

fn World.is_a(self, low: Str, high: Str) -> Bool {
  low == high
    or @categories.any(
      category => category.name == low and category.parents.any(parent => @is_a(parent, high))
    )
}

fn World.count(self, name: Str) -> Int {
  @items.count(item => item.tags.any(tag => @is_a(tag, name)))
}

fn World.information(self, name: Str) -> F64 {
  (F64(@items.size + 1) / F64(@count(name) + 1)).log2()
}

// The length of the longest path to a root.
fn World.depth(self, name: Str) -> Int {
  category = @categories.first_where(each => each.name == name) else panic("it's a category")
  category.parents.map(parent => @depth(parent) + 1).max() else 0
}

fn World.deepest_first(self, names: [Text]) -> List<Text> {
  names.sorted_by(name => (-@depth(name), name[..]))
}

fn World.specific(self, tags: [Text]) -> List<Text> {
  @deepest_first(
    @names()
      .filter(name => tags.has(name) and not tags.any(tag => tag != name and @is_a(tag, name)))
  )
}

// Returns none if the tag shares no ancestor with any of the tags.
fn World.connection(self, tag: Str, tags: [Text]) -> Connection? {
  shared = @names().filter(name => @is_a(tag, name) and tags.any(other => @is_a(other, name)))
  fewest = try shared.map(name => @count(name)).min()
  rarest = @deepest_first(shared.filter(name => @count(name) == fewest))
  partners = @specific(tags).filter(other => @is_a(other, rarest[0]))
  Connection { partner: partners[0], ancestor: rarest[0] }
}

fn World.best(self, tag: Str, tags: [Text]) -> F64? {
  @connection(tag, tags).map(via => @information(via.ancestor))
}

fn World.score(self, tags: [Text]) -> F64 {
  query = @specific(@query)
  var mean = 0.0
  for tag in query { mean += (@best(tag, tags) else 0.0) / F64(query.size) }
  mean
}

fn World.coverage(self, tags: [Text], others: [Text]) -> F64 {
  var total = 0.0, worth = 0.0
  for tag in @specific(tags) {
    total += @best(tag, others) else 0.0
    worth += @information(tag)
  }

  if worth == 0.0 { 0.0 } else { total / worth }
}

fn World.resemblance(self, first: [Text], second: [Text]) -> F64 {
  (@coverage(first, second) + @coverage(second, first)) / 2.0
}

fn is_near(a: F64, b: F64) -> Bool { (a - b).abs() < 1e-8 }

fn World.expect_explained(self, tags: [Text], comparison: Comparison) {
  expect is_near(comparison.score, @score(tags))
  expect comparison.matches.map(each => each.tag) == @specific(@query)
  for each in comparison.matches {
    expect is_near(each.score, @best(each.tag, tags) else 0.0)
    expect each.via == @connection(each.tag, tags)
  }
}

test "counts and similarities agree with the model" (seed: u32) {
  world = world_from(seed)
  taxonomy = world.taxonomy()
  for a in world.names() {
    expect taxonomy.count(a) == world.count(a)
    expect is_near(taxonomy.information(a), world.information(a))
    for b in world.names() {
      expect is_near(taxonomy.similarity(a, b), world.best(a, [b]) else 0.0)
      expect taxonomy.common_ancestor(a, b) == world.connection(a, [b])?.ancestor
      ancestor = taxonomy.common_ancestor(a, b) else continue
      expect taxonomy.information(ancestor) == taxonomy.similarity(a, b)
    }
  }
}

// With no items, all ancestors are equally rare, so every choice is a tie. Each of the six bits
// says whether a category has one of those before it as a parent.
test "ties are broken as in the model, in every hierarchy of four categories" {
  set_time_limit(120s)
  var names = List<Text>()
  for name in ["a", "b", "c", "d"] { names.insert(each(0..=names.size), name) }

  for links in 0..1 << 6 {
    categories = List.filled_by(4, at => {
      Category { name: names[at], parents: subset(names[..at], links >> (at * (at - 1) / 2)) }
    })

    taxonomy = Taxonomy.new(categories)
    for query in [copy names] + names.map(name => List.filled(1, copy name)) {
      world = World { categories, items: [], query }
      for bits in 0..1 << 4 {
        tags = subset(names, bits)
        world.expect_explained(tags, taxonomy.compare(query, tags))
      }
    }
  }
}

fn subset(names: [Text], bits: Int) -> List<Text> {
  var chosen = List<Text>()
  for at, name in names {
    if (bits >> at) & 1 == 1 { chosen.push(name) }
  }

  chosen
}

test "a ranking agrees with the model" (seed: u32) {
  world = world_from(seed)
  taxonomy = world.taxonomy()
  related =
    world.items.filter(item => world.query.any(tag => world.best(tag, item.tags) is not none))
  hits = taxonomy.rank(world.query, world.items.size)
  expect hits.map(hit => hit.item).sorted() == related.map(item => item.name)

  for at, hit in hits {
    item = related.first_where(each => each.name == hit.item) else panic("it's a related item")
    comparison = Comparison { score: hit.score, matches: hit.matches }
    world.expect_explained(item.tags, comparison)
    expect taxonomy.compare(world.query, item.tags) == comparison
    expect taxonomy.rank(world.query, at) == hits[..at]

    // The items were added in order of their names.
    if at > 0 {
      expect (-hits[at - 1].score, hits[at - 1].item) < (-hit.score, hit.item)
    }
  }
}

test "a resemblance agrees with the model, and its matches with `compare`" (seed: u32) {
  world = world_from(seed)
  taxonomy = world.taxonomy()
  for item in world.items {
    Resemblance { score, first, second } = taxonomy.resemblance(world.query, item.tags)
    expect is_near(score, world.resemblance(world.query, item.tags))
    expect is_near(first.coverage, world.coverage(world.query, item.tags))
    expect is_near(second.coverage, world.coverage(item.tags, world.query))
    expect first.matches == taxonomy.compare(world.query, item.tags).matches
    expect second.matches == taxonomy.compare(item.tags, world.query).matches
  }
}

test "a resemblance is the same either way round, and highest for a set itself" (seed: u32) {
  world = world_from(seed)
  taxonomy = world.taxonomy()
  own = taxonomy.resemblance(world.query, world.query).score
  expect own == if world.query.any(tag => world.information(tag) > 0.0) { 1.0 } else { 0.0 }

  for item in world.items {
    Resemblance { score, first, second } = taxonomy.resemblance(world.query, item.tags)
    expect 0.0 <= score <= own
    expect taxonomy.resemblance(item.tags, world.query)
      == Resemblance { score, first: second, second: first }
  }
}

// The tests above check `resemblance`, so this ranks by the very numbers that it returns.
fn World.lookalikes(self, query: [Text]) -> List<Lookalike> {
  taxonomy = @taxonomy()
  @items
    .filter(item => query.any(tag => @best(tag, item.tags) is not none))
    .map(item => Lookalike { item: item.name, resemblance: taxonomy.resemblance(query, item.tags) })
    .sorted_by(hit => -hit.resemblance.score)
}

// Each resemblance in a ranking is worth trying as the least.
fn leasts_for(hits: [Lookalike]) -> List<F64> {
  hits.map(hit => hit.resemblance.score) + [0.0, 1.0]
}

test "a ranking by resemblance agrees with the model" (seed: u32) {
  world = world_from(seed)
  taxonomy = world.taxonomy()
  all = world.lookalikes(world.query)
  for least in leasts_for(all) {
    kept = all.filter(hit => hit.resemblance.score >= least)
    for limit in 0..=kept.size + 1 {
      expect taxonomy.rank_by_resemblance(world.query, limit, least) == kept.first_items(limit)
    }
  }
}

test "the items like an item agree with the model" (seed: u32) {
  world = world_from(seed)
  taxonomy = world.taxonomy()
  for item in world.items {
    others = world.lookalikes(item.tags).filter(hit => hit.item != item.name)
    for least in leasts_for(others) {
      kept = others.filter(hit => hit.resemblance.score >= least)
      for limit in [0, 1, kept.size, kept.size + 1] {
        expect taxonomy.items_like(item.name, limit, least) == kept.first_items(limit)
      }
    }
  }
}

test "an item that is what was asked for outscores every item that's only like it" (seed: u32) {
  world = world_from(seed)
  taxonomy = world.taxonomy()
  for name in world.names() {
    for exact in world.items.filter(item => item.tags.any(tag => world.is_a(tag, name))) {
      for other in world.items.filter(item => not item.tags.any(tag => world.is_a(tag, name))) {
        expect taxonomy.compare([name], exact.tags).score
          > taxonomy.compare([name], other.tags).score
      }
    }
  }
}

test "the order of categories, parents and tags changes nothing" (seed: u32) {
  world = world_from(seed)
  var mirrored = copy world
  mirrored.categories.reverse()
  for edit category in mirrored.categories { category.parents.reverse() }
  for edit item in mirrored.items { item.tags.reverse() }
  expect mirrored.taxonomy().rank(world.query.reversed(), 10)
    == world.taxonomy().rank(world.query, 10)
}

// Puts every category that the tags imply in front of them, along with a repeat of each.
fn World.padded(self, tags: [Text]) -> List<Text> {
  @names().filter(name => tags.any(tag => @is_a(tag, name))) + tags
}

test "spelling out every implied tag changes nothing" (seed: u32) {
  world = world_from(seed)
  var padded = copy world
  for edit item in padded.items { item.tags = world.padded(item.tags) }
  expect padded.taxonomy().rank(world.padded(world.query), 10)
    == world.taxonomy().rank(world.query, 10)

  taxonomy = world.taxonomy()
  expect padded.taxonomy().rank_by_resemblance(world.padded(world.query), 10, 0.0)
    == taxonomy.rank_by_resemblance(world.query, 10, 0.0)

  for item in world.items {
    expect taxonomy.resemblance(world.padded(world.query), world.padded(item.tags))
      == taxonomy.resemblance(world.query, item.tags)

    expect padded.taxonomy().items_like(item.name, 10, 0.0)
      == taxonomy.items_like(item.name, 10, 0.0)
  }
}

// Returns the refusal, if there is one. Listing an implied tag changes nothing, so it doesn't
// count.
fn World.remove_tag(edit self, name: Str, tag: Str) -> Problem? {
  if not @names().has(tag) { return :unknown_tag(tag) }
  at = @items.find_where(item => item.name == name) else return :unknown_item(name)
  tags = @specific(@items[at].tags)
  if not tags.has(tag) { return :not_tagged(name, tag) }
  @items[at].tags = tags.filter(other => other != tag)
  none
}

// This tries every tag on every item, in any order. One item is added partway through, so it's
// unknown until then.
test "taking tags off agrees with the model, and leaves what a new catalog would" (seed: u32) {
  var world = world_from(seed), rng = random.new(seed)
  var taxonomy = world.taxonomy()
  late = Item { name: "late", tags: world.query }
  tags = world.names() + ["lost"]
  var calls = (world.items + [late]).flat_map(item => tags.map(tag => (item.name, tag)))
  rng.shuffle(edit calls)

  for at, (item, tag) in calls {
    if at == calls.size / 2 {
      world.items.push(late)
      taxonomy.add(late.name, late.tags)
    }

    if world.remove_tag(item, tag) is some(expected) {
      expect taxonomy.remove_tag(item, tag) fails refusal and refusal == expected
    } else {
      taxonomy.remove_tag(item, tag)
    }

    expect taxonomy == world.taxonomy()
  }
}

test "one more link is refused just if it closes a cycle, which is then named" (seed: u32) {
  world = world_from(seed)
  for at, child in world.names() {
    for parent in world.names() {
      var categories = copy world.categories
      categories[at].parents.push(parent)
      _ = Taxonomy.new(categories) catch :cycle(names) {
        expect world.is_a(parent, child)
        expect names.has(child) and names.has(parent)
        expect Set.of(names).size == names.size
        continue
      }

      expect not world.is_a(parent, child)
    }
  }
}

test "a repeated category or an unknown parent is named, wherever it is" (seed: u32) {
  world = world_from(seed)
  for at, name in world.names() {
    expect Taxonomy.new(world.categories + [Category { name }]) fails :duplicate_category(named)
      and named == name

    var categories = copy world.categories
    categories[at].parents.push("lost")
    expect Taxonomy.new(categories) fails :unknown_parent(child, "lost") and child == name
  }
}
