import tasks
import ./samples { living_things }

// With seven items, a category that has one is worth 2 bits, and one that has three is worth 1.
fn sample() -> Taxonomy {
  var taxonomy = Taxonomy.new(living_things())
  taxonomy.add("Lady", ["spaniel"])
  taxonomy.add("Toto", ["terrier"])
  taxonomy.add("Tramp", ["dog"])
  taxonomy.add("Tom", ["cat"])
  taxonomy.add("Moby", ["whale"])
  taxonomy.add("Cleo", ["goldfish"])
  taxonomy.add("Frond", ["fern"])
  taxonomy
}

expect sample().item_count() == 7
expect sample().count("dog") == 3
expect sample().count("animal") == 6
expect sample().count("wolf") fails :unknown_tag("wolf")
expect sample().information("dog") == 1.0
expect sample().information("spaniel") == 2.0
expect sample().information("wolf") fails :unknown_tag("wolf")
expect Taxonomy.new(living_things()).information("dog") == 0.0

test "an item counts once, however many tags and routes lead to a category" {
  var taxonomy = Taxonomy.new(living_things())
  taxonomy.add("Mutt", ["spaniel", "terrier", "spaniel", "pet"])
  for name in ["spaniel", "terrier", "dog", "mammal", "pet", "animal"] {
    expect taxonomy.count(name) == 1
  }

  expect taxonomy.count("cat") == 0
}

test "an item that's refused changes nothing" {
  var taxonomy = sample()
  expect taxonomy.add("Lady", ["cat"]) fails :duplicate_item("Lady")
  expect taxonomy.add("Akela", ["dog", "wolf"]) fails :unknown_tag("wolf")
  expect taxonomy == sample()
}

expect sample().similarity("terrier", "spaniel") == 1.0
expect sample().similarity("terrier", "terrier") == 2.0
expect sample().similarity("terrier", "fern") == 0.0
expect sample().similarity("terrier", "wolf") fails :unknown_tag("wolf")
expect sample().common_ancestor("terrier", "spaniel") == "dog"
expect sample().common_ancestor("terrier", "dog") == "dog"
expect sample().common_ancestor("whale", "goldfish") == "animal"
expect sample().common_ancestor("terrier", "fern") is none
expect sample().common_ancestor("terrier", "wolf") fails :unknown_tag("wolf")
expect sample().common_ancestor("fox", "wolf") fails :unknown_tag("fox")

test "of two parents, the one with fewer items is the evidence" {
  var taxonomy = sample()
  taxonomy.add("Willy", ["whale"])
  expect taxonomy.common_ancestor("dog", "cat") == "pet"

  taxonomy.add("Nemo", ["goldfish"])
  taxonomy.add("Dory", ["goldfish"])
  expect taxonomy.common_ancestor("dog", "cat") == "mammal"
}

test "a tie between ancestors goes to the deeper, and then to the first name" {
  taxonomy = Taxonomy.new(living_things())
  expect taxonomy.common_ancestor("terrier", "spaniel") == "dog"
  expect taxonomy.common_ancestor("dog", "cat") == "mammal"
}

fn matched(tag: Str, score: F64, partner: Str, ancestor: Str) -> Match {
  Match { tag, score, via: Connection { partner, ancestor } }
}

test "each query tag shows its best partner and their ancestor" {
  comparison = sample().compare(["fern", "whale", "cat", "terrier"], ["spaniel", "whale", "cat"])
  expect comparison.score == 1.25
  expect comparison.matches == [
    matched("terrier", 1.0, "spaniel", "dog"),
    matched("cat", 2.0, "cat", "cat"),
    matched("whale", 2.0, "whale", "whale"),
    Match { tag: "fern", score: 0.0, via: none },
  ]
}

test "a tag that's there is its own partner, even when no item tells it from another" {
  comparison = Taxonomy.new(living_things()).compare(["terrier"], ["spaniel", "terrier"])
  expect comparison.matches == [matched("terrier", 0.0, "terrier", "terrier")]
}

test "a tie between partners goes to the deeper, and then to the first name" {
  expect sample().compare(["dog"], ["terrier", "spaniel"]).matches[0].via?.partner == "spaniel"
  expect sample().compare(["pet"], ["cat", "terrier"]).matches[0].via?.partner == "terrier"
}

expect sample().compare([], ["dog"]) == Comparison { score: 0.0, matches: [] }
expect sample().compare(["dog"], []).matches == [Match { tag: "dog", score: 0.0, via: none }]
expect sample().compare(["wolf"], ["dog"]) fails :unknown_tag("wolf")
expect sample().compare([], ["wolf"]) fails :unknown_tag("wolf")

test "an implied tag changes nothing, in a query or among the tags" {
  plain = sample().compare(["terrier", "whale"], ["spaniel"])
  expect sample().compare(["animal", "whale", "terrier", "dog", "whale"], ["spaniel"]) == plain
  expect sample().compare(["terrier", "whale"], ["pet", "spaniel", "dog"]) == plain
}

test "an implied tag changes nothing on an item" {
  var plain = sample(), padded = sample()
  plain.add("Jock", ["terrier"])
  padded.add("Jock", ["animal", "terrier", "dog", "terrier"])
  expect plain == padded
}

test "repeating a tag that has many parents takes little memory" {
  parents = List.filled_by(3_000, at => "p{at}")
  categories = parents.map(name => Category { name }) + [Category { name: "hub", parents }]
  count = tasks.isolated(limits: tasks.Limits { memory: 16 << 20 }, () => {
    var taxonomy = Taxonomy.new(categories)
    taxonomy.add("item", List.filled(3_000, "hub"))
    taxonomy.count("p0")
  })

  expect count == 1
}

test "tags that share a long line of ancestors take little time, on either side" {
  var categories: List<Category> = [Category { name: "s0" }], leaves = List<Text>()
  for at in 1..=20_000 {
    categories.push(Category { name: "s{at}", parents: ["s{at - 1}"] })
    categories.push(Category { name: "t{at}", parents: ["s{at}"] })
    leaves.push("t{at}")
  }

  var taxonomy = Taxonomy.new(categories)
  taxonomy.add("item", leaves)
  limits = tasks.Limits { cpu: :total(1s) }
  if each(true, false) {
    hits = tasks.isolated(limits: limits, () => taxonomy.rank(["s0"], 1))
    expect hits[0].matches == [matched("s0", 0.0, "t20000", "s0")]
  } else {
    comparison = tasks.isolated(limits: limits, () => taxonomy.compare(leaves, ["s0"]))
    expect comparison.matches.size == leaves.size
    expect comparison.matches.all(found => found == matched(found.tag, 0.0, "s0", "s0"))
  }
}

test "many hits for a tag with a long line of ancestors take little time" {
  var taxonomy = Taxonomy.new(List.filled_by(10_000, at => {
    Category { name: "s{at}", parents: if at == 0 { [] } else { ["s{at - 1}"] } }
  }))

  for at in 0..10_000 { taxonomy.add("i{at}", ["s0"]) }

  limits = tasks.Limits { cpu: :total(1s) }
  hits = tasks.isolated(limits: limits, () => taxonomy.rank(["s9999"], 10_000))
  expect hits.size == 10_000
  expect hits.all(hit => hit.matches == [matched("s9999", 0.0, "s0", "s0")])
}

fn ranked(taxonomy: Taxonomy, query: [Text], limit: Size = 100) -> List<Text> {
  taxonomy.rank(query, limit).map(hit => hit.item)
}

expect ranked(sample(), ["terrier"]) == ["Toto", "Lady", "Tramp", "Tom", "Moby", "Cleo"]
expect ranked(sample(), ["terrier"], limit: 2) == ["Toto", "Lady"]
expect ranked(sample(), ["terrier"], limit: 0) == []
expect ranked(sample(), ["fern", "terrier"], limit: 3) == ["Toto", "Frond", "Lady"]
expect ranked(sample(), []) == []
expect ranked(Taxonomy.new(living_things()), ["dog"]) == []
expect sample().rank(["wolf"], 0) fails :unknown_tag("wolf")
expect sample().rank(["pet", "terrier", "dog"], 9) == sample().rank(["terrier"], 9)

test "a spaniel answers a search for terrier, though nothing is tagged terrier" {
  var taxonomy = Taxonomy.new(living_things())
  taxonomy.add("Frond", ["fern"])
  taxonomy.add("Lady", ["spaniel"])
  taxonomy.add("Untagged", [])
  expect taxonomy.rank(["terrier"], 9)
    == [Hit { item: "Lady", score: 1.0, matches: [matched("terrier", 1.0, "spaniel", "dog")] }]
}

test "an ancestor that every item has is worth nothing, but still makes a hit" {
  var taxonomy = Taxonomy.new(living_things())
  taxonomy.add("Lady", ["spaniel"])
  expect taxonomy.rank(["terrier"], 9)
    == [Hit { item: "Lady", score: 0.0, matches: [matched("terrier", 0.0, "spaniel", "dog")] }]
}

// No claim says when a total overflows, and README.md promises room for 2^28 - 1 query tags.
expect plus(((1 << 28) - 2) * max_score, max_score) == ((1 << 28) - 1) * max_score

// By the formula the two would tie, since (1 + 1) * (20 + 1) == (2 + 1) * (13 + 1).
test "rounding can part two items whose matches differ, and the order follows the scores shown" {
  names: List<Text> = ["a", "b", "c", "d"]
  var taxonomy = Taxonomy.new(names.map(name => Category { name }))
  taxonomy.add("first", ["a", "b"])
  taxonomy.add("second", ["c", "d"])
  for (name, count) in [("b", 20), ("c", 2), ("d", 13)] {
    for at in 1..count { taxonomy.add("{name}{at}", [name]) }
  }

  hits = taxonomy.rank(names, 2)
  expect hits.map(hit => hit.item) == ["second", "first"]
  expect 0.0 < hits[0].score - hits[1].score < 1e-9
}
