// What a least does and doesn't mean as a catalog changes, with the numbers to four places.

import likeness { Category, Lookalike, Taxonomy }

fn listed(hits: [Lookalike]) -> List<Text> {
  hits.map(hit => "{hit.item} {hit.resemblance.score.to_fixed(4)}")
}

test "unrelated items raise a resemblance, until a least that cut it off lets it through" {
  var taxonomy = Taxonomy.new([
    Category { name: "animal" },
    Category { name: "toy" },
    Category { name: "dog", parents: ["animal"] },
    Category { name: "whale", parents: ["animal"] },
  ])

  for tag in ["dog", "whale"] {
    for at in 0..10 { taxonomy.add("{tag} {at}", [tag]) }
  }

  dogs = List.filled_by(9, at => "dog {at + 1} 1.0000")
  expect taxonomy.resemblance(["dog"], ["whale"]).score == 0.0
  expect listed(taxonomy.items_like("dog 0", 100, 0.8)) == dogs
  expect listed(taxonomy.items_like("dog 0", 100, 1.0)) == dogs

  tags = List<Text>.filled(each(0, 1), "toy")
  for at in 0..980 { taxonomy.add("other {at}", tags) }

  whales = List.filled_by(10, at => "whale {at} 0.8567")
  expect taxonomy.resemblance(["dog"], ["whale"]).score.to_fixed(4) == "0.8567"
  expect listed(taxonomy.items_like("dog 0", 100, 0.8)) == dogs + whales
}

fn lady_and_moby() -> Taxonomy {
  var taxonomy = Taxonomy.new([
    Category { name: "mammal" },
    Category { name: "pet" },
    Category { name: "toy" },
    Category { name: "dog", parents: ["mammal", "pet"] },
    Category { name: "spaniel", parents: ["dog"] },
    Category { name: "terrier", parents: ["dog"] },
    Category { name: "whale", parents: ["mammal"] },
    Category { name: "goldfish", parents: ["pet"] },
  ])

  taxonomy.add("Lady", ["spaniel"])
  taxonomy.add("Moby", ["whale"])
  taxonomy
}

fn resembling(taxonomy: Taxonomy, tag: Text, least: F64 = 0.0) -> List<Text> {
  listed(taxonomy.rank_by_resemblance([tag], 10, least))
}

test "different tags resemble each other by 1, until an item tells them apart" {
  var taxonomy = lady_and_moby()
  expect resembling(taxonomy, "dog") == ["Lady 1.0000", "Moby 0.0000"]
  expect resembling(taxonomy, "dog", least: 1.0) == ["Lady 1.0000"]

  taxonomy.add("Rex", ["terrier"])
  expect resembling(taxonomy, "dog") == ["Lady 0.7075", "Rex 0.7075", "Moby 0.0000"]
  expect resembling(taxonomy, "dog", least: 1.0) == []
}

test "a ranking follows at once when an item is added, and when its tag is taken off" {
  var taxonomy = lady_and_moby()
  taxonomy.add("Rex", ["terrier"])
  taxonomy.add("Jock", ["spaniel", "dog"])
  expect taxonomy.count("dog") == 3
  expect resembling(taxonomy, "terrier")
    == ["Rex 1.0000", "Lady 0.3402", "Jock 0.3402", "Moby 0.0000"]
  expect resembling(taxonomy, "terrier", least: 1.0) == ["Rex 1.0000"]

  expect taxonomy.remove_tag("Jock", "dog") fails :not_tagged("Jock", "dog")
  taxonomy.remove_tag("Jock", "spaniel")
  expect taxonomy.count("dog") == 2 and taxonomy.item_count() == 4
  expect resembling(taxonomy, "terrier") == ["Rex 1.0000", "Lady 0.5575", "Moby 0.2435"]
  expect resembling(taxonomy, "terrier", least: 1.0) == ["Rex 1.0000"]

  // A search for no tags has no hits, but its least is still checked.
  limit = each(10, 0)
  expect taxonomy.rank_by_resemblance([], limit, 0.0) == []
  expect taxonomy.items_like("Jock", limit, 0.0) == []
  expect taxonomy.rank_by_resemblance([], limit, 2.0) fails :bad_least(least) and least == 2.0
  expect taxonomy.items_like("Jock", limit, 2.0) fails :bad_least(least) and least == 2.0
}
