// Worked examples of taking a tag off an item, with their numbers to four places.

import likeness { Connection, Taxonomy }
import ./helpers { lady_and_moby, like, no_items, ranked, resembling }

fn catalog() -> Taxonomy {
  var taxonomy = no_items()
  taxonomy.add("Zoo", ["spaniel", "whale", "goldfish"])
  taxonomy.add("Lady", ["spaniel"])
  taxonomy.add("Rex", ["terrier", "toy"])
  taxonomy.add("Moby", ["whale"])
  taxonomy.add("Cleo", ["goldfish"])
  taxonomy.add("Ball", ["toy"])
  taxonomy.add("Mutt", ["dog"])
  taxonomy
}

const first_counts: List<(Text, Int)> = [
  ("mammal", 5),
  ("pet", 5),
  ("toy", 2),
  ("dog", 4),
  ("spaniel", 2),
  ("terrier", 1),
  ("whale", 2),
  ("goldfish", 2),
]

fn changed_counts(taxonomy: Taxonomy) -> List<Text> {
  first_counts
    .filter(((name, count)) => taxonomy.count(name) != count)
    .map(((name, _)) => "{name} {taxonomy.count(name)}")
}

test "taking a tag off one item raises its worth to another, and can't be done twice" {
  var taxonomy = catalog()
  expect ranked(taxonomy, "toy") == ["Rex 1.4150", "Ball 1.4150"]

  taxonomy.remove_tag("Rex", "toy")
  expect ranked(taxonomy, "toy") == ["Ball 2.0000"]
  expect like(taxonomy, "Ball") == []
  expect changed_counts(taxonomy) == ["toy 1"]
  expect taxonomy.remove_tag("Rex", "toy") fails :not_tagged("Rex", "toy")
}

test "an item still counts toward the categories that its other tags lead to" {
  var taxonomy = catalog()
  taxonomy.remove_tag("Zoo", "spaniel")
  expect changed_counts(taxonomy) == ["dog 3", "spaniel 1"]
  expect ranked(taxonomy, "spaniel")
    == ["Lady 2.0000", "Rex 1.0000", "Mutt 1.0000", "Zoo 0.4150", "Moby 0.4150", "Cleo 0.4150"]

  zoo = taxonomy.rank(["spaniel"], 10)[3]
  expect zoo.matches[0].via == Connection { partner: "whale", ancestor: "mammal" }
}

test "an item keeps its place in a tie, whichever tag goes first" {
  var taxonomy = catalog()
  for tag in each(["whale", "goldfish"], ["goldfish", "whale"]) { taxonomy.remove_tag("Zoo", tag) }

  hits = taxonomy.rank_by_resemblance(["spaniel"], 10, 1.0)
  expect hits.map(hit => (hit.item, hit.resemblance.score)) == [("Zoo", 1.0), ("Lady", 1.0)]
}

test "an item that loses its last tag stays in the catalog" {
  var taxonomy = catalog()
  taxonomy.remove_tag("Moby", "whale")
  expect taxonomy.item_count() == 7
  expect changed_counts(taxonomy) == ["mammal 4", "whale 1"]
  expect ranked(taxonomy, "whale") == ["Zoo 2.0000", "Lady 0.6781", "Rex 0.6781", "Mutt 0.6781"]
  expect like(taxonomy, "Moby") == []
  expect taxonomy.add("Moby", ["whale"]) fails :duplicate_item("Moby")
}

test "a tag that was listed twice goes in one call" {
  var taxonomy = catalog()
  taxonomy.add("Twin", ["toy", "whale", "toy"])
  taxonomy.remove_tag("Twin", "toy")
  expect taxonomy.count("toy") == 2
  expect like(taxonomy, "Twin", limit: 2) == ["Moby 1.0000", "Zoo 0.6766"]
  expect taxonomy.items_like("Twin", 2, 0.0)[0].resemblance.score == 1.0
}

test "a refusal names the tag, or else the item, or else both, and changes nothing" {
  var taxonomy = catalog()
  expect taxonomy.remove_tag("Lady", "cat") fails :unknown_tag("cat")
  expect taxonomy.remove_tag("lady", "cat") fails :unknown_tag("cat")
  expect taxonomy.remove_tag("lady", "spaniel") fails :unknown_item("lady")
  expect taxonomy.remove_tag("Lady", "terrier") fails :not_tagged("Lady", "terrier")
  expect taxonomy.remove_tag("Mutt", "spaniel") fails :not_tagged("Mutt", "spaniel")

  expect taxonomy == catalog()
  expect changed_counts(taxonomy) == []
  expect like(taxonomy, "Lady")
    == ["Zoo 0.7644", "Mutt 0.7396", "Rex 0.3389", "Moby 0.2933", "Cleo 0.2933"]
}

test "an implied tag can't be taken off and isn't left behind, whether or not it was listed" {
  var taxonomy = catalog()
  tags: List<Text> = ["spaniel", "dog"]
  taxonomy.add("Jock", tags[..each(1, 2)])
  expect taxonomy.remove_tag("Jock", "dog") fails :not_tagged("Jock", "dog")

  taxonomy.remove_tag("Jock", "spaniel")
  expect changed_counts(taxonomy) == []
}

test "a ranking follows at once when an item is added, and when its tag is taken off" {
  var taxonomy = lady_and_moby()
  taxonomy.add("Rex", ["terrier"])
  taxonomy.add("Jock", ["spaniel", "dog"])
  expect taxonomy.count("dog") == 3
  expect resembling(taxonomy, "terrier")
    == ["Rex 1.0000", "Lady 0.3402", "Jock 0.3402", "Moby 0.0000"]
  expect resembling(taxonomy, "terrier", least: 1.0) == ["Rex 1.0000"]

  expect taxonomy.remove_tag("Jock", "dog") fails :not_tagged("Jock", "dog")
  taxonomy.remove_tag("Jock", "spaniel")
  expect taxonomy.count("dog") == 2 and taxonomy.item_count() == 4
  expect resembling(taxonomy, "terrier") == ["Rex 1.0000", "Lady 0.5575", "Moby 0.2435"]
  expect resembling(taxonomy, "terrier", least: 1.0) == ["Rex 1.0000"]
}
