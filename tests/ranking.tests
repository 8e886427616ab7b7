// Worked examples of the two rankings side by side, with their numbers to four places.

import likeness { Side, Taxonomy }
import ./helpers { lady_moby_and_cleo, listed, no_items, ranked, resembling }

test "a category with no items is worth the most, and only finds those that are related" {
  taxonomy = lady_moby_and_cleo()
  for tag in ["terrier", "toy"] {
    expect taxonomy.count(tag) == 0 and taxonomy.information(tag) == 2.0
  }

  expect resembling(taxonomy, "terrier") == ["Lady 0.7500", "Moby 0.3113", "Cleo 0.3113"]
  expect ranked(taxonomy, "toy") == [] and resembling(taxonomy, "toy") == []
  expect taxonomy.resemblance(["toy"], ["toy"]).score == 1.0
}

fn twenty_terriers_then_lady() -> Taxonomy {
  var taxonomy = no_items()
  taxonomy.add("Ball", ["toy"])
  for number in 1..=20 { taxonomy.add("t{number}", ["terrier"]) }
  taxonomy.add("Lady", ["spaniel"])
  taxonomy
}

test "a small limit keeps the best item, though it came last, and the first of those that tie" {
  taxonomy = twenty_terriers_then_lady()
  closest = taxonomy.rank_by_resemblance(["spaniel"], 3, 0.0)
  expect listed(closest) == ["Lady 1.0000", "t1 0.2534", "t2 0.2534"]
  expect closest[0].resemblance.score == 1.0
  expect ranked(taxonomy, "spaniel", limit: 3) == ["Lady 3.5236", "t1 0.0641", "t2 0.0641"]
  expect taxonomy.items_like("t2", 3, 0.0).map(hit => (hit.item, hit.resemblance.score))
    == [("t1", 1.0), ("t3", 1.0), ("t4", 1.0)]
}

test "the largest limit leaves out no related item" {
  taxonomy = twenty_terriers_then_lady()
  all = ["Lady"] + List.filled_by(20, at => "t{at + 1}")
  expect taxonomy.rank(["spaniel"], 1 << 56).map(hit => hit.item) == all
  expect taxonomy.rank_by_resemblance(["spaniel"], 1 << 56, 0.0).map(hit => hit.item) == all
}

test "an item that loses its tag gives up its place to the next that ties" {
  var taxonomy = twenty_terriers_then_lady()
  taxonomy.remove_tag("t1", "terrier")
  closest = taxonomy.rank_by_resemblance(["spaniel"], 3, 0.0)
  expect listed(closest) == ["Lady 1.0000", "t2 0.3441", "t3 0.3441"]
  expect closest[0].resemblance.score == 1.0
}

fn matched_tags(side: Side) -> List<Text> { side.matches.map(each => each.tag) }

test "README.md's way of finding duplicates finds just the item with the same tags" {
  var taxonomy = no_items()
  taxonomy.add("Lady", ["spaniel"])
  taxonomy.add("Mutt", ["dog"])
  taxonomy.add("Tramp", ["dog", "spaniel"])
  taxonomy.add("Moby", ["whale"])

  hits = taxonomy.items_like("Lady", 10, 0.0)
  expect listed(hits) == ["Tramp 1.0000", "Mutt 0.7184", "Moby 0.0000"]
  expect hits[0].resemblance.score == 1.0 and hits[2].resemblance.score == 0.0

  duplicates =
    hits.filter(hit => matched_tags(hit.resemblance.first) == matched_tags(hit.resemblance.second))
  expect duplicates.map(hit => hit.item) == ["Tramp"]
}
