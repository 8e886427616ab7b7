// What a least does and doesn't mean as a catalog changes, with the numbers to four places.

import likeness { Category, Taxonomy }
import ./helpers { lady_and_moby, like, resembling }

test "unrelated items raise a resemblance, until a least that cut it off lets it through" {
  var taxonomy = Taxonomy.new([
    Category { name: "animal" },
    Category { name: "toy" },
    Category { name: "dog", parents: ["animal"] },
    Category { name: "whale", parents: ["animal"] },
  ])

  for tag in ["dog", "whale"] {
    for at in 0..10 { taxonomy.add("{tag} {at}", [tag]) }
  }

  dogs = List.filled_by(9, at => "dog {at + 1} 1.0000")
  expect taxonomy.resemblance(["dog"], ["whale"]).score == 0.0
  expect like(taxonomy, "dog 0", limit: 100, least: 0.8) == dogs
  expect like(taxonomy, "dog 0", limit: 100, least: 1.0) == dogs

  tags = List<Text>.filled(each(0, 1), "toy")
  for at in 0..980 { taxonomy.add("other {at}", tags) }

  whales = List.filled_by(10, at => "whale {at} 0.8567")
  expect taxonomy.resemblance(["dog"], ["whale"]).score.to_fixed(4) == "0.8567"
  expect like(taxonomy, "dog 0", limit: 100, least: 0.8) == dogs + whales
}

test "different tags resemble each other by 1, until an item tells them apart" {
  var taxonomy = lady_and_moby()
  expect resembling(taxonomy, "dog") == ["Lady 1.0000", "Moby 0.0000"]
  expect resembling(taxonomy, "dog", least: 1.0) == ["Lady 1.0000"]

  taxonomy.add("Rex", ["terrier"])
  expect resembling(taxonomy, "dog") == ["Lady 0.7075", "Rex 0.7075", "Moby 0.0000"]
  expect resembling(taxonomy, "dog", least: 1.0) == []
}

test "a search for no tags has no hits, but its least is still checked" {
  var taxonomy = lady_and_moby()
  taxonomy.add("Rex", ["terrier"])
  taxonomy.add("Jock", ["spaniel", "dog"])
  taxonomy.remove_tag("Jock", "spaniel")

  limit = each(10, 0)
  expect taxonomy.rank_by_resemblance([], limit, 0.0) == []
  expect taxonomy.items_like("Jock", limit, 0.0) == []
  expect taxonomy.rank_by_resemblance([], limit, 2.0) fails :bad_least(least) and least == 2.0
  expect taxonomy.items_like("Jock", limit, 2.0) fails :bad_least(least) and least == 2.0
}
