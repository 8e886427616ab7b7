// Worked examples of how names are told apart, ordered and refused.

import likeness { Category, Taxonomy }
import ./helpers { lady_moby_and_cleo }

test "names are compared and ordered by their bytes" {
  var taxonomy = Taxonomy.new([
    Category { name: "animal" },
    Category { name: "ant", parents: ["animal"] },
    Category { name: "Ant", parents: ["animal"] },
    Category { name: "Zebra", parents: ["animal"] },
  ])

  taxonomy.add("Flik", ["ant"])
  expect taxonomy.count("ant") == 1 and taxonomy.count("Ant") == 0
  expect taxonomy.compare(["ant", "Zebra", "Ant"], []).matches.map(each => each.tag)
    == ["Ant", "Zebra", "ant"]
  expect taxonomy.compare(["animal"], ["ant", "Zebra"]).matches[0].via?.partner == "Zebra"
}

test "an item with a name that's in use and an unknown tag is refused for the tag" {
  var taxonomy = lady_moby_and_cleo()
  expect taxonomy.add("Lady", ["whale", "wolf"]) fails :unknown_tag("wolf")
  expect taxonomy.item_count() == 3 and taxonomy.count("whale") == 1
}

test "a hierarchy with no categories takes only items with no tags" {
  var taxonomy = Taxonomy.new([])
  taxonomy.add("Blank", [])
  expect taxonomy.add("Rex", ["dog"]) fails :unknown_tag("dog")
  expect taxonomy.item_count() == 1
  expect taxonomy.rank([], 10) == []
  expect taxonomy.rank_by_resemblance([], 10, 0.0) == []
  expect taxonomy.items_like("Blank", 10, 0.0) == []
}
