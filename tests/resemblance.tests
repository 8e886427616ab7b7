// Worked examples of resemblance, with their numbers to four places.

import likeness { Match, Resemblance, Taxonomy }
import ./helpers { like, listed, no_items, ranked }

// Terrier and toy are worth 2, spaniel, whale and goldfish 1.4150, dog 1, and mammal and pet
// 0.6781.
fn catalog() -> Taxonomy {
  var taxonomy = no_items()
  taxonomy.add("Zoo", ["spaniel", "whale", "goldfish"])
  taxonomy.add("Lady", ["spaniel"])
  taxonomy.add("Rex", ["terrier"])
  taxonomy.add("Moby", ["whale"])
  taxonomy.add("Cleo", ["goldfish"])
  taxonomy.add("Ball", ["toy"])
  taxonomy.add("Blank", [])
  taxonomy
}

fn rows(matches: [Match]) -> List<Text> {
  matches.map(each => match each.via {
    some(via) => "{each.tag}: {via.partner} by {via.ancestor} {each.score.to_fixed(4)}"
    none => "{each.tag}: none {each.score.to_fixed(4)}"
  })
}

test "a resemblance is the mean of the two sides' coverages" {
  answer = catalog().resemblance(["terrier"], ["spaniel", "toy"])
  expect answer.score.to_fixed(4) == "0.3964"
  expect answer.first.coverage == 0.5
  expect rows(answer.first.matches) == ["terrier: spaniel by dog 1.0000"]
  expect answer.second.coverage.to_fixed(4) == "0.2928"
  expect rows(answer.second.matches) == ["spaniel: terrier by dog 1.0000", "toy: none 0.0000"]

  expect catalog().resemblance(["spaniel", "toy"], ["terrier"])
    == Resemblance { score: answer.score, first: answer.second, second: answer.first }

  expect catalog().resemblance(["terrier", "dog", "terrier"], ["toy", "spaniel", "pet"]) == answer
}

test "a side with no tags has a coverage of 0" {
  answer = catalog().resemblance([], ["dog"])
  expect (answer.score, answer.first.coverage, answer.second.coverage) == (0.0, 0.0, 0.0)
  expect answer.first.matches == []
  expect rows(answer.second.matches) == ["dog: none 0.0000"]
  expect catalog().resemblance([], []).score == 0.0
}

expect no_items().resemblance(["dog"], ["dog"]).score == 0.0
expect catalog().resemblance(["dog", "cat"], ["fox"]) fails :unknown_tag("cat")
expect catalog().resemblance(["dog"], ["fox"]) fails :unknown_tag("fox")

fn for_spaniel(limit: Size, least: F64) -> List<Text> {
  catalog().rank_by_resemblance(["spaniel"], limit, least).map(hit => hit.item)
}

test "an item's other tags cost it nothing in `rank`, but lower its resemblance" {
  expect ranked(catalog(), "spaniel", limit: 2) == ["Zoo 1.4150", "Lady 1.4150"]

  hits = catalog().rank_by_resemblance(["spaniel"], 10, 0.0)
  expect listed(hits) == ["Lady 1.0000", "Zoo 0.8264", "Rex 0.6033", "Moby 0.4792", "Cleo 0.4792"]
  expect hits[0].resemblance.score == 1.0

  zoo = hits[1].resemblance
  expect zoo.first.coverage == 1.0 and zoo.second.coverage.to_fixed(4) == "0.6528"
  expect rows(zoo.second.matches) == [
    "spaniel: spaniel by spaniel 1.4150",
    "goldfish: spaniel by pet 0.6781",
    "whale: spaniel by mammal 0.6781",
  ]
}

expect for_spaniel(1, 0.0) == ["Lady"]
expect for_spaniel(0, 0.0) == []
expect for_spaniel(10, 0.6) == ["Lady", "Zoo", "Rex"]
expect for_spaniel(10, 1.0) == ["Lady"]
expect for_spaniel(10, -0.0) == for_spaniel(10, 0.0)
expect catalog().rank_by_resemblance([], 10, 0.0) == []

test "an item that's exactly at the least stays" {
  rex = catalog().rank_by_resemblance(["spaniel"], 10, 0.0)[2].resemblance.score
  expect for_spaniel(10, rex) == ["Lady", "Zoo", "Rex"]
  expect for_spaniel(10, rex.nextafter(1.0)) == ["Lady", "Zoo"]
}

test "a least that isn't from 0 to 1 is refused, and is checked last" {
  (limit, least) = (each(0, 10), each(-0.1, 1.5, F64.nan(), F64.infinity()))
  expect catalog().rank_by_resemblance(["spaniel"], limit, least) fails :bad_least(named)
    and named.bits() == least.bits()

  expect catalog().rank_by_resemblance(["dog", "cat"], limit, least) fails :unknown_tag("cat")

  expect catalog().items_like("Lady", limit, least) fails :bad_least(named)
    and named.bits() == least.bits()

  expect catalog().items_like("lady", limit, least) fails :unknown_item("lady")
}

expect like(catalog(), "Zoo") == ["Lady 0.8264", "Moby 0.7465", "Cleo 0.7465", "Rex 0.5275"]

expect catalog().items_like("Ball", 10, 0.0) == []
expect catalog().items_like("Blank", 10, 0.0) == []
expect catalog().items_like("lady", each(0, 10), each(0.0, 2.0)) fails :unknown_item("lady")

test "an item takes up none of its own limit, and others with the same tags stay in" {
  var taxonomy = catalog()
  taxonomy.add("Tramp", ["dog", "spaniel"])
  (item, twin) = each(("Tramp", "Lady"), ("Lady", "Tramp"))
  hits = taxonomy.items_like(item, 2, 0.0)
  expect listed(hits) == ["{twin} 1.0000", "Zoo 0.7696"]
  expect hits[0].resemblance.score == 1.0
}

test "an item whose tags are worth nothing is still like another, by 0" {
  var taxonomy = no_items()
  taxonomy.add("Lady", ["spaniel"])
  taxonomy.add("Tramp", ["spaniel"])
  hits = taxonomy.items_like("Lady", 10, 0.0)
  expect hits.map(hit => (hit.item, hit.resemblance.score)) == [("Tramp", 0.0)]
  for side in [hits[0].resemblance.first, hits[0].resemblance.second] {
    expect rows(side.matches) == ["spaniel: spaniel by spaniel 0.0000"]
  }

  expect taxonomy.items_like("Lady", 10, 0.1) == []
}
