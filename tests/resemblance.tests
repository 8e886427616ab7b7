// Worked examples of resemblance, with their numbers to four places.

import likeness { Category, Match, Resemblance, Taxonomy }

fn no_items() -> Taxonomy {
  Taxonomy.new([
    Category { name: "mammal" },
    Category { name: "pet" },
    Category { name: "toy" },
    Category { name: "dog", parents: ["mammal", "pet"] },
    Category { name: "spaniel", parents: ["dog"] },
    Category { name: "terrier", parents: ["dog"] },
    Category { name: "whale", parents: ["mammal"] },
    Category { name: "goldfish", parents: ["pet"] },
  ])
}

// Terrier and toy are worth 2, spaniel, whale and goldfish 1.4150, dog 1, and mammal and pet
// 0.6781.
fn catalog() -> Taxonomy {
  var taxonomy = no_items()
  taxonomy.add("Zoo", ["spaniel", "whale", "goldfish"])
  taxonomy.add("Lady", ["spaniel"])
  taxonomy.add("Rex", ["terrier"])
  taxonomy.add("Moby", ["whale"])
  taxonomy.add("Cleo", ["goldfish"])
  taxonomy.add("Ball", ["toy"])
  taxonomy.add("Blank", [])
  taxonomy
}

fn rows(matches: [Match]) -> List<Text> {
  matches.map(each => match each.via {
    some(via) => "{each.tag}: {via.partner} by {via.ancestor} {each.score.to_fixed(4)}"
    none => "{each.tag}: none {each.score.to_fixed(4)}"
  })
}

test "a resemblance is the mean of the two sides' coverages" {
  answer = catalog().resemblance(["terrier"], ["spaniel", "toy"])
  expect answer.score.to_fixed(4) == "0.3964"
  expect answer.first.coverage == 0.5
  expect rows(answer.first.matches) == ["terrier: spaniel by dog 1.0000"]
  expect answer.second.coverage.to_fixed(4) == "0.2928"
  expect rows(answer.second.matches) == ["spaniel: terrier by dog 1.0000", "toy: none 0.0000"]

  expect catalog().resemblance(["spaniel", "toy"], ["terrier"])
    == Resemblance { score: answer.score, first: answer.second, second: answer.first }

  expect catalog().resemblance(["terrier", "dog", "terrier"], ["toy", "spaniel", "pet"]) == answer
}

test "a side with no tags has a coverage of 0" {
  answer = catalog().resemblance([], ["dog"])
  expect (answer.score, answer.first.coverage, answer.second.coverage) == (0.0, 0.0, 0.0)
  expect answer.first.matches == []
  expect rows(answer.second.matches) == ["dog: none 0.0000"]
  expect catalog().resemblance([], []).score == 0.0
}

expect no_items().resemblance(["dog"], ["dog"]).score == 0.0
expect catalog().resemblance(["dog", "cat"], ["fox"]) fails :unknown_tag("cat")
expect catalog().resemblance(["dog"], ["fox"]) fails :unknown_tag("fox")
