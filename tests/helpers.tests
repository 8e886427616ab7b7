// What the worked examples share: one small hierarchy, and answers as text, to four places.

import likeness { Category, Lookalike, Taxonomy }

pub fn no_items() -> Taxonomy {
  Taxonomy.new([
    Category { name: "mammal" },
    Category { name: "pet" },
    Category { name: "toy" },
    Category { name: "dog", parents: ["mammal", "pet"] },
    Category { name: "spaniel", parents: ["dog"] },
    Category { name: "terrier", parents: ["dog"] },
    Category { name: "whale", parents: ["mammal"] },
    Category { name: "goldfish", parents: ["pet"] },
  ])
}

pub fn lady_and_moby() -> Taxonomy {
  var taxonomy = no_items()
  taxonomy.add("Lady", ["spaniel"])
  taxonomy.add("Moby", ["whale"])
  taxonomy
}

pub fn lady_moby_and_cleo() -> Taxonomy {
  var taxonomy = lady_and_moby()
  taxonomy.add("Cleo", ["goldfish"])
  taxonomy
}

pub fn listed(hits: [Lookalike]) -> List<Text> {
  hits.map(hit => "{hit.item} {hit.resemblance.score.to_fixed(4)}")
}

pub fn ranked(taxonomy: Taxonomy, tag: Text, limit: Size = 10) -> List<Text> {
  taxonomy.rank([tag], limit).map(hit => "{hit.item} {hit.score.to_fixed(4)}")
}

pub fn resembling(taxonomy: Taxonomy, tag: Text, limit: Size = 10, least: F64 = 0.0) -> List<Text> {
  listed(taxonomy.rank_by_resemblance([tag], limit, least))
}

pub fn like(taxonomy: Taxonomy, item: Str, limit: Size = 10, least: F64 = 0.0) -> List<Text> {
  listed(taxonomy.items_like(item, limit, least))
}
