import ./samples { living_things }

fn ancestors_of(tags: [Str]) -> List<Text> {
  hierarchy = Hierarchy.new(living_things())
  found = ancestors(hierarchy, tags.map(tag => concept_named(hierarchy, tag)))
  found.map(concept => copy hierarchy.names.key_at(concept)).sorted()
}

expect ancestors_of([]) == []
expect ancestors_of(["animal"]) == ["animal"]
expect ancestors_of(["spaniel"]) == ["animal", "dog", "mammal", "pet", "spaniel"]
expect ancestors_of(["whale", "fern", "whale"]) == ["animal", "fern", "mammal", "plant", "whale"]
expect ancestors_of(["Dog"]) fails :unknown_tag("Dog")

fn most_specific_of(tags: [Text]) -> List<Text> {
  hierarchy = Hierarchy.new(living_things())
  kept = tag_set(hierarchy, tags)
  kept.map(concept => copy hierarchy.names.key_at(concept))
}

expect most_specific_of([]) == []
expect most_specific_of(["dog", "dog"]) == ["dog"]
expect most_specific_of(["animal", "spaniel", "pet"]) == ["spaniel"]
expect most_specific_of(["pet", "whale", "mammal"]) == ["whale", "pet"]
expect most_specific_of(["terrier", "cat", "spaniel"]) == ["spaniel", "terrier", "cat"]
