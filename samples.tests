// Data that several modules' tests share.

import ./hierarchy { Category }

pub fn category(name: Str, parents: [Str] = []) -> Category {
  Category { name, parents: parents.map(parent => copy parent) }
}

// Two routes lead from dog to animal, and from cat. Plants have a root of their own.
pub fn living_things() -> List<Category> {
  [
    category("animal"),
    category("mammal", ["animal"]),
    category("pet", ["animal"]),
    category("dog", ["mammal", "pet"]),
    category("cat", ["mammal", "pet"]),
    category("spaniel", ["dog"]),
    category("terrier", ["dog"]),
    category("whale", ["mammal"]),
    category("goldfish", ["pet"]),
    category("plant"),
    category("fern", ["plant"]),
  ]
}
