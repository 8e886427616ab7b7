// What it means for a list of categories to be sound, in terms of names alone. This file is only
// here for claims.

import ./hierarchy { Category, Hierarchy }
import ./problem { Problem }

// No category is listed twice, every parent is listed, and no links form a cycle.
pub spec fn is_sound(categories: [Category]) -> Bool {
  not any problem: Problem { has_problem(categories, problem) }
}

// Whether what the problem says is true of these categories.
pub spec fn has_problem(categories: [Category], problem: Problem) -> Bool {
  match problem {
    :duplicate_category(name) => any at, category in categories {
      category.name == name and any earlier in 0..at { categories[earlier].name == name }
    }
    :unknown_parent(child, parent) =>
      lists_link(categories, child, parent) and not is_listed(categories, parent)
    :cycle(names) => names.size > 0 and every at, name in names {
      lists_link(categories, name, names[if at + 1 < names.size { at + 1 } else { 0 }])
    }
    :unknown_tag(_) | :duplicate_item(_) | :unknown_item(_) | :bad_least(_) | :not_tagged(_, _) =>
      false
  }
}

spec fn is_listed(categories: [Category], name: Text) -> Bool {
  any category in categories { category.name == name }
}

spec fn lists_link(categories: [Category], child: Text, parent: Text) -> Bool {
  any category in categories { category.name == child and category.parents.has(parent) }
}

pub spec fn has_distinct_names(categories: [Category]) -> Bool {
  every j in 0..categories.size {
    every i in 0..j { categories[i].name != categories[j].name }
  }
}

pub spec fn lists_every_parent(categories: [Category]) -> Bool {
  every category in categories {
    every parent in category.parents { is_listed(categories, parent) }
  }
}

// A hierarchy's links all lead to higher numbers, so categories that fit in one have no cycle.
pub proof fn numbering_shows_soundness(hierarchy: Hierarchy, categories: [Category]) {
  require has_distinct_names(categories), lists_every_parent(categories)
  require hierarchy.has_links_of(categories)
  claim is_sound(categories)

  prove every problem: Problem { not has_problem(categories, problem) } by {
    if problem is :cycle(names) and has_problem(categories, problem) {
      numbers_rise(hierarchy, categories, names, names.size - 1)
    }
  }
}

proof fn numbers_rise(hierarchy: Hierarchy, categories: [Category], path: [Text], end: Int) {
  require hierarchy.has_links_of(categories), 0 <= end < path.size
  require every at in 0..end { lists_link(categories, path[at], path[at + 1]) }
  claim (hierarchy.names.position(path[0]) else -1) <= (hierarchy.names.position(path[end]) else -1)
  decreases end

  if end > 0 { numbers_rise(hierarchy, categories, path, end - 1) }
}

pub proof fn reordering_adds_no_problem(categories: [Category], ordered: [Category]) {
  require has_distinct_names(categories), lists_every_parent(categories)
  require is_permutation(ordered, categories)
  claim has_distinct_names(ordered)
  claim lists_every_parent(ordered)
}
