// Which categories are beneath which. Ancestors are found by a walk each time, since storing them
// all would take memory that grows with the square of the hierarchy's depth.

import ./hierarchy { Concept, Hierarchy }
import ./problem { Problem }

// Whether some path of links leads up from `concept` to `ancestor`. A concept is under itself.
pub spec fn is_under(hierarchy: Hierarchy, concept: Int, ancestor: Int) -> Bool {
  decreases max(hierarchy.parents.size - concept, 0)
  claim if result { 0 <= concept <= ancestor < hierarchy.parents.size }

  0 <= concept < hierarchy.parents.size
    and (concept == ancestor
      or any parent in hierarchy.parents[concept] { is_under(hierarchy, parent, ancestor) })
}

// Whether something that has these tags falls beneath `ancestor`.
pub spec fn falls_under(hierarchy: Hierarchy, tags: [Concept], ancestor: Int) -> Bool {
  any tag in tags { is_under(hierarchy, tag, ancestor) }
}

// Whether `concept` is one of the tags, and no other tag implies it.
pub spec fn is_most_specific(hierarchy: Hierarchy, tags: [Concept], concept: Concept) -> Bool {
  tags.has(concept) and not any tag in tags { tag != concept and is_under(hierarchy, tag, concept) }
}

pub spec fn has_none_implied(hierarchy: Hierarchy, tags: [Concept]) -> Bool {
  every tag in tags { is_most_specific(hierarchy, tags, tag) }
}

// `longer` has all of these names, in any order, and otherwise only ancestors of them.
pub spec fn adds_nothing(hierarchy: Hierarchy, names: [Text], longer: [Text]) -> Bool {
  (every name in names { longer.has(name) }) and every tag in numbered(hierarchy, longer) {
    falls_under(hierarchy, numbered(hierarchy, names), tag)
  }
}

pub spec fn are_known(hierarchy: Hierarchy, tags: [Concept]) -> Bool {
  every tag in tags { 0 <= tag < hierarchy.parents.size }
}

pub spec fn is_tag_set(hierarchy: Hierarchy, tags: [Concept]) -> Bool {
  are_known(hierarchy, tags) and tags.strictly_sorted((a, b) => a < b)
}

// The problem names the first of these names that isn't a category.
pub spec fn blames_first_unknown(hierarchy: Hierarchy, names: [Text], problem: Problem) -> Bool {
  problem is :unknown_tag(culprit)
    and names.find_where(name => not hierarchy.names.has(name)) is some(at)
    and names[at] == culprit
}

// The set has the parents of all its members.
pub spec fn is_closed(hierarchy: Hierarchy, set: Set<Concept>) -> Bool {
  every child in set {
    0 <= child < hierarchy.parents.size
      and every parent in hierarchy.parents[child] { set.has(parent) }
  }
}

// Returns the tags themselves and every category above them.
pub fn ancestors(hierarchy: Hierarchy, tags: [Concept]) -> Set<Concept> {
  proved require are_known(hierarchy, tags)
  claim every concept: Concept { result.has(concept) == falls_under(hierarchy, tags, concept) }
  claim is_closed(hierarchy, result)

  var found = Set<Concept>()
  add_ancestors(hierarchy, tags, edit found)
  found
}

// Adds the tags and every category above them to the end of `found`. The walk stops at those that
// are already there, so however many calls share a set, each category is only visited once.
pub fn add_ancestors(hierarchy: Hierarchy, tags: [Concept], edit found: Set<Concept>) {
  proved require are_known(hierarchy, tags) and is_closed(hierarchy, found)
  claim every concept: Concept {
    found.has(concept) == ((old found).has(concept) or falls_under(hierarchy, tags, concept))
  }

  claim (old found).items().is_prefix_of(found.items())
  claim is_closed(hierarchy, found)
  claim terminates

  // A Set keeps the order of its keys, so it's also the queue of those still to visit.
  var visited = found.size
  found.extend(tags)
  while visited < found.size {
    decreases hierarchy.parents.size - visited
    invariant (old found).size <= visited <= found.size
    invariant (old found).items().is_prefix_of(found.items())
    invariant every concept in old found { found.has(concept) }
    invariant every tag in tags { found.has(tag) }
    invariant every concept in found {
      (old found).has(concept) or falls_under(hierarchy, tags, concept)
    }

    invariant every at in 0..visited {
      every parent in hierarchy.parents[found.key_at(at)] { found.has(parent) }
    }

    // The queue holds no category twice, so it can't outgrow the hierarchy.
    proof pigeonhole_in_range(found.keys(), concept => concept, 0, hierarchy.parents.size)

    child = found.key_at(visited)
    prove not (old found).has(child)
    prove every parent in hierarchy.parents[child] { falls_under(hierarchy, tags, parent) } by {
      falls_further(hierarchy, tags, child, parent)
    }

    found.extend(hierarchy.parents[child])
    visited += 1
  }

  prove is_closed(hierarchy, found)
  prove every concept: Concept {
    every tag in tags {
      if is_under(hierarchy, tag, concept) { found.has(concept) }
    }
  } by {
    stays_inside(hierarchy, found, tag, concept)
  }
}

// Drops each tag that's repeated or that another implies, and puts the rest in order.
fn most_specific(hierarchy: Hierarchy, tags: [Concept]) -> List<Concept> {
  proved require are_known(hierarchy, tags)
  claim every tag: Concept { result.has(tag) == is_most_specific(hierarchy, tags, tag) }

  claim result.strictly_sorted((a, b) => a < b)

  // Repeats go first, or each would add its own copy of the tag's parents.
  var distinct = tags.sorted()
  distinct.dedup()
  prove every tag: Concept { distinct.has(tag) == tags.has(tag) }
  prove distinct.strictly_sorted((a, b) => a < b)
  implied = implied_by(hierarchy, distinct)
  distinct.filter(tag => not implied.has(tag))
}

// Returns every category that's above one of the tags.
fn implied_by(hierarchy: Hierarchy, tags: [Concept]) -> Set<Concept> {
  proved require are_known(hierarchy, tags)
  claim every concept: Concept {
    result.has(concept) == any tag in tags { tag != concept and is_under(hierarchy, tag, concept) }
  }

  ancestors(hierarchy, tags.flat_map(tag => hierarchy.parents[tag]))
}

pub fn concept_named(hierarchy: Hierarchy, name: Str) -> Concept fails Problem {
  hierarchy.names.position(name) else fail :unknown_tag(name)
}

// Reads a caller's tags. All of them come in through here, so no other code sees an implied one.
pub fn tag_set(hierarchy: Hierarchy, names: [Text]) -> List<Concept> fails Problem {
  claim succeeds == every name in names { hierarchy.names.has(name) }
  claim if fails problem { blames_first_unknown(hierarchy, names, problem) }
  claim if succeeds {
    is_tag_set(hierarchy, result) and has_none_implied(hierarchy, result)
  }

  claim if succeeds {
    every tag: Concept {
      result.has(tag) == is_most_specific(hierarchy, numbered(hierarchy, names), tag)
    }
  }

  // The tags that were dropped led to no category that the others don't.
  claim if succeeds {
    every concept: Concept {
      falls_under(hierarchy, result, concept)
        == falls_under(hierarchy, numbered(hierarchy, names), concept)
    }
  }

  tags = names.map(name => concept_named(hierarchy, name))
  prove tags == numbered(hierarchy, names)
  kept = most_specific(hierarchy, tags)
  prove every concept: Concept {
    every tag in tags {
      if is_under(hierarchy, tag, concept) { falls_under(hierarchy, kept, concept) }
    }
  } by {
    none_is_lost(hierarchy, tags, kept, tag, concept)
  }

  kept
}

// The concepts that have these names. An unknown name becomes -1, which is under nothing.
pub spec fn numbered(hierarchy: Hierarchy, names: [Text]) -> [Concept] {
  names.map(name => hierarchy.names.position(name) else -1)
}

pub proof fn is_transitive(hierarchy: Hierarchy, low: Int, middle: Int, high: Int) {
  require is_under(hierarchy, low, middle), is_under(hierarchy, middle, high)
  claim is_under(hierarchy, low, high)
  decreases hierarchy.parents.size - low

  if low != middle {
    prove every parent in hierarchy.parents[low] {
      if is_under(hierarchy, parent, middle) { is_under(hierarchy, parent, high) }
    } by {
      is_transitive(hierarchy, parent, middle, high)
    }
  }
}

pub proof fn falls_further(hierarchy: Hierarchy, tags: [Concept], low: Int, high: Int) {
  require falls_under(hierarchy, tags, low), is_under(hierarchy, low, high)
  claim falls_under(hierarchy, tags, high)

  prove every tag in tags {
    if is_under(hierarchy, tag, low) { is_under(hierarchy, tag, high) }
  } by {
    is_transitive(hierarchy, tag, low, high)
  }
}

// No path leads out of a set that has the parents of all its members.
proof fn stays_inside(hierarchy: Hierarchy, set: Set<Concept>, low: Concept, high: Concept) {
  require is_closed(hierarchy, set), set.has(low), is_under(hierarchy, low, high)
  claim set.has(high)
  decreases hierarchy.parents.size - low

  prove every parent in hierarchy.parents[low] {
    if is_under(hierarchy, parent, high) { set.has(high) }
  } by {
    stays_inside(hierarchy, set, parent, high)
  }
}

proof fn none_is_lost(
  hierarchy: Hierarchy,
  tags: [Concept],
  kept: [Concept],
  low: Concept,
  high: Concept,
) {
  require every tag in tags {
    if is_most_specific(hierarchy, tags, tag) { kept.has(tag) }
  }

  require tags.has(low), is_under(hierarchy, low, high)
  claim falls_under(hierarchy, kept, high)
  decreases low

  prove every tag in tags {
    if tag != low and is_under(hierarchy, tag, low) { falls_under(hierarchy, kept, high) }
  } by {
    is_transitive(hierarchy, tag, low, high)
    none_is_lost(hierarchy, tags, kept, tag, high)
  }
}

// Tags that add nothing are gone before any other code sees them.
pub proof fn same_tag_set(hierarchy: Hierarchy, names: List<Text>, longer: List<Text>) {
  require adds_nothing(hierarchy, names, longer)
  claim if tag_set(hierarchy, names) returns plain and tag_set(hierarchy, longer) returns padded {
    identical(plain, padded)
  }

  (tags, more) = (numbered(hierarchy, names), numbered(hierarchy, longer))
  prove every tag: Concept {
    is_most_specific(hierarchy, tags, tag) == is_most_specific(hierarchy, more, tag)
  } by {
    same_most_specific(hierarchy, tags, more, tag)
  }

  if tag_set(hierarchy, names) returns plain and tag_set(hierarchy, longer) returns padded {
    same_members_sorted(plain, padded, (a, b) => a < b)
  }
}

proof fn same_most_specific(hierarchy: Hierarchy, tags: [Concept], more: [Concept], tag: Concept) {
  require every each in tags { more.has(each) }
  require every each in more { falls_under(hierarchy, tags, each) }
  claim is_most_specific(hierarchy, tags, tag) == is_most_specific(hierarchy, more, tag)

  prove every middle in more {
    every low in tags {
      if is_under(hierarchy, low, middle) and is_under(hierarchy, middle, tag) and middle != tag {
        is_under(hierarchy, low, tag) and low != tag
      }
    }
  } by {
    is_transitive(hierarchy, low, middle, tag)
  }
}
