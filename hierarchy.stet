// The categories and the links between them, with no items.

import graph
import ./problem { Problem }
import ./soundness {
  has_distinct_names, has_problem, is_sound, lists_every_parent, numbering_shows_soundness,
  reordering_adds_no_problem,
}

pub data Category { name: Text, parents: List<Text> = [] }

// A category's number. The deepest categories come first, and those of equal depth are in order of
// their names. Every tie goes to the lowest number, so no answer depends on the order of the input.
pub type Concept = Int

pub type Hierarchy { pub readonly names: Set<Text>, pub readonly parents: List<List<Concept>> }
  claim @parents.size == @names.size
  // Every link leads to a higher number, so no path leads back to where it began.
  claim every child, parents in @parents {
    every parent in parents { child < parent < @parents.size }
  }
  // The numbers are in order of depth, and then of name.
  claim any depths: List<Size> {
    are_depths(@parents, depths) and is_deepest_first(@names.keys(), depths)
  }

pub fn Hierarchy.new(categories: [Category]) -> Hierarchy fails Problem {
  claim succeeds == is_sound(categories)
  claim if fails problem { has_problem(categories, problem) }

  // Each category that was given is kept, and none is made up.
  claim if succeeds {
    every name: Text {
      result.names.has(name) == any category in categories { category.name == name }
    }
  }

  // Each link that was given is kept.
  claim if succeeds { result.has_links_of(categories) }

  // No link is made up.
  claim if succeeds {
    every child, parents in result.parents {
      every parent in parents {
        any category in categories {
          category.name == result.names.key_at(child)
            and category.parents.has(result.names.key_at(parent))
        }
      }
    }
  }

  ordered = deepest_first(categories)
  proof reordering_adds_no_problem(categories, ordered)
  names = names_of(ordered)
  parents = parents_of(ordered, names)
  prove every depths: List<Size> {
    if is_placed(ordered, depths) {
      are_depths(parents, depths) and is_deepest_first(names.keys(), depths)
    }
  }

  hierarchy = Hierarchy { parents, names }
  proof numbering_shows_soundness(hierarchy, categories)
  hierarchy
}

pub spec fn Hierarchy.has_links_of(self, categories: [Category]) -> Bool {
  every category in categories {
    every parent in category.parents { @has_link(category.name, parent) }
  }
}

pub spec fn Hierarchy.has_link(self, child: Str, parent: Str) -> Bool {
  @names.position(child) is some(from)
    and @names.position(parent) is some(to)
    and @parents[from].has(to)
}

fn names_of(categories: [Category]) -> Set<Text> {
  claim if succeeds { are_names_of(result, categories) }
  claim if fails problem {
    problem is :duplicate_category(_) and has_problem(categories, problem)
  }

  var names = Set<Text>()
  for category in categories {
    if not names.add(category.name) { fail Problem.duplicate_category(category.name) }
  }

  names
}

spec fn are_names_of(names: Set<Text>, categories: [Category]) -> Bool {
  names.size == categories.size and every at, category in categories {
    names.key_at(at) == category.name and names.position(category.name) == at
  }
}

// Returns each category's parents, as positions in `names`.
fn parents_of(categories: [Category], names: Set<Text>) -> List<List<Int>> {
  proved require are_names_of(names, categories)
  claim if fails problem {
    problem is :unknown_parent(_, _) and has_problem(categories, problem)
  }

  claim if succeeds { result.size == categories.size }
  claim if succeeds {
    every at, category in categories {
      result[at].size == category.parents.size
        and every nth, parent in category.parents { names.position(parent) == result[at][nth] }
    }
  }

  categories.map(category => category.parents.map(parent => {
    names.position(parent) else fail Problem.unknown_parent(category.name, parent)
  }))
}

fn deepest_first(categories: [Category]) -> List<Category> {
  claim if fails problem { has_problem(categories, problem) }
  claim if succeeds {
    has_distinct_names(categories) and lists_every_parent(categories)
  }

  claim if succeeds { is_permutation(result, categories) }
  claim if succeeds {
    every at, child in result {
      every earlier in 0..=at { not child.parents.has(result[earlier].name) }
    }
  }

  claim if succeeds {
    any depths: List<Size> { is_placed(result, depths) }
  }

  names = names_of(categories)
  parents = parents_of(categories, names)
  prove lists_every_parent(categories)
  depths = depths_of(parents) catch cycle {
    fail Problem.cycle(cycle.nodes.map(at => categories[at].name))
  }

  // A parent is shallower than its child, so sorting by depth puts it later.
  prove every i, child in categories {
    every j, parent in categories {
      if child.parents.has(parent.name) { depths[j] < depths[i] }
    }
  }

  var placed = List.filled_by(categories.size, at => (depths[at], categories[at]))
  prove every child in placed { has_parent_just_above(placed, child) }
  prove placed.map(((_, category)) => category) == categories
  placed.sort_by(((depth, category)) => (-depth, category.name[..]))
  prove every j in 0..placed.size {
    every i in 0..=j { placed[i].0 >= placed[j].0 }
  }

  prove every child in placed { has_parent_just_above(placed, child) }
  ordered = placed.map(((_, category)) => category)
  prove is_placed(ordered, placed.map(((depth, _)) => depth))
  ordered
}

spec fn has_parent_just_above(placed: [(Size, Category)], child: (Size, Category)) -> Bool {
  child.0 == 0 or any parent in placed {
    child.1.parents.has(parent.1.name) and child.0 == parent.0 + 1
  }
}

// These are the categories' depths, and the categories are in their final order.
spec fn is_placed(categories: [Category], depths: [Size]) -> Bool {
  is_deepest_first(categories.map(category => category.name), depths)
    and every i, child in categories {
      (every j, parent in categories {
        if child.parents.has(parent.name) { depths[j] < depths[i] }
      })
        and (depths[i] == 0 or any j, parent in categories {
          child.parents.has(parent.name) and depths[i] == depths[j] + 1
        })
    }
}

spec fn is_deepest_first(names: [Text], depths: [Size]) -> Bool {
  names.size == depths.size and every j in 0..names.size {
    every i in 0..j {
      depths[i] > depths[j] or (depths[i] == depths[j] and names[i] <= names[j])
    }
  }
}

// A category's depth is the length of its longest path to a root.
fn depths_of(parents: [List<Int>]) -> List<Size> fails graph.Cycle {
  proved require are_in_range(parents)
  claim if succeeds { are_depths(parents, result) }
  claim if fails cycle { is_cycle(parents, cycle.nodes) }

  order = parents_first(parents)
  var depths = List.filled(parents.size, Size(0))
  for done, child in order {
    invariant every at in 0..done { is_deeper(parents, depths, order[at]) }
    invariant every each in 0..parents.size { skips_no_level(parents, depths, each) }

    var depth = depths[child]
    for seen, parent in parents[child] {
      invariant every earlier in parents[child][..seen] { depths[earlier] < depth }
      invariant depth == 0 or any each in parents[child] { depth <= depths[each] + 1 }

      depth = max(depth, depths[parent] + 1)
    }

    depths[child] = depth
  }

  depths
}

// A root's depth is 0, and any other category's is one more than that of its deepest parent.
spec fn are_depths(parents: [List<Int>], depths: [Size]) -> Bool {
  depths.size == parents.size and every child in 0..parents.size {
    is_deeper(parents, depths, child) and skips_no_level(parents, depths, child)
  }
}

spec fn skips_no_level(parents: [List<Int>], depths: [Size], child: Int) -> Bool {
  0 <= child < parents.size
    and parents.size == depths.size
    and (depths[child] == 0 or any parent in parents[child] {
      0 <= parent < depths.size and depths[child] <= depths[parent] + 1
    })
}

spec fn is_deeper(parents: [List<Int>], depths: [Size], child: Int) -> Bool {
  0 <= child < parents.size and parents.size == depths.size and every parent in parents[child] {
    0 <= parent < depths.size and depths[parent] < depths[child]
  }
}

fn parents_first(parents: [List<Int>]) -> List<Int> fails graph.Cycle {
  proved require are_in_range(parents)
  claim if fails cycle { is_cycle(parents, cycle.nodes) }
  claim if succeeds {
    every child in 0..parents.size { result.has(child) }
  }

  claim if succeeds {
    every at, child in result {
      0 <= child < parents.size and every parent in parents[child] { result[..at].has(parent) }
    }
  }

  var links = List<(Int, Int)>()
  for child, own in parents {
    invariant every done in 0..child {
      every parent in parents[done] { links.has((done, parent)) }
    }

    invariant every link in links { is_link(parents, link.0, link.1) }

    for parent in own { links.push((child, parent)) }
  }

  linked = graph.Graph.from_edges(parents.size, links) else {
    // Only a hierarchy's size can lead here.
    prove parents.size > 1 << 30 or links.size > 1 << 30
    panic("a graph holds 2^30 links")
  }

  order = linked.reverse_toposort() catch cycle {
    // The graph library proves its orders but not its cycles, so a cycle is checked here.
    if not has_cycle(linked, cycle.nodes) { panic("the graph library reports only real cycles") }
    fail cycle
  }

  order.map(child => Int(child))
}

fn has_cycle(linked: graph.Graph, nodes: [u32]) -> Bool {
  for at, node in nodes {
    next = nodes[if at + 1 < nodes.size { at + 1 } else { 0 }]
    if node >= linked.node_count or not linked.successors(node).has(next) { return false }
  }

  not nodes.is_empty()
}

spec fn is_cycle(parents: [List<Int>], nodes: [u32]) -> Bool {
  nodes.size > 0 and every at, node in nodes {
    is_link(parents, node, nodes[if at + 1 < nodes.size { at + 1 } else { 0 }])
  }
}

spec fn are_in_range(parents: [List<Int>]) -> Bool {
  every own in parents {
    every parent in own { 0 <= parent < parents.size }
  }
}

spec fn is_link(parents: [List<Int>], child: Int, parent: Int) -> Bool {
  0 <= child < parents.size and parents[child].has(parent)
}
