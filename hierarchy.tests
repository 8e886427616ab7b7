import ./samples { category }

test "categories are numbered by their longest path to a root, and then by name" {
  hierarchy = Hierarchy.new([
    category("pet"),
    category("dog", ["pet", "mammal"]),
    category("animal"),
    category("mammal", ["animal"]),
  ])

  expect hierarchy.names.keys() == ["dog", "mammal", "animal", "pet"]
  expect hierarchy.parents == [[3, 1], [2], [], []]
}

expect Hierarchy.new([]).parents.is_empty()
expect Hierarchy.new([category("a"), category("a")]) fails :duplicate_category("a")
expect Hierarchy.new([category("a", ["b"])]) fails :unknown_parent("a", "b")
expect Hierarchy.new([category("a", ["a"])]) fails :cycle(["a"])

test "a cycle is reported without the categories that only lead into it" {
  categories = [
    category("a", ["b"]),
    category("b", ["root", "c"]),
    category("c", ["d"]),
    category("d", ["b"]),
    category("root"),
  ]

  expect Hierarchy.new(categories) fails :cycle(["b", "c", "d"])
  expect "{Problem.cycle(["b", "c", "d"])}" == "the hierarchy is circular: b -> c -> d -> b"
}

// Each of the 16 bits says whether one of the possible links is there.
test "of all the graphs on four categories, just the 543 without a cycle are accepted" {
  set_time_limit(120s)
  names = ["a", "b", "c", "d"]
  var accepted = 0
  for links in 0..1 << 16 {
    categories = List.filled_by(4, child => {
      parents = [0, 1, 2, 3].filter(parent => (links >> (4 * child + parent)) & 1 == 1)
      category(names[child], parents.map(parent => names[parent]))
    })

    _ = Hierarchy.new(categories) catch :cycle(cycle) {
      expect not cycle.is_empty()
      for at, name in cycle {
        next = cycle[(at + 1) % cycle.size]
        expect categories.any(each => each.name == name and each.parents.has(next))
      }

      continue
    }

    accepted += 1
  }

  expect accepted == 543
}

test "the check of a reported cycle turns down false ones" {
  linked = graph.Graph.of_lists([[1], [2], [0, 3], []])
  expect has_cycle(linked, [0, 1, 2]) and has_cycle(linked, [2, 0, 1])
  expect not has_cycle(linked, [])
  expect not has_cycle(linked, [3])
  expect not has_cycle(linked, [4])
  expect not has_cycle(linked, [0, 1])
  expect not has_cycle(linked, [2, 1, 0])
}
