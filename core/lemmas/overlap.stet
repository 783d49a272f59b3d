// Why unification never misses an overlap. A common case of two patterns gives each of their nodes
// a value. Only nodes with the same value are ever merged, so no names clash, and no class contains
// itself.

part of overlap

spec type Place = root | argument(Place, Int)

spec fn part_at(pattern: Pattern, place: Place) -> Pattern? {
  :argument(outer, at) = place else return pattern
  if part_at(pattern, outer) is some(:node(_, arguments)) { arguments.get(at) } else { none }
}

// The place that each node was made from. Those of `head`, which is being flattened, begin at
// `start`.
spec data Sources { head: Pattern, places: List<Place>, start: Int }

// Whether the node was made from this place, or from another that has the same variable.
spec fn Sources.has(self, node: Int, place: Place) -> Bool {
  0 <= @start <= node < @places.size
    and (@places[node] == place
      or part_at(@head, place) is some(:variable(name)) and @has_variable(node, name))
}

spec fn Sources.has_variable(self, node: Int, name: Text) -> Bool {
  0 <= @start <= node < @places.size and part_at(@head, @places[node]) == Pattern.variable(name)
}

spec fn Sources.describe(self, nodes: [Node]) -> Bool {
  0 <= @start <= nodes.size and @places.size == nodes.size and every node in @start..nodes.size {
    if nodes[node] is :named(name, arguments) {
      part_at(@head, @places[node]) is some(:node(same_name, parts))
        and same_name == name
        and parts.size == arguments.size
        and every at, argument in arguments { @has(argument, :argument(@places[node], at)) }
    }
  }
}

spec fn Sources.locate(self, variables: Map<Text, Size>) -> Bool {
  every name, node in variables { @has_variable(node, name) }
}

spec fn Sources.follow(self, earlier: Sources) -> Bool {
  @head == earlier.head and @start == earlier.start and earlier.places.is_prefix_of(@places)
}

// A value for each node.
spec data Solution { values: List<Pattern> }

// Whether each named node's value is that name, applied to its arguments' values.
spec fn Solution.solves(self, nodes: [Node]) -> Bool {
  @values.size == nodes.size and every node in 0..nodes.size { @explains(node, nodes[node]) }
}

spec fn Solution.explains(self, position: Int, node: Node) -> Bool {
  if node is :named(name, arguments) {
    @values.get(position) is some(:node(same_name, parts))
      and same_name == name
      and parts.size == arguments.size
      and every at, argument in arguments {
        argument < @values.size and @values[argument] == parts[at]
      }
  }
}

spec fn Solution.equates(self, first: Int, second: Int) -> Bool {
  0 <= first < @values.size and 0 <= second < @values.size and @values[first] == @values[second]
}

spec fn Solution.keeps(self, classes: [Size]) -> Bool {
  classes.size == @values.size and every node, class in classes { @equates(node, class) }
}

proof fn common_case_solves(
  first_nodes: [Node],
  first: Sources,
  first_root: Size,
  nodes: [Node],
  second: Sources,
  second_root: Size,
) {
  require first.start == 0, first.describe(first_nodes), first.has(first_root, :root)
  require second.start == first_nodes.size, second.describe(nodes), second.has(second_root, :root)
  require first_nodes.is_prefix_of(nodes), first.places.is_prefix_of(second.places)
  claim if have_a_common_case(first.head, second.head) {
    any solution: Solution {
      solution.solves(nodes) and solution.equates(first_root, second_root)
    }
  }

  prove every common: Pattern {
    every first_parts: Parts {
      every second_parts: Parts {
        if becomes(first.head, first_parts, common) and becomes(second.head, second_parts, common) {
          any solution: Solution {
            solution.solves(nodes) and solution.equates(first_root, second_root)
          }
        }
      }
    }
  } by {
    found = Solution { values: second.places.map(place => part_at(common, place) else common) }
    case_explains(first, first_nodes, first_root, first_parts, common, found)
    case_explains(second, nodes, second_root, second_parts, common, found)

    // So `found` is the solution that's claimed to exist.
    prove found.solves(nodes) and found.equates(first_root, second_root)
  }
}

// A head's nodes are explained by giving each what a case of that head has in its place.
proof fn case_explains(
  sources: Sources,
  nodes: [Node],
  root: Size,
  parts: Parts,
  common: Pattern,
  found: Solution,
) {
  require sources.describe(nodes), sources.has(root, :root), becomes(sources.head, parts, common)
  require nodes.size <= found.values.size
  require every node, place in sources.places {
    found.values[node] == (part_at(common, place) else common)
  }

  claim found.values[root] == common
  claim every node in sources.start..nodes.size { found.explains(node, nodes[node]) }

  prove every place: Place { becomes_at(sources.head, parts, common, place) } by {
    each_place_becomes(sources.head, parts, common, place)
  }
}

spec fn becomes_at(head: Pattern, parts: Parts, common: Pattern, place: Place) -> Bool {
  if part_at(head, place) is some(part) {
    part_at(common, place) is some(value) and becomes(part, parts, value)
  }
}

proof fn each_place_becomes(head: Pattern, parts: Parts, common: Pattern, place: Place) {
  require becomes(head, parts, common)
  claim becomes_at(head, parts, common, place)

  if place is :argument(outer, _) { each_place_becomes(head, parts, common, outer) }
}

spec fn size_of(pattern: Pattern) -> Int {
  claim result > 0

  match pattern {
    :variable(_) | :blank => 1
    :node(_, arguments) => 1 + arguments.sum(argument => size_of(argument))
  }
}

spec fn has_argument_in(nodes: [Node], classes: [Size], node: Int, class: Int) -> Bool {
  nodes.get(node) is some(:named(_, arguments))
    and any argument in arguments { classes.get(argument) is some(found) and found == class }
}

// Values get smaller all the way along a cycle.
proof fn values_shrink(solution: Solution, nodes: [Node], classes: [Size], cycle: [u32], at: Int) {
  require solution.solves(nodes), solution.keeps(classes), 0 <= at < cycle.size
  require every earlier in 0..at {
    has_argument_in(nodes, classes, cycle[earlier], cycle[earlier + 1])
  }

  require every node in cycle { node < nodes.size }
  claim size_of(solution.values[cycle[at]]) <= size_of(solution.values[cycle[0]])
  decreases at

  if at > 0 { values_shrink(solution, nodes, classes, cycle, at - 1) }
}

proof fn cycle_has_no_solution(nodes: [Node], classes: [Size], cycle: [u32]) {
  require cycle.size > 0, has_argument_in(nodes, classes, cycle[cycle.size - 1], cycle[0])
  require every at in 0..cycle.size - 1 {
    has_argument_in(nodes, classes, cycle[at], cycle[at + 1])
  }

  claim every solution: Solution { not (solution.solves(nodes) and solution.keeps(classes)) } by {
    values_shrink(solution, nodes, classes, cycle, cycle.size - 1)
  }
}
