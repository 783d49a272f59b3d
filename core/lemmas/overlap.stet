// Why unification never misses an overlap. A common case of two patterns gives each of their nodes
// a value. Only nodes with the same value are ever merged, so no names clash, and no class contains
// itself.

part of overlap

// The pattern that each node was made from. Those of the head that's being flattened begin at
// `start`.
spec data Sources { patterns: List<Pattern>, start: Int }

spec fn Sources.has(self, node: Int, pattern: Pattern) -> Bool {
  0 <= @start <= node < @patterns.size and @patterns[node] == pattern
}

spec fn Sources.describe(self, nodes: [Node]) -> Bool {
  0 <= @start <= nodes.size and @patterns.size == nodes.size and every node in @start..nodes.size {
    if nodes[node] is :named(name, arguments) {
      @patterns[node] is :node(same_name, parts)
        and same_name == name
        and parts.size == arguments.size
        and every at, argument in arguments { @has(argument, parts[at]) }
    }
  }
}

spec fn Sources.locate(self, variables: Map<Text, Size>) -> Bool {
  every name, node in variables { @has(node, :variable(name)) }
}

spec fn Sources.follow(self, earlier: Sources) -> Bool {
  @start == earlier.start and earlier.patterns.is_prefix_of(@patterns)
}

// A value for each node.
spec data Solution { values: List<Pattern> }

// Whether each named node's value is that name, applied to its arguments' values.
spec fn Solution.solves(self, nodes: [Node]) -> Bool {
  @values.size == nodes.size and every node in 0..nodes.size { @explains(node, nodes[node]) }
}

spec fn Solution.explains(self, position: Int, node: Node) -> Bool {
  if node is :named(name, arguments) {
    @values.get(position) is some(:node(same_name, parts))
      and same_name == name
      and parts.size == arguments.size
      and every at, argument in arguments {
        argument < @values.size and @values[argument] == parts[at]
      }
  }
}

spec fn Solution.equates(self, first: Int, second: Int) -> Bool {
  0 <= first < @values.size and 0 <= second < @values.size and @values[first] == @values[second]
}

spec fn Solution.keeps(self, classes: [Size]) -> Bool {
  classes.size == @values.size and every node, class in classes { @equates(node, class) }
}

proof fn common_case_solves(
  first_nodes: [Node],
  first: Sources,
  first_root: Size,
  nodes: [Node],
  second: Sources,
  second_root: Size,
) {
  require first.start == 0, first.describe(first_nodes), first_root < first_nodes.size
  require second.start == first_nodes.size,
    second.describe(nodes),
    second.start <= second_root < nodes.size
  require first_nodes.is_prefix_of(nodes)
  claim if have_a_common_case(first.patterns[first_root], second.patterns[second_root]) {
    any solution: Solution {
      solution.solves(nodes) and solution.equates(first_root, second_root)
    }
  }

  prove every common: Pattern {
    every first_parts: Parts {
      every second_parts: Parts {
        if becomes(first.patterns[first_root], first_parts, common)
            and becomes(second.patterns[second_root], second_parts, common) {
          any solution: Solution {
            solution.solves(nodes) and solution.equates(first_root, second_root)
          }
        }
      }
    }
  } by {
    replacing_gives(first.patterns[first_root], first_parts, common)
    replacing_gives(second.patterns[second_root], second_parts, common)
    found = Solution {
      values: range_list(0, nodes.size).map(node => {
        if node < second.start {
          replaced(first.patterns[node], first_parts)
        } else {
          replaced(second.patterns[node], second_parts)
        }
      }),
    }

    prove every node in 0..second.start { found.explains(node, nodes[node]) }
    prove every node in second.start..nodes.size { found.explains(node, nodes[node]) }
    prove found.solves(nodes) and found.equates(first_root, second_root)
  }
}

spec fn size_of(pattern: Pattern) -> Int {
  claim result > 0

  match pattern {
    :variable(_) | :blank => 1
    :node(_, arguments) => 1 + arguments.sum(argument => size_of(argument))
  }
}

spec fn has_argument_in(nodes: [Node], classes: [Size], node: Int, class: Int) -> Bool {
  nodes.get(node) is some(:named(_, arguments))
    and any argument in arguments { classes.get(argument) is some(found) and found == class }
}

// Values get smaller all the way along a cycle.
proof fn values_shrink(solution: Solution, nodes: [Node], classes: [Size], cycle: [u32], at: Int) {
  require solution.solves(nodes), solution.keeps(classes), 0 <= at < cycle.size
  require every earlier in 0..at {
    has_argument_in(nodes, classes, cycle[earlier], cycle[earlier + 1])
  }

  require every node in cycle { node < nodes.size }
  claim size_of(solution.values[cycle[at]]) <= size_of(solution.values[cycle[0]])
  decreases at

  if at > 0 { values_shrink(solution, nodes, classes, cycle, at - 1) }
}

proof fn cycle_has_no_solution(nodes: [Node], classes: [Size], cycle: [u32]) {
  require cycle.size > 0, has_argument_in(nodes, classes, cycle[cycle.size - 1], cycle[0])
  require every at in 0..cycle.size - 1 {
    has_argument_in(nodes, classes, cycle[at], cycle[at + 1])
  }

  claim every solution: Solution { not (solution.solves(nodes) and solution.keeps(classes)) } by {
    values_shrink(solution, nodes, classes, cycle, cycle.size - 1)
  }
}
