// Finds a request that two patterns both match, by unification.
//
// The nodes that have to be equal are merged into classes. Substituting for each variable instead
// can take exponential time when variables repeat.

import graph { Graph, UnionFind }
import ./matching { bindings_for, matches }
import ./pattern { Pattern }
import ./request { Request }
import ./specificity { Parts, becomes, have_a_common_case }

part lemmas/overlap

// A pattern's node, whose arguments are the positions of other nodes.
type Node = variable | named(Text, List<Size>)

// Returns a request that both patterns match, or none if there isn't one. It has the name "_"
// wherever anything would do. The two patterns' variables are unrelated, even if they share a name.
pub fn common_request(first: Pattern, second: Pattern) -> Request? {
  claim if result is some(example) { matches(first, example) and matches(second, example) }
  claim if result is none { not have_a_common_case(first, second) }

  example = try unify(first, second)
  if bindings_for(first, example) is none or bindings_for(second, example) is none {
    panic("unifying two patterns gives a request that both match")
  }

  example
}

fn unify(first: Pattern, second: Pattern) -> Request? {
  claim if have_a_common_case(first, second) { result is not none }

  var nodes = List<Node>(), first_variables = Map<Text, Size>()
  var second_variables = Map<Text, Size>()
  var sources: ProofOnly<Sources> = proof_only(Sources { head: first, places: [], start: 0 })
  first_root = flatten(first, edit nodes, edit first_variables, edit sources, proof_only(:root))
  spec first_nodes = nodes
  spec first_sources = sources
  sources = proof_only(Sources { ..sources, head: second, start: nodes.size })
  second_root = flatten(second, edit nodes, edit second_variables, edit sources, proof_only(:root))
  proof common_case_solves(first_nodes, first_sources, first_root, nodes, sources, second_root)

  classes = try merge(edit nodes, first_root, second_root)
  request_for(nodes, classes, first_root)
}

// Adds a pattern's nodes, with just one for each variable and a new one for each blank, and returns
// the position of its root. `sources` and `place` are only there for the proof.
fn flatten(
  pattern: Pattern,
  edit nodes: List<Node>,
  edit variables: Map<Text, Size>,
  edit sources: ProofOnly<Sources>,
  place: ProofOnly<Place>,
) -> Size {
  proved require sources.describe(nodes) and sources.locate(variables)
  proved require part_at(sources.head, place) == pattern
  claim sources.describe(nodes) and sources.locate(variables) and sources.has(result, place)
  claim (old nodes).is_prefix_of(nodes) and sources.follow(old sources)

  match pattern {
    :variable(name) => {
      if variables.get(name) is some(earlier) { return earlier }
      variables[name] = nodes.size
      nodes.push(:variable)
    }
    :node(name, arguments) => {
      var positions = List<Size>()
      for at, argument in arguments {
        inner: ProofOnly<Place> = proof_only(:argument(place, at))
        positions.push(flatten(argument, edit nodes, edit variables, edit sources, inner))
      }

      nodes.push(:named(name, positions))
    }
    :blank => nodes.push(:variable)
  }

  sources = proof_only(Sources { ..sources, places: sources.places + [place] })
  nodes.size - 1
}

// Makes two nodes equal, and returns the position of the node that then represents each node's
// class, or none if their names clash. A class is represented by a variable only if it has no name.
fn merge(edit nodes: List<Node>, first: Size, second: Size) -> List<Size>? {
  proved require first < nodes.size and second < nodes.size
  claim every solution: Solution {
    if solution.solves(old nodes) and solution.equates(first, second) {
      result is some(roots) and solution.solves(nodes) and solution.keeps(roots)
    }
  }

  var classes = UnionFind(), pending: List<(Size, Size)> = [(first, second)]
  while pending.pop() is some(pair) {
    invariant every solution: Solution {
      if solution.solves(old nodes) and solution.equates(first, second) {
        solution.solves(nodes)
          and (every pair in pending { solution.equates(pair.0, pair.1) })
          and every node in 0..nodes.size { solution.equates(node, classes.smallest_in_set(node)) }
      }
    }

    left = classes.find(pair.0)
    right = classes.find(pair.1)
    if not classes.union(left, right) { continue }

    if nodes[left] is :named(name, arguments) and nodes[right] is :named(other_name, others) {
      if name != other_name or arguments.size != others.size { return none }
      for at, argument in arguments { pending.push((argument, others[at])) }
    }

    kept = if nodes[left] is :variable { right } else { left }
    nodes.swap(classes.find(left), kept)
  }

  classes.labels(nodes.size)
}

// Builds the request that a node's class stands for. Returns none if some class contains itself, as
// when ?a would have to be List(?a), since no request is infinite.
fn request_for(nodes: [Node], classes: [Size], root: Size) -> Request? {
  claim every solution: Solution {
    if solution.solves(nodes) and solution.keeps(classes) { result is not none }
  }

  arguments_of = Graph.filled_by(nodes.size, (edit edges, node) => {
    if classes[node] == node and nodes[node] is :named(_, arguments) {
      for argument in arguments { edges.add(classes[argument]) }
    }
  })

  order = arguments_of.reverse_toposort() catch graph.Cycle(cycle) {
    if not is_cycle(nodes, classes, cycle.nodes) {
      panic("the graph has just the nodes' arguments")
    }

    proof cycle_has_no_solution(nodes, classes, cycle.nodes)
    return none
  }

  var requests = List.filled(nodes.size, Request("_"))
  for node in order {
    if classes[node] == node and nodes[node] is :named(name, arguments) {
      requests[node] = Request(name, arguments.map(argument => requests[classes[argument]]))
    }
  }

  requests[classes[root]]
}

// Whether each of these nodes has an argument in the next one's class, and the last in the first's.
fn is_cycle(nodes: [Node], classes: [Size], cycle: [u32]) -> Bool {
  cycle.size > 0 and every at, node in cycle {
    next = cycle[if at + 1 < cycle.size { at + 1 } else { 0 }]
    nodes.get(node) is some(:named(_, arguments))
      and arguments.any(argument => classes.get(argument) == Int(next))
  }
}
