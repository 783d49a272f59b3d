// Finds a request that two patterns both match, by unification.
//
// The nodes that have to be equal are merged into classes. Substituting for each variable instead
// can take exponential time when variables repeat.

import graph { Graph, UnionFind }
import ./pattern { Pattern }
import ./request { Request }

// A pattern's node, whose arguments are the positions of other nodes.
type Node = variable | named(Text, List<Size>)

// Returns a request that both patterns match, or none if there isn't one. It has the name "_"
// wherever anything would do. The two patterns' variables are unrelated, even if they share a name.
pub fn common_request(first: Pattern, second: Pattern) -> Request? {
  var nodes = List<Node>(), first_variables = Map<Text, Size>()
  var second_variables = Map<Text, Size>()
  first_root = flatten(first, edit nodes, edit first_variables)
  second_root = flatten(second, edit nodes, edit second_variables)

  classes = try merge(edit nodes, first_root, second_root)
  request_for(nodes, classes, first_root)
}

// Adds a pattern's nodes, with just one for each variable, and returns the position of its root.
fn flatten(pattern: Pattern, edit nodes: List<Node>, edit variables: Map<Text, Size>) -> Size {
  match pattern {
    :variable(name) => {
      if variables.get(name) is some(earlier) { return earlier }
      variables[name] = nodes.size
      nodes.push(:variable)
    }
    :node(name, arguments) => {
      positions = arguments.map(argument => flatten(argument, edit nodes, edit variables))
      nodes.push(:named(name, positions))
    }
  }

  nodes.size - 1
}

// Makes two nodes equal, and returns the position of the node that then represents each node's
// class, or none if their names clash. A class is represented by a variable only if it has no name.
fn merge(edit nodes: List<Node>, first: Size, second: Size) -> List<Size>? {
  var classes = UnionFind(), pending: List<(Size, Size)> = [(first, second)]
  while pending.pop() is some(pair) {
    left = classes.find(pair.0)
    right = classes.find(pair.1)
    if not classes.union(left, right) { continue }

    if nodes[left] is :named(name, arguments) and nodes[right] is :named(other_name, others) {
      if name != other_name or arguments.size != others.size { return none }
      for at, argument in arguments { pending.push((argument, others[at])) }
    }

    kept = if nodes[left] is :variable { right } else { left }
    nodes.swap(classes.find(left), kept)
  }

  List.filled_by(nodes.size, node => classes.find(node))
}

// Builds the request that a node's class stands for. Returns none if some class contains itself, as
// when ?a would have to be List(?a), since no request is infinite.
fn request_for(nodes: [Node], classes: [Size], root: Size) -> Request? {
  arguments_of = Graph.filled_by(nodes.size, (edit edges, node) => {
    if classes[node] == node and nodes[node] is :named(_, arguments) {
      for argument in arguments { edges.add(classes[argument]) }
    }
  })

  order = arguments_of.reverse_toposort() catch graph.Cycle(_) { return none }
  var requests = List.filled(nodes.size, Request("_"))
  for node in order {
    if classes[node] == node and nodes[node] is :named(name, arguments) {
      requests[node] = Request(name, arguments.map(argument => requests[classes[argument]]))
    }
  }

  requests[classes[root]]
}
