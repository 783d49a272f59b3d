import providers { Request }
import ./helpers { registry_of }

test "an outline marks shared steps and cycles, and doesn't repeat their premises" {
  registry = registry_of([
    "node: Node <- List(Int); Lazy(Node); Lazy(List(Int))",
    "lazy*: Lazy(?a) <- ?a",
    "list: List(?a) <- ?a",
    "int: Int",
  ])

  expect registry.resolve(Request("Node")).outline() == """
    Node by node
      List(Int) by list
        Int by int
      Lazy(Node) by lazy*
        Node (cycle)
      Lazy(List(Int)) by lazy*
        List(Int) (shared)
    """
}

test "a deep outline numbers its levels" {
  registry = registry_of(["next: S(?n) <- ?n", "zero: Z"])
  tree = registry.resolve(Request.parse("S(".repeat(33) + "Z" + ")".repeat(33)))
  margin = " ".repeat(64)
  expect tree.outline().ends_with("\n{margin}S(Z) by next\n{margin}[33] Z by zero")
}
