import providers { Request }
import ./helpers { outcome, registry_of, steps_of }

const lazy: Str = "lazy*: Lazy(?a) <- ?a"

test "a rule can permit a cycle through itself alone" {
  expect outcome(registry_of(["stream*: Stream <- Stream"]), "Stream") == "stream*[0]"
}

test "only the rule that permits a cycle gets a premise that isn't built yet" {
  registry = registry_of([lazy, "node: Node <- Int; Lazy(Node)", "int: Int"])
  expect outcome(registry, "Node") == "int[] lazy*[2] node[0, 1]"

  tree = registry.resolve(Request.parse("Lazy(Node)"))
  expect steps_of(tree) == "lazy*[2] int[] node[1, 0]" and tree.root == 0
}

test "such a rule's other premises still come before it" {
  registry = registry_of(["a*: A <- B; C", "b: B <- A", "c: C"])
  expect outcome(registry, "A") == "c[] a*[2, 0] b[1]"
}

test "a rule doesn't permit a cycle that's only below it or beside it" {
  registry = registry_of([lazy, "a: A <- B", "b: B <- A", "c: C <- Lazy(D); C", "d: D"])
  expect outcome(registry, "Lazy(A)") == "A needs itself: Lazy(A) -> A -> B -> A"
  expect outcome(registry, "C") == "C needs itself: C -> C"
}

test "a permitted cycle doesn't hide a forbidden one through the same steps" {
  premises = each("Lazy(B); B", "B; Lazy(B)")
  registry = registry_of([lazy, "app: App <- A", "a: A <- {premises}", "b: B <- A"])
  expect outcome(registry, "App") == "A needs itself: App -> A -> B -> A"
}

test "a permitted cycle still needs the rest of its premises" {
  registry = registry_of([lazy, "node: Node <- Lazy(Node); File"])
  expect outcome(registry, "Node") == "no provider for File: Node -> File"
}

test "a cycle that's behind a permitted one is only reported if nothing else is wrong" {
  lines: List<Str> = [lazy, "a: A <- Lazy(B); B", "b: B <- A", "app: App <- A; Mail"]
  expect outcome(registry_of(lines), "App") == "no provider for Mail: App -> Mail"
  expect outcome(registry_of(lines + ["mail: Mail"]), "App") == "A needs itself: App -> A -> B -> A"
}
