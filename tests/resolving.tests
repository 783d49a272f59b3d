import providers { Registry, Request, Unresolved }
import ./helpers { outcome, registry_of, steps_of }

fn displays() -> Registry<Text> {
  registry_of([
    "int: Show(Int)",
    "char: Show(Char)",
    "list: Show(List(?item)) <- Show(?item)",
    "string: Show(List(Char))",
    "pair: Show(Pair(?a, ?b)) <- Show(?a); Show(?b)",
  ])
}

test "a list of pairs is built from its parts" {
  tree = displays().resolve(Request.parse("Show(List(Pair(Int, List(Char))))"))
  expect steps_of(tree) == "int[] string[] pair[0, 1] list[2]" and tree.root == 3
  expect tree.steps[2].request == Request.parse("Show(Pair(Int, List(Char)))")
  expect tree.steps[2].bindings["b"] == Request.parse("List(Char)")
}

test "a request that comes up twice has one step" {
  expect outcome(displays(), "Show(Pair(List(Int), Pair(Int, List(Int))))")
    == "int[] list[0] pair[0, 1] pair[1, 2]"
}

test "sharing makes a tree with 2^200 leaves small" {
  var pairs = Request("Int")
  for _ in 0..200 { pairs = Request("Pair", [pairs, pairs]) }
  expect displays().resolve(Request("Show", [pairs])).steps.size == 201
}

test "a missing provider comes with the chain that leads to it, and no finished branch" {
  expect outcome(displays(), "Hash(Int)") == "no provider for Hash(Int): Hash(Int)"
  expect outcome(displays(), "Show(Pair(Int, List(File)))")
    == "no provider for Show(File): Show(Pair(Int, List(File))) -> Show(List(File)) -> Show(File)"
}

test "premises are resolved in turn, so the first that's missing is reported" {
  registry = registry_of(["app: App <- Db; Mail", "db: Db <- Disk"])
  expect outcome(registry, "App") == "no provider for Disk: App -> Db -> Disk"
}

test "a less specific rule doesn't stand in for one whose premise is missing" {
  registry = registry_of(["any: Show(?a)", "list: Show(List(?a)) <- Fast(?a)"])
  expect outcome(registry, "Show(List(A))") == "no provider for Fast(A): Show(List(A)) -> Fast(A)"
}

test "a cycle stops with its chain" {
  registry = registry_of(["app: App <- Eq(A, B); Mail", "flip: Eq(?a, ?b) <- Eq(?b, ?a)"])
  expect outcome(registry, "App")
    == "Eq(A, B) needs itself: App -> Eq(A, B) -> Eq(B, A) -> Eq(A, B)"
  expect outcome(registry, "Eq(A, A)") == "Eq(A, A) needs itself: Eq(A, A) -> Eq(A, A)"
}

test "a chain can be far longer than the stack" {
  var lists = Request("Int")
  for _ in 0..50_000 { lists = Request("List", [lists]) }
  expect displays().resolve(Request("Show", [lists])).steps.size == 50_001
}
