import providers { Limits, Request, Stack, Unresolved }
import ./helpers { failure, registry_of, stack_failure, stack_of, steps_of }

fn on_base(layers: [List<Str>]) -> Stack<Text> {
  base: List<Str> = [
    "app: App <- Repo(Order); Db",
    "orders: Repo(Order) <- Db",
    "pg: Db <- Config",
    "env: Config",
  ]

  stack_of([base] + layers)
}

test "a higher layer overrides a premise of a lower one's rule" {
  base = on_base([])
  tree = base.with_layer(registry_of(["fake: Db"])).resolve(Request("App"))
  expect steps_of(tree) == "fake[] orders[0] app[1, 0]"
  expect tree.steps.map(step => step.layer) == [1, 0, 0]
  expect tree.outline() == """
    App by app
      Repo(Order) by orders
        Db@1 by fake
      Db@1 (shared)
    """
  expect steps_of(base.resolve(Request("Db"))) == "env[] pg[0]"
}

test "a higher layer wins over a more specific head" {
  tree = on_base([["memory: Repo(?t)"]]).resolve(Request.parse("Repo(Order)"))
  expect tree.outline() == "Repo(Order)@1 by memory"
}

test "heads that one registry would refuse can be in different layers" {
  stack = stack_of([["wrap: Conv(?a, Opt(?b)) <- Conv(?a, ?b)"], ["same: Conv(?a, ?a)"]])
  tree = stack.resolve(Request.parse("Conv(Opt(A), Opt(Opt(A)))"))
  expect steps_of(tree) == "same[] wrap[0]"
  expect tree.outline() == """
    Conv(Opt(A), Opt(Opt(A))) by wrap
      Conv(Opt(A), Opt(A))@1 by same
    """
}

test "wrappers nest, and the rule beneath them looks up its premises from the top" {
  stack = on_base([["retry: Db <- ^Db"], ["logged: Db <- ^Db", "fixed: Config"]])
  tree = stack.resolve(Request("Db"))
  expect steps_of(tree) == "fixed[] pg[0] retry[1] logged[2]"
  expect tree.outline() == """
    Db@2 by logged
      Db@1 by retry
        Db by pg
          Config@2 by fixed
    """
}

test "premises that come to the same step share it, with or without ^" {
  stack = on_base([["job: Job <- ^Config; Config; ^Db; Db", "logged: Db <- ^Db"]])
  tree = stack.resolve(Request("Job"), Limits { max_requests: 4 })
  expect steps_of(tree) == "env[] pg[0] logged[1] job[0, 0, 1, 2]"
  expect tree.outline() == """
    Job@1 by job
      Config by env
      Config (shared)
      Db by pg
        Config (shared)
      Db@1 by logged
        Db (shared)
    """
}

test "a lower layer doesn't stand in for one whose premise is missing" {
  found = stack_failure(on_base([["remote: Db <- Network"]]), "App")
  expect found.reason == :missing and found.chain.size == 4
  expect found.layers == [0, 0, 1] and found.beneath is none
  expect "{found}" == "no provider for Network: App -> Repo(Order) -> Db@1 -> Network"
}

test "a missing ^ premise says which layer it looked beneath" {
  found = stack_failure(stack_of([[], ["logged: Db <- ^Db"]]), "Db")
  expect found.reason == :missing and found.layers == [1] and found.beneath == 1
  expect "{found}" == "no provider for Db beneath layer 1: Db@1 -> Db"
}

test "a lone registry is layer 0, with nothing beneath" {
  found = failure(registry_of(["logged: Db <- ^Db"]), "Db")
  expect found.reason == :missing and found.layers == [0] and found.beneath == 0
  expect "{found}" == "no provider for Db beneath layer 0: Db -> Db"
}

test "a cycle is a return to the same step" {
  found = stack_failure(on_base([["logged: Db <- ^Db", "stored: Config <- Db"]]), "Db")
  expect found.reason == :circular and found.layers == [1, 0, 1, 1]
  expect "{found}" == "Db@1 needs itself: Db@1 -> Db -> Config@1 -> Db@1"
}

test "a rule can permit a cycle through several layers" {
  tree = on_base([["logged: Db <- ^Db", "stored*: Config <- Db"]]).resolve(Request("Db"))
  expect steps_of(tree) == "stored*[2] pg[0] logged[1]"
  expect tree.outline() == """
    Db@1 by logged
      Db by pg
        Config@1 by stored*
          Db@1 (cycle)
    """
}

fn wrapped_runaway(limits: Limits) -> Unresolved {
  stack_failure(stack_of([["same: F(?a) <- F(L(?a))"], ["same: F(?a) <- ^F(?a)"]]), "F(A)", limits)
}

test "equal heads in different layers are different rules for the turn" {
  found = wrapped_runaway(Limits { max_growth: 1 })
  expect found.reason == :growing(1) and found.layers == [1, 0, 1, 0] and found.turn == 1
  expect "{found}"
    == "requests keep growing (max_growth is 1): F(A)@1 -> F(A) -> F(L(A))@1 -> F(L(A)) -> "
      + "F(L(L(A)))"
}

test "the limit on requests counts steps" {
  found = wrapped_runaway(Limits { max_requests: 1 })
  expect found.reason == :too_many(1) and found.layers == [1] and found.beneath is none
  expect "{found}" == "too many requests (max_requests is 1): F(A)@1 -> F(A)"
}

test "a layer's number comes after the cut in a long request" {
  name = "N".repeat(300)
  cut = "N".repeat(200) + "…"
  expect on_base([["any: ?x"]]).resolve(Request(name)).outline() == "{cut}@1 by any"
  expect "{stack_failure(on_base([["any: ?x <- ^?x"]]), name)}"
    == "no provider for {cut} beneath layer 1: {cut}@1 -> {cut}"
}
