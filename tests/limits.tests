import providers { Limits, Request }
import ./helpers { failure, registry_of }

test "a request that grows forever stops with its chain" {
  registry = registry_of(["wrap: F(?a) <- F(L(?a))"])
  found = failure(registry, "F(A)")
  expect found.reason == :growing(1_000)
  expect found.chain.size == 1_002

  early = failure(registry, "F(A)", Limits { max_growth: 7 })
  expect "{early}"
    == "requests keep growing (max_growth is 7): F(A) -> F(L(A)) -> F(L(L(A))) -> "
      + "F(L(L(L(A)))) -> F(L(L(L(L(A))))) -> (3 more) -> F(L(L(L(L(L(L(L(L(A)))))))))"
}

test "a request that doubles at each step stops as quickly, with a short message" {
  registry = registry_of(["double: F(?a, ?a) <- F(P(?a, ?a), P(?a, ?a))"])
  found = failure(registry, "F(A, A)")
  expect found.reason == :growing(1_000)
  expect "{found}".size < 1_000
}

test "a request may grow for a while, up to the limit" {
  registry = registry_of(["wrap: F(?a) <- F(L(?a))", "stop: F(L(L(L(A))))"])
  expect registry.resolve(Request.parse("F(A)"), Limits { max_growth: 3 }).steps.size == 4
  expect failure(registry, "F(A)", Limits { max_growth: 2 }).reason == :growing(2)
}

test "a counter that hardly grows is stopped by the number of requests" {
  // The digits are lowest first. Carry sets aside the ones that it turns to zeros.
  registry = registry_of([
    "count: Count(?n) <- Carry(?n, End)",
    "one: Carry(One(?n), ?zeros) <- Carry(?n, Zero(?zeros))",
    "zero: Carry(Zero(?n), ?zeros) <- Restore(One(?n), ?zeros)",
    "end: Carry(End, ?zeros) <- Restore(One(End), ?zeros)",
    "restore: Restore(?n, Zero(?zeros)) <- Restore(Zero(?n), ?zeros)",
    "next: Restore(?n, End) <- Count(?n)",
  ])

  found = failure(registry, "Count(End)", Limits { max_requests: 5_000 })
  expect found.reason == :too_many(5_000) and found.chain.size == 5_001
}

test "only different requests count toward the limit" {
  registry = registry_of(["app: App <- Db; Db; Db", "db: Db"])
  expect registry.resolve(Request("App"), Limits { max_requests: 2 }).steps.size == 2
  found = failure(registry, "App", Limits { max_requests: 1 })
  expect "{found}" == "too many requests (max_requests is 1): App -> Db"
}

test "permitting cycles doesn't permit growth" {
  registry = registry_of(["wrap*: F(?a) <- F(L(?a))"])
  expect failure(registry, "F(A)").reason == :growing(1_000)
}

test "a message only leaves out part of a chain if that's two requests or more" {
  registry = registry_of(["next: S(?n) <- ?n"])
  request = "S(S(S(S(S(S(S(Z)))))))"
  whole = failure(registry, request, Limits { max_requests: 6 })
  expect "{whole}".ends_with("S(S(S(Z))) -> S(S(Z)) -> S(Z)")

  cut = failure(registry, request, Limits { max_requests: 7 })
  expect "{cut}".ends_with("S(S(S(Z))) -> (2 more) -> Z")
}

test "a request is held to max_growth, and then to max_requests, before it's called missing" {
  (max_growth, max_requests, opening) = each(
    (0, 1, "requests keep growing (max_growth is 0)"),
    (1, 1, "too many requests (max_requests is 1)"),
    (1, 2, "no provider for Box(Gone) beneath layer 0"),
  )

  registry = registry_of(["app: App <- ^Box(Gone)"])
  found = failure(registry, "App", Limits { max_growth, max_requests })
  expect "{found}" == "{opening}: App -> Box(Gone)"
  expect (found.beneath is not none) == (found.reason is :missing)
}
