// Inputs that several scripts use.

import providers { Registry, Request, Rule }

// The number as a request: Z, S(Z), S(S(Z)) and so on.
pub fn counter(count: Size) -> Request {
  var request = Request("Z")
  for _ in 0..count { request = Request("S", [request]) }
  request
}

// A chain of `length` requests counts down from this one to Ring(Z, …), by `ring_rules`.
pub fn ring_start(length: Size) -> Request {
  start = counter(length - 1)
  Request("Ring", [start, start])
}

// `last_premise` is what Ring(Z, ?start) needs, which may start the count again.
pub fn ring_rules(last_premise: Str, permits_cycles: Bool = false) -> Registry<Text> {
  var registry = Registry<Text>.new()
  registry.add(Rule<Text>.parse("next", "Ring(S(?n), ?start)", ["Ring(?n, ?start)"]))
  registry.add(Rule<Text>.parse("last", "Ring(Z, ?start)", [last_premise], permits_cycles))
  registry
}
