// Runs the built package on large inputs, and logs how long each takes.

import providers { Overlap, Pattern, Registry, Request, Rule, Stack, Unresolved }

fn check(is_right: Bool, what: Str) {
  if not is_right { panic("wrong answer: {what}") }
}

fn timed<E>(what: Str, work: fn() -> Bool fails E) {
  start = Clock.monotonic()
  check(work(), what)
  Log.line("{what}: {(Clock.monotonic() - start).ms()} ms")
}

// Each service needs the two before it.
fn many_rules(count: Size) -> Bool {
  var registry = Registry<Int>.new()
  registry.add(Rule.parse(-1, "Make(?scope, ?service)"))
  for n in 2..=count {
    registry.add(Rule.parse(n, "Make(?scope, S{n})", [
      "Make(?scope, S{n - 1})",
      "Make(?scope, S{n - 2})",
    ]))
  }

  registry.resolve(Request.parse("Make(App, S{count})")).steps.size == count + 1
}

// Each tenant has its own settings, and the services that come after them suit any tenant.
fn tenants_then_services(count: Size) -> Bool {
  var registry = Registry<Int>.new()
  start = Clock.monotonic()
  for n in 0..count { registry.add(Rule.parse(n, "Make(Tenant{n}, Settings)")) }
  halfway = Clock.monotonic()
  for n in 0..count {
    registry.add(Rule.parse(n, "Make(?tenant, S{n})", ["Make(?tenant, Settings)"]))
  }

  // If each service were compared with every tenant, they'd take hundreds of times as long.
  Clock.monotonic() - halfway < (halfway - start) * 50
    and registry.resolve(Request.parse("Make(Tenant1, S2)")).steps.size == 2
}

fn long_chain(length: Size) -> Bool {
  var registry = Registry<Text>.new()
  registry.add(Rule<Text>.parse("int", "Show(Int)"))
  registry.add(Rule<Text>.parse("list", "Show(List(?item))", ["Show(?item)"]))
  var lists = Request("Int")
  for _ in 1..length { lists = Request("List", [lists]) }
  registry.resolve(Request("Show", [lists])).steps.size == length
}

// The innermost request needs the outermost, so the whole tree is one cycle.
fn long_cycle(length: Size) -> Bool {
  var registry = Registry<Text>.new()
  registry.add(Rule<Text>.parse("next", "Ring(S(?n), ?start)", ["Ring(?n, ?start)"]))
  registry.add(
    Rule<Text>.parse("again", "Ring(Z, ?start)", ["Ring(?start, ?start)"], permits_cycles: true)
  )
  var start = Request("Z")
  for _ in 1..length { start = Request("S", [start]) }
  tree = registry.resolve(Request("Ring", [start, start]))
  tree.steps.size == length and tree.steps[0].premises == [length - 1]
}

// Two heads with this many arguments are compared, and each argument becomes a premise.
fn wide_rule(width: Size) -> Bool {
  var registry = Registry<Text>.new()
  variables = List.filled_by(width, n => "?v{n}")
  names = List.filled_by(width, n => "N{n}").join(", ")
  registry.add(Rule<Text>.parse("any", "?any"))
  registry.add(Rule<Text>.parse("all", "All({variables.join(", ")})", variables.map(v => v[..])))
  same = "All({"?v, ".repeat(width - 1)}N0)"
  registry.add(Rule<Text>.parse("same", same))
  _ = registry.add(
    Rule<Text>.parse("clash", "All(N0{", ?v".repeat(width - 1)})")
  ) catch Overlap(_) {}
  registry.rules.size == 3
    and registry.resolve(Request.parse("All({names})")).steps.size == width + 1
}

// Heads with this many blanks are ranked, refused and matched.
fn wide_blanks(width: Size) -> Bool {
  var registry = Registry<Text>.new()
  blanks = "?_, ".repeat(width)
  names = List.filled_by(width, n => "N{n}").join(", ")
  registry.add(Rule<Text>.parse("all", "All({blanks}?last)"))
  registry.add(Rule<Text>.parse("end", "All({blanks}End)"))
  _ = registry.add(Rule<Text>.parse("clash", "All({"?v, ".repeat(width)}?_)")) catch Overlap(_) {}
  step = registry.resolve(Request.parse("All({names}, End)")).steps[0]
  registry.rules.size == 2 and step.rule.provider == "end" and step.bindings.is_empty()
}

// This would take 2^40 different requests.
fn runaway() -> Bool {
  var registry = Registry<Text>.new()
  registry.add(Rule<Text>.parse("leaf", "Split(Z, ?path)"))
  halves: List<Str> = ["Split(?n, Left(?path))", "Split(?n, Right(?path))"]
  registry.add(Rule<Text>.parse("split", "Split(S(?n), ?path)", halves))
  request = Request.parse("Split({"S(".repeat(40)}Z{")".repeat(40)}, Top)")
  _ = registry.resolve(request) catch Unresolved(failure) {
    return failure.reason == :too_many(1_000_000)
  }

  false
}

// The message for a chain that counts down to Ring(Z, …), whose rule has this premise.
fn countdown_message(length: Size, premise: Str) -> Text {
  var registry = Registry<Text>.new()
  registry.add(Rule<Text>.parse("next", "Ring(S(?n), ?start)", ["Ring(?n, ?start)"]))
  registry.add(Rule<Text>.parse("last", "Ring(Z, ?start)", [premise]))
  var start = Request("Z")
  for _ in 1..length { start = Request("S", [start]) }
  _ = registry.resolve(Request("Ring", [start, start])) catch Unresolved(failure) {
    return "{failure}"
  }

  panic("it was resolved")
}

fn long_missing_chain() -> Bool {
  countdown_message(999_999, "Absent").contains(" -> (999945 more) -> ")
}

fn long_circular_chain() -> Bool {
  countdown_message(1_000_000, "Ring(?start, ?start)").contains(" -> (999946 more) -> ")
}

// The count starts again halfway along the chain, and that's the turn.
fn long_runaway_chain() -> Bool {
  message = countdown_message(500_000, "Ring(S(?start), S(?start))")
  message.contains(" -> (499990 more) -> Ring(S(S(S(S(Z)))), ")
    and message.contains(" -> (499996 more) -> ")
}

fn deep_pattern(levels: Size) -> Bool {
  var pattern = Pattern.node("A", [])
  for _ in 1..levels { pattern = :node("L", [pattern]) }
  "{pattern}" == "L(".repeat(levels - 1) + "A" + ")".repeat(levels - 1)
}

// 100,000 services that each need the first, divided evenly among the layers.
fn services_in(layers: Size) -> Stack<Int> {
  var registries = List.filled(layers, Registry<Int>.new())
  registries[0].add(Rule.parse(0, "Make(S0)"))
  for n in 1..100_000 {
    registries[n % layers].add(Rule.parse(n, "Make(S{n})", ["Make(S0)"]))
  }

  var stack = Stack.new(registries[0])
  for registry in registries[1..] { stack = stack.with_layer(registry) }
  stack
}

// Puts each of a thousand registries on the stack alone. Each wraps ten of the services.
fn thousand_tops(stack: Stack<Int>) -> Bool {
  start = Clock.monotonic()
  for first in 1..100_000 by 100 {
    var top = Registry<Int>.new()
    for n in first..first + 10 { top.add(Rule.parse(-n, "Make(S{n})", ["^Make(S{n})"])) }
    tree = stack.with_layer(top).resolve(Request.parse("Make(S{first})"))
    if tree.steps.map(step => step.rule.provider) != [0, first, -first] { return false }
  }

  Clock.monotonic() - start < 1s
}

// If a lone registry were copied for each request, this would take far more than a second.
fn thousand_requests(registry: Registry<Int>) -> Bool {
  start = Clock.monotonic()
  for n in 1..=1_000 {
    if registry.resolve(Request.parse("Make(S{n})")).steps.size != 2 { return false }
  }

  Clock.monotonic() - start < 1s
}

// Each layer wraps every request, so the chain goes down through all of them again and again.
fn wrapped_chain(layers: Size, requests: Size) -> Bool {
  var bottom = Registry<Text>.new(), wrapper = Registry<Text>.new()
  bottom.add(Rule<Text>.parse("next", "S(?n)", ["?n"]))
  bottom.add(Rule<Text>.parse("zero", "Z"))
  wrapper.add(Rule<Text>.parse("wrap", "?any", ["^?any"]))
  var stack = Stack.new(bottom), request = Request("Z")
  for _ in 1..layers { stack = stack.with_layer(wrapper) }
  for _ in 1..requests { request = Request("S", [request]) }
  stack.resolve(request).steps.size == layers * requests
}

fn main() {
  timed("100,000 rules", () => many_rules(100_000))
  timed("50,000 tenants and then 50,000 services", () => tenants_then_services(50_000))
  timed("a rule with 100,000 premises", () => wide_rule(100_000))
  timed("heads with 100,000 blanks", () => wide_blanks(100_000))
  timed("a chain of a million requests", () => long_chain(1_000_000))
  timed("a cycle of a million requests", () => long_cycle(1_000_000))
  timed("a search that reaches max_requests", runaway)
  timed("the message for a missing provider a million requests down", long_missing_chain)
  timed("the message for a cycle of a million requests", long_circular_chain)
  timed("the message for a runaway of a million requests", long_runaway_chain)
  timed("printing a pattern a million levels deep", () => deep_pattern(1_000_000))
  timed("a million steps through a thousand layers", () => wrapped_chain(1_000, 1_000))

  flat = services_in(1)
  timed("a thousand requests of a lone registry", () => thousand_requests(flat.layers[0].value))
  for layers in [1, 100, 1_000] {
    stack = services_in(layers)
    timed("a thousand tops on 100,000 rules, {layers} high", () => thousand_tops(stack))
  }
}
