// Adds and resolves very many rules, and very wide ones.

import providers { Overlap, Registry, Request, Rule }
import ./stopwatch

// Each service needs the two before it.
fn many_rules(count: Size) {
  var registry = Registry<Int>.new()
  registry.add(Rule.parse(-1, "Make(?scope, ?service)"))
  for n in 2..=count {
    registry.add(Rule.parse(n, "Make(?scope, S{n})", [
      "Make(?scope, S{n - 1})",
      "Make(?scope, S{n - 2})",
    ]))
  }

  tree = registry.resolve(Request.parse("Make(App, S{count})"))
  if tree.steps.size != count + 1 { panic("each service should have one step") }
}

// Each tenant has its own settings, and the services that come after them suit any tenant.
fn tenants_then_services(count: Size) {
  var registry = Registry<Int>.new()
  for_tenants = stopwatch.time(() => {
    for n in 0..count { registry.add(Rule.parse(n, "Make(Tenant{n}, Settings)")) }
  })

  for_services = stopwatch.time(() => {
    for n in 0..count {
      registry.add(Rule.parse(n, "Make(?tenant, S{n})", ["Make(?tenant, Settings)"]))
    }
  })

  // If each service were compared with every tenant, they'd take hundreds of times as long.
  if for_services >= for_tenants * 50 { panic("too slow: adding services after tenants") }
  tree = registry.resolve(Request.parse("Make(Tenant1, S2)"))
  if tree.steps.size != 2 { panic("a service should need just its tenant's settings") }
}

// Two heads with this many arguments are compared, and each argument becomes a premise.
fn wide_rule(width: Size) {
  var registry = Registry<Text>.new()
  variables = List.filled_by(width, n => "?v{n}")
  names = List.filled_by(width, n => "N{n}").join(", ")
  registry.add(Rule<Text>.parse("any", "?any"))
  registry.add(Rule<Text>.parse("all", "All({variables.join(", ")})", variables))
  registry.add(Rule<Text>.parse("same", "All({"?v, ".repeat(width - 1)}N0)"))
  registry.add(Rule<Text>.parse("clash", "All(N0{", ?v".repeat(width - 1)})")) catch Overlap(_) {}
  if registry.rules.size != 3 { panic("the wide clash should be refused") }
  tree = registry.resolve(Request.parse("All({names})"))
  if tree.steps.size != width + 1 { panic("each premise should have a step") }
}

// Heads with this many blanks are ranked, refused and matched.
fn wide_blanks(width: Size) {
  var registry = Registry<Text>.new()
  blanks = "?_, ".repeat(width)
  names = List.filled_by(width, n => "N{n}").join(", ")
  registry.add(Rule<Text>.parse("all", "All({blanks}?last)"))
  registry.add(Rule<Text>.parse("end", "All({blanks}End)"))
  registry.add(Rule<Text>.parse("clash", "All({"?v, ".repeat(width)}?_)")) catch Overlap(_) {}
  if registry.rules.size != 2 { panic("the clash with the blanks should be refused") }
  step = registry.resolve(Request.parse("All({names}, End)")).steps[0]
  if step.rule.provider != "end" { panic("the wrong head with blanks is chosen") }
  if not step.bindings.is_empty() { panic("blanks should bind nothing") }
}

fn main() {
  stopwatch.run("100,000 rules", () => many_rules(100_000))
  stopwatch.run("50,000 tenants and then 50,000 services", () => tenants_then_services(50_000))
  stopwatch.run("a rule with 100,000 premises", () => wide_rule(100_000))
  stopwatch.run("heads with 100,000 blanks", () => wide_blanks(100_000))
}
