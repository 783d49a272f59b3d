// Adds a million plain rules, of each of several kinds.

import providers { Overlap, Registry, Request, Rule }
import ./stopwatch

fn add_a_million(edit registry: Registry<Int>, head_for: fn(Int) -> Text) {
  for n in 0..1_000_000 { registry.add(Rule.parse(n, head_for(n))) }
}

// It's seven seconds on a machine that adds the simplest heads within two.
fn time_limit() -> Duration {
  var registry = Registry<Int>.new()
  simplest = stopwatch.time(() => add_a_million(edit registry, n => "Make(S{n})"))
  max(7s, simplest * 7 / 2)
}

fn million_within(limit: Duration, head_for: fn(Int) -> Text) -> Registry<Int> {
  var registry = Registry<Int>.new()
  stopwatch.run("a million like {head_for(7)}", () => add_a_million(edit registry, head_for), limit)
  registry
}

fn check_outline(registry: Registry<Int>, request: Str, provider: Int) {
  if registry.resolve(Request.parse(request)).outline() != "{request} by {provider}" {
    panic("the wrong rule provides {request}")
  }
}

fn check_refusal(edit registry: Registry<Int>, head: Str, existing: Str, example: Str) {
  registry.add(Rule.parse(-2, head)) catch Overlap(overlap) {
    if "{overlap.existing}" == existing and "{overlap.example}" == example { return }
  }

  panic("{head} should be refused against {existing}")
}

fn check_tenants(take registry: Registry<Int>) {
  taken = "Make(T7, R3, S42)"
  check_outline(registry, taken, 420_307)
  check_refusal(edit registry, taken, existing: taken, example: taken)
  registry.add(Rule.parse(-1, "Make(T7, ?r, ?s)"))
  check_outline(registry, "Make(T7, Moon, S0)", -1)
  check_outline(registry, taken, 420_307)
  check_refusal(edit registry, "Make(?t, R3, ?s)", "Make(T7, ?r, ?s)", example: "Make(T7, R3, _)")
}

fn main() {
  limit = time_limit()
  check_tenants(million_within(limit, n => "Make(T{n % 100}, R{n / 100 % 100}, S{n / 10_000})"))
  _ = million_within(limit, n => "Conv(A{n % 1_000}, B{n / 1_000})")
}
