// Resolves requests that lead to a million others.

import providers { Registry, Request, Rule, Unresolved }
import ./samples { counter, ring_rules, ring_start }
import ./stopwatch

fn long_chain(length: Size) {
  var registry = Registry<Text>.new()
  registry.add(Rule<Text>.parse("int", "Show(Int)"))
  registry.add(Rule<Text>.parse("list", "Show(List(?item))", ["Show(?item)"]))
  var lists = Request("Int")
  for _ in 1..length { lists = Request("List", [lists]) }
  tree = registry.resolve(Request("Show", [lists]))
  if tree.steps.size != length { panic("the long chain's tree is wrong") }
}

// The innermost request needs the outermost, so the whole tree is one cycle.
fn long_cycle(length: Size) {
  tree = ring_rules("Ring(?start, ?start)", permits_cycles: true).resolve(ring_start(length))
  if tree.steps.size != length or tree.steps[0].premises != [length - 1] {
    panic("the long cycle's tree is wrong")
  }
}

// This would take 2^40 different requests.
fn runaway() {
  var registry = Registry<Text>.new()
  registry.add(Rule<Text>.parse("leaf", "Split(Z, ?path)"))
  halves: List<Str> = ["Split(?n, Left(?path))", "Split(?n, Right(?path))"]
  registry.add(Rule<Text>.parse("split", "Split(S(?n), ?path)", halves))
  _ = registry.resolve(Request("Split", [counter(40), Request("Top")])) catch Unresolved(failure) {
    if failure.reason == :too_many(1_000_000) { return }
  }

  panic("the runaway should reach max_requests")
}

fn main() {
  stopwatch.run("a chain of a million requests", () => long_chain(1_000_000))
  stopwatch.run("a cycle of a million requests", () => long_cycle(1_000_000))
  stopwatch.run("a search that reaches max_requests", runaway)
}
