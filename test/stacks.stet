// Resolves requests in large stacks and in tall ones.

import providers { Registry, Request, Rule, Stack }
import ./samples { counter }
import ./stopwatch

// If the rules were copied for each request or each new top, a thousand would take far longer.
const limit = 1s

// 100,000 services that each need the first, divided evenly among the layers.
fn services_in(layers: Size) -> Stack<Int> {
  var registries = List.filled(layers, Registry<Int>.new())
  registries[0].add(Rule.parse(0, "Make(S0)"))
  for n in 1..100_000 {
    registries[n % layers].add(Rule.parse(n, "Make(S{n})", ["Make(S0)"]))
  }

  var stack = Stack.new(registries[0])
  for registry in registries[1..] { stack = stack.with_layer(registry) }
  stack
}

// Puts each of a thousand registries on the stack alone. Each wraps ten of the services.
fn thousand_tops(stack: Stack<Int>) {
  for first in 1..100_000 by 100 {
    var top = Registry<Int>.new()
    for n in first..first + 10 { top.add(Rule.parse(-n, "Make(S{n})", ["^Make(S{n})"])) }
    tree = stack.with_layer(top).resolve(Request.parse("Make(S{first})"))
    if tree.steps.map(step => step.rule.provider) != [0, first, -first] {
      panic("the tree for the wrapped S{first} is wrong")
    }
  }
}

fn thousand_requests(registry: Registry<Int>) {
  for n in 1..=1_000 {
    tree = registry.resolve(Request.parse("Make(S{n})"))
    if tree.steps.size != 2 { panic("the tree for S{n} is wrong") }
  }
}

// Each layer wraps every request, so the chain goes down through all of them again and again.
fn wrapped_chain(layers: Size, requests: Size) {
  var bottom = Registry<Text>.new(), wrapper = Registry<Text>.new()
  bottom.add(Rule<Text>.parse("next", "S(?n)", ["?n"]))
  bottom.add(Rule<Text>.parse("zero", "Z"))
  wrapper.add(Rule<Text>.parse("wrap", "?any", ["^?any"]))
  var stack = Stack.new(bottom)
  for _ in 1..layers { stack = stack.with_layer(wrapper) }
  tree = stack.resolve(counter(requests - 1))
  if tree.steps.size != layers * requests { panic("each request should have a step in each layer") }
}

fn main() {
  stopwatch.run("a million steps through a thousand layers", () => wrapped_chain(1_000, 1_000))

  flat = services_in(1)
  lone = flat.layers[0].value
  stopwatch.run("a thousand requests of a lone registry", () => thousand_requests(lone), limit)
  for layers in [1, 100, 1_000] {
    stack = services_in(layers)
    stopwatch.run("a thousand tops on a stack {layers} high", () => thousand_tops(stack), limit)
  }
}
