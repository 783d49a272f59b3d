// Draws requests, rules and stacks at random.

import providers { Registry, Stack }
import random { Rng }
import ./comparing { add_to_both }
import ./rules { PlainRule }
import ./terms { PlainTerm }

pub fn atoms(names: [Str]) -> List<PlainTerm> { names.map(name => PlainTerm { name }) }

pub fn random_term(edit rng: Rng, levels: Int, leaves: [PlainTerm]) -> PlainTerm {
  count = if levels == 1 { 0 } else { rng.below(3) }
  if count == 0 { return leaves[rng.below(leaves.size)] }
  PlainTerm {
    name: "F",
    arguments: List.filled_by(count, _ => random_term(edit rng, levels - 1, leaves)),
  }
}

pub fn random_root(edit rng: Rng, is_flat: Bool) -> PlainTerm {
  random_term(edit rng, if is_flat { 1 } else { 3 }, atoms(["A", "B", "C"]))
}

pub fn random_rule(edit rng: Rng, constants: [PlainTerm]) -> PlainRule {
  variables = atoms(["?x", "?y"])
  head = random_term(edit rng, 3, constants + variables + atoms(["?_"]))
  leaves = constants + variables.filter(variable => head.mentions(variable.name))
  premises = List.filled_by(rng.below(3), _ => random_term(edit rng, 2, leaves))
  PlainRule { head, premises, permits_cycles: rng.below(4) == 0 }
}

// Draws a rule with `random_rule`, or else one over the constants alone, since those share steps
// and make cycles far more often. Above layer 0, half of its premises have a "^".
fn random_layered_rule(
  edit rng: Rng,
  constants: [PlainTerm],
  is_flat: Bool,
  layer: Size,
) -> PlainRule {
  var rule = random_rule(edit rng, constants)
  rule.layer = layer
  if is_flat {
    rule.head = random_term(edit rng, 1, constants)
    rule.premises = List.filled_by(rng.below(4), _ => random_term(edit rng, 1, constants))
    rule.permits_cycles = rng.below(2) == 0
  }

  for at in 0..rule.premises.size {
    if rng.below(if layer == 0 { 20 } else { 2 }) == 0 { rule.carets.push(at) }
  }

  rule
}

// The rules that the new registry accepts are added to `rules` too.
pub fn random_layer(
  edit rng: Rng,
  edit rules: List<PlainRule>,
  is_flat: Bool,
  layer: Size,
) -> Registry<Int> {
  var registry = Registry<Int>.new()
  for _ in 0..if layer == 0 { 12 } else { rng.below(5) } {
    rule = random_layered_rule(edit rng, atoms(["A", "B", "C"]), is_flat, layer)
    _ = add_to_both(edit rules, edit registry, rule)
  }

  registry
}

pub fn random_stack(edit rng: Rng, edit rules: List<PlainRule>, is_flat: Bool) -> Stack<Int> {
  var stack = Stack.new(random_layer(edit rng, edit rules, is_flat, 0))
  for layer in 1..=rng.below(4) {
    stack = stack.with_layer(random_layer(edit rng, edit rules, is_flat, layer))
  }

  stack
}
