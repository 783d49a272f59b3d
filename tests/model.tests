// Compares the package with a slow, plain reading of the spec, on random registries and stacks.
//
// That model is terms.tests, rules.tests and stops.tests in model/. They import nothing from the
// package, so that one slip can't change both.

import providers { Registry, Request, Stack, Unresolved }
import random { Rng }
import ./model/comparing { Ending, Subject, add_to_both, compare, real_rule, stop_for }
import ./model/drawing { atoms, random_layer, random_root, random_rule, random_stack, random_term }
import ./model/rules { PlainRule, best, look_up }
import ./model/stops { PlainSearch }
import ./model/terms { PlainTerm, matches }

// Builds a random registry over these constants, resolves a few requests, and counts the endings.
fn compare_at_random(edit rng: Rng, constants: [PlainTerm], edit endings: Map<Ending, Int>) {
  var registry = Registry<Int>.new(), rules = List<PlainRule>()
  for _ in 0..12 {
    if not add_to_both(edit rules, edit registry, random_rule(edit rng, constants)) {
      endings.increment(:refused)
    }
  }

  for _ in 0..5 {
    root = random_term(edit rng, 3, constants)
    endings.increment(compare(rules, :alone(registry), root))
    endings.increment(compare(rules, :alone(registry), root, max_requests: rng.below(6)))
  }
}

test "random registries agree with the model" {
  var rng = random.new(1), endings = Map<Ending, Int>()
  for _ in 0..1_000 { compare_at_random(edit rng, atoms(["A", "B"]), edit endings) }

  // The comparison would show little if some ending were rare.
  for ending in Ending.all {
    if ending is not :beneath | :hidden { expect endings[ending] >= 50 }
  }
}

test "so do those whose heads go past the 256 symbols that are in the trie" {
  // The cut falls inside this constant, at its end, or a few symbols after it.
  long = PlainTerm {
    name: "Long",
    arguments: List.filled(each(250..=256), PlainTerm { name: "A" }),
  }

  var rng = random.new(long.arguments.size), endings = Map<Ending, Int>()
  for _ in 0..30 {
    compare_at_random(edit rng, [PlainTerm { name: "A" }, long], edit endings)
  }

  expect endings.has(:refused) and endings.has(:tree) and endings.has(:missing)
}

test "wide heads with many repeated variables are refused as the model says" (
  seed: Int,
  has_blanks: Bool,
) {
  var rng = random.new(seed), registry = Registry<Int>.new(), rules = List<PlainRule>()
  var leaves = atoms(["A", "?x", "?y", "?z"])
  if has_blanks { leaves += atoms(["?_", "?_"]) }
  for _ in 0..30 {
    head = PlainTerm {
      name: "T",
      arguments: List.filled_by(4, _ => random_term(edit rng, 2, leaves)),
    }

    _ = add_to_both(edit rules, edit registry, PlainRule {
      head,
      premises: [],
      permits_cycles: false,
    })
  }
}

test "every graph of three requests, with every choice of permits, agrees with the model" {
  lists: List<Str> = ["", "A", "B", "C", "AB", "BA", "AC", "CA", "BC", "CB"]
  var endings = Map<Ending, Int>()
  for code in 0..8_000 {
    var registry = Registry<Int>.new(), rules = List<PlainRule>(), rest = code
    for name in ["A", "B", "C"] {
      premises = lists[rest % 10].char_list().map(letter => PlainTerm { name: "{letter}" })
      rule = PlainRule { head: PlainTerm { name }, premises, permits_cycles: rest % 20 >= 10 }
      registry.add(real_rule(rules.size, rule))
      rules.push(rule)
      rest /= 20
    }

    for max_requests in 1..=3 {
      endings.increment(compare(rules, :alone(registry), PlainTerm { name: "A" }, max_requests))
    }
  }

  expect endings.has(:hidden)
}

test "random stacks agree with the model" {
  var rng = random.new(1), endings = Map<Ending, Int>()
  for round in 0..4_000 {
    is_flat = round % 2 == 0
    var rules = List<PlainRule>()
    stack = random_stack(edit rng, edit rules, is_flat)
    for _ in 0..3 {
      root = random_root(edit rng, is_flat)
      step = look_up(rules, root)
      choice = stack.choose(Request.parse("{root}"))
      expect choice?.layer == step.layer and choice?.rule.provider == best(rules, step)
      endings.increment(compare(rules, :stacked(stack), root))
      endings.increment(compare(rules, :stacked(stack), root, max_requests: rng.below(6)))
    }
  }

  for ending in Ending.all {
    if ending is not :refused { expect endings[ending] >= 20 }
  }
}

// All that a caller can read of the tree or the failure.
fn whole_answer(stack: Stack<Int>, root: PlainTerm, max_requests: Size) -> Text {
  tree = Subject.stacked(stack).resolve(root, max_requests) catch Unresolved(failure) {
    return "{stop_for(failure)} {failure}"
  }

  steps = tree.steps.map(step => {
    "{step.request} {step.layer} {step.rule.provider} {step.bindings} {step.premises}"
  })

  "{tree.root} {steps} {tree.outline()}"
}

test "a new top layer changes nothing, unless it matches a request that came up without it" {
  var rng = random.new(2), compared = 0
  for round in 0..3_000 {
    is_flat = round % 2 == 0
    var rules = List<PlainRule>(), search = PlainSearch { max_requests: rng.below(12) }
    stack = random_stack(edit rng, edit rules, is_flat)
    root = random_root(edit rng, is_flat)
    stop = search.first_stop(rules, [look_up(rules, root)], is_revisit: false)
    came_up = search.seen.map(step => step.term) + (stop?.chain else [])

    known = rules.size
    top = random_layer(edit rng, edit rules, rng.below(2) == 0, stack.layers.size)
    if rules[known..].any(rule => came_up.any(term => matches(rule.head, term))) { continue }
    expect whole_answer(stack.with_layer(top), root, search.max_requests)
      == whole_answer(stack, root, search.max_requests)
    if rules.size > known { compared += 1 }
  }

  expect compared >= 500
}
