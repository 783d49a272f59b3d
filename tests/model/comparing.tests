// Adds a rule or resolves a request in both the package and the model, and checks that they agree.

import providers { Limits, Overlap, Registry, Request, Rule, Stack, Tree, Unresolved }
import ./rules { PlainRule, PlainStep, best, first_conflict, leads_to, look_up, needs, permits }
import ./stops { PlainReason, PlainSearch, Stop, max_growth, stop_at, trouble }
import ./terms { PlainTerm, matches, places }

// What the model is compared with.
pub type Subject = alone(Registry<Int>) | stacked(Stack<Int>)

// How a comparison ended. The tests count these, to show that they meet each kind.
pub type Ending =
  // A rule wasn't added.
  | refused
  | tree
  // The tree has a cycle.
  | permitted
  | missing
  // It's a "^" premise that's missing.
  | beneath
  | circular
  // The forbidden cycle was behind a permitted one.
  | hidden
  | growing
  | too_many

pub fn Subject.resolve(self, term: PlainTerm, max_requests: Size) -> Tree<Int> {
  request = Request.parse("{term}")
  limits = Limits { max_growth, max_requests }
  match self {
    :alone(registry) => registry.resolve(request, limits)
    :stacked(stack) => stack.resolve(request, limits)
  }
}

// Offers a rule to both, and returns whether it was accepted.
pub fn add_to_both(
  edit rules: List<PlainRule>,
  edit registry: Registry<Int>,
  rule: PlainRule,
) -> Bool {
  conflict = first_conflict(rules, rule.head, rule.layer)
  registry.add(real_rule(rules.size, rule)) catch Overlap(overlap) {
    existing = rules[conflict else panic("{rule.head} is fine, but: {overlap}")].head
    expect "{overlap.existing}" == "{existing}" and "{overlap.added}" == "{rule.head}"
    example = term_for(overlap.example)
    expect matches(existing, example) and matches(rule.head, example)
    return false
  }

  expect conflict is none
  rules.push(rule)
  own = rules.filter(plain => plain.layer == rule.layer)
  expect registry.rules.map(real => "{real.head}") == own.map(plain => "{plain.head}")
  true
}

// Resolves a request both ways, and returns how it ended.
pub fn compare(
  rules: [PlainRule],
  subject: Subject,
  term: PlainTerm,
  max_requests: Size = 1_000_000,
) -> Ending {
  root = look_up(rules, term)
  var search = PlainSearch { max_requests }
  expected = search.first_stop(rules, [root], is_revisit: false)
  tree = subject.resolve(term, max_requests) catch Unresolved(failure) {
    stop = stop_for(failure)
    steps = List.filled_by(stop.layers.size, at => {
      PlainStep { term: stop.chain[at], layer: stop.layers[at] }
    })

    check_chain(rules, root, steps)
    if expected is none {
      // Any of the hidden cycles may be the one that's shown.
      expect search.has_hidden_cycle and stop == stop_at(rules, :circular, steps)
      expect trouble(rules, steps) == :circular
      return :hidden
    }

    expect stop == expected
    return ending_for(stop)
  }

  expect expected is none and not search.has_hidden_cycle
  check_tree(rules, root, tree)
  if tree.outline().contains("(cycle)") { :permitted } else { :tree }
}

fn check_tree(rules: [PlainRule], root: PlainStep, tree: Tree<Int>) {
  plain = tree.steps.map(step => PlainStep { term: term_for(step.request), layer: step.layer })
  expect plain[tree.root] == root
  for at, step in tree.steps {
    expect plain.find(plain[at]) == at
    expect leads_to(rules, root, plain[at])
    expect best(rules, plain[at]) == step.rule.provider
    expect step.premises.map(premise => plain[premise]) == needs(rules, plain[at])
    for late in step.premises.filter(premise => premise >= at) {
      expect permits(rules, plain[at]) and leads_to(rules, plain[late], plain[at])
    }

    values = step.bindings.map((name, request) => ("?{name}", term_for(request)))
    found =
      places(rules[step.rule.provider].head, plain[at].term) else panic("the best rule matches")
    expect values.all(value => found.has(value)) and found.all(value => values.has(value))
  }
}

fn check_chain(rules: [PlainRule], root: PlainStep, chain: [PlainStep]) {
  for at, step in chain {
    expect if at == 0 {
      step == root
    } else {
      needs(rules, chain[at - 1]).has(step) and chain.find(chain[at - 1]) == at - 1
    }
  }
}

pub fn real_rule(provider: Int, rule: PlainRule) -> Rule<Int> {
  premises = List.filled_by(rule.premises.size, at => {
    if rule.carets.has(at) { "^{rule.premises[at]}" } else { "{rule.premises[at]}" }
  })

  Rule.parse(provider, "{rule.head}", premises.map(text => text[..]), rule.permits_cycles)
}

fn term_for(request: Request) -> PlainTerm {
  PlainTerm { name: request.name.value, arguments: request.arguments.map(term_for) }
}

pub fn stop_for(failure: Unresolved) -> Stop {
  Unresolved { chain, layers, beneath, turn, .. } = failure
  reason: PlainReason = match failure.reason {
    :missing => :missing
    :circular => :circular
    :growing(limit) => :growing(limit)
    :too_many(limit) => :too_many(limit)
  }

  Stop { reason, chain: chain.map(term_for), layers, beneath, turn }
}

fn ending_for(stop: Stop) -> Ending {
  match stop.reason {
    :missing => if stop.beneath is none { :missing } else { :beneath }
    :circular => :circular
    :growing(_) => :growing
    :too_many(_) => :too_many
  }
}
