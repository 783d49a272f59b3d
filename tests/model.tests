// Compares the package with a slow, plain reading of the spec, on random registries. The model has
// its own trees, tries every rule, shares no work and follows every path.

import providers { Limits, Overlap, Registry, Request, Rule, Tree, Unresolved }
import random { Rng }

// A name that starts with "?" is a variable.
data Term { name: Text, arguments: List<Term> = [] }

Term is Shown {
  fn text(self) -> Text {
    if @arguments.is_empty() { return @name }
    "{@name}({@arguments.map(argument => "{argument}").join(", ")})"
  }
}

data PlainRule { head: Term, premises: List<Term>, permits_cycles: Bool }

fn Term.is_variable(self) -> Bool { @name.starts_with("?") }

fn Term.depth(self) -> Int {
  1 + (@arguments.map(argument => argument.depth()).max() else 0)
}

// What's in the term at each place where the pattern has a variable, if they agree elsewhere.
fn places(pattern: Term, term: Term) -> List<(Text, Term)>? {
  if pattern.is_variable() { return [(pattern.name, term)] }
  if pattern.name != term.name or pattern.arguments.size != term.arguments.size { return none }
  var found = List<(Text, Term)>()
  for at, argument in pattern.arguments { found += try places(argument, term.arguments[at]) }
  found
}

fn matches(pattern: Term, term: Term) -> Bool {
  found = places(pattern, term) else return false
  found.all(a => found.all(b => a.0 != b.0 or a.1 == b.1))
}

fn filled(pattern: Term, values: [(Text, Term)]) -> Term {
  if values.first_where(value => value.0 == pattern.name) is some(value) { return value.1 }
  Term { name: pattern.name, arguments: pattern.arguments.map(part => filled(part, values)) }
}

fn Term.mentions(self, variable: Text) -> Bool {
  @name == variable or @arguments.any(argument => argument.mentions(variable))
}

fn Term.primed(self) -> Term {
  if @is_variable() { return Term { name: "{@name}'" } }
  Term { name: @name, arguments: @arguments.map(argument => argument.primed()) }
}

// Whether some request matches both heads, by the textbook's unification.
fn overlaps(first: Term, second: Term) -> Bool {
  var equations: List<(Term, Term)> = [(first, second.primed())]
  while equations.pop() is some((left, right)) {
    if left == right { continue }
    if left.is_variable() {
      if right.mentions(left.name) { return false }
      value = [(left.name, right)]
      equations = equations.map(((a, b)) => (filled(a, value), filled(b, value)))
    } else if right.is_variable() {
      equations.push((right, left))
    } else {
      if left.name != right.name or left.arguments.size != right.arguments.size { return false }
      for at, argument in left.arguments { equations.push((argument, right.arguments[at])) }
    }
  }

  true
}

// The position of the first rule that rules out a new head.
fn first_conflict(rules: [PlainRule], head: Term) -> Int? {
  rules.find_where(rule => {
    overlaps(rule.head, head) and matches(rule.head, head) == matches(head, rule.head)
  })
}

// The position of the matching rule whose head is a special case of all the others that match.
fn best(rules: [PlainRule], term: Term) -> Int? {
  heads = rules.map(rule => rule.head).filter(head => matches(head, term))
  winners = heads.filter(head => heads.all(other => matches(other, head)))
  if winners.size != min(heads.size, 1) { panic("{term} is ambiguous among {heads}") }
  winner = try winners.first()
  rules.find_where(rule => rule.head == winner)
}

fn needs(rules: [PlainRule], term: Term) -> List<Term> {
  rule = rules[best(rules, term) else return []]
  rule.premises.map(premise => filled(premise, places(rule.head, term) else []))
}

fn permits(rules: [PlainRule], term: Term) -> Bool {
  best(rules, term) is some(at) and rules[at].permits_cycles
}

const max_growth = 2

// What's wrong with the last request of a chain, if anything.
fn trouble(rules: [PlainRule], chain: [Term]) -> Text? {
  last = chain[chain.size - 1]
  if chain[..chain.size - 1].find(last) is some(start) {
    return if chain[start..].any(term => permits(rules, term)) { none } else { "circular" }
  }

  if last.depth() > chain[0].depth() + max_growth { return "growing({max_growth})" }
  if best(rules, last) is none { "missing" } else { none }
}

data Stop { reason: Text, chain: List<Term> }

type Walk {
  max_requests: Size,
  // The different requests that have come up.
  seen: List<Term> = [],
  // Whether a forbidden cycle was found on a second visit to a request. That's reported last.
  has_hidden_cycle: Bool = false,
}

// The first chain that starts with this one and ends in trouble, other than a hidden cycle.
fn Walk.first_stop(edit self, rules: [PlainRule], chain: List<Term>, is_revisit: Bool) -> Stop? {
  last = chain[chain.size - 1]
  is_new = not @seen.has(last)
  reason = trouble(rules, chain)
  if is_new and @seen.size == @max_requests and reason != "growing({max_growth})" {
    return Stop { reason: "too_many({@max_requests})", chain }
  }

  if reason is some(found) {
    if not is_revisit { return Stop { reason: found, chain } }
    @has_hidden_cycle = true
  }

  if chain[..chain.size - 1].has(last) { return none }
  if is_new { @seen.push(last) }
  for premise in needs(rules, last) {
    if @first_stop(rules, chain + [premise], not is_new) is some(stop) { return stop }
  }

  none
}

// Whether `target` is `start`, or is needed by it at any distance.
fn leads_to(rules: [PlainRule], start: Term, target: Term) -> Bool {
  var reached: List<Term> = [start], at = 0
  while at < reached.size {
    for premise in needs(rules, reached[at]) { reached.push_unique(premise) }
    at += 1
  }

  reached.has(target)
}

fn term_for(request: Request) -> Term {
  Term { name: request.name, arguments: request.arguments.map(term_for) }
}

fn check_tree(rules: [PlainRule], root: Term, tree: Tree<Int>) {
  terms = tree.steps.map(step => term_for(step.request))
  expect terms[tree.root] == root
  for at, step in tree.steps {
    expect terms.find(terms[at]) == at
    expect leads_to(rules, root, terms[at])
    expect best(rules, terms[at]) == step.rule.provider
    expect step.premises.map(premise => terms[premise]) == needs(rules, terms[at])
    for late in step.premises.filter(premise => premise >= at) {
      expect permits(rules, terms[at]) and leads_to(rules, terms[late], terms[at])
    }

    values = step.bindings.map((name, request) => ("?{name}", term_for(request)))
    expect filled(rules[step.rule.provider].head, values) == terms[at]
  }
}

fn check_chain(rules: [PlainRule], root: Term, chain: [Term]) {
  expect chain[0] == root
  for at in 1..chain.size {
    expect needs(rules, chain[at - 1]).has(chain[at]) and chain.find(chain[at - 1]) == at - 1
  }
}

// Resolves a request both ways, and returns how it ended.
fn compare(
  rules: [PlainRule],
  registry: Registry<Int>,
  root: Term,
  max_requests: Size = 1_000_000,
) -> Text {
  var walk = Walk { max_requests }
  expected = walk.first_stop(rules, [root], is_revisit: false)
  limits = Limits { max_growth, max_requests }
  tree = registry.resolve(Request.parse("{root}"), limits) catch Unresolved(failure) {
    stop = Stop { reason: "{failure.reason}", chain: failure.chain.map(term_for) }
    check_chain(rules, root, stop.chain)
    if expected is none {
      // Any of the hidden cycles may be the one that's shown.
      expect walk.has_hidden_cycle and stop.reason == "circular"
      expect trouble(rules, stop.chain) == "circular"
      return "hidden"
    }

    expect stop == expected
    return stop.reason.cut('(').0
  }

  expect expected is none and not walk.has_hidden_cycle
  check_tree(rules, root, tree)
  if tree.outline().contains("(cycle)") { "permitted" } else { "tree" }
}

fn real_rule(provider: Int, rule: PlainRule) -> Rule<Int> {
  premises = rule.premises.map(premise => "{premise}")
  Rule.parse(provider, "{rule.head}", premises.map(text => text[..]), rule.permits_cycles)
}

// Offers a rule to both, and returns whether it was accepted.
fn add_to_both(edit rules: List<PlainRule>, edit registry: Registry<Int>, rule: PlainRule) -> Bool {
  conflict = first_conflict(rules, rule.head)
  registry.add(real_rule(rules.size, rule)) catch Overlap(overlap) {
    existing = rules[conflict else panic("{rule.head} is fine, but: {overlap}")].head
    expect "{overlap.existing}" == "{existing}" and "{overlap.added}" == "{rule.head}"
    example = term_for(overlap.example)
    expect matches(existing, example) and matches(rule.head, example)
    return false
  }

  expect conflict is none
  rules.push(rule)
  expect registry.rules.map(real => "{real.head}") == rules.map(plain => "{plain.head}")
  true
}

fn atoms(names: [Str]) -> List<Term> { names.map(name => Term { name }) }

fn random_term(edit rng: Rng, levels: Int, leaves: [Term]) -> Term {
  count = if levels == 1 { 0 } else { rng.below(3) }
  if count == 0 { return leaves[rng.below(leaves.size)] }
  Term {
    name: "F",
    arguments: List.filled_by(count, _ => random_term(edit rng, levels - 1, leaves)),
  }
}

fn random_rule(edit rng: Rng, constants: [Term]) -> PlainRule {
  variables = atoms(["?x", "?y"])
  head = random_term(edit rng, 3, constants + variables)
  leaves = constants + variables.filter(variable => head.mentions(variable.name))
  premises = List.filled_by(rng.below(3), _ => random_term(edit rng, 2, leaves))
  PlainRule { head, premises, permits_cycles: rng.below(4) == 0 }
}

// Builds a random registry over these constants, resolves a few requests, and counts the endings.
fn compare_at_random(edit rng: Rng, constants: [Term], edit endings: Map<Text, Int>) {
  var registry = Registry<Int>.new(), rules = List<PlainRule>()
  for _ in 0..12 {
    if not add_to_both(edit rules, edit registry, random_rule(edit rng, constants)) {
      endings.increment("refused")
    }
  }

  for _ in 0..5 {
    root = random_term(edit rng, 3, constants)
    endings.increment(compare(rules, registry, root))
    endings.increment(compare(rules, registry, root, max_requests: rng.below(6)))
  }
}

test "random registries agree with the model" {
  var rng = random.new(1), endings = Map<Text, Int>()
  for _ in 0..1_000 { compare_at_random(edit rng, atoms(["A", "B"]), edit endings) }

  // The comparison would show little if some ending were rare.
  for ending in ["refused", "tree", "permitted", "missing", "circular", "growing", "too_many"] {
    expect endings[ending] >= 50
  }
}

test "so do those whose heads go past the 256 symbols that are indexed for choosing" {
  // The cut falls inside this constant, at its end, or a few symbols after it.
  long = Term { name: "Long", arguments: List.filled(each(250..=256), Term { name: "A" }) }
  var rng = random.new(long.arguments.size), endings = Map<Text, Int>()
  for _ in 0..30 {
    compare_at_random(edit rng, [Term { name: "A" }, long], edit endings)
  }

  expect ["refused", "tree", "missing"].all(ending => endings.has(ending))
}

test "wide heads with many repeated variables are refused as the model says" (seed: Int) {
  var rng = random.new(seed), registry = Registry<Int>.new(), rules = List<PlainRule>()
  leaves = atoms(["A", "?x", "?y", "?z"])
  for _ in 0..30 {
    head = Term { name: "T", arguments: List.filled_by(4, _ => random_term(edit rng, 2, leaves)) }
    _ = add_to_both(edit rules, edit registry, PlainRule {
      head,
      premises: [],
      permits_cycles: false,
    })
  }
}

test "every graph of three requests, with every choice of permits, agrees with the model" {
  lists: List<Str> = ["", "A", "B", "C", "AB", "BA", "AC", "CA", "BC", "CB"]
  var endings = Map<Text, Int>()
  for code in 0..8_000 {
    var registry = Registry<Int>.new(), rules = List<PlainRule>(), rest = code
    for name in ["A", "B", "C"] {
      premises = lists[rest % 10].char_list().map(letter => Term { name: "{letter}" })
      rule = PlainRule { head: Term { name }, premises, permits_cycles: rest % 20 >= 10 }
      registry.add(real_rule(rules.size, rule))
      rules.push(rule)
      rest /= 20
    }

    for max_requests in 1..=3 {
      endings.increment(compare(rules, registry, Term { name: "A" }, max_requests))
    }
  }

  expect endings.has("hidden")
}
