// Compares the package with a slow, plain reading of the spec, on random registries and stacks. The
// model has its own trees, tries every rule, shares no work and follows every path.

import providers { Limits, Overlap, Registry, Request, Rule, Stack, Tree, Unresolved }
import random { Rng }

// The name "?_" is a blank, and any other that starts with "?" is a variable.
data PlainTerm { name: Text, arguments: List<PlainTerm> = [] }

PlainTerm is Shown {
  fn text(self) -> Text {
    if @arguments.is_empty() { return @name }
    "{@name}({@arguments.map(argument => "{argument}").join(", ")})"
  }
}

// The model keeps the rules of all layers in one list.
data PlainRule {
  head: PlainTerm,
  premises: List<PlainTerm>,
  permits_cycles: Bool,
  // The positions of the premises that start with "^".
  carets: List<Int> = [],
  layer: Size = 0,
}

// A request, and the layer that provides it. If none does, `beneath` is where a "^" sent it.
data PlainStep { term: PlainTerm, layer: Size?, beneath: Size? = none }

fn PlainTerm.is_blank(self) -> Bool { @name == "?_" }
fn PlainTerm.is_variable(self) -> Bool { @name.starts_with("?") and not @is_blank() }

// The head with a name invented for each blank, which is how heads are compared.
fn PlainTerm.named(self, place: Str = "") -> PlainTerm {
  if @is_blank() { return PlainTerm { name: "?blank{place}" } }
  arguments = List.filled_by(@arguments.size, at => @arguments[at].named("{place}.{at}"))
  PlainTerm { name: @name, arguments }
}

fn PlainTerm.depth(self) -> Int {
  1 + (@arguments.map(argument => argument.depth()).max() else 0)
}

// What's in the term at each place where the pattern has a variable, if they agree elsewhere.
fn places(pattern: PlainTerm, term: PlainTerm) -> List<(Text, PlainTerm)>? {
  if pattern.is_blank() { return [] }
  if pattern.is_variable() { return [(pattern.name, term)] }
  if pattern.name != term.name or pattern.arguments.size != term.arguments.size { return none }
  var found = List<(Text, PlainTerm)>()
  for at, argument in pattern.arguments { found += try places(argument, term.arguments[at]) }
  found
}

fn matches(pattern: PlainTerm, term: PlainTerm) -> Bool {
  found = places(pattern, term) else return false
  found.all(a => found.all(b => a.0 != b.0 or a.1 == b.1))
}

fn filled(pattern: PlainTerm, values: [(Text, PlainTerm)]) -> PlainTerm {
  if values.first_where(value => value.0 == pattern.name) is some(value) { return value.1 }
  PlainTerm { name: pattern.name, arguments: pattern.arguments.map(part => filled(part, values)) }
}

fn PlainTerm.mentions(self, variable: Text) -> Bool {
  @name == variable or @arguments.any(argument => argument.mentions(variable))
}

fn PlainTerm.primed(self) -> PlainTerm {
  if @is_variable() { return PlainTerm { name: "{@name}'" } }
  PlainTerm { name: @name, arguments: @arguments.map(argument => argument.primed()) }
}

// Whether some request matches both heads, by the textbook's unification.
fn overlaps(first: PlainTerm, second: PlainTerm) -> Bool {
  var equations: List<(PlainTerm, PlainTerm)> = [(first, second.primed())]
  while equations.pop() is some((left, right)) {
    if left == right { continue }
    if left.is_variable() {
      if right.mentions(left.name) { return false }
      value = [(left.name, right)]
      equations = equations.map(((a, b)) => (filled(a, value), filled(b, value)))
    } else if right.is_variable() {
      equations.push((right, left))
    } else {
      if left.name != right.name or left.arguments.size != right.arguments.size { return false }
      for at, argument in left.arguments { equations.push((argument, right.arguments[at])) }
    }
  }

  true
}

// The position of the first rule that rules out a new head.
fn first_conflict(rules: [PlainRule], head: PlainTerm, layer: Size) -> Int? {
  rules.find_where(rule => {
    rule.layer == layer
      and overlaps(rule.head.named(), head.named())
      and matches(rule.head, head.named()) == matches(head, rule.head.named())
  })
}

// The position of the layer's matching rule whose head is a special case of its others that match.
fn best(rules: [PlainRule], step: PlainStep) -> Int? {
  layer = try step.layer
  heads = rules
    .filter(rule => rule.layer == layer and matches(rule.head, step.term))
    .map(rule => rule.head)
  winners = heads.filter(head => heads.all(other => matches(other, head.named())))
  [winner] = winners else panic("{step.term} is ambiguous among {heads}")
  rules.find_where(rule => rule.layer == layer and rule.head == winner)
}

fn look_up(rules: [PlainRule], term: PlainTerm, beneath: Size? = none) -> PlainStep {
  layers = rules.filter(rule => matches(rule.head, term)).map(rule => rule.layer)
  layer = layers.filter(each => not (beneath is some(own) and each >= own)).max()
  PlainStep { term, layer, beneath: if layer is none { beneath } else { none } }
}

fn needs(rules: [PlainRule], step: PlainStep) -> List<PlainStep> {
  rule = rules[best(rules, step) else return []]
  List.filled_by(rule.premises.size, at => {
    term = filled(rule.premises[at], places(rule.head, step.term) else [])
    if rule.carets.has(at) { look_up(rules, term, rule.layer) } else { look_up(rules, term) }
  })
}

fn permits(rules: [PlainRule], step: PlainStep) -> Bool {
  best(rules, step) is some(at) and rules[at].permits_cycles
}

const max_growth = 2

// The last two have the limit that was passed.
type PlainReason = missing | circular | growing(Size) | too_many(Size)

// What's wrong with the last request of a chain, if anything.
fn trouble(rules: [PlainRule], chain: [PlainStep]) -> PlainReason? {
  last = chain[chain.size - 1]
  if chain[..chain.size - 1].find(last) is some(start) {
    return if chain[start..].any(step => permits(rules, step)) { none } else { :circular }
  }

  if last.term.depth() > chain[0].term.depth() + max_growth { return :growing(max_growth) }
  if best(rules, last) is none { :missing } else { none }
}

// `layers` are those that a failure should give for the chain.
data Stop {
  reason: PlainReason,
  chain: List<PlainTerm>,
  layers: List<Size>,
  beneath: Size?,
  turn: Size?,
}

fn stop_at(rules: [PlainRule], reason: PlainReason, chain: [PlainStep]) -> Stop {
  provided = if reason == :circular { chain } else { chain[..chain.size - 1] }
  var turn: Size? = none
  if reason != :circular and reason != :missing {
    used = provided.map(step => best(rules, step))
    for at, rule in used {
      if not used[..at].has(rule) { turn = at }
    }
  }

  Stop {
    reason,
    chain: chain.map(step => step.term),
    layers: provided.filter_map(step => step.layer),
    beneath: if reason == :missing { chain[chain.size - 1].beneath } else { none },
    turn,
  }
}

type PlainSearch {
  max_requests: Size,
  // The different steps that have come up.
  seen: List<PlainStep> = [],
  // Whether a forbidden cycle was found on a second visit to a step. That's reported last.
  has_hidden_cycle: Bool = false,
}

// The first chain that starts with this one and ends in trouble, other than a hidden cycle.
fn PlainSearch.first_stop(
  edit self,
  rules: [PlainRule],
  chain: List<PlainStep>,
  is_revisit: Bool,
) -> Stop? {
  last = chain[chain.size - 1]
  is_new = not @seen.has(last)
  reason = trouble(rules, chain)
  if is_new and @seen.size == @max_requests and reason != :growing(max_growth) {
    return stop_at(rules, :too_many(@max_requests), chain)
  }

  if reason is some(found) {
    if not is_revisit { return stop_at(rules, found, chain) }
    @has_hidden_cycle = true
  }

  if chain[..chain.size - 1].has(last) { return none }
  if is_new { @seen.push(last) }
  for premise in needs(rules, last) {
    if @first_stop(rules, chain + [premise], not is_new) is some(stop) { return stop }
  }

  none
}

// Whether `target` is `start`, or is needed by it at any distance.
fn leads_to(rules: [PlainRule], start: PlainStep, target: PlainStep) -> Bool {
  var reached: List<PlainStep> = [start], at = 0
  while at < reached.size {
    for premise in needs(rules, reached[at]) { reached.push_unique(premise) }
    at += 1
  }

  reached.has(target)
}

fn term_for(request: Request) -> PlainTerm {
  PlainTerm { name: request.name.value, arguments: request.arguments.map(term_for) }
}

fn check_tree(rules: [PlainRule], root: PlainStep, tree: Tree<Int>) {
  plain = tree.steps.map(step => PlainStep { term: term_for(step.request), layer: step.layer })
  expect plain[tree.root] == root
  for at, step in tree.steps {
    expect plain.find(plain[at]) == at
    expect leads_to(rules, root, plain[at])
    expect best(rules, plain[at]) == step.rule.provider
    expect step.premises.map(premise => plain[premise]) == needs(rules, plain[at])
    for late in step.premises.filter(premise => premise >= at) {
      expect permits(rules, plain[at]) and leads_to(rules, plain[late], plain[at])
    }

    values = step.bindings.map((name, request) => ("?{name}", term_for(request)))
    found =
      places(rules[step.rule.provider].head, plain[at].term) else panic("the best rule matches")
    expect values.all(value => found.has(value)) and found.all(value => values.has(value))
  }
}

fn check_chain(rules: [PlainRule], root: PlainStep, chain: [PlainStep]) {
  for at, step in chain {
    expect if at == 0 {
      step == root
    } else {
      needs(rules, chain[at - 1]).has(step) and chain.find(chain[at - 1]) == at - 1
    }
  }
}

// What the model is compared with.
type Subject = alone(Registry<Int>) | stacked(Stack<Int>)

fn Subject.resolve(self, term: PlainTerm, max_requests: Size) -> Tree<Int> {
  request = Request.parse("{term}")
  limits = Limits { max_growth, max_requests }
  match self {
    :alone(registry) => registry.resolve(request, limits)
    :stacked(stack) => stack.resolve(request, limits)
  }
}

fn stop_for(failure: Unresolved) -> Stop {
  Unresolved { chain, layers, beneath, turn, .. } = failure
  reason: PlainReason = match failure.reason {
    :missing => :missing
    :circular => :circular
    :growing(limit) => :growing(limit)
    :too_many(limit) => :too_many(limit)
  }

  Stop { reason, chain: chain.map(term_for), layers, beneath, turn }
}

// How a comparison ended. The tests count these, to show that they meet each kind.
type Ending =
  // A rule wasn't added.
  | refused
  | tree
  // The tree has a cycle.
  | permitted
  | missing
  // It's a "^" premise that's missing.
  | beneath
  | circular
  // The forbidden cycle was behind a permitted one.
  | hidden
  | growing
  | too_many

fn ending_for(stop: Stop) -> Ending {
  match stop.reason {
    :missing => if stop.beneath is none { :missing } else { :beneath }
    :circular => :circular
    :growing(_) => :growing
    :too_many(_) => :too_many
  }
}

// Resolves a request both ways, and returns how it ended.
fn compare(
  rules: [PlainRule],
  subject: Subject,
  term: PlainTerm,
  max_requests: Size = 1_000_000,
) -> Ending {
  root = look_up(rules, term)
  var search = PlainSearch { max_requests }
  expected = search.first_stop(rules, [root], is_revisit: false)
  tree = subject.resolve(term, max_requests) catch Unresolved(failure) {
    stop = stop_for(failure)
    steps = List.filled_by(stop.layers.size, at => {
      PlainStep { term: stop.chain[at], layer: stop.layers[at] }
    })

    check_chain(rules, root, steps)
    if expected is none {
      // Any of the hidden cycles may be the one that's shown.
      expect search.has_hidden_cycle and stop == stop_at(rules, :circular, steps)
      expect trouble(rules, steps) == :circular
      return :hidden
    }

    expect stop == expected
    return ending_for(stop)
  }

  expect expected is none and not search.has_hidden_cycle
  check_tree(rules, root, tree)
  if tree.outline().contains("(cycle)") { :permitted } else { :tree }
}

fn real_rule(provider: Int, rule: PlainRule) -> Rule<Int> {
  premises = List.filled_by(rule.premises.size, at => {
    if rule.carets.has(at) { "^{rule.premises[at]}" } else { "{rule.premises[at]}" }
  })

  Rule.parse(provider, "{rule.head}", premises.map(text => text[..]), rule.permits_cycles)
}

// Offers a rule to both, and returns whether it was accepted.
fn add_to_both(edit rules: List<PlainRule>, edit registry: Registry<Int>, rule: PlainRule) -> Bool {
  conflict = first_conflict(rules, rule.head, rule.layer)
  registry.add(real_rule(rules.size, rule)) catch Overlap(overlap) {
    existing = rules[conflict else panic("{rule.head} is fine, but: {overlap}")].head
    expect "{overlap.existing}" == "{existing}" and "{overlap.added}" == "{rule.head}"
    example = term_for(overlap.example)
    expect matches(existing, example) and matches(rule.head, example)
    return false
  }

  expect conflict is none
  rules.push(rule)
  own = rules.filter(plain => plain.layer == rule.layer)
  expect registry.rules.map(real => "{real.head}") == own.map(plain => "{plain.head}")
  true
}

fn atoms(names: [Str]) -> List<PlainTerm> { names.map(name => PlainTerm { name }) }

fn random_term(edit rng: Rng, levels: Int, leaves: [PlainTerm]) -> PlainTerm {
  count = if levels == 1 { 0 } else { rng.below(3) }
  if count == 0 { return leaves[rng.below(leaves.size)] }
  PlainTerm {
    name: "F",
    arguments: List.filled_by(count, _ => random_term(edit rng, levels - 1, leaves)),
  }
}

fn random_rule(edit rng: Rng, constants: [PlainTerm]) -> PlainRule {
  variables = atoms(["?x", "?y"])
  head = random_term(edit rng, 3, constants + variables + atoms(["?_"]))
  leaves = constants + variables.filter(variable => head.mentions(variable.name))
  premises = List.filled_by(rng.below(3), _ => random_term(edit rng, 2, leaves))
  PlainRule { head, premises, permits_cycles: rng.below(4) == 0 }
}

// Builds a random registry over these constants, resolves a few requests, and counts the endings.
fn compare_at_random(edit rng: Rng, constants: [PlainTerm], edit endings: Map<Ending, Int>) {
  var registry = Registry<Int>.new(), rules = List<PlainRule>()
  for _ in 0..12 {
    if not add_to_both(edit rules, edit registry, random_rule(edit rng, constants)) {
      endings.increment(:refused)
    }
  }

  for _ in 0..5 {
    root = random_term(edit rng, 3, constants)
    endings.increment(compare(rules, :alone(registry), root))
    endings.increment(compare(rules, :alone(registry), root, max_requests: rng.below(6)))
  }
}

test "random registries agree with the model" {
  var rng = random.new(1), endings = Map<Ending, Int>()
  for _ in 0..1_000 { compare_at_random(edit rng, atoms(["A", "B"]), edit endings) }

  // The comparison would show little if some ending were rare.
  for ending in Ending.all {
    if ending is not :beneath | :hidden { expect endings[ending] >= 50 }
  }
}

test "so do those whose heads go past the 256 symbols that are in the trie" {
  // The cut falls inside this constant, at its end, or a few symbols after it.
  long = PlainTerm {
    name: "Long",
    arguments: List.filled(each(250..=256), PlainTerm { name: "A" }),
  }

  var rng = random.new(long.arguments.size), endings = Map<Ending, Int>()
  for _ in 0..30 {
    compare_at_random(edit rng, [PlainTerm { name: "A" }, long], edit endings)
  }

  expect endings.has(:refused) and endings.has(:tree) and endings.has(:missing)
}

test "wide heads with many repeated variables are refused as the model says" (
  seed: Int,
  has_blanks: Bool,
) {
  var rng = random.new(seed), registry = Registry<Int>.new(), rules = List<PlainRule>()
  var leaves = atoms(["A", "?x", "?y", "?z"])
  if has_blanks { leaves += atoms(["?_", "?_"]) }
  for _ in 0..30 {
    head = PlainTerm {
      name: "T",
      arguments: List.filled_by(4, _ => random_term(edit rng, 2, leaves)),
    }

    _ = add_to_both(edit rules, edit registry, PlainRule {
      head,
      premises: [],
      permits_cycles: false,
    })
  }
}

test "every graph of three requests, with every choice of permits, agrees with the model" {
  lists: List<Str> = ["", "A", "B", "C", "AB", "BA", "AC", "CA", "BC", "CB"]
  var endings = Map<Ending, Int>()
  for code in 0..8_000 {
    var registry = Registry<Int>.new(), rules = List<PlainRule>(), rest = code
    for name in ["A", "B", "C"] {
      premises = lists[rest % 10].char_list().map(letter => PlainTerm { name: "{letter}" })
      rule = PlainRule { head: PlainTerm { name }, premises, permits_cycles: rest % 20 >= 10 }
      registry.add(real_rule(rules.size, rule))
      rules.push(rule)
      rest /= 20
    }

    for max_requests in 1..=3 {
      endings.increment(compare(rules, :alone(registry), PlainTerm { name: "A" }, max_requests))
    }
  }

  expect endings.has(:hidden)
}

// Draws a rule with `random_rule`, or else one over the constants alone, since those share steps
// and make cycles far more often. Above layer 0, half of its premises have a "^".
fn random_layered_rule(
  edit rng: Rng,
  constants: [PlainTerm],
  is_flat: Bool,
  layer: Size,
) -> PlainRule {
  var rule = random_rule(edit rng, constants)
  rule.layer = layer
  if is_flat {
    rule.head = random_term(edit rng, 1, constants)
    rule.premises = List.filled_by(rng.below(4), _ => random_term(edit rng, 1, constants))
    rule.permits_cycles = rng.below(2) == 0
  }

  for at in 0..rule.premises.size {
    if rng.below(if layer == 0 { 20 } else { 2 }) == 0 { rule.carets.push(at) }
  }

  rule
}

fn random_layer(
  edit rng: Rng,
  edit rules: List<PlainRule>,
  is_flat: Bool,
  layer: Size,
) -> Registry<Int> {
  var registry = Registry<Int>.new()
  for _ in 0..if layer == 0 { 12 } else { rng.below(5) } {
    rule = random_layered_rule(edit rng, atoms(["A", "B", "C"]), is_flat, layer)
    _ = add_to_both(edit rules, edit registry, rule)
  }

  registry
}

fn random_stack(edit rng: Rng, edit rules: List<PlainRule>, is_flat: Bool) -> Stack<Int> {
  var stack = Stack.new(random_layer(edit rng, edit rules, is_flat, 0))
  for layer in 1..=rng.below(4) {
    stack = stack.with_layer(random_layer(edit rng, edit rules, is_flat, layer))
  }

  stack
}

fn random_root(edit rng: Rng, is_flat: Bool) -> PlainTerm {
  random_term(edit rng, if is_flat { 1 } else { 3 }, atoms(["A", "B", "C"]))
}

test "random stacks agree with the model" {
  var rng = random.new(1), endings = Map<Ending, Int>()
  for round in 0..4_000 {
    is_flat = round % 2 == 0
    var rules = List<PlainRule>()
    stack = random_stack(edit rng, edit rules, is_flat)
    for _ in 0..3 {
      root = random_root(edit rng, is_flat)
      step = look_up(rules, root)
      choice = stack.choose(Request.parse("{root}"))
      expect choice?.layer == step.layer and choice?.rule.provider == best(rules, step)
      endings.increment(compare(rules, :stacked(stack), root))
      endings.increment(compare(rules, :stacked(stack), root, max_requests: rng.below(6)))
    }
  }

  for ending in Ending.all {
    if ending is not :refused { expect endings[ending] >= 20 }
  }
}

// All that a caller can read of the tree or the failure.
fn whole_answer(stack: Stack<Int>, root: PlainTerm, max_requests: Size) -> Text {
  tree = Subject.stacked(stack).resolve(root, max_requests) catch Unresolved(failure) {
    return "{stop_for(failure)} {failure}"
  }

  steps = tree.steps.map(step => {
    "{step.request} {step.layer} {step.rule.provider} {step.bindings} {step.premises}"
  })

  "{tree.root} {steps} {tree.outline()}"
}

test "a new top layer changes nothing, unless it matches a request that came up without it" {
  var rng = random.new(2), compared = 0
  for round in 0..3_000 {
    is_flat = round % 2 == 0
    var rules = List<PlainRule>(), search = PlainSearch { max_requests: rng.below(12) }
    stack = random_stack(edit rng, edit rules, is_flat)
    root = random_root(edit rng, is_flat)
    stop = search.first_stop(rules, [look_up(rules, root)], is_revisit: false)
    came_up = search.seen.map(step => step.term) + (stop?.chain else [])

    known = rules.size
    top = random_layer(edit rng, edit rules, rng.below(2) == 0, stack.layers.size)
    if rules[known..].any(rule => came_up.any(term => matches(rule.head, term))) { continue }
    expect whole_answer(stack.with_layer(top), root, search.max_requests)
      == whole_answer(stack, root, search.max_requests)
    if rules.size > known { compared += 1 }
  }

  expect compared >= 500
}
