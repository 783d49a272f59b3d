// Resolves a request and its premises, depth first. The search keeps its place in its own lists,
// so a chain can be longer than the stack would allow.

import graph
import ./matching { fill, fits }
import ./pattern { Pattern }
import ./registry { Registry }
import ./request { Fingerprint, Request }
import ./tree { Step, Tree, arrange, asks_for, have_different_requests, needs_of }
import ./unresolved { Reason, Requests, Unresolved, is_chain_from }

part lemmas/search

// Rules can compute anything, so no test can tell whether a growing request will ever stop. These
// say when to give up.
pub data Limits {
  // How many levels deeper than the first request another may be.
  max_growth: Size = 1_000,
  // How many different requests there may be. This stops those that grow too slowly for the other
  // limit, as a binary counter does.
  max_requests: Size = 1_000_000,
}

type Search<Provider: Owned> {
  limits: Limits,
  root: ProofOnly<Request>,
  root_depth: Int,
  // In the order that their requests first came up.
  steps: List<Step<Provider>> = [],
  // One for each step.
  visits: List<Visit> = [],
  positions: Map<Fingerprint, Size> = Map(),
}
  claim @visits.size == @steps.size
  claim every at, visit in @visits {
    if visit.parent is some(parent) { parent < at }
  }

type Visit {
  // The step that first needed this one.
  parent: Size?,
  // The last step on the path from the root to this one, inclusive, whose rule permits cycles.
  last_permit: Size?,
  // Whether the search is still resolving its premises.
  is_open: Bool = true,
}

pub fn resolve<Provider: Owned>(
  registry: Registry<Provider>,
  request: Request,
  limits: Limits,
) -> Tree<Provider> {
  claim terminates
  claim if succeeds { result.answers(registry, request, limits) }
  claim if fails Unresolved { reason, chain, .. } {
    is_chain_from(registry, request, chain) and reason.is_true_of(chain, registry, limits)
  }

  var search = Search<Provider> { limits, root: proof_only(request), root_depth: request.depth }
  var current: Size? = search.open(registry, request, none)
  while current is some(position) {
    invariant search.is_sound(current) and search.steps.size > 0

    // These are what make the tree, or the chain that it stops with, the right one.
    invariant search.is_faithful(registry)
      and search.knows_its_permits()
      and search.descends_from(request, registry)
    decreases (search.limits.max_requests - search.steps.size, search.work_left())

    current = search.advance(registry, position)
  }

  search.tree(proof_only(registry))
}

// Takes up a step's next premise, or closes the step if it has no more. Returns the step to work on
// next, if any.
fn Search.advance(edit self, registry: Registry<Provider>, current: Size) -> Size? {
  proved require @is_sound(current) and @is_faithful(registry)
  proved require @descends_from(@root, registry) and @knows_its_permits()
  claim if succeeds { @is_sound(result) and @is_faithful(registry) }
  claim if succeeds { @descends_from(@root, registry) and @knows_its_permits() }
  claim if fails Unresolved { reason, chain, .. } {
    is_chain_from(registry, @root, chain) and reason.is_true_of(chain, registry, @limits)
  }

  claim if succeeds {
    @steps.size == old @steps.size and @work_left() < (old self).work_left()
      or old @steps.size < @steps.size <= @limits.max_requests
  }

  claim @steps.size > 0 and @steps[0].request == old @steps[0].request

  step = @steps[current]
  premise = step.rule.premises.get(step.premises.size) else {
    @visits[current].is_open = false
    return @visits[current].parent
  }

  request = fill(premise, step.bindings)
  proof premise_is_needed(registry, step, step.premises.size, request)
  if @positions.get(request.fingerprint()) is some(known) {
    if @closes_forbidden_cycle(current, known) {
      proof cycle_is_forbidden(self, registry, current, known, request)
      fail @stopped(:circular, current, request)
    }

    @steps[current].premises.push(known)
    return current
  }

  opened = @open(registry, request, current)
  @steps[current].premises.push(opened)
  opened
}

// Whether `known` is on the path to `current`, with no rule between them that permits cycles. The
// positions along a path only go up.
fn Search.closes_forbidden_cycle(self, current: Size, known: Size) -> Bool {
  is_permitted = @visits[current].last_permit is some(permit) and permit >= known
  @visits[known].is_open and not is_permitted
}

// Adds a step for a request that hasn't come up before, and returns its position.
fn Search.open(edit self, registry: Registry<Provider>, request: Request, parent: Size?) -> Size {
  proved require @is_faithful(registry) and @descends_from(@root, registry)
  proved require @calls_for(parent, request, @root, registry)
  proved require not @positions.has(request.fingerprint())
  claim if fails Unresolved { reason, chain, .. } {
    is_chain_from(registry, @root, chain) and reason.is_true_of(chain, registry, @limits)
  }

  proof steps_are_counted(self, registry, @root, request)
  if @exceeded_limit(request) is some(reason) { fail @stopped(reason, parent, request) }
  choice = registry.choose(request) else fail @stopped(:missing, parent, request)
  position = @steps.size
  last_permit = if choice.rule.permits_cycles { some(position) } else { @last_permit_at(parent) }
  @steps.push(Step { request, rule: choice.rule, bindings: choice.bindings, premises: [] })
  @visits.push(Visit { parent, last_permit })
  @positions[request.fingerprint()] = position
  position
}

fn Search.last_permit_at(self, position: Size?) -> Size? { @visits[try position].last_permit }

fn Search.exceeded_limit(self, next: Request) -> Reason? {
  if next.depth - @root_depth > @limits.max_growth { return :growing(@limits.max_growth) }
  if @steps.size >= @limits.max_requests { return :too_many(@limits.max_requests) }
  none
}

fn Search.stopped(self, reason: Reason, parent: Size?, request: Request) -> Unresolved {
  claim result.reason == reason and any path: List<Size> {
    @is_path_to(parent, path) and identical(result.chain, @requests_at(path) + [request])
  }

  path = @path_to(parent)
  Unresolved {
    reason,
    chain: path.map(position => @steps[position].request) + [request],
    turn: if reason is :growing(_) | :too_many(_) { @turn_on(path) } else { none },
  }
}

// The last place on the path whose rule isn't used earlier on it. A rule is known by its head,
// since a registry refuses a second rule with the same one.
fn Search.turn_on(self, path: [Size]) -> Size? {
  var used = Set<Pattern>(), turn: Size? = none
  for at, position in path {
    if used.add(@steps[position].rule.head) { turn = at }
  }

  turn
}

// The positions of the steps that led to this one, from the root to the step itself.
fn Search.path_to(self, last: Size?) -> List<Size> {
  claim @is_path_to(last, result)

  var path = List<Size>(), next = last
  while next is some(position) {
    invariant if path.is_empty() { next == last } else { last == path[0] }
    invariant every at, step in path {
      step < @visits.size
        and @visits[step].parent == if at + 1 < path.size { some(path[at + 1]) } else { next }
    }

    decreases if next is some(at) { at + 1 } else { 0 }

    path.push(position)
    next = @visits[position].parent
  }

  path.reversed()
}

// Puts the steps in an order that they can be built in.
//
// This can still find a forbidden cycle. If A needs Lazy(B) and then B, and B needs A, the search
// first reaches B by a permitted cycle, and then shares that step without going around again.
fn Search.tree(self, registry: ProofOnly<Registry<Provider>>) -> Tree<Provider> {
  proved require @is_sound(none) and @steps.size > 0 and have_different_requests(@steps)
  proved require @is_faithful(registry) and @descends_from(@root, registry)
  claim if succeeds { result.is_made_of(@steps) }
  claim if fails Unresolved { reason, chain, .. } {
    is_chain_from(registry, @root, chain) and reason.is_true_of(chain, registry, @limits)
  }

  needs = needs_of(@steps)
  component_of = needs.strongly_connected_components().labels
  needs_first = needs.filter_edges((from, edge) => {
    is_on_cycle = component_of[from] == component_of[edge.target]
    not (is_on_cycle and @steps[from].rule.permits_cycles)
  })

  order = needs_first.reverse_toposort() catch graph.Cycle(cycle) {
    fail @circular(registry, cycle.nodes)
  }

  arrange(@steps, order)
}

// Reports a cycle by a chain that enters it at its earliest step, since the path to that one can't
// pass through any of the others.
fn Search.circular(self, registry: ProofOnly<Registry<Provider>>, cycle: [u32]) -> Unresolved {
  proved require @is_sound(none) and @is_faithful(registry) and @descends_from(@root, registry)
  claim is_chain_from(registry, @root, result.chain)
  claim result.reason.is_true_of(result.chain, registry, @limits)

  entry = cycle.find_min_by(position => position) else panic("a cycle has a step")
  var around = List<Size>()
  for turn in 0..=cycle.size { around.push(cycle[(entry + turn) % cycle.size]) }
  if not is_forbidden_cycle(@steps, around) {
    panic("a cycle that's left has no rule that permits it")
  }

  lead = @path_to(@visits[around[0]].parent)
  proof lap_is_real(self, registry, lead, around)
  Unresolved { reason: :circular, chain: (lead + around).map(position => @steps[position].request) }
}

// Whether the path ends where it began, and each step has the next as a premise but doesn't permit
// cycles.
fn is_forbidden_cycle<Provider: Owned>(steps: [Step<Provider>], path: [Size]) -> Bool {
  path.size > 1 and path[0] == path[path.size - 1] and every at in 1..path.size {
    steps.get(path[at - 1]) is some(step)
      and step.premises.has(path[at])
      and not step.rule.permits_cycles
  }
}
