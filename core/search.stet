// Resolves a request and its premises, depth first. The search keeps its place in its own lists,
// so a chain can be longer than the stack would allow.

import graph
import ./limits { Limits }
import ./matching { fill, fits }
import ./pattern { Pattern }
import ./registry { Choice }
import ./request { Request }
import ./stack_view { Provided, StackView }
import ./step_index { StepIndex }
import ./tree { Step, Tree, are_different, arrange, asks_for, needs_of }
import ./unresolved { Reason, Unresolved, all_come_from, has_step_for, is_one_more_than }

part lemmas/search

type Search<Provider: Owned> {
  limits: Limits,
  root: ProofOnly<Request>,
  root_depth: Int,
  // In the order that they first came up.
  steps: List<Step<Provider>> = [],
  // One for each step.
  visits: List<Visit> = [],
  index: StepIndex = StepIndex(),
}
  claim @visits.size == @steps.size
  claim every at, visit in @visits {
    if visit.parent is some(parent) { parent < at }
  }

type Visit {
  // The step that first needed this one.
  parent: Size?,
  // The last step on the path from the root to this one, inclusive, whose rule permits cycles.
  last_permit: Size?,
  // Whether the search is still resolving its premises.
  is_open: Bool = true,
}

pub fn resolve<Provider: Owned>(
  stack: StackView<Provider>,
  request: Request,
  limits: Limits,
) -> Tree<Provider> {
  claim terminates
  claim if succeeds { result.answers(stack, request, limits) }
  claim if fails Unresolved(failure) { failure.is_true_of(stack, request, limits) }

  var search = Search<Provider> { limits, root: proof_only(request), root_depth: request.depth }
  var current: Size? = search.look_up(stack, request, parent: none, beneath: none)
  while current is some(position) {
    invariant search.is_sound(current) and search.steps.size > 0

    // These are what make the tree, or the chain that it stops with, the right one.
    invariant search.is_faithful(stack)
      and search.knows_its_permits()
      and search.descends_from(request, stack)
    decreases (search.limits.max_requests - search.steps.size, search.work_left())

    current = search.advance(stack, position)
  }

  search.tree(stack)
}

// Takes up a step's next premise, or closes the step if it has no more. Returns the step to work on
// next, if any.
fn Search.advance(edit self, stack: StackView<Provider>, current: Size) -> Size? {
  proved require @is_sound(current) and @is_faithful(stack)
  proved require @descends_from(@root, stack) and @knows_its_permits()
  claim if succeeds { @is_sound(result) and @is_faithful(stack) }
  claim if succeeds { @descends_from(@root, stack) and @knows_its_permits() }
  claim if fails Unresolved(failure) { failure.is_true_of(stack, @root, @limits) }

  claim if succeeds {
    @steps.size == old @steps.size and @work_left() < (old self).work_left()
      or old @steps.size < @steps.size <= @limits.max_requests
  }

  claim @steps.size > 0 and @steps[0].request == old @steps[0].request

  step = @steps[current]
  premise = step.rule.premises.get(step.premises.size) else {
    @visits[current].is_open = false
    return @visits[current].parent
  }

  request = fill(premise, step.bindings)
  beneath = step.rule.beneath(step.premises.size, step.layer)
  proof premise_is_needed(stack, step, step.premises.size, request)
  steps_before = @steps.size
  found = @look_up(stack, request, current, beneath)
  is_shared = found < steps_before
  if is_shared and @closes_forbidden_cycle(current, found) {
    path = @path_to(current)
    proof cycle_is_forbidden(self, stack, current, found, path)
    fail @circular_failure(path + [found])
  }

  @steps[current].premises.push(found)
  if is_shared { current } else { found }
}

// Returns the position of the step that provides the request, which is opened if it's new. A rule
// is only chosen the first time that a request is looked up in the same layers.
fn Search.look_up(
  edit self,
  stack: StackView<Provider>,
  request: Request,
  parent: Size?,
  beneath: Size?,
) -> Size {
  proved require @is_faithful(stack) and @descends_from(@root, stack)
  proved require @calls_for(parent, request, beneath, stack)
  claim if fails Unresolved(failure) { failure.is_true_of(stack, @root, @limits) }
  claim if succeeds { @is_faithful(stack) and @descends_from(@root, stack) }
  claim if succeeds {
    result < @steps.size
      and @steps[result].request == request
      and stack.finds(@steps[result].provided(), beneath)
  }

  if @index.recall(stack, request, beneath) is some(known) { return known }

  proof stop_is_real(self, stack, parent, request, beneath)
  choice = stack.choose(request, beneath) else {
    proof steps_are_counted(self, stack, request, beneath, none)
    @check_limits(request, parent)
    fail @stopped(:missing, parent, request, beneath)
  }

  position = @index.find_step(request, choice.layer) else {
    proof steps_are_counted(self, stack, request, beneath, choice)
    @check_limits(request, parent)
    @open(request, choice, parent)
  }

  @index.remember(stack, request, beneath, position)
  position
}

// Whether `known` is on the path to `current`, with no rule between them that permits cycles. The
// positions along a path only go up.
fn Search.closes_forbidden_cycle(self, current: Size, known: Size) -> Bool {
  is_permitted = @visits[current].last_permit is some(permit) and permit >= known
  @visits[known].is_open and not is_permitted
}

// Adds a step that hasn't come up before, and returns its position.
fn Search.open(edit self, request: Request, take choice: Choice<Provider>, parent: Size?) -> Size {
  proved require if parent is some(at) { at < @steps.size }

  Choice { rule, bindings, layer } = take choice
  position = @steps.size
  last_permit = if rule.permits_cycles { some(position) } else { @last_permit_at(parent) }
  @steps.push(Step { request, rule, bindings, premises: [], layer })
  @visits.push(Visit { parent, last_permit })
  @index.add_step(request, layer, position)
  position
}

fn Search.last_permit_at(self, position: Size?) -> Size? { @visits[try position].last_permit }

// A request that has no step yet is held to the limits, whether or not it has a provider.
fn Search.check_limits(self, request: Request, parent: Size?) {
  Limits { max_growth, max_requests } = @limits
  growth = request.depth - @root_depth
  if growth > max_growth { fail @stopped(:growing(max_growth), parent, request) }
  if @steps.size >= max_requests { fail @stopped(:too_many(max_requests), parent, request) }
}

// The failure for a request that can't be given a step.
fn Search.stopped(
  self,
  reason: Reason,
  parent: Size?,
  request: Request,
  beneath: Size? = none,
) -> Unresolved {
  claim result.reason == reason and result.beneath == beneath
  claim @reports_stop(result, parent, request)

  path = @path_to(parent)
  Unresolved {
    reason,
    chain: path.map(position => @steps[position].request) + [request],
    turn: if reason is :growing(_) | :too_many(_) { @turn_on(path) } else { none },
    layers: path.map(position => @steps[position].layer),
    beneath,
  }
}

// The failure for a path from the root that ends by coming back to one of its own steps.
fn Search.circular_failure(self, path: [Size]) -> Unresolved {
  claim @reports_cycle(result, path)

  Unresolved {
    reason: :circular,
    chain: path.map(position => @steps[position].request),
    layers: path.map(position => @steps[position].layer),
  }
}

// The last place on the path whose rule isn't used earlier on it. A rule is known by its layer and
// its head, since a registry refuses a second rule with the same head.
fn Search.turn_on(self, path: [Size]) -> Size? {
  var used = Set<(Size, Pattern)>(), turn: Size? = none
  for at, position in path {
    step = @steps[position]
    if used.add((step.layer, step.rule.head)) { turn = at }
  }

  turn
}

// The positions of the steps that led to this one, from the root to the step itself.
fn Search.path_to(self, last: Size?) -> List<Size> {
  claim @is_path_to(last, result)

  var path = List<Size>(), next = last
  while next is some(position) {
    invariant if path.is_empty() { next == last } else { last == path[0] }
    invariant every at, step in path {
      step < @visits.size
        and @visits[step].parent == if at + 1 < path.size { some(path[at + 1]) } else { next }
    }

    decreases if next is some(at) { at + 1 } else { 0 }

    path.push(position)
    next = @visits[position].parent
  }

  path.reversed()
}

// Puts the steps in an order that they can be built in.
//
// This can still find a forbidden cycle that was hidden behind a permitted one. If A needs Lazy(B)
// and then B, and B needs A, the search first reaches B by a permitted cycle, and then shares that
// step without going around again.
fn Search.tree(self, stack: StackView<Provider>) -> Tree<Provider> {
  proved require @is_sound(none) and @steps.size > 0 and are_different(@steps)
  proved require @is_faithful(stack) and @descends_from(@root, stack)
  claim if succeeds { result.is_made_of(@steps) }
  claim if fails Unresolved(failure) { failure.is_true_of(stack, @root, @limits) }

  needs = needs_of(@steps)
  component_of = needs.strongly_connected_components().labels
  needs_first = needs.filter_edges((from, edge) => {
    is_on_cycle = component_of[from] == component_of[edge.target]
    not (is_on_cycle and @steps[from].rule.permits_cycles)
  })

  order = needs_first.reverse_toposort() catch graph.Cycle(cycle) {
    fail @hidden_cycle_failure(stack, cycle.nodes)
  }

  arrange(@steps, order)
}

// The failure for a cycle that the search never went around, and so has no path for. Its chain
// enters the cycle at the earliest step, since the path to that one can't pass through the others.
fn Search.hidden_cycle_failure(self, stack: StackView<Provider>, cycle: [u32]) -> Unresolved {
  proved require @is_sound(none) and @is_faithful(stack) and @descends_from(@root, stack)
  claim result.is_true_of(stack, @root, @limits)

  entry = cycle.find_min_by(position => position) else panic("a cycle has a step")
  var around = List<Size>()
  for offset in 0..=cycle.size { around.push(cycle[(entry + offset) % cycle.size]) }
  if not is_forbidden_cycle(@steps, around) {
    panic("a cycle that's left has no rule that permits it")
  }

  lead = @path_to(@visits[around[0]].parent)
  proof lap_is_real(self, stack, lead, around)
  @circular_failure(lead + around)
}

// Whether the path ends where it began, and each step has the next as a premise but doesn't permit
// cycles.
fn is_forbidden_cycle<Provider: Owned>(steps: [Step<Provider>], path: [Size]) -> Bool {
  path.size > 1 and path[0] == path[path.size - 1] and every at in 1..path.size {
    steps.get(path[at - 1]) is some(step)
      and step.premises.has(path[at])
      and not step.rule.permits_cycles
  }
}
