// Resolves a request and its premises, depth first. The search keeps its place in its own lists,
// so a chain can be longer than the stack would allow.

import graph
import ./limits { Limits }
import ./matching { fill, fits }
import ./pattern { Pattern }
import ./registry { Choice }
import ./request { Fingerprint, Request }
import ./stack_view { Provided, StackView }
import ./tree { Step, Tree, are_different, arrange, asks_for, needs_of }
import ./unresolved { Reason, Unresolved, all_come_from, has_step_for, is_one_more_than }

part lemmas/search

type Search<Provider: Owned> {
  limits: Limits,
  root: ProofOnly<Request>,
  root_depth: Int,
  // In the order that they first came up.
  steps: List<Step<Provider>> = [],
  // One for each step.
  visits: List<Visit> = [],
  // The step that a request comes to when it may look in this many layers. A step is always listed
  // for the layers up to its own, which is how lookups from different heights share it.
  positions: Map<(Fingerprint, Size), Size> = Map(),
}
  claim @visits.size == @steps.size
  claim every at, visit in @visits {
    if visit.parent is some(parent) { parent < at }
  }

type Visit {
  // The step that first needed this one.
  parent: Size?,
  // The last step on the path from the root to this one, inclusive, whose rule permits cycles.
  last_permit: Size?,
  // Whether the search is still resolving its premises.
  is_open: Bool = true,
}

// A lookup comes to a step that's already there, or else to the rule for a new one, if any.
type Lookup<Provider: Owned> = known(Size) | new(Choice<Provider>?)

pub fn resolve<Provider: Owned>(
  stack: StackView<Provider>,
  request: Request,
  limits: Limits,
) -> Tree<Provider> {
  claim terminates
  claim if succeeds { result.answers(stack, request, limits) }
  claim if fails Unresolved(failure) { failure.is_true_of(stack, request, limits) }

  var search = Search<Provider> { limits, root: proof_only(request), root_depth: request.depth }
  choice = stack.choose(request, beneath: none)
  var current: Size? = search.open(stack, request, choice, parent: none, beneath: none)
  while current is some(position) {
    invariant search.is_sound(current) and search.steps.size > 0

    // These are what make the tree, or the chain that it stops with, the right one.
    invariant search.is_faithful(stack)
      and search.knows_its_permits()
      and search.descends_from(request, stack)
    decreases (search.limits.max_requests - search.steps.size, search.work_left())

    current = search.advance(stack, position)
  }

  search.tree(stack)
}

// Takes up a step's next premise, or closes the step if it has no more. Returns the step to work on
// next, if any.
fn Search.advance(edit self, stack: StackView<Provider>, current: Size) -> Size? {
  proved require @is_sound(current) and @is_faithful(stack)
  proved require @descends_from(@root, stack) and @knows_its_permits()
  claim if succeeds { @is_sound(result) and @is_faithful(stack) }
  claim if succeeds { @descends_from(@root, stack) and @knows_its_permits() }
  claim if fails Unresolved(failure) { failure.is_true_of(stack, @root, @limits) }

  claim if succeeds {
    @steps.size == old @steps.size and @work_left() < (old self).work_left()
      or old @steps.size < @steps.size <= @limits.max_requests
  }

  claim @steps.size > 0 and @steps[0].request == old @steps[0].request

  step = @steps[current]
  premise = step.rule.premises.get(step.premises.size) else {
    @visits[current].is_open = false
    return @visits[current].parent
  }

  request = fill(premise, step.bindings)
  beneath = step.rule.beneath(step.premises.size, step.layer)
  proof premise_is_needed(stack, step, step.premises.size, request)
  match @look_up(stack, request, beneath) {
    :known(known) => {
      if @closes_forbidden_cycle(current, known) {
        path = @path_to(current)
        proof cycle_is_forbidden(self, stack, current, known, path)
        fail @circular_along(path + [known])
      }

      @steps[current].premises.push(known)
      current
    }
    :new(choice) => {
      opened = @open(stack, request, choice, current, beneath)
      @steps[current].premises.push(opened)
      opened
    }
  }
}

// Only chooses a rule the first time that a request is looked up in the same layers.
fn Search.look_up(
  edit self,
  stack: StackView<Provider>,
  request: Request,
  beneath: Size?,
) -> Lookup<Provider> {
  proved require @is_faithful(stack)
  claim @is_faithful(stack)
  claim match result {
    :known(known) => known < @steps.size
      and @steps[known].request == request
      and stack.finds(@steps[known].provided(), beneath)
    :new(choice) => @is_new(choice, request, beneath, stack)
  }

  key = (request.fingerprint(), stack.reach(beneath))
  if @positions.get(key) is some(known) { return :known(known) }
  choice = stack.choose(request, beneath) else return :new(none)
  known = @positions.get((request.fingerprint(), choice.layer + 1)) else return :new(choice)
  @positions[key] = known
  :known(known)
}

// Whether `known` is on the path to `current`, with no rule between them that permits cycles. The
// positions along a path only go up.
fn Search.closes_forbidden_cycle(self, current: Size, known: Size) -> Bool {
  is_permitted = @visits[current].last_permit is some(permit) and permit >= known
  @visits[known].is_open and not is_permitted
}

// Adds a step that hasn't come up before, and returns its position.
fn Search.open(
  edit self,
  stack: StackView<Provider>,
  request: Request,
  take choice: Choice<Provider>?,
  parent: Size?,
  beneath: Size?,
) -> Size {
  proved require @is_faithful(stack) and @descends_from(@root, stack)
  proved require @calls_for(parent, request, beneath, stack)
  proved require @is_new(choice, request, beneath, stack)
  claim if fails Unresolved(failure) { failure.is_true_of(stack, @root, @limits) }
  claim if succeeds { @is_faithful(stack) and @descends_from(@root, stack) }
  claim if succeeds {
    result < @steps.size and stack.finds(@steps[result].provided(), beneath)
  }

  proof stop_is_real(self, stack, parent, request, beneath)
  proof steps_are_counted(self, stack, request, beneath, choice)
  if @exceeded_limit(request) is some(reason) { fail @stopped(reason, parent, request) }
  Choice { rule, bindings, layer } =
    take choice else fail @stopped(:missing, parent, request, beneath)
  position = @steps.size
  last_permit = if rule.permits_cycles { some(position) } else { @last_permit_at(parent) }
  @steps.push(Step { request, rule, bindings, premises: [], layer })
  @visits.push(Visit { parent, last_permit })
  @positions[(request.fingerprint(), layer + 1)] = position
  @positions[(request.fingerprint(), stack.reach(beneath))] = position
  position
}

fn Search.last_permit_at(self, position: Size?) -> Size? { @visits[try position].last_permit }

fn Search.exceeded_limit(self, next: Request) -> Reason? {
  if next.depth - @root_depth > @limits.max_growth { return :growing(@limits.max_growth) }
  if @steps.size >= @limits.max_requests { return :too_many(@limits.max_requests) }
  none
}

fn Search.stopped(
  self,
  reason: Reason,
  parent: Size?,
  request: Request,
  beneath: Size? = none,
) -> Unresolved {
  claim result.reason == reason and result.beneath == beneath
  claim @reports_stop(result, parent, request)

  path = @path_to(parent)
  Unresolved {
    reason,
    chain: path.map(position => @steps[position].request) + [request],
    turn: if reason is :growing(_) | :too_many(_) { @turn_on(path) } else { none },
    layers: path.map(position => @steps[position].layer),
    beneath,
  }
}

fn Search.circular_along(self, path: [Size]) -> Unresolved {
  claim @reports_cycle(result, path)

  Unresolved {
    reason: :circular,
    chain: path.map(position => @steps[position].request),
    layers: path.map(position => @steps[position].layer),
  }
}

// The last place on the path whose rule isn't used earlier on it. A rule is known by its layer and
// its head, since a registry refuses a second rule with the same head.
fn Search.turn_on(self, path: [Size]) -> Size? {
  var used = Set<(Size, Pattern)>(), turn: Size? = none
  for at, position in path {
    step = @steps[position]
    if used.add((step.layer, step.rule.head)) { turn = at }
  }

  turn
}

// The positions of the steps that led to this one, from the root to the step itself.
fn Search.path_to(self, last: Size?) -> List<Size> {
  claim @is_path_to(last, result)

  var path = List<Size>(), next = last
  while next is some(position) {
    invariant if path.is_empty() { next == last } else { last == path[0] }
    invariant every at, step in path {
      step < @visits.size
        and @visits[step].parent == if at + 1 < path.size { some(path[at + 1]) } else { next }
    }

    decreases if next is some(at) { at + 1 } else { 0 }

    path.push(position)
    next = @visits[position].parent
  }

  path.reversed()
}

// Puts the steps in an order that they can be built in.
//
// This can still find a forbidden cycle. If A needs Lazy(B) and then B, and B needs A, the search
// first reaches B by a permitted cycle, and then shares that step without going around again.
fn Search.tree(self, stack: StackView<Provider>) -> Tree<Provider> {
  proved require @is_sound(none) and @steps.size > 0 and are_different(@steps)
  proved require @is_faithful(stack) and @descends_from(@root, stack)
  claim if succeeds { result.is_made_of(@steps) }
  claim if fails Unresolved(failure) { failure.is_true_of(stack, @root, @limits) }

  needs = needs_of(@steps)
  component_of = needs.strongly_connected_components().labels
  needs_first = needs.filter_edges((from, edge) => {
    is_on_cycle = component_of[from] == component_of[edge.target]
    not (is_on_cycle and @steps[from].rule.permits_cycles)
  })

  order = needs_first.reverse_toposort() catch graph.Cycle(cycle) {
    fail @circular(stack, cycle.nodes)
  }

  arrange(@steps, order)
}

// Reports a cycle by a chain that enters it at its earliest step, since the path to that one can't
// pass through any of the others.
fn Search.circular(self, stack: StackView<Provider>, cycle: [u32]) -> Unresolved {
  proved require @is_sound(none) and @is_faithful(stack) and @descends_from(@root, stack)
  claim result.is_true_of(stack, @root, @limits)

  entry = cycle.find_min_by(position => position) else panic("a cycle has a step")
  var around = List<Size>()
  for turn in 0..=cycle.size { around.push(cycle[(entry + turn) % cycle.size]) }
  if not is_forbidden_cycle(@steps, around) {
    panic("a cycle that's left has no rule that permits it")
  }

  lead = @path_to(@visits[around[0]].parent)
  proof lap_is_real(self, stack, lead, around)
  @circular_along(lead + around)
}

// Whether the path ends where it began, and each step has the next as a premise but doesn't permit
// cycles.
fn is_forbidden_cycle<Provider: Owned>(steps: [Step<Provider>], path: [Size]) -> Bool {
  path.size > 1 and path[0] == path[path.size - 1] and every at in 1..path.size {
    steps.get(path[at - 1]) is some(step)
      and step.premises.has(path[at])
      and not step.rule.permits_cycles
  }
}
