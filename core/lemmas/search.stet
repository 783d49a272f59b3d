// What's true of a search as it advances, and why the chain that it stops with is real.

part of search

// Every step follows its rule so far, and is complete once it's closed. The open steps are just
// `current` and its ancestors.
spec fn Search.is_sound(self, current: Size?) -> Bool {
  (every step in @steps { step.follows_its_rule(@steps) })
    and (every at, visit in @visits { visit.is_open or @steps[at].is_complete() })
    and is_last_open(@visits, current, @visits.size)
    and every at, visit in @visits {
      if visit.is_open { is_last_open(@visits, visit.parent, at) }
    }
}

// No step is there twice. Each has its layer's best rule and is within the limits, and its premises
// and the lookups that are remembered have come to the right layers.
spec fn Search.is_faithful(self, stack: StackView<Provider>) -> Bool {
  @steps.size <= @limits.max_requests
    and @index.is_true_of(@steps, stack)
    and every step in @steps {
      stack.prefers(step.layer, step.rule, step.request)
        and step.uses_the_right_layers(@steps, stack)
        and step.request.depth <= @root_depth + @limits.max_growth
    }
}

// Whether `last` is the last open step before `end`, or is none and there isn't one.
spec fn is_last_open(visits: [Visit], last: Size?, end: Int) -> Bool {
  end <= visits.size
    and (if last is some(at) { at < end and visits[at].is_open })
    and every other in 0..end {
      if visits[other].is_open { last is some(at) and other <= at }
    }
}

// The premises that haven't been taken up, and the steps that haven't been closed.
spec fn Search.work_left(self) -> Int {
  @steps.sum(step => max(step.rule.premises.size - step.premises.size, 0))
    + @visits.count(visit => visit.is_open)
}

// The first step is the root, and each of the others is needed by its parent.
spec fn Search.descends_from(self, root: Request, stack: StackView<Provider>) -> Bool {
  @root_depth == root.depth and every at, visit in @visits {
    stack.leads_to(root, @provided(visit.parent), @steps[at].provided())
  }
}

spec fn Search.provided(self, position: Size?) -> Provided? {
  if position is some(at) and at < @steps.size { @steps[at].provided() } else { none }
}

// Whether the request may come next, as a premise of `parent` or as the root.
spec fn Search.calls_for(
  self,
  parent: Size?,
  request: Request,
  beneath: Size?,
  stack: StackView<Provider>,
) -> Bool {
  (if parent is some(at) { at < @steps.size })
    and stack.calls_for(@root, @provided(parent), request, beneath)
}

// Whether this is the best choice for the request, and has no step yet.
spec fn Search.is_new(
  self,
  choice: Choice<Provider>?,
  request: Request,
  beneath: Size?,
  stack: StackView<Provider>,
) -> Bool {
  stack.is_best(choice, request, beneath)
    and if choice is some(chosen) { @index.listed(request, chosen.layer) is none }
}

// No open step comes after one that permits cycles without knowing of it, or of a later one.
spec fn Search.knows_its_permits(self) -> Bool {
  every at, visit in @visits {
    every other in 0..=at {
      if visit.is_open and @visits[other].is_open and @steps[other].rule.permits_cycles {
        visit.last_permit is some(permit) and permit >= other
      }
    }
  }
}

// Whether these are the positions of a step with no parent, and then of one child after another.
spec fn Search.is_path_to(self, last: Size?, path: [Size]) -> Bool {
  path.last() == last and every at, position in path {
    position < @visits.size
      and @visits[position].parent == if at == 0 { none } else { some(path[at - 1]) }
  }
}

spec fn Search.requests_at(self, path: [Size]) -> [Request] {
  require every position in path { position < @steps.size }

  path.map(position => @steps[position].request)
}

spec fn Search.layers_at(self, path: [Size]) -> [Size] {
  require every position in path { position < @steps.size }

  path.map(position => @steps[position].layer)
}

// Whether the failure's chain has the steps on the path to `parent`, and then the request.
spec fn Search.reports_stop(self, failure: Unresolved, parent: Size?, request: Request) -> Bool {
  opaque

  any path: List<Size> {
    @is_path_to(parent, path)
      and identical(failure.chain, @requests_at(path) + [request])
      and failure.layers == @layers_at(path)
  }
}

// Whether the failure is a circular one whose chain has the steps on this path.
spec fn Search.reports_cycle(self, failure: Unresolved, path: [Size]) -> Bool {
  failure.reason is :circular
    and failure.beneath is none
    and failure.chain.size == path.size
    and failure.layers.size == path.size
    and every at, position in path {
      position < @steps.size and identical(failure.provided(at), @steps[position].provided())
    }
}

proof fn premise_is_needed<Provider: Owned>(
  stack: StackView<Provider>,
  step: Step<Provider>,
  at: Size,
  next: Request,
) {
  require stack.prefers(step.layer, step.rule, step.request),
    fits(step.rule.head, step.bindings, step.request)
  require at < step.rule.premises.size, asks_for(step.rule.premises[at], step.bindings, next)
  claim stack.needs(step.provided(), next, step.rule.beneath(at, step.layer))
}

proof fn premise_leads_to<Provider: Owned>(
  stack: StackView<Provider>,
  root: Request,
  step: Step<Provider>,
  at: Size,
  next: Step<Provider>,
) {
  require stack.prefers(step.layer, step.rule, step.request),
    fits(step.rule.head, step.bindings, step.request)
  require at < step.rule.premises.size,
    asks_for(step.rule.premises[at], step.bindings, next.request)
  require stack.finds(next.provided(), step.rule.beneath(at, step.layer))
  claim stack.leads_to(root, step.provided(), next.provided())
}

// The path to a step, and then a request that it calls for, is a real chain.
proof fn stop_is_real<Provider: Owned>(
  search: Search<Provider>,
  stack: StackView<Provider>,
  parent: Size?,
  request: Request,
  beneath: Size?,
) {
  require search.descends_from(search.root, stack),
    search.calls_for(parent, request, beneath, stack)
  claim every failure: Unresolved {
    if search.reports_stop(failure, parent, request) and failure.reason is not :circular {
      failure.is_chain_from(stack, search.root)
        and identical(failure.chain[failure.chain.size - 1], request)
        and identical(failure.before(failure.chain.size - 1), search.provided(parent))
    }
  }
}

// The path to the current step goes up, through just the open steps.
proof fn path_is_open<Provider: Owned>(
  search: Search<Provider>,
  last: Size?,
  path: [Size],
  end: Int,
) {
  require is_last_open(search.visits, last, end), search.is_path_to(last, path)
  require every at, visit in search.visits {
    if visit.is_open { is_last_open(search.visits, visit.parent, at) }
  }

  claim every position in path { position < end and search.visits[position].is_open }
  claim every position in 0..end {
    if search.visits[position].is_open {
      any own in path { own == position }
    }
  }

  claim every later, position in path {
    every earlier in 0..later { path[earlier] < position }
  }

  decreases path.size

  if last is some(position) {
    path_is_open(search, search.visits[position].parent, path[..path.size - 1], position)
  }
}

// Whether the first premise that the step hasn't taken up comes to `next`.
spec fn is_next_premise<Provider: Owned>(
  step: Step<Provider>,
  next: Step<Provider>,
  stack: StackView<Provider>,
) -> Bool {
  at = step.premises.size
  at < step.rule.premises.size
    and asks_for(step.rule.premises[at], step.bindings, next.request)
    and stack.finds(next.provided(), step.rule.beneath(at, step.layer))
}

// A step that's open, with no permit since, ends a circular chain.
proof fn cycle_is_forbidden<Provider: Owned>(
  search: Search<Provider>,
  stack: StackView<Provider>,
  current: Size,
  known: Size,
  path: [Size],
) {
  require search.is_sound(current), search.is_faithful(stack), search.knows_its_permits()
  require search.descends_from(search.root, stack)
  require known < search.steps.size, search.visits[known].is_open
  require is_next_premise(search.steps[current], search.steps[known], stack)
  require not (search.visits[current].last_permit is some(permit) and permit >= known)
  require search.is_path_to(current, path)
  claim every failure: Unresolved {
    if search.reports_cycle(failure, path + [known]) {
      failure.is_true_of(stack, search.root, search.limits)
    }
  } by {
    step = search.steps[current]
    premise_leads_to(stack, search.root, step, step.premises.size, search.steps[known])
    path_is_open(search, current, path, search.visits.size)
    if path.find(known) is some(start) {
      prove failure.provided(start) == failure.provided(path.size)
      prove every at in start..path.size { stack.forbids_cycles_at(failure.provided(at)) }
    }
  }
}

// The steps so far are different ones that the root needs, and the next request comes to none.
proof fn steps_are_counted<Provider: Owned>(
  search: Search<Provider>,
  stack: StackView<Provider>,
  next: Request,
  beneath: Size?,
  choice: Choice<Provider>?,
) {
  require search.is_faithful(stack), search.descends_from(search.root, stack)
  require search.is_new(choice, next, beneath, stack)
  claim is_one_more_than(search.steps.size, next, beneath, search.root, stack)

  others = search.steps.map(step => step.provided())
  prove all_come_from(others, search.root, stack) and not has_step_for(others, next, beneath, stack)
}

// The path to a forbidden cycle, and then once around it, is a circular chain.
proof fn lap_is_real<Provider: Owned>(
  search: Search<Provider>,
  stack: StackView<Provider>,
  lead: [Size],
  around: [Size],
) {
  require search.is_sound(none), search.is_faithful(stack), search.descends_from(search.root, stack)
  require around.size > 1,
    around[0] == around[around.size - 1],
    every position in around { position < search.steps.size }
  require every at in 1..around.size {
    search.steps[around[at - 1]].premises.has(around[at])
      and not search.steps[around[at - 1]].rule.permits_cycles
  }

  require search.is_path_to(search.visits[around[0]].parent, lead)
  claim every failure: Unresolved {
    if search.reports_cycle(failure, lead + around) {
      failure.is_true_of(stack, search.root, search.limits)
    }
  } by {
    end = failure.chain.size - 1
    prove failure.provided(lead.size) == failure.provided(end)
    prove every at in lead.size..end { stack.forbids_cycles_at(failure.provided(at)) }
  }

  prove every at in 1..around.size {
    stack.leads_to(
      search.root,
      search.provided(around[at - 1]),
      search.steps[around[at]].provided(),
    )
  } by {
    step = search.steps[around[at - 1]]
    if step.premises.find(around[at]) is some(premise) {
      premise_leads_to(stack, search.root, step, premise, search.steps[around[at]])
    }
  }
}
