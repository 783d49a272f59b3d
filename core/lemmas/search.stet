// What's true of a search at each turn, and why the chain that it stops with is real.

part of search

// Every step follows its rule so far, and is complete once it's closed. The open steps are just
// `current` and its ancestors.
spec fn Search.is_sound(self, current: Size?) -> Bool {
  (every step in @steps { step.follows_its_rule(@steps) })
    and (every at, visit in @visits { visit.is_open or @steps[at].is_complete() })
    and (every key, at in @positions {
      at < @steps.size and @steps[at].request.fingerprint() == key
    })
    and is_last_open(@visits, current, @visits.size)
    and every at, visit in @visits {
      if visit.is_open { is_last_open(@visits, visit.parent, at) }
    }
}

// Each request has one step, which has the best rule for it and is within the limits.
spec fn Search.is_faithful(self, registry: Registry<Provider>) -> Bool {
  @steps.size <= @limits.max_requests and every at, step in @steps {
    @positions.get(step.request.fingerprint()) == at
      and registry.prefers(step.rule, step.request)
      and step.request.depth <= @root_depth + @limits.max_growth
  }
}

// Whether `last` is the last open step before `end`, or is none and there isn't one.
spec fn is_last_open(visits: [Visit], last: Size?, end: Int) -> Bool {
  end <= visits.size
    and (if last is some(at) { at < end and visits[at].is_open })
    and every other in 0..end {
      if visits[other].is_open { last is some(at) and other <= at }
    }
}

// The premises that haven't been taken up, and the steps that haven't been closed.
spec fn Search.work_left(self) -> Int {
  @steps.sum(step => max(step.rule.premises.size - step.premises.size, 0))
    + @visits.count(visit => visit.is_open)
}

// The first step is the root, and each of the others is needed by its parent.
spec fn Search.descends_from(self, root: Request, registry: Registry<Provider>) -> Bool {
  @root_depth == root.depth and every at, visit in @visits {
    if visit.parent is some(parent) {
      registry.needs(@steps[parent].request, @steps[at].request)
    } else {
      identical(@steps[at].request, root)
    }
  }
}

// Whether the request may come next, as a premise of `parent` or as the root.
spec fn Search.calls_for(
  self,
  parent: Size?,
  request: Request,
  root: Request,
  registry: Registry<Provider>,
) -> Bool {
  if parent is some(at) {
    at < @steps.size and registry.needs(@steps[at].request, request)
  } else {
    identical(request, root)
  }
}

// No open step comes after one that permits cycles without knowing of it, or of a later one.
spec fn Search.knows_its_permits(self) -> Bool {
  every at, visit in @visits {
    every other in 0..=at {
      if visit.is_open and @visits[other].is_open and @steps[other].rule.permits_cycles {
        visit.last_permit is some(permit) and permit >= other
      }
    }
  }
}

// Whether these are the positions of a step with no parent, and then of one child after another.
spec fn Search.is_path_to(self, last: Size?, path: [Size]) -> Bool {
  path.last() == last and every at, position in path {
    position < @visits.size
      and @visits[position].parent == if at == 0 { none } else { some(path[at - 1]) }
  }
}

spec fn Search.requests_at(self, path: [Size]) -> [Request] {
  require every position in path { position < @steps.size }

  path.map(position => @steps[position].request)
}

proof fn premise_is_needed<Provider: Owned>(
  registry: Registry<Provider>,
  step: Step<Provider>,
  at: Int,
  next: Request,
) {
  require registry.prefers(step.rule, step.request),
    fits(step.rule.head, step.bindings, step.request)
  require 0 <= at < step.rule.premises.size, asks_for(step.rule.premises[at], step.bindings, next)
  claim registry.needs(step.request, next)
}

// The path to the current step goes up, through just the open steps.
proof fn path_is_open<Provider: Owned>(
  search: Search<Provider>,
  last: Size?,
  path: [Size],
  end: Int,
) {
  require is_last_open(search.visits, last, end), search.is_path_to(last, path)
  require every at, visit in search.visits {
    if visit.is_open { is_last_open(search.visits, visit.parent, at) }
  }

  claim every position in path { position < end and search.visits[position].is_open }
  claim every position in 0..end {
    if search.visits[position].is_open {
      any own in path { own == position }
    }
  }

  claim every later, position in path {
    every earlier in 0..later { path[earlier] < position }
  }

  decreases path.size

  if last is some(position) {
    path_is_open(search, search.visits[position].parent, path[..path.size - 1], position)
  }
}

// A request that's open, with no permit since, ends a circular chain.
proof fn cycle_is_forbidden<Provider: Owned>(
  search: Search<Provider>,
  registry: Registry<Provider>,
  current: Size,
  known: Size,
  request: Request,
) {
  require search.is_sound(current), search.is_faithful(registry), search.knows_its_permits()
  require known < search.steps.size,
    search.steps[known].request == request,
    search.visits[known].is_open
  require not (search.visits[current].last_permit is some(permit) and permit >= known)
  claim every path: List<Size> {
    if search.is_path_to(current, path) {
      Reason.circular.is_true_of(search.requests_at(path) + [request], registry, search.limits)
    }
  } by {
    path_is_open(search, current, path, search.visits.size)
    chain = search.requests_at(path) + [request]
    if path.find(known) is some(start) {
      prove chain[start] == request
      prove every at in start..path.size { registry.forbids_cycles_at(chain[at]) }
    }
  }
}

// The steps so far are different requests that the root needs.
proof fn steps_are_counted<Provider: Owned>(
  search: Search<Provider>,
  registry: Registry<Provider>,
  root: Request,
  next: Request,
) {
  require search.is_faithful(registry), search.descends_from(root, registry)
  require not search.positions.has(next.fingerprint())
  claim any others: Requests {
    others.all.size == search.steps.size
      and others.come_from(root, registry)
      and not others.has(next)
  }

  others = Requests { all: search.steps.map(step => step.request) }
  prove others.come_from(root, registry) and not others.has(next)
}

// The path to a forbidden cycle, and then once around it, is a circular chain.
proof fn lap_is_real<Provider: Owned>(
  search: Search<Provider>,
  registry: Registry<Provider>,
  lead: [Size],
  around: [Size],
) {
  require search.is_sound(none),
    search.is_faithful(registry),
    search.descends_from(search.root, registry)
  require around.size > 1,
    around[0] == around[around.size - 1],
    every position in around { position < search.steps.size }
  require every at in 1..around.size {
    search.steps[around[at - 1]].premises.has(around[at])
      and not search.steps[around[at - 1]].rule.permits_cycles
  }

  require search.is_path_to(search.visits[around[0]].parent, lead)

  spec chain = search.requests_at(lead + around)
  claim is_chain_from(registry, search.root, chain)
  claim Reason.circular.is_true_of(chain, registry, search.limits)

  prove every at in 1..around.size {
    registry.needs(search.steps[around[at - 1]].request, search.steps[around[at]].request)
  } by {
    step = search.steps[around[at - 1]]
    if step.premises.find(around[at]) is some(premise) {
      premise_is_needed(registry, step, premise, search.steps[around[at]].request)
    }
  }

  prove chain[lead.size] == chain[chain.size - 1]
  prove every at in lead.size..chain.size - 1 { registry.forbids_cycles_at(chain[at]) }
}
