// Resolves a request and its premises, depth first. The search keeps its place in its own lists,
// so a chain can be longer than the stack would allow.

import graph { Graph }
import ./matching { fill }
import ./registry { Registry }
import ./request { Fingerprint, Request }
import ./tree { Step, Tree }
import ./unresolved { Reason, Unresolved }

// Rules can compute anything, so no test can tell whether a growing request will ever stop. These
// say when to give up.
pub data Limits {
  // How many levels deeper than the first request another may be.
  max_growth: Size = 1_000,
  // How many different requests there may be. This stops those that grow too slowly for the other
  // limit, as a binary counter does.
  max_requests: Size = 1_000_000,
}

type Search<Provider: Owned> {
  limits: Limits,
  root_depth: Int,
  // In the order that their requests first came up.
  steps: List<Step<Provider>> = [],
  // One for each step.
  visits: List<Visit> = [],
  positions: Map<Fingerprint, Size> = Map(),
}

type Visit {
  // The step that first needed this one.
  parent: Size?,
  // Whether the search is still resolving its premises.
  is_open: Bool = true,
}

pub fn resolve<Provider: Owned>(
  registry: Registry<Provider>,
  request: Request,
  limits: Limits,
) -> Tree<Provider> {
  var search = Search<Provider> { limits, root_depth: request.depth }
  var current: Size? = search.open(registry, request, none)
  while current is some(position) { current = search.advance(registry, position) }
  search.tree()
}

// Takes up a step's next premise, or closes the step if it has no more. Returns the step to work on
// next, if any.
fn Search.advance(edit self, registry: Registry<Provider>, current: Size) -> Size? {
  step = @steps[current]
  premise = step.rule.premises.get(step.premises.size) else {
    @visits[current].is_open = false
    return @visits[current].parent
  }

  request = fill(premise, step.bindings)
  if @positions.get(request.fingerprint()) is some(known) {
    if @visits[known].is_open { fail @stopped(:circular, current, request) }
    @steps[current].premises.push(known)
    return current
  }

  opened = @open(registry, request, current)
  @steps[current].premises.push(opened)
  opened
}

// Adds a step for a request that hasn't come up before, and returns its position.
fn Search.open(edit self, registry: Registry<Provider>, request: Request, parent: Size?) -> Size {
  if @exceeded_limit(request) is some(reason) { fail @stopped(reason, parent, request) }
  choice = registry.choose(request) else fail @stopped(:missing, parent, request)
  position = @steps.size
  @steps.push(Step { request, rule: choice.rule, bindings: choice.bindings, premises: [] })
  @visits.push(Visit { parent })
  @positions[request.fingerprint()] = position
  position
}

fn Search.exceeded_limit(self, next: Request) -> Reason? {
  if next.depth - @root_depth > @limits.max_growth { return :growing(@limits.max_growth) }
  if @steps.size >= @limits.max_requests { return :too_many(@limits.max_requests) }
  none
}

fn Search.stopped(self, reason: Reason, parent: Size?, request: Request) -> Unresolved {
  Unresolved {
    reason,
    chain: @path_to(parent).map(position => @steps[position].request) + [request],
  }
}

// The positions of the steps that led to this one, from the root to the step itself.
fn Search.path_to(self, last: Size?) -> List<Size> {
  var path = List<Size>(), next = last
  while next is some(position) {
    path.push(position)
    next = @visits[position].parent
  }

  path.reversed()
}

fn Search.tree(self) -> Tree<Provider> {
  needs = Graph.of(@steps, (edit edges, step) => edges.add_all(step.premises))
  Tree.arranged(@steps, needs.postorder([0]))
}
