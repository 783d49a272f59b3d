// The answer to a request: which rule provides it, which provide that rule's premises, and so on.

import graph { Graph }
import ./limits { Limits }
import ./matching { Bindings, binds_just, fits }
import ./pattern { Pattern }
import ./request { Request }
import ./rule { Rule }
import ./stack_view { Provided, StackView }

part tree/arrange, tree/outline

pub data Step<Provider: Owned> {
  request: Request,
  rule: Frozen<Rule<Provider>>,
  bindings: Bindings,
  // For each of the rule's premises, the position of the step that provides it.
  premises: List<Size>,
  // The layer that the rule is in.
  layer: Size = 0,
}

// A request has one step for each layer that provides it, however many others need that. `root` is
// the position of the one that was asked for.
//
// A step comes after its premises, so a loop over the steps can build them all. The one exception
// is a premise that leads back to its step, if that step's own rule permits cycles.
pub type Tree<Provider: Owned> { pub readonly steps: List<Step<Provider>>, pub readonly root: Size }
  where is_buildable(steps)
  claim @root < @steps.size
  claim every step in @steps { step.is_complete() and step.follows_its_rule(@steps) }
  claim are_different(@steps)

// Whether this is the tree for the request, with the best rule of the right layer at each step, and
// is within the limits. The claims on Tree say the rest.
pub spec fn Tree.answers(
  self,
  stack: StackView<Provider>,
  request: Request,
  limits: Limits,
) -> Bool {
  @steps[@root].request == request
    and stack.finds(@steps[@root].provided(), none)
    and @steps.size <= limits.max_requests
    and every step in @steps {
      stack.prefers(step.layer, step.rule, step.request)
        and step.uses_the_right_layers(@steps, stack)
        and step.request.depth <= request.depth + limits.max_growth
    }
}

pub spec fn are_different<Provider: Owned>(steps: [Step<Provider>]) -> Bool {
  every later, step in steps {
    every earlier in 0..later { steps[earlier].provided() != step.provided() }
  }
}

// Whether each premise that doesn't come before its step is one that's allowed to. Any cycle has
// such a premise, so this rules out the forbidden ones.
fn is_buildable<Provider: Owned>(steps: [Step<Provider>]) -> Bool {
  claim if result {
    every at, step in steps {
      step.rule.permits_cycles or every premise in step.premises { premise < at }
    }
  }

  var late = List<(Size, Size)>()
  for at, step in steps {
    for premise in step.premises {
      if premise < at { continue }
      if not step.rule.permits_cycles { return false }
      late.push((at, premise))
    }
  }

  if late.is_empty() { return true }
  component_of = needs_of(steps).strongly_connected_components().labels
  late.all(((step, premise)) => component_of[step] == component_of[premise])
}

// A path of premises ends at an earlier step, and so isn't a cycle, unless a rule on it permits
// one.
pub proof fn every_cycle_is_permitted<Provider: Owned>(tree: Tree<Provider>, path: [Size]) {
  require path.size > 1, every position in path { position < tree.steps.size }
  require every at in 1..path.size { tree.steps[path[at - 1]].premises.has(path[at]) }
  claim path[path.size - 1] < path[0]
    or any position in path { tree.steps[position].rule.permits_cycles }
  decreases path.size

  if path.size > 2 { every_cycle_is_permitted(tree, path[1..]) }
}

// The graph with an edge from each step to each of its premises.
pub fn needs_of<Provider: Owned>(steps: [Step<Provider>]) -> Graph {
  Graph.of(steps, (edit edges, step) => edges.add_all(step.premises))
}

pub spec fn Step.provided(self) -> Provided { Provided { request: @request, layer: @layer } }

// Whether each premise so far has its step in the highest layer that it may look in and matches.
pub spec fn Step.uses_the_right_layers(
  self,
  steps: [Step<Provider>],
  stack: StackView<Provider>,
) -> Bool {
  every at, position in @premises {
    position < steps.size and stack.finds(steps[position].provided(), @rule.beneath(at, @layer))
  }
}

// Whether each of the rule's premises has been given a step.
pub spec fn Step.is_complete(self) -> Bool { @premises.size == @rule.premises.size }

// Whether the rule's head is the step's request, and its premises are the requests of the steps
// that they've been given, all with the same meanings for the variables. Nothing else is bound.
pub spec fn Step.follows_its_rule(self, steps: [Step<Provider>]) -> Bool {
  fits(@rule.head, @bindings, @request)
    and binds_just(@rule.head, @bindings)
    and @premises.size <= @rule.premises.size
    and every at, position in @premises {
      position < steps.size and asks_for(@rule.premises[at], @bindings, steps[position].request)
    }
}

// A shared step has a request that's equal to the one that the premise made.
pub spec fn asks_for(premise: Pattern, bindings: Bindings, request: Request) -> Bool {
  any made: Request { fits(premise, bindings, made) and made == request }
}
