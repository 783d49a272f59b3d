// Finds the steps that a search already has, so that it doesn't resolve a request twice in one
// layer, or repeat a lookup.

import ./request { Fingerprint, Request }
import ./stack_view { StackView }
import ./tree { Step }

// It has the position of the step that each lookup comes to.
pub type StepIndex { positions: Map<Lookup, Size> }

// A request, and how many layers it may be looked up in, from the bottom.
type Lookup { request: Fingerprint, reach: Int }

fn lookup_in<Provider: Owned>(
  stack: StackView<Provider>,
  request: Request,
  beneath: Size?,
) -> Lookup {
  Lookup { request: request.fingerprint(), reach: stack.reach(beneath) }
}

// A step is listed under the lookup that just reaches its layer, which is sure to come to it. That
// way a step in the top layer, as all of a lone registry's are, takes one entry and not two.
fn lookup_for_step(request: Request, layer: Size) -> Lookup {
  Lookup { request: request.fingerprint(), reach: layer + 1 }
}

// Whether each step is listed, and each lookup has a step for its request in a layer that it
// reaches, with no match in a higher one that it reaches.
pub spec fn StepIndex.is_true_of<Provider: Owned>(
  self,
  steps: [Step<Provider>],
  stack: StackView<Provider>,
) -> Bool {
  (every at, step in steps { @listed(step.request, step.layer) == at })
    and every lookup, at in @positions {
      at < steps.size
        and steps[at].request.fingerprint() == lookup.request
        and steps[at].layer < lookup.reach
        and stack.passes_over(lookup.request, steps[at].layer + 1, lookup.reach)
    }
}

// The position that's listed for the request's step in this layer, if any.
pub spec fn StepIndex.listed(self, request: Request, layer: Size) -> Size? {
  @positions.get(Lookup { request: request.fingerprint(), reach: layer + 1 })
}

pub fn StepIndex.new() -> StepIndex { StepIndex { positions: Map() } }

// Returns the position of the request's step in this layer, whichever lookup it came from.
pub fn StepIndex.find_step(self, request: Request, layer: Size) -> Size? {
  @positions.get(lookup_for_step(request, layer))
}

pub fn StepIndex.add_step(edit self, request: Request, layer: Size, position: Size) {
  @positions[lookup_for_step(request, layer)] = position
}

// Returns the position of the step that this lookup comes to, if that's known.
pub fn StepIndex.recall<Provider: Owned>(
  self,
  stack: StackView<Provider>,
  request: Request,
  beneath: Size?,
) -> Size? {
  @positions.get(lookup_in(stack, request, beneath))
}

pub fn StepIndex.remember<Provider: Owned>(
  edit self,
  stack: StackView<Provider>,
  request: Request,
  beneath: Size?,
  position: Size,
) {
  @positions[lookup_in(stack, request, beneath)] = position
}
