// Looks a request up in the layers of a stack, or in a lone registry as layer 0.

import ./matching { Bindings, binds_just, fits }
import ./registry { Choice, Registry }
import ./request { Fingerprint, Request }
import ./rule { Rule }
import ./stack { Stack }
import ./tree { asks_for }

// It borrows its layers, since making a real Stack of a lone registry would copy all of that
// registry for each request.
pub type StackView<Provider: Owned> {
  lower: [Frozen<Registry<Provider>>],
  top: read Registry<Provider>,
}

pub fn StackView.of(stack: Stack<Provider>) -> StackView<Provider> {
  top = stack.layers.size - 1
  StackView { lower: stack.layers[..top], top: stack.layers[top].value }
}

pub fn StackView.alone(registry: Registry<Provider>) -> StackView<Provider> {
  StackView { lower: [], top: registry }
}

pub fn StackView.size(self) -> Size { @lower.size + 1 }

fn StackView.at(self, layer: Int) -> read Registry<Provider> {
  require 0 <= layer < @size()

  if layer < @lower.size { @lower[layer].value } else { @top }
}

// How many layers a lookup may use, from the bottom: those beneath the given one, or else all.
pub fn StackView.reach(self, beneath: Size?) -> Size {
  claim every layer: Size {
    (layer < result) == if beneath is some(own) { layer < own } else { layer <= @lower.size }
  }

  beneath else @size()
}

pub spec fn StackView.has_match(self, layer: Int, request: Request) -> Bool {
  0 <= layer < @size() and @at(layer).has_match(request)
}

pub spec fn StackView.prefers(
  self,
  layer: Size,
  rule: Frozen<Rule<Provider>>,
  request: Request,
) -> Bool {
  layer < @size() and @at(layer).prefers(rule, request)
}

// Whether `layer` is the highest within reach that has a match, or is none and there isn't one.
pub spec fn StackView.is_highest(self, layer: Size?, request: Request, beneath: Size?) -> Bool {
  (if layer is some(found) { found < @reach(beneath) and @has_match(found, request) })
    and every other in 0..@reach(beneath) {
      if @has_match(other, request) { layer is some(found) and other <= found }
    }
}

// Whether this is the best rule of that layer, or is none and no layer within reach has a match.
pub spec fn StackView.is_best(
  self,
  choice: Choice<Provider>?,
  request: Request,
  beneath: Size?,
) -> Bool {
  @is_highest(choice?.layer, request, beneath)
    and if choice is some(best) {
      fits(best.rule.head, best.bindings, request)
        and binds_just(best.rule.head, best.bindings)
        and @prefers(best.layer, best.rule, request)
    }
}

internal fn StackView.choose(self, request: Request, beneath: Size?) -> Choice<Provider>? {
  claim @is_best(result, request, beneath)

  for layer in reverse 0..@reach(beneath) {
    choice = @at(layer).choose(request) else continue
    return Choice { ..choice, layer }
  }

  none
}

// A request together with the layer that provides it, which is what tells steps apart.
pub spec data Provided { request: Request, layer: Size }

// Whether the layer is within reach and has a match, and no higher one within reach does.
pub spec fn StackView.finds(self, found: Provided, beneath: Size?) -> Bool {
  found.layer < @reach(beneath)
    and @has_match(found.layer, found.request)
    and @passes_over(found.request.fingerprint(), found.layer + 1, @reach(beneath))
}

// Whether the layers in `start..end` have no match for the request. It's known by its fingerprint,
// since a shared step's request is only equal to the one that was looked up.
pub spec fn StackView.passes_over(self, key: Fingerprint, start: Int, end: Int) -> Bool {
  every layer in start..end { @lacks(layer, key) }
}

pub spec fn StackView.lacks(self, layer: Int, key: Fingerprint) -> Bool {
  any request: Request {
    request.fingerprint() == key and not @has_match(layer, request)
  }
}

// Whether `next` is a premise of that layer's best rule for `from`, and is to be looked up there.
pub spec fn StackView.needs(self, from: Provided, next: Request, beneath: Size?) -> Bool {
  opaque

  from.layer < @size() and any rule in @at(from.layer).rules {
    @prefers(from.layer, rule, from.request) and any bindings: Bindings {
      fits(rule.head, bindings, from.request) and any at, premise in rule.premises {
        asks_for(premise, bindings, next) and beneath == rule.beneath(at, from.layer)
      }
    }
  }
}

// Whether `next` may be asked for after `from`: as its premise, or as the root if nothing is
// before.
pub spec fn StackView.calls_for(
  self,
  root: Request,
  from: Provided?,
  next: Request,
  beneath: Size?,
) -> Bool {
  if from is some(parent) {
    @needs(parent, next, beneath)
  } else {
    identical(next, root) and beneath is none
  }
}

// Whether `next` may be asked for after `from`, and has the layer that the lookup finds.
pub spec fn StackView.leads_to(self, root: Request, from: Provided?, next: Provided) -> Bool {
  any beneath: Size? {
    @calls_for(root, from, next.request, beneath) and @finds(next, beneath)
  }
}

// Whether the layer's best rule for the request is one that doesn't permit cycles.
pub spec fn StackView.forbids_cycles_at(self, step: Provided) -> Bool {
  step.layer < @size() and any rule in @at(step.layer).rules {
    @prefers(step.layer, rule, step.request) and not rule.permits_cycles
  }
}
