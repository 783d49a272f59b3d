// Looks a request up in the layers of a stack, or in a lone registry as layer 0.

import ./matching { fits }
import ./registry { Choice, Registry }
import ./request { Request }
import ./rule { Rule }
import ./stack { Stack }

// It borrows its layers, since making a real Stack of a lone registry would copy all of that
// registry for each request.
pub type StackView<Provider: Owned> {
  lower: [Frozen<Registry<Provider>>],
  top: read Registry<Provider>,
}

pub fn StackView.of(stack: Stack<Provider>) -> StackView<Provider> {
  top = stack.layers.size - 1
  StackView { lower: stack.layers[..top], top: stack.layers[top].value }
}

pub fn StackView.alone(registry: Registry<Provider>) -> StackView<Provider> {
  StackView { lower: [], top: registry }
}

pub fn StackView.size(self) -> Size { @lower.size + 1 }

fn StackView.at(self, layer: Int) -> read Registry<Provider> {
  require 0 <= layer < @size()

  if layer < @lower.size { @lower[layer].value } else { @top }
}

// How many layers a lookup may use, from the bottom: those beneath the given one, or else all.
pub fn StackView.reach(self, beneath: Size?) -> Size { beneath else @size() }

pub spec fn StackView.has_match(self, layer: Int, request: Request) -> Bool {
  0 <= layer < @size() and @at(layer).has_match(request)
}

pub spec fn StackView.prefers(
  self,
  layer: Size,
  rule: Frozen<Rule<Provider>>,
  request: Request,
) -> Bool {
  layer < @size() and @at(layer).prefers(rule, request)
}

// Whether `layer` is the highest within reach that has a match, or is none and there isn't one.
pub spec fn StackView.is_highest(self, layer: Size?, request: Request, beneath: Size?) -> Bool {
  (if layer is some(found) { found < @reach(beneath) and @has_match(found, request) })
    and every other in 0..@reach(beneath) {
      if @has_match(other, request) { layer is some(found) and other <= found }
    }
}

// Whether this is the best rule of that layer, or is none and no layer within reach has a match.
pub spec fn StackView.is_best(
  self,
  choice: Choice<Provider>?,
  request: Request,
  beneath: Size?,
) -> Bool {
  @is_highest(choice?.layer, request, beneath)
    and if choice is some(best) {
      fits(best.rule.head, best.bindings, request) and @prefers(best.layer, best.rule, request)
    }
}

pub fn StackView.choose(self, request: Request, beneath: Size?) -> Choice<Provider>? {
  claim @is_best(result, request, beneath)

  for layer in reverse 0..@reach(beneath) {
    invariant every higher in layer..@reach(beneath) { not @has_match(higher, request) }

    choice = @at(layer).choose(request) else continue
    return Choice { ..choice, layer }
  }

  none
}
