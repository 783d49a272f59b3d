// Registries in layers, where a higher one overrides those beneath it.

import ./limits { Limits }
import ./matching { binds_just, fits }
import ./registry { Choice, Registry }
import ./request { Request }
import ./search
import ./stack_view { StackView }
import ./tree { Tree }
import ./unresolved { Unresolved }

// Layer 0 is the bottom. Stacks share their layers, so making one from another copies no rules.
pub type Stack<Provider: Owned> { pub readonly layers: List<Frozen<Registry<Provider>>> }
  where not layers.is_empty()

pub fn Stack.new(take bottom: Registry<Provider>) -> Stack<Provider> {
  claim result.layers.size == 1 and identical(result.layers[0].value, bottom)

  Stack { layers: [Frozen.of(bottom)] }
}

// Returns a new stack, with the registry on top of this one's layers.
pub fn Stack.with_layer(self, take top: Registry<Provider>) -> Stack<Provider> {
  claim result.layers.size == @layers.size + 1
    and identical(result.layers[..@layers.size], @layers)
    and identical(result.layers[@layers.size].value, top)

  Stack { layers: (copy @layers) + [Frozen.of(top)] }
}

// Returns the most specific matching rule of the highest layer that has one.
pub fn Stack.choose(self, request: Request) -> Choice<Provider>? {
  claim (result is not none) == any registry in @layers { registry.has_match(request) }
  claim if result is some(choice) {
    choice.layer < @layers.size
      and fits(choice.rule.head, choice.bindings, request)
      and binds_just(choice.rule.head, choice.bindings)
      and @layers[choice.layer].prefers(choice.rule, request)
      and every higher in choice.layer + 1..@layers.size { not @layers[higher].has_match(request) }
  }

  StackView.of(self).choose(request, beneath: none)
}

// A new top layer that doesn't match a request leaves the best choice for it as it was, whether
// it's looked up from the top or beneath one of the old layers.
pub proof fn unmatched_layer_changes_no_choice<Provider: Owned>(
  stack: Stack<Provider>,
  top: Registry<Provider>,
  request: Request,
  beneath: Size?,
  choice: Choice<Provider>?,
) {
  require not top.has_match(request), if beneath is some(layer) { layer < stack.layers.size }
  claim StackView.of(stack.with_layer(top)).is_best(choice, request, beneath)
    == StackView.of(stack).is_best(choice, request, beneath)
}

// Chooses a rule for the request, and then for each of its premises in turn. A `^` premise is
// looked up beneath its own rule's layer, and any other from the top. If a premise can't be met, no
// other rule or layer is tried.
pub fn Stack.resolve(self, request: Request, limits: Limits = Limits {}) -> Tree<Provider>
    fails Unresolved {
  claim terminates
  claim if succeeds { result.answers(StackView.of(self), request, limits) }
  claim if fails Unresolved(failure) { failure.is_true_of(StackView.of(self), request, limits) }

  search.resolve(StackView.of(self), request, limits)
}
