// Why a request has no tree.

import ./limits { Limits }
import ./request { Request }
import ./stack_view { Provided, StackView }

part unresolved/message, unresolved/truth

// The chain runs from the request that was made to the one where the search stopped, and each is a
// premise of the one before it.
pub data Unresolved {
  reason: Reason,
  chain: List<Request>,
  // If the chain ran into a limit, the position of its latest request whose rule no earlier one on
  // it used. No rule was chosen for the last, so a chain of one has no turn.
  turn: Size? = none,
  // `layers.get(at)` is the layer that provides `chain[at]`. The last request has none, unless it's
  // circular.
  layers: List<Size> = [],
  // If a `^` premise is missing, the layer that it looked beneath.
  beneath: Size? = none,
} where not chain.is_empty()

pub type Reason =
  // No head matches the chain's last request, in the layers that it may look in.
  | missing
  // The chain's last step also comes earlier in it, and no rule in between permits cycles.
  | circular
  // The chain's last request is deeper than the first by more than this `max_growth`.
  | growing(Size)
  // The chain's last request would have been one step more than this `max_requests`.
  | too_many(Size)
