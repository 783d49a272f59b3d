// Why a request has no tree.

import ./request { Request }

// How many requests a message shows from the start of a chain that ran into a limit.
const opening_size = 5

// The chain runs from the request that was made to the one where the search stopped, and each is a
// premise of the one before it.
pub data Unresolved { reason: Reason, chain: List<Request> } where not chain.is_empty()

pub type Reason =
  // No head matches the chain's last request.
  | missing
  // The chain's last request also comes earlier in it, and no rule in between permits cycles.
  | circular
  // The chain's last request is deeper than the first by more than this `max_growth`.
  | growing(Size)
  // The chain's last request would have been one more than this `max_requests`.
  | too_many(Size)

Unresolved is Shown {
  fn text(self) -> Text {
    last = @chain[@chain.size - 1].summary()
    match @reason {
      :missing => "no provider for {last}: {arrows(@chain)}"
      :circular => "{last} needs itself: {arrows(@chain)}"
      :growing(limit) => "requests keep growing (max_growth is {limit}): {abridged(@chain)}"
      :too_many(limit) => "too many requests (max_requests is {limit}): {abridged(@chain)}"
    }
  }
}

fn arrows(requests: [Request]) -> Text { requests.map(request => request.summary()).join(" -> ") }

// A chain that ran away repeats itself, so its start and its end are enough to show how.
fn abridged(chain: [Request]) -> Text {
  skipped = chain.size - opening_size - 1
  if skipped <= 1 { return arrows(chain) }
  "{arrows(chain[..opening_size])} -> ({skipped} more) -> {arrows(chain.last_items(1))}"
}
