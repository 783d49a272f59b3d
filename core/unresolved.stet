// Why a request has no tree.

import ./request { Request }

// The chain runs from the request that was made to the one where the search stopped, and each is a
// premise of the one before it.
pub data Unresolved { reason: Reason, chain: List<Request> } where not chain.is_empty()

pub type Reason =
  // No head matches the chain's last request.
  | missing
  // The chain's last request also comes earlier in it.
  | circular

Unresolved is Shown {
  fn text(self) -> Text {
    last = @chain[@chain.size - 1].summary()
    match @reason {
      :missing => "no provider for {last}: {arrows(@chain)}"
      :circular => "{last} needs itself: {arrows(@chain)}"
    }
  }
}

fn arrows(requests: [Request]) -> Text { requests.map(request => request.summary()).join(" -> ") }
