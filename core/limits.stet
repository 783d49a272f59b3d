// How far resolving may go.

// Rules can compute anything, so no test can tell whether a growing request will ever stop. These
// say when to give up.
pub data Limits {
  // How many levels deeper than the first request another may be.
  max_growth: Size = 1_000,
  // How many steps there may be. This stops requests that grow too slowly for the other limit, as a
  // binary counter does.
  max_requests: Size = 1_000_000,
}
