// Where the model stops, for a request that has no tree. It shares no work, and follows every path.

import ./rules { PlainRule, PlainStep, best, needs, permits }
import ./terms { PlainTerm }

pub const max_growth = 2

// The last two have the limit that was passed.
pub type PlainReason = missing | circular | growing(Size) | too_many(Size)

// `layers` are those that a failure should give for the chain.
pub data Stop {
  reason: PlainReason,
  chain: List<PlainTerm>,
  layers: List<Size>,
  beneath: Size?,
  turn: Size?,
}

// What's wrong with the last request of a chain, if anything.
pub fn trouble(rules: [PlainRule], chain: [PlainStep]) -> PlainReason? {
  last = chain[chain.size - 1]
  if chain[..chain.size - 1].find(last) is some(start) {
    return if chain[start..].any(step => permits(rules, step)) { none } else { :circular }
  }

  if last.term.depth() > chain[0].term.depth() + max_growth { return :growing(max_growth) }
  if best(rules, last) is none { :missing } else { none }
}

pub fn stop_at(rules: [PlainRule], reason: PlainReason, chain: [PlainStep]) -> Stop {
  provided = if reason == :circular { chain } else { chain[..chain.size - 1] }
  var turn: Size? = none
  if reason != :circular and reason != :missing {
    used = provided.map(step => best(rules, step))
    for at, rule in used {
      if not used[..at].has(rule) { turn = at }
    }
  }

  Stop {
    reason,
    chain: chain.map(step => step.term),
    layers: provided.filter_map(step => step.layer),
    beneath: if reason == :missing { chain[chain.size - 1].beneath } else { none },
    turn,
  }
}

pub data PlainSearch {
  max_requests: Size,
  // The different steps that have come up.
  seen: List<PlainStep> = [],
  // Whether a forbidden cycle was found on a second visit to a step. That's reported last.
  has_hidden_cycle: Bool = false,
}

// The first chain that starts with this one and ends in trouble, other than a hidden cycle.
pub fn PlainSearch.first_stop(
  edit self,
  rules: [PlainRule],
  chain: List<PlainStep>,
  is_revisit: Bool,
) -> Stop? {
  last = chain[chain.size - 1]
  is_new = not @seen.has(last)
  reason = trouble(rules, chain)
  if is_new and @seen.size == @max_requests and reason != :growing(max_growth) {
    return stop_at(rules, :too_many(@max_requests), chain)
  }

  if reason is some(found) {
    if not is_revisit { return stop_at(rules, found, chain) }
    @has_hidden_cycle = true
  }

  if chain[..chain.size - 1].has(last) { return none }
  if is_new { @seen.push(last) }
  for premise in needs(rules, last) {
    if @first_stop(rules, chain + [premise], not is_new) is some(stop) { return stop }
  }

  none
}
