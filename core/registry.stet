// A set of rules in which every request has at most one best match.

import ./head_index { HeadIndex }
import ./limits { Limits }
import ./matching { Bindings, bindings_for, binds_just, fits, matches, share_a_request }
import ./overlap { common_request }
import ./pattern { Pattern }
import ./request { Request }
import ./rule { Rule }
import ./search
import ./specificity { covers, is_more_specific }
import ./stack_view { StackView }
import ./tree { Tree }
import ./unresolved { Unresolved }

// Of any two heads that match one request, one is strictly more specific.
pub type Registry<Provider: Owned> {
  pub readonly rules: List<Frozen<Rule<Provider>>>,
  // Its ids are positions in `rules`.
  heads: HeadIndex,
}
  claim every later, rule in @rules {
    every earlier in 0..later { not are_ambiguous(@rules[earlier].head, rule.head) }
  }
  claim every at, rule in @rules { @heads.holds(rule.head, at) }

// Whether some request matches both heads, and neither is strictly more specific.
pub spec fn are_ambiguous(first: Pattern, second: Pattern) -> Bool {
  share_a_request(first, second) and not are_ranked(first, second)
}

pub spec fn are_ranked(first: Pattern, second: Pattern) -> Bool {
  is_more_specific(first, second) or is_more_specific(second, first)
}

// Both heads match `example`, and neither is the better choice. It has "_" where they leave a part
// open, though a repeated variable still needs the same thing in each of its places.
pub data Overlap { existing: Pattern, added: Pattern, example: Request }

Overlap is Shown {
  fn text(self) -> Text {
    "{@added} overlaps {@existing}: both match {@example.summary()}, and neither is more specific"
  }
}

// A rule whose head matches a request, and what its variables stand for there.
pub data Choice<Provider: Owned> {
  rule: Frozen<Rule<Provider>>,
  bindings: Bindings,
  // The layer that the rule is in. A lone registry is layer 0.
  layer: Size = 0,
}

pub fn Registry.new() -> Registry<Provider> {
  claim result.rules.is_empty()

  Registry { rules: [], heads: HeadIndex() }
}

// Adds a rule. If it's refused, the registry is left as it was.
pub fn Registry.add(edit self, take rule: Rule<Provider>) fails Overlap {
  claim if fails { identical(self, old self) }

  // An accepted rule goes last, and the others stay as they were.
  claim if succeeds {
    @rules.size == old @rules.size + 1
      and identical(@rules[..old @rules.size], old @rules)
      and identical(@rules[old @rules.size].value, rule)
  }

  // A head that's ambiguous with any other is refused.
  claim if any existing in old @rules { are_ambiguous(existing.head, rule.head) } { fails }

  // No other head is. A refusal shows a request that both match, and names the earliest such rule.
  claim if fails Overlap { existing, added, example } {
    added == rule.head
      and matches(existing, example)
      and matches(added, example)
      and not are_ranked(existing, added)
      and any at, blamed in @rules {
        blamed.head == existing
          and every earlier in 0..at { not are_ambiguous(@rules[earlier].head, added) }
      }
  }

  candidates = @heads.may_overlap(rule.head)
  for done, position in candidates {
    invariant every tried in candidates[..done] {
      tried < @rules.size and not are_ambiguous(@rules[tried].head, rule.head)
    }

    existing = @rules[position]
    if ambiguous_request(existing.head, rule.head) is some(example) {
      fail Overlap { existing: existing.head, added: rule.head, example }
    }
  }

  @heads.add(rule.head, @rules.size)
  @rules.push(Frozen.of(rule))
}

// Returns a request that both heads match, unless one of them is strictly more specific.
fn ambiguous_request(first: Pattern, second: Pattern) -> Request? {
  claim if result is none { not are_ambiguous(first, second) }
  claim if result is some(example) {
    matches(first, example) and matches(second, example) and not are_ranked(first, second)
  }

  if covers(first, second) != covers(second, first) { none } else { common_request(first, second) }
}

// Whether this is one of the registry's rules, and matches the request, and is strictly more
// specific than each other one that does.
pub spec fn Registry.prefers(self, rule: Frozen<Rule<Provider>>, request: Request) -> Bool {
  (any own in @rules { identical(own, rule) })
    and matches(rule.head, request)
    and every rival in @rules {
      if request.is_collision_free() and matches(rival.head, request) {
        identical(rival, rule) or is_more_specific(rule.head, rival.head)
      }
    }
}

pub spec fn Registry.has_match(self, request: Request) -> Bool {
  any rule in @rules { matches(rule.head, request) }
}

// Returns the most specific rule whose head matches the request, without looking at its premises.
pub fn Registry.choose(self, request: Request) -> Choice<Provider>? {
  claim (result is not none) == @has_match(request)
  claim if result is some(choice) {
    fits(choice.rule.head, choice.bindings, request)
      and binds_just(choice.rule.head, choice.bindings)
      and @prefers(choice.rule, request)
      and choice.layer == 0
  }

  var best: Choice<Provider>? = none
  candidates = @heads.may_match(request)
  for done, position in candidates {
    invariant if best is some(choice) {
      fits(choice.rule.head, choice.bindings, request)
        and binds_just(choice.rule.head, choice.bindings)
        and any own in @rules { identical(own, choice.rule) }
    }

    invariant every tried in candidates[..done] {
      tried < @rules.size
        and if matches(@rules[tried].head, request) {
          best is some(choice) and not is_more_specific(@rules[tried].head, choice.rule.head)
        }
    }

    rule = @rules[position]
    bindings = bindings_for(rule.head, request) else continue
    if best is some(rival) and not covers(rival.rule.head, rule.head) { continue }
    best = Choice { rule, bindings }
  }

  best
}

// Chooses the most specific rule for the request, and then for each of its premises in turn. If a
// premise can't be met, a less specific rule isn't tried.
pub fn Registry.resolve(self, request: Request, limits: Limits = Limits {}) -> Tree<Provider>
    fails Unresolved {
  claim terminates
  claim if succeeds { result.answers(StackView.alone(self), request, limits) }
  claim if fails Unresolved(failure) { failure.is_true_of(StackView.alone(self), request, limits) }

  search.resolve(StackView.alone(self), request, limits)
}
