// A set of rules in which every request has at most one best match.

import ./head_index { HeadIndex }
import ./matching { Bindings, bindings_for, fits }
import ./overlap { common_request }
import ./pattern { Pattern }
import ./request { Request }
import ./rule { Rule }
import ./search { Limits }
import ./specificity { covers }
import ./tree { Tree }
import ./unresolved { Unresolved }

// Of any two heads that match one request, one is strictly more specific.
pub type Registry<Provider: Owned> {
  pub readonly rules: List<Frozen<Rule<Provider>>>,
  // Its ids are positions in `rules`.
  heads: HeadIndex,
}

// Both heads match `example`, in which "_" stands for anything, and neither is the better choice.
pub data Overlap { existing: Pattern, added: Pattern, example: Request }

Overlap is Shown {
  fn text(self) -> Text {
    "{@added} overlaps {@existing}: both match {@example.summary()}, and neither is more specific"
  }
}

// A rule whose head matches a request, and what its variables stand for there.
pub data Choice<Provider: Owned> { rule: Frozen<Rule<Provider>>, bindings: Bindings }

pub fn Registry.new() -> Registry<Provider> { Registry { rules: [], heads: HeadIndex() } }

// Adds a rule. If it's refused, the registry is left as it was.
pub fn Registry.add(edit self, take rule: Rule<Provider>) fails Overlap {
  claim if fails { identical(self, old self) }

  for position in @heads.may_overlap(rule.head) {
    existing = @rules[position]
    if ambiguous_request(existing.head, rule.head) is some(example) {
      fail Overlap { existing: existing.head, added: rule.head, example }
    }
  }

  @heads.add(rule.head, @rules.size)
  @rules.push(Frozen.of(rule))
}

// Returns a request that both heads match, unless one of them is strictly more specific.
fn ambiguous_request(first: Pattern, second: Pattern) -> Request? {
  if covers(first, second) != covers(second, first) { none } else { common_request(first, second) }
}

// Returns the most specific rule whose head matches the request, without looking at its premises.
pub fn Registry.choose(self, request: Request) -> Choice<Provider>? {
  claim if result is some(choice) {
    fits(choice.rule.head, choice.bindings, request)
      and any rule in @rules { identical(rule, choice.rule) }
  }

  var best: Choice<Provider>? = none
  for position in @heads.may_match(request) {
    rule = @rules[position]
    bindings = bindings_for(rule.head, request) else continue
    if best is some(rival) and not covers(rival.rule.head, rule.head) { continue }
    best = Choice { rule, bindings }
  }

  best
}

// Chooses the most specific rule for the request, and then for each of its premises in turn. If a
// premise can't be met, a less specific rule isn't tried.
pub fn Registry.resolve(self, request: Request, limits: Limits = Limits {}) -> Tree<Provider>
    fails Unresolved {
  search.resolve(self, request, limits)
}
