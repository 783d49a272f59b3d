// A rule says that a provider can meet the requests that match its head, given providers for its
// premises.

import ./pattern { Pattern, max_nesting }
import ./syntax { SyntaxError, parse_premise }

// The provider is whatever the user wants to get back, such as a name, a case or a function.
pub type Rule<Provider: Owned> {
  pub readonly provider: Provider,
  pub readonly head: Pattern,
  pub readonly premises: List<Pattern>,
  // Whether its premises may lead back to its own request. Its provider then has to be usable
  // before theirs have been built, as a pointer or a lazy value is.
  pub readonly permits_cycles: Bool,
  // The positions of its `^` premises, which are only looked up in the layers beneath its own.
  pub readonly looks_beneath: Set<Size>,
}
  claim every premise in @premises { premise.is_blank_free() }
  claim every premise in @premises {
    every name: Text {
      if premise.mentions(name) { @head.mentions(name) }
    }
  }

// A variable that only a premise has is refused, since nothing would say what it stands for. So is
// a blank in a premise.
pub type InvalidRule = unbound_variable(Text) | too_deep | blank_in_premise

InvalidRule is Shown {
  fn text(self) -> Text {
    match self {
      :unbound_variable(name) => "{Pattern.variable(name)} is in a premise but not in the head"
      :too_deep => "a pattern is nested more than {max_nesting} levels deep"
      :blank_in_premise => "a premise can't have a blank"
    }
  }
}

pub fn Rule.new(
  take provider: Provider,
  take head: Pattern,
  take premises: List<Pattern> = [],
  permits_cycles: Bool = false,
  looks_beneath: [Size] = [],
) -> Rule<Provider> fails InvalidRule {
  require every position in looks_beneath { position < premises.size }
  claim if succeeds {
    identical(result.provider, provider)
      and result.head == head
      and result.premises == premises
      and result.permits_cycles == permits_cycles
      and every position: Size {
        result.looks_beneath.has(position) == looks_beneath.has(position)
      }
  }

  claim if fails :unbound_variable(name) {
    not head.mentions(name) and any premise in premises { premise.mentions(name) }
  }

  claim if fails :unbound_variable(_) {
    every premise in premises { premise.is_blank_free() }
  }

  claim if fails :blank_in_premise {
    any premise in premises { not premise.is_blank_free() }
  }

  var bound = Set<Text>(), used = Set<Text>()
  {
    add_variables(head, edit bound)
    for done, premise in premises {
      invariant every name: Text {
        used.has(name) == any earlier in premises[..done] { earlier.mentions(name) }
      }

      add_variables(premise, edit used)
    }
  } catch TooDeep(_) {
    fail InvalidRule.too_deep
  }

  if premises.any(premise => premise.has_blank()) { fail InvalidRule.blank_in_premise }
  for name in used {
    if not bound.has(name) { fail InvalidRule.unbound_variable(name) }
  }

  Rule { provider, head, premises, permits_cycles, looks_beneath: Set.of(looks_beneath) }
}

// Makes a rule from text, as in Rule.parse("list", "Show(List(?item))", ["Show(?item)"]). A premise
// that starts with "^" is only looked up in the layers beneath the rule's own.
pub fn Rule.parse(
  take provider: Provider,
  head: Str,
  premises: [Str] = [],
  permits_cycles: Bool = false,
) -> Rule<Provider> fails SyntaxError | InvalidRule {
  head_pattern = Pattern.parse(head)
  var patterns = List<Pattern>(), looks_beneath = List<Size>()
  for position, text in premises {
    (pattern, has_caret) = parse_premise(text)
    patterns.push(pattern)
    if has_caret { looks_beneath.push(position) }
  }

  Rule.new(provider, head_pattern, patterns, permits_cycles, looks_beneath)
}

// The layer that this premise is looked up beneath, if any, when the rule is in `own_layer`.
internal fn Rule.beneath(self, premise: Size, own_layer: Size) -> Size? {
  // The claims about trees and failures call this too, so they can't show that it's right.
  claim (result is not none) == @looks_beneath.has(premise)
  claim if result is some(layer) { layer == own_layer }

  if @looks_beneath.has(premise) { own_layer } else { none }
}

fn add_variables(pattern: Pattern, edit names: Set<Text>) {
  max_depth max_nesting
  claim if succeeds {
    every name: Text {
      names.has(name) == ((old names).has(name) or pattern.mentions(name))
    }
  }

  match pattern {
    :variable(name) => names.add(name)
    :node(_, arguments) => for argument in arguments { add_variables(argument, edit names) }
    :blank => {}
  }
}
