// Which heads the model refuses, and which rule it chooses for a request. It tries every rule.

import ./terms { PlainTerm, filled, matches, overlaps, places }

// The model keeps the rules of all layers in one list.
pub data PlainRule {
  head: PlainTerm,
  premises: List<PlainTerm>,
  permits_cycles: Bool,
  // The positions of the premises that start with "^".
  carets: List<Int> = [],
  layer: Size = 0,
}

// A request, and the layer that provides it. If none does, `beneath` is where a "^" sent it.
pub data PlainStep { term: PlainTerm, layer: Size?, beneath: Size? = none }

// The position of the first rule that rules out a new head.
pub fn first_conflict(rules: [PlainRule], head: PlainTerm, layer: Size) -> Int? {
  rules.find_where(rule => {
    rule.layer == layer
      and overlaps(rule.head.named(), head.named())
      and matches(rule.head, head.named()) == matches(head, rule.head.named())
  })
}

// The position of the layer's matching rule whose head is a special case of its others that match.
pub fn best(rules: [PlainRule], step: PlainStep) -> Int? {
  layer = try step.layer
  heads = rules
    .filter(rule => rule.layer == layer and matches(rule.head, step.term))
    .map(rule => rule.head)
  winners = heads.filter(head => heads.all(other => matches(other, head.named())))
  [winner] = winners else panic("{step.term} is ambiguous among {heads}")
  rules.find_where(rule => rule.layer == layer and rule.head == winner)
}

pub fn look_up(rules: [PlainRule], term: PlainTerm, beneath: Size? = none) -> PlainStep {
  layers = rules.filter(rule => matches(rule.head, term)).map(rule => rule.layer)
  layer = layers.filter(each => not (beneath is some(own) and each >= own)).max()
  PlainStep { term, layer, beneath: if layer is none { beneath } else { none } }
}

pub fn needs(rules: [PlainRule], step: PlainStep) -> List<PlainStep> {
  rule = rules[best(rules, step) else return []]
  List.filled_by(rule.premises.size, at => {
    term = filled(rule.premises[at], places(rule.head, step.term) else [])
    if rule.carets.has(at) { look_up(rules, term, rule.layer) } else { look_up(rules, term) }
  })
}

pub fn permits(rules: [PlainRule], step: PlainStep) -> Bool {
  best(rules, step) is some(at) and rules[at].permits_cycles
}

// Whether `target` is `start`, or is needed by it at any distance.
pub fn leads_to(rules: [PlainRule], start: PlainStep, target: PlainStep) -> Bool {
  var reached: List<PlainStep> = [start], at = 0
  while at < reached.size {
    for premise in needs(rules, reached[at]) { reached.push_unique(premise) }
    at += 1
  }

  reached.has(target)
}
