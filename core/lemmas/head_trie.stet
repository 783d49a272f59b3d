// Why the trie never leaves out a head that agrees with a term.

part of head_trie

// Symbols that a claim can range over, however many there are.
spec data Word { symbols: List<Symbol> }

// All of a pattern's symbols, from left to right.
spec fn spelling(pattern: Pattern) -> [Symbol] {
  match pattern {
    :variable(_) | :blank => [:variable]
    :node(name, arguments) => {
      [Symbol.named(Signature { name, argument_count: arguments.size })]
        + arguments.flat_map(argument => spelling(argument))
    }
  }
}

// Whether following some or all of the symbols from this branch comes to one that has the id.
spec fn leads_to(branches: [Branch], branch: Int, symbols: [Symbol], id: Size) -> Bool {
  decreases symbols.size

  Branch { heads, next } = branches.get(branch) else return false
  heads.has(id)
    or symbols.size > 0
      and next.get(symbols[0]) is some(child)
      and leads_to(branches, child, symbols[1..], id)
}

// Whether following all of the symbols goes from one branch to the other.
spec fn is_path(branches: [Branch], from: Int, symbols: [Symbol], to: Int) -> Bool {
  decreases symbols.size

  Branch { next, .. } = branches.get(from) else return false
  if symbols.size == 0 { return from == to }
  next.get(symbols[0]) is some(child) and is_path(branches, child, symbols[1..], to)
}

// Whether every id and every link is still there.
spec fn extends(larger: [Branch], smaller: [Branch]) -> Bool {
  smaller.size <= larger.size and every at, branch in smaller {
    (every id in branch.heads { larger[at].heads.has(id) })
      and every symbol, child in branch.next { larger[at].next.get(symbol) == child }
  }
}

proof fn still_leads(
  smaller: [Branch],
  larger: [Branch],
  branch: Int,
  symbols: [Symbol],
  id: Size,
) {
  about leads_to(smaller, branch, symbols, id), extends(larger, smaller)
  claim if extends(larger, smaller) and leads_to(smaller, branch, symbols, id) {
    leads_to(larger, branch, symbols, id)
  }

  decreases symbols.size

  if symbols.size > 0
      and smaller.get(branch) is some(here)
      and here.next.get(symbols[0]) is some(child) {
    still_leads(smaller, larger, child, symbols[1..], id)
  }
}

proof fn path_stays(smaller: [Branch], larger: [Branch], from: Int, symbols: [Symbol], to: Int) {
  require extends(larger, smaller), is_path(smaller, from, symbols, to)
  claim is_path(larger, from, symbols, to)
  decreases symbols.size

  if symbols.size > 0 and smaller[from].next.get(symbols[0]) is some(child) {
    path_stays(smaller, larger, child, symbols[1..], to)
  }
}

proof fn path_grows(
  branches: [Branch],
  from: Int,
  symbols: [Symbol],
  to: Int,
  symbol: Symbol,
  next: Size,
) {
  require is_path(branches, from, symbols, to), 0 <= to < branches.size, next < branches.size
  require branches[to].next.get(symbol) == next
  claim is_path(branches, from, symbols + [symbol], next)
  decreases symbols.size

  if symbols.size > 0 and branches[from].next.get(symbols[0]) is some(child) {
    path_grows(branches, child, symbols[1..], to, symbol, next)
  }
}

proof fn path_leads(
  branches: [Branch],
  from: Int,
  start: [Symbol],
  to: Int,
  symbols: [Symbol],
  id: Size,
) {
  require is_path(branches, from, start, to), start.is_prefix_of(symbols)
  require 0 <= to < branches.size, branches[to].heads.has(id)
  claim leads_to(branches, from, symbols, id)
  decreases start.size

  if start.size > 0 and branches[from].next.get(start[0]) is some(child) {
    path_leads(branches, child, start[1..], to, symbols[1..], id)
  }
}

// Whether the symbols are those of `skips` patterns, and then of one that agrees with each term.
spec fn spells<T: Term>(symbols: [Symbol], skips: Int, terms: [read T]) -> Bool {
  decreases symbols.size

  if symbols.size == 0 { return skips <= 0 and terms.size == 0 }
  if skips > 0 {
    return spells(symbols[1..], skips - 1 + symbols[0].argument_count(), terms)
  }

  if terms.size == 0 { return false }
  if symbols[0] is :named(signature) and terms[0].known_name() is some(name) {
    signature.name == name
      and signature.argument_count == terms[0].children().size
      and spells(symbols[1..], 0, terms[0].children() + terms[1..])
  } else {
    spells(symbols[1..], symbols[0].argument_count(), terms[1..])
  }
}

// Whether some symbols that spell the terms lead from this branch to the id.
spec fn is_offered<T: Term>(
  branches: [Branch],
  branch: Int,
  skips: Int,
  terms: [read T],
  id: Size,
) -> Bool {
  any word: Word {
    leads_to(branches, branch, word.symbols, id) and spells(word.symbols, skips, terms)
  }
}

proof fn offered_by<T: Term>(
  branches: [Branch],
  branch: Int,
  symbols: [Symbol],
  skips: Int,
  terms: [read T],
  id: Size,
) {
  about leads_to(branches, branch, symbols, id), spells(symbols, skips, terms)
  claim if leads_to(branches, branch, symbols, id) and spells(symbols, skips, terms) {
    is_offered(branches, branch, skips, terms, id)
  }
}

proof fn pattern_is_skipped<T: Term>(
  pattern: Pattern,
  rest: [Symbol],
  skips: Int,
  later: [read T],
) {
  require skips >= 0, spells(rest, skips, later)
  claim spells(spelling(pattern) + rest, skips + 1, later)

  if pattern is :node(_, arguments) { patterns_are_skipped(arguments, rest, skips, later) }
}

proof fn patterns_are_skipped<T: Term>(
  patterns: [Pattern],
  rest: [Symbol],
  skips: Int,
  later: [read T],
) {
  require skips >= 0, spells(rest, skips, later)
  claim spells(patterns.flat_map(pattern => spelling(pattern)) + rest, skips + patterns.size, later)

  if patterns.size > 0 {
    patterns_are_skipped(patterns[1..], rest, skips, later)
    pattern_is_skipped(
      patterns[0],
      patterns[1..].flat_map(pattern => spelling(pattern)) + rest,
      skips + patterns.size - 1,
      later,
    )
  }
}

proof fn term_is_spelled<T: Term>(pattern: Pattern, term: T, rest: [Symbol], later: [read T]) {
  require agree(pattern, term), spells(rest, 0, later)
  claim spells(spelling(pattern) + rest, 0, [term] + later)

  :node(_, arguments) = pattern else return
  if term.known_name() is none {
    patterns_are_skipped(arguments, rest, 0, later)
  } else {
    terms_are_spelled(arguments, term.children(), rest, later)
  }
}

proof fn terms_are_spelled<T: Term>(
  patterns: [Pattern],
  terms: [T],
  rest: [Symbol],
  later: [read T],
) {
  require patterns.size == terms.size, spells(rest, 0, later)
  require every at, pattern in patterns { agree(pattern, terms[at]) }
  claim spells(patterns.flat_map(pattern => spelling(pattern)) + rest, 0, terms + later)

  if patterns.size > 0 {
    terms_are_spelled(patterns[1..], terms[1..], rest, later)
    term_is_spelled(
      patterns[0],
      terms[0],
      patterns[1..].flat_map(pattern => spelling(pattern)) + rest,
      terms[1..] + later,
    )
  }
}

proof fn agreeing_heads_spell<T: Term>(term: T) {
  claim every head: Pattern {
    if agree(head, term) { spells<T>(spelling(head), 0, [term]) }
  } by {
    term_is_spelled(head, term, [], [])
  }
}
