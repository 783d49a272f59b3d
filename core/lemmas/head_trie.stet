// Why the index never leaves out a head that fits.

part of head_trie

// Symbols that a claim can range over, however many there are.
spec data Word { symbols: List<Symbol> }

// All of a pattern's symbols, from left to right.
spec fn spelling(pattern: Pattern) -> [Symbol] {
  match pattern {
    :variable(_) | :blank => [:variable]
    :node(name, arguments) => {
      [Symbol.named(name, arguments.size)] + arguments.flat_map(argument => spelling(argument))
    }
  }
}

// Whether following some or all of the symbols from this branch comes to one that has the id.
spec fn leads_to(branches: [Branch], branch: Int, symbols: [Symbol], id: Size) -> Bool {
  decreases symbols.size

  Branch { heads, next } = branches.get(branch) else return false
  heads.has(id)
    or symbols.size > 0
      and next.get(symbols[0]) is some(child)
      and leads_to(branches, child, symbols[1..], id)
}

// Whether following all of the symbols goes from one branch to the other.
spec fn is_path(branches: [Branch], from: Int, symbols: [Symbol], to: Int) -> Bool {
  decreases symbols.size

  Branch { next, .. } = branches.get(from) else return false
  if symbols.size == 0 { return from == to }
  next.get(symbols[0]) is some(child) and is_path(branches, child, symbols[1..], to)
}

// Whether every id and every link is still there.
spec fn extends(larger: [Branch], smaller: [Branch]) -> Bool {
  smaller.size <= larger.size and every at, branch in smaller {
    (every id in branch.heads { larger[at].heads.has(id) })
      and every symbol, child in branch.next { larger[at].next.get(symbol) == child }
  }
}

proof fn still_leads(
  smaller: [Branch],
  larger: [Branch],
  branch: Int,
  symbols: [Symbol],
  id: Size,
) {
  about leads_to(smaller, branch, symbols, id), extends(larger, smaller)
  claim if extends(larger, smaller) and leads_to(smaller, branch, symbols, id) {
    leads_to(larger, branch, symbols, id)
  }

  decreases symbols.size

  if symbols.size > 0
      and smaller.get(branch) is some(here)
      and here.next.get(symbols[0]) is some(child) {
    still_leads(smaller, larger, child, symbols[1..], id)
  }
}

proof fn path_stays(smaller: [Branch], larger: [Branch], from: Int, symbols: [Symbol], to: Int) {
  require extends(larger, smaller), is_path(smaller, from, symbols, to)
  claim is_path(larger, from, symbols, to)
  decreases symbols.size

  if symbols.size > 0 and smaller[from].next.get(symbols[0]) is some(child) {
    path_stays(smaller, larger, child, symbols[1..], to)
  }
}

proof fn path_grows(
  branches: [Branch],
  from: Int,
  symbols: [Symbol],
  to: Int,
  symbol: Symbol,
  next: Size,
) {
  require is_path(branches, from, symbols, to), 0 <= to < branches.size, next < branches.size
  require branches[to].next.get(symbol) == next
  claim is_path(branches, from, symbols + [symbol], next)
  decreases symbols.size

  if symbols.size > 0 and branches[from].next.get(symbols[0]) is some(child) {
    path_grows(branches, child, symbols[1..], to, symbol, next)
  }
}

proof fn path_leads(
  branches: [Branch],
  from: Int,
  start: [Symbol],
  to: Int,
  symbols: [Symbol],
  id: Size,
) {
  require is_path(branches, from, start, to), start.is_prefix_of(symbols)
  require 0 <= to < branches.size, branches[to].heads.has(id)
  claim leads_to(branches, from, symbols, id)
  decreases start.size

  if start.size > 0 and branches[from].next.get(start[0]) is some(child) {
    path_leads(branches, child, start[1..], to, symbols[1..], id)
  }
}

// Whether the symbols are those of the requests, one after another, where a variable stands for any
// part.
spec fn spells(symbols: [Symbol], requests: [Request]) -> Bool {
  decreases symbols.size

  if symbols.size == 0 or requests.size == 0 { return symbols.size == requests.size }
  match symbols[0] {
    :variable => spells(symbols[1..], requests[1..])
    :named(name, count) => {
      name == requests[0].name
        and count == requests[0].arguments.size
        and spells(symbols[1..], requests[0].arguments.value + requests[1..])
    }
  }
}

// Whether some symbols that spell the requests lead from this branch to the id.
spec fn is_offered(branches: [Branch], branch: Int, requests: [Request], id: Size) -> Bool {
  any word: Word {
    leads_to(branches, branch, word.symbols, id) and spells(word.symbols, requests)
  }
}

proof fn offered_by(
  branches: [Branch],
  branch: Int,
  symbols: [Symbol],
  requests: [Request],
  id: Size,
) {
  about leads_to(branches, branch, symbols, id), spells(symbols, requests)
  claim if leads_to(branches, branch, symbols, id) and spells(symbols, requests) {
    is_offered(branches, branch, requests, id)
  }
}

proof fn fit_is_spelled(
  pattern: Pattern,
  bindings: Bindings,
  request: Request,
  rest: [Symbol],
  later: [Request],
) {
  require fits(pattern, bindings, request), spells(rest, later)
  claim spells(spelling(pattern) + rest, [request] + later)

  if pattern is :node(_, arguments) {
    fits_are_spelled(arguments, bindings, request.arguments.value, rest, later)
  }
}

proof fn fits_are_spelled(
  patterns: [Pattern],
  bindings: Bindings,
  requests: [Request],
  rest: [Symbol],
  later: [Request],
) {
  require patterns.size == requests.size, spells(rest, later)
  require every at, pattern in patterns { fits(pattern, bindings, requests[at]) }
  claim spells(patterns.flat_map(pattern => spelling(pattern)) + rest, requests + later)

  if patterns.size > 0 {
    fits_are_spelled(patterns[1..], bindings, requests[1..], rest, later)
    fit_is_spelled(
      patterns[0],
      bindings,
      requests[0],
      patterns[1..].flat_map(pattern => spelling(pattern)) + rest,
      requests[1..] + later,
    )
  }
}

proof fn match_is_spelled(pattern: Pattern, request: Request) {
  about matches(pattern, request), spelling(pattern)
  claim if matches(pattern, request) { spells(spelling(pattern), [request]) }

  prove every bindings: Bindings {
    if fits(pattern, bindings, request) { spells(spelling(pattern), [request]) }
  } by {
    fit_is_spelled(pattern, bindings, request, [], [])
  }
}
