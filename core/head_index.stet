// Finds the few heads that are worth trying, so that neither adding a rule nor choosing one has to
// look at all the others.
//
// It's a trie of the heads' symbols, read from left to right (a discrimination tree). It treats all
// variables alike, so it may offer a head that doesn't fit, but it never leaves out one that does.

import ./pattern { Pattern }
import ./request { Request }

// Only this many of a head's symbols are indexed, which bounds the searches' recursion.
const max_symbols = 256

// A name comes with its number of arguments, whose symbols follow it.
type Symbol = variable | named(Text, Size)

// `heads` has the ids of those whose indexed symbols end here.
type Branch { heads: List<Size> = [], next: Map<Symbol, Size> = Map() }

// The first branch is the root.
pub type HeadIndex { branches: List<Branch> }
  // A branch only leads to later ones, which is why the searches end.
  claim every at, branch in @branches {
    every _, child in branch.next { at < child < @branches.size }
  }

pub fn HeadIndex.new() -> HeadIndex { HeadIndex { branches: [Branch {}] } }

pub fn HeadIndex.add(edit self, head: Pattern, id: Size) {
  var branch: Size = 0
  for symbol in symbols_of(head).first_items(max_symbols) {
    unused = @branches.size
    branch = @branches[branch].next.get_or_insert(symbol, unused)
    if branch == unused { @branches.push(Branch {}) }
  }

  @branches[branch].heads.push(id)
}

// Returns the ids of the heads that may match the request.
pub fn HeadIndex.may_match(self, request: Request) -> List<Size> {
  var unread: List<Request> = [request], found = List<Size>()
  @find_matches(0, edit unread, edit found)
  found
}

// `unread` has the parts of the request that are left, with the next one last. It's put back as it
// was. A request may be too large to list its symbols, so it's only opened as far as the trie goes.
fn HeadIndex.find_matches(self, branch: Size, edit unread: List<Request>, edit found: List<Size>) {
  claim terminates
  decreases @branches.size - branch

  Branch { heads, next } = @branches[branch]
  found.extend(heads)
  part = unread.pop() else return

  // allow(deep-input): each call goes down the trie, which has at most max_symbols levels.
  if next.get(:variable) is some(child) { @find_matches(child, edit unread, edit found) }
  if next.get(:named(part.name, part.arguments.size)) is some(child) {
    size_before = unread.size
    for argument in reverse part.arguments { unread.push(argument) }
    @find_matches(child, edit unread, edit found)
    unread.truncate(size_before)
  }

  unread.push(part)
}

// Returns the ids of the heads that may overlap this one, in increasing order.
pub fn HeadIndex.may_overlap(self, head: Pattern) -> List<Size> {
  var found = List<Size>()
  @find_overlaps(0, symbols_of(head), 0, edit found)
  found.sorted()
}

// `skips` counts the trie's subtrees that come before `unread`, and that a variable stands for.
fn HeadIndex.find_overlaps(
  self,
  branch: Size,
  unread: [Symbol],
  skips: Int,
  edit found: List<Size>,
) {
  claim terminates
  decreases (@branches.size - branch, unread.size)

  Branch { heads, next } = @branches[branch]
  if skips > 0 {
    found.extend(heads)
    for symbol, child in next {
      // allow(deep-input): at least every other call goes down the trie.
      @find_overlaps(child, unread, skips - 1 + symbol.argument_count(), edit found)
    }
  } else if unread is [:variable, ..] {
    @find_overlaps(branch, unread[1..], 1, edit found)
  } else {
    found.extend(heads)
    symbol = unread.first() else return
    if next.get(:variable) is some(child) {
      @find_overlaps(child, after_tree(unread), 0, edit found)
    }

    if next.get(symbol) is some(child) { @find_overlaps(child, unread[1..], 0, edit found) }
  }
}

fn Symbol.argument_count(self) -> Size {
  match self {
    :variable => 0
    :named(_, count) => count
  }
}

// The symbols that follow the first whole tree.
fn after_tree(symbols: [Symbol]) -> [Symbol] {
  var unfinished = 1
  for at, symbol in symbols {
    unfinished += symbol.argument_count() - 1
    if unfinished == 0 { return symbols[at + 1..] }
  }

  panic("a name's arguments all follow it")
}

fn symbols_of(pattern: Pattern) -> List<Symbol> {
  var symbols = List<Symbol>()
  add_symbols(pattern, edit symbols)
  symbols
}

fn add_symbols(pattern: Pattern, edit symbols: List<Symbol>) {
  match pattern {
    :variable(_) => symbols.push(:variable)
    :node(name, arguments) => {
      symbols.push(:named(name, arguments.size))
      for argument in arguments { add_symbols(argument, edit symbols) }
    }
  }
}
