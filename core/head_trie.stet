// Finds the heads that may match a request, by a trie of their symbols, read from left to right (a
// discrimination tree).

import ./matching { Bindings, fits, matches }
import ./pattern { Pattern }
import ./request { Request }

part lemmas/head_trie

// Only this many of a head's symbols are indexed, which bounds the search's recursion.
const max_symbols = 256

// A name comes with its number of arguments, whose symbols follow it.
type Symbol = variable | named(Text, Size)

// `heads` has the ids of those whose indexed symbols end here.
type Branch { heads: List<Size> = [], next: Map<Symbol, Size> = Map() }

// The first branch is the root.
pub type HeadTrie { branches: List<Branch> }
  claim @branches.size > 0
  // A branch only leads to later ones, which is why the search ends.
  claim every at, branch in @branches {
    every _, child in branch.next { at < child < @branches.size }
  }

// Whether the head has been added under this id.
pub spec fn HeadTrie.holds(self, head: Pattern, id: Size) -> Bool {
  leads_to(@branches, 0, spelling(head), id)
}

pub fn HeadTrie.new() -> HeadTrie { HeadTrie { branches: [Branch {}] } }

pub fn HeadTrie.add(edit self, head: Pattern, id: Size) {
  claim @holds(head, id)
  claim every other: Pattern {
    every other_id: Size {
      if (old self).holds(other, other_id) { @holds(other, other_id) }
    }
  }

  symbols = symbols_of(head)
  var branch: Size = 0
  for done, symbol in symbols.first_items(max_symbols) {
    // The symbols so far lead to `branch`, and the other heads can still be found.
    invariant is_path(@branches, 0, symbols[..done], branch) and extends(@branches, old @branches)

    spec before = @branches
    spec from = branch
    unused = @branches.size
    branch = @branches[branch].next.get_or_insert(symbol, unused)
    if branch == unused { @branches.push(Branch {}) }
    prove extends(@branches, before)
    proof path_grows(@branches, 0, symbols[..done], from, symbol, branch)
  }

  spec before = @branches
  @branches[branch].heads.push(id)
  proof path_stays(before, @branches, 0, symbols.first_items(max_symbols), branch)
  proof path_leads(@branches, 0, symbols.first_items(max_symbols), branch, symbols, id)
}

// Returns the ids of the heads that may match the request, or none if that takes too many forks. A
// fork is each way on from a branch after the first, or each head at one after the first.
pub fn HeadTrie.search(self, request: Request, max_forks: Size) -> List<Size>? {
  claim if result is some(found) {
    every head: Pattern {
      every id: Size {
        if @holds(head, id) and matches(head, request) { found.has(id) }
      }
    }
  }

  var unread: List<Request> = [request], found = List<Size>(), forks = Forks { left: max_forks }
  @find_matches(0, edit unread, edit found, edit forks) catch OutOfForks(_) { return none }
  found
}

type Forks { left: Size }
type OutOfForks {}

fn Forks.spend(edit self, ways: Size) {
  if ways - 1 > @left { fail OutOfForks {} }
  if ways > 1 { @left -= ways - 1 }
}

// `unread` has the parts of the request that are left, with the next one last. It's put back as it
// was. A request may be too large to list its symbols, so it's only opened as far as the trie goes.
fn HeadTrie.find_matches(
  self,
  branch: Size,
  edit unread: List<Request>,
  edit found: List<Size>,
  edit forks: Forks,
) {
  claim terminates
  claim if succeeds { identical(unread, old unread) }
  claim every id in old found { found.has(id) }
  claim every id: Size {
    if succeeds and is_offered(@branches, branch, (old unread).reversed(), id) { found.has(id) }
  }

  decreases @branches.size - branch

  Branch { heads, next } = @branches[branch]
  forks.spend(heads.size)
  found.extend(heads)
  part = unread.pop() else return
  spec later = unread.reversed()
  prove identical((old unread).reversed(), [part] + later)

  by_variable = next.get(:variable)
  by_name = next.get(:named(part.name, part.arguments.size))
  forks.spend(Int(by_variable is not none) + Int(by_name is not none))

  // allow(deep-input): each call goes down the trie, which has at most max_symbols levels.
  if by_variable is some(child) { @find_matches(child, edit unread, edit found, edit forks) }
  if by_name is some(child) {
    size_before = unread.size
    for argument in reverse part.arguments { unread.push(argument) }
    prove identical(unread.reversed(), part.arguments.value + later)
    @find_matches(child, edit unread, edit found, edit forks)
    unread.truncate(size_before)
  }

  unread.push(part)
}

fn symbols_of(pattern: Pattern) -> List<Symbol> {
  claim result == spelling(pattern)

  var symbols = List<Symbol>()
  add_symbols(pattern, edit symbols)
  symbols
}

fn add_symbols(pattern: Pattern, edit symbols: List<Symbol>) {
  claim symbols == old symbols + spelling(pattern)

  match pattern {
    :variable(_) | :blank => symbols.push(:variable)
    :node(name, arguments) => {
      symbols.push(:named(name, arguments.size))
      for argument in arguments { add_symbols(argument, edit symbols) }
    }
  }
}
