// Finds the heads that may agree with a term, by a trie of their symbols, read from left to right
// (a discrimination tree).

import ./index_tuning { max_trie_depth }
import ./pattern { Pattern }
import ./term { Signature, Term, agree }

part lemmas/head_trie

// A name's symbol is followed by those of its arguments. A blank counts as a variable.
type Symbol = variable | named(Signature)

// `heads` has the ids of those whose indexed symbols end here.
type Branch { heads: List<Size> = [], next: Map<Symbol, Size> = Map() }

// The first branch is the root.
pub type HeadTrie { branches: List<Branch> }
  claim @branches.size > 0
  // A branch only leads to later ones, which is why the search ends.
  claim every at, branch in @branches {
    every _, child in branch.next { at < child < @branches.size }
  }

// Whether the head has been added under this id.
pub spec fn HeadTrie.holds(self, head: Pattern, id: Size) -> Bool {
  leads_to(@branches, 0, spelling(head), id)
}

pub fn HeadTrie.new() -> HeadTrie { HeadTrie { branches: [Branch {}] } }

pub fn HeadTrie.add(edit self, head: Pattern, id: Size) {
  claim @holds(head, id)
  claim every other: Pattern {
    every other_id: Size {
      if (old self).holds(other, other_id) { @holds(other, other_id) }
    }
  }

  symbols = symbols_of(head)
  var branch: Size = 0
  for done, symbol in symbols.first_items(max_trie_depth) {
    // The symbols so far lead to `branch`, and the other heads can still be found.
    invariant is_path(@branches, 0, symbols[..done], branch) and extends(@branches, old @branches)

    spec before = @branches
    spec from = branch
    unused = @branches.size
    branch = @branches[branch].next.get_or_insert(symbol, unused)
    if branch == unused { @branches.push(Branch {}) }
    prove extends(@branches, before)
    proof path_grows(@branches, 0, symbols[..done], from, symbol, branch)
  }

  spec before = @branches
  @branches[branch].heads.push(id)
  proof path_stays(before, @branches, 0, symbols.first_items(max_trie_depth), branch)
  proof path_leads(@branches, 0, symbols.first_items(max_trie_depth), branch, symbols, id)
}

pub type Attempt = found(List<Size>) | gave_up

// Finds the ids of the heads that may agree with the term, unless that takes too many forks. A fork
// is each way on from a branch after the first, or each head at one after the first.
pub fn HeadTrie.search<T: Term>(self, term: T, max_forks: Size) -> Attempt {
  claim if result is :found(found) {
    every head: Pattern {
      every id: Size {
        if @holds(head, id) and agree(head, term) { found.has(id) }
      }
    }
  }

  proof agreeing_heads_spell(term)
  var unread: List<read T> = [term], walk = Walk { forks_left: max_forks }
  @visit(0, 0, edit unread, edit walk) catch OutOfForks(_) { return :gave_up }
  :found(walk.found)
}

type Walk { found: List<Size> = [], forks_left: Size }
type OutOfForks {}

fn Walk.fork(edit self, ways: Size) {
  if ways <= 1 { return }
  @forks_left = Size.of(@forks_left - (ways - 1)) else fail OutOfForks {}
}

// `unread` has the parts of the term that are left, with the next one last. It's put back as it
// was, unless the walk gives up. A request may be too large to list its symbols, so it's only
// opened as far as the trie goes.
//
// Before those come `skips` parts of each head, which lie under one of the term's variables.
fn HeadTrie.visit<T: Term>(
  self,
  branch: Size,
  skips: Int,
  edit unread: List<read T>,
  edit walk: Walk,
) {
  claim terminates
  claim if succeeds { identical(unread, old unread) }
  claim every id in old walk.found { walk.found.has(id) }
  claim every id: Size {
    if succeeds and is_offered(@branches, branch, skips, (old unread).reversed(), id) {
      walk.found.has(id)
    }
  }

  decreases (@branches.size - branch, 1)

  Branch { heads, next } = @branches[branch]
  walk.fork(heads.size)
  walk.found.extend(heads)

  // allow(deep-input): each visit is further down the trie, which is at most max_trie_depth deep.
  if skips > 0 { return @skip(branch, skips, edit unread, edit walk) }

  part = unread.pop() else return
  spec later = unread.reversed()
  prove identical((old unread).reversed(), [part] + later)
  if part.known_name() is some(name) {
    by_variable = next.get(:variable)
    by_name = next.get(:named(Signature { name, argument_count: part.children().size }))
    walk.fork(Int(by_variable is not none) + Int(by_name is not none))

    if by_variable is some(child) { @visit(child, 0, edit unread, edit walk) }
    if by_name is some(child) {
      size_before = unread.size
      for argument in reverse part.children() { unread.push(argument) }
      prove identical(unread.reversed(), part.children() + later)
      @visit(child, 0, edit unread, edit walk)
      unread.truncate(size_before)
    }
  } else {
    @skip(branch, 1, edit unread, edit walk)
  }

  unread.push(part)
}

// Goes on from a branch by every symbol, as the start of the first of `skips` parts.
fn HeadTrie.skip<T: Term>(
  self,
  branch: Size,
  skips: Int,
  edit unread: List<read T>,
  edit walk: Walk,
) {
  proved require skips > 0 and branch < @branches.size
  proved require every id in @branches[branch].heads { walk.found.has(id) }
  claim terminates
  claim if succeeds { identical(unread, old unread) }
  claim every id in old walk.found { walk.found.has(id) }
  claim every id: Size {
    if succeeds and is_offered(@branches, branch, skips, (old unread).reversed(), id) {
      walk.found.has(id)
    }
  }

  decreases (@branches.size - branch, 0)

  next = @branches[branch].next
  walk.fork(next.size)
  for symbol, child in next {
    invariant every done, reached in next {
      left = skips - 1 + done.argument_count()
      every id: Size {
        if not _rest.has(done) and is_offered(@branches, reached, left, unread.reversed(), id) {
          walk.found.has(id)
        }
      }
    }

    @visit(child, skips - 1 + symbol.argument_count(), edit unread, edit walk)
  }
}

fn Symbol.argument_count(self) -> Size {
  match self {
    :variable => 0
    :named(signature) => signature.argument_count
  }
}

fn symbols_of(pattern: Pattern) -> List<Symbol> {
  claim result == spelling(pattern)

  var symbols = List<Symbol>()
  add_symbols(pattern, edit symbols)
  symbols
}

fn add_symbols(pattern: Pattern, edit symbols: List<Symbol>) {
  claim symbols == old symbols + spelling(pattern)

  match pattern {
    :variable(_) | :blank => symbols.push(:variable)
    :node(name, arguments) => {
      symbols.push(:named(Signature { name, argument_count: arguments.size }))
      for argument in arguments { add_symbols(argument, edit symbols) }
    }
  }
}
