// Finds the few heads that are worth comparing with a request or a new head, so that neither
// choosing a rule nor adding one has to look at them all.
//
// It keeps two indexes, since each is slow where the other is quick. The trie is slow if many heads
// agree with the start of a term in different ways, as those like Make(Env(On, ?_, On), S5) do. The
// places are slow if many heads have each of the term's names, as in Make(T7, R3, S42).
//
// Both treat all variables and blanks alike, so a head that's offered may not match or overlap, but
// one that does is never left out.

import ./head_trie { HeadTrie }
import ./index_tuning { checks_per_fork_for_head, checks_per_fork_for_request, few_forks }
import ./matching { matches, share_a_request }
import ./pattern { Pattern }
import ./place_index { PlaceIndex }
import ./request { Request }
import ./term { Term, agree }

pub type HeadIndex { trie: HeadTrie, places: PlaceIndex }

// Whether the head has been added under this id.
pub spec fn HeadIndex.holds(self, head: Pattern, id: Size) -> Bool {
  @trie.holds(head, id) and @places.holds(head, id)
}

pub fn HeadIndex.new() -> HeadIndex { HeadIndex { trie: HeadTrie(), places: PlaceIndex() } }

pub fn HeadIndex.add(edit self, head: Pattern, id: Size) {
  claim @holds(head, id)
  claim every other: Pattern {
    every other_id: Size {
      if (old self).holds(other, other_id) { @holds(other, other_id) }
    }
  }

  @trie.add(head, id)
  @places.add(head, id)
}

// Returns the ids of the heads that may match the request.
pub fn HeadIndex.may_match(self, request: Request) -> List<Size> {
  claim every head: Pattern {
    every id: Size {
      if @holds(head, id) and matches(head, request) { result.has(id) }
    }
  }

  @search(request, checks_per_fork_for_request)
}

// Returns the ids of the heads that may overlap this one, in increasing order.
pub fn HeadIndex.may_overlap(self, head: Pattern) -> List<Size> {
  claim result.is_sorted()
  claim every other: Pattern {
    every id: Size {
      if @holds(other, id) and share_a_request(other, head) { result.has(id) }
    }
  }

  @search(head, checks_per_fork_for_head).sorted()
}

fn HeadIndex.search<T: Term>(self, term: T, checks_per_fork: Size) -> List<Size> {
  claim every head: Pattern {
    every id: Size {
      if @holds(head, id) and agree(head, term) { result.has(id) }
    }
  }

  if @trie.search(term, few_forks) is :found(ids) { return ids }

  // The trie gets another try, for about as long as the places would take.
  plan = @places.plan(term)
  max_forks = plan.cost() / checks_per_fork
  if max_forks > few_forks and @trie.search(term, max_forks) is :found(ids) { return ids }
  plan.run()
}
