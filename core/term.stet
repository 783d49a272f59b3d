// What heads are looked up by: a request that they may match, or a new head that they may overlap.

import ./matching { matches, share_a_request }
import ./pattern { Pattern }
import ./request { Request }
import ./writing { Nested }

pub trait Term: Nested {
  // It's none for a variable or a blank.
  known_name(self) -> Str?
}

pub Request is Term {
  fn known_name(self) -> Str? { @name.value }
}

pub Pattern is Term {
  fn known_name(self) -> Str? {
    if self is :node(name, _) { name } else { none }
  }
}

// Whether the two have the same name at each place where both have a name.
pub spec fn agree<T: Term>(head: Pattern, term: T) -> Bool {
  if head is :node(name, arguments) and term.known_name() is some(other_name) {
    name == other_name
      and arguments.size == term.children().size
      and every at, argument in arguments { agree(argument, term.children()[at]) }
  }
}

pub proof fn match_agrees(head: Pattern, request: Request) {
  about matches(head, request), agree(head, request)
  claim if matches(head, request) { agree(head, request) }

  if matches(head, request) and head is :node(_, arguments) {
    prove every at, argument in arguments { agree(argument, request.arguments[at]) } by {
      match_agrees(argument, request.arguments[at])
    }
  }
}

pub proof fn overlaps_agree(first: Pattern, second: Pattern) {
  about share_a_request(first, second), agree(first, second)
  claim if share_a_request(first, second) { agree(first, second) }

  prove every request: Request {
    if matches(first, request) and matches(second, request) { agree(first, second) }
  } by {
    matches_agree(first, second, request)
  }
}

proof fn matches_agree(first: Pattern, second: Pattern, request: Request) {
  require matches(first, request), matches(second, request)
  claim agree(first, second)

  if first is :node(_, arguments) and second is :node(_, others) {
    prove every at, argument in arguments { agree(argument, others[at]) } by {
      matches_agree(argument, others[at], request.arguments[at])
    }
  }
}
