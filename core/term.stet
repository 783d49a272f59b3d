// What heads are looked up by: a request that they may match, or a new head that they may overlap.

import ./matching { matches, share_a_request }
import ./pattern { Pattern }
import ./request { Request }
import ./writing { Nested }

part lemmas/term

pub trait Term: Nested {
  // It's none for a variable or a blank.
  known_name(self) -> Str?
}

pub Request is Term {
  fn known_name(self) -> Str? { @name.value }
}

pub Pattern is Term {
  fn known_name(self) -> Str? {
    if self is :node(name, _) { name } else { none }
  }
}

// A name with its number of arguments, which is what the indexes tell parts apart by.
pub data Signature { name: Text, argument_count: Size }

// Whether the two have the same name at each place where both have a name.
pub spec fn agree<T: Term>(head: Pattern, term: T) -> Bool {
  if head is :node(name, arguments) and term.known_name() is some(other_name) {
    name == other_name
      and arguments.size == term.children().size
      and every at, argument in arguments { agree(argument, term.children()[at]) }
  }
}
