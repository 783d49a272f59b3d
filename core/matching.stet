// Matches patterns against requests, and fills them in.

import ./pattern { Pattern }
import ./request { Request }
import ./specificity { Parts, becomes, have_a_common_case, is_case_of }

part lemmas/matching

// What each variable of a rule stands for.
pub type Bindings = Map<Text, Request>

// Whether the pattern is the request, if each variable is read as the one thing it's bound to, and
// each blank as whatever is in its place.
pub spec fn fits(pattern: Pattern, bindings: Bindings, request: Request) -> Bool {
  match pattern {
    :variable(name) => bindings.get(name) is some(value) and value == request
    :node(name, arguments) => {
      name == request.name.value
        and arguments.size == request.arguments.size
        and every at, argument in arguments { fits(argument, bindings, request.arguments[at]) }
    }
    :blank => true
  }
}

// Whether each of the pattern's variables is bound, and nothing else is.
pub spec fn binds_just(pattern: Pattern, bindings: Bindings) -> Bool {
  opaque

  every name: Text { bindings.has(name) == pattern.mentions(name) }
}

// Whether some meaning for its variables makes the pattern into the request.
pub spec fn matches(pattern: Pattern, request: Request) -> Bool {
  any bindings: Bindings { fits(pattern, bindings, request) }
}

pub spec fn share_a_request(first: Pattern, second: Pattern) -> Bool {
  any request: Request {
    request.is_collision_free() and matches(first, request) and matches(second, request)
  }
}

// Whether the two requests are the same, other than where the pattern has a blank.
spec fn differ_only_at_blanks(pattern: Pattern, first: Request, second: Request) -> Bool {
  :node(_, arguments) = pattern else return pattern is :blank or first == second
  first.name.value == second.name.value
    and first.arguments.size == arguments.size
    and second.arguments.size == arguments.size
    and every at, argument in arguments {
      differ_only_at_blanks(argument, first.arguments[at], second.arguments[at])
    }
}

// Whatever is put in the places of a head's blanks, it still matches, with the same bindings.
pub proof fn blanks_match_anything(
  head: Pattern,
  bindings: Bindings,
  request: Request,
  other: Request,
) {
  require fits(head, bindings, request), differ_only_at_blanks(head, request, other)
  claim fits(head, bindings, other)

  if head is :node(_, arguments) {
    prove every at, argument in arguments { fits(argument, bindings, other.arguments[at]) } by {
      blanks_match_anything(argument, bindings, request.arguments[at], other.arguments[at])
    }
  }
}

// Returns what the variables have to stand for to make the pattern into the request, or none if
// nothing would.
pub fn bindings_for(pattern: Pattern, request: Request) -> Bindings? {
  claim if result is some(found) { fits(pattern, found, request) and binds_just(pattern, found) }
  claim if result is none {
    every other: Bindings { not fits(pattern, other, request) }
  }

  var bindings = Bindings()
  if bind(pattern, request, edit bindings) { bindings } else { none }
}

fn bind(pattern: Pattern, request: Request, edit bindings: Bindings) -> Bool {
  claim extends(bindings, old bindings)
  claim if result { fits(pattern, bindings, request) }
  claim if result {
    every name: Text {
      bindings.has(name) == ((old bindings).has(name) or pattern.mentions(name))
    }
  }

  claim every other: Bindings {
    if extends(other, old bindings) and fits(pattern, other, request) {
      result and extends(other, bindings)
    }
  }

  match pattern {
    :variable(name) => {
      if bindings.get(name) is some(earlier) { return earlier == request }
      bindings[name] = request
    }
    :node(name, arguments) => {
      if name != request.name.value or arguments.size != request.arguments.size { return false }
      for at, argument in arguments {
        if not bind(argument, request.arguments[at], edit bindings) { return false }
      }
    }
    :blank => {}
  }

  true
}

// Replaces each variable with what it stands for. They all have to be bound.
pub fn fill(pattern: Pattern, bindings: Bindings) -> Request {
  proved require pattern.is_blank_free()
  proved require every name: Text {
    if pattern.mentions(name) { bindings.has(name) }
  }

  claim fits(pattern, bindings, result)

  match pattern {
    :variable(name) => bindings.get(name) else panic("a rule's head binds all of its variables")
    :node(name, arguments) => Request(name, arguments.map(argument => fill(argument, bindings)))
    :blank => panic("no rule has a blank in a premise")
  }
}
