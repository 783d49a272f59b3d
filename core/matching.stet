// Matches patterns against requests, and fills them in.

import ./pattern { Pattern }
import ./request { Request }
import ./specificity { Parts, becomes, have_a_common_case, is_case_of }

part lemmas/matching

// What each variable of a rule stands for.
pub type Bindings = Map<Text, Request>

// Whether the pattern is the request, if each variable is read as the one thing it's bound to, and
// each blank as whatever is in its place.
pub spec fn fits(pattern: Pattern, bindings: Bindings, request: Request) -> Bool {
  match pattern {
    :variable(name) => bindings.get(name) is some(value) and value == request
    :node(name, arguments) => {
      name == request.name
        and arguments.size == request.arguments.size
        and every at, argument in arguments { fits(argument, bindings, request.arguments[at]) }
    }
    :blank => true
  }
}

// Whether some meaning for its variables makes the pattern into the request.
pub spec fn matches(pattern: Pattern, request: Request) -> Bool {
  any bindings: Bindings { fits(pattern, bindings, request) }
}

pub spec fn share_a_request(first: Pattern, second: Pattern) -> Bool {
  any request: Request {
    request.is_collision_free() and matches(first, request) and matches(second, request)
  }
}

// Returns what the variables have to stand for to make the pattern into the request, or none if
// nothing would.
pub fn bindings_for(pattern: Pattern, request: Request) -> Bindings? {
  claim if result is some(found) { fits(pattern, found, request) }
  claim if result is none {
    every other: Bindings { not fits(pattern, other, request) }
  }

  var bindings = Bindings()
  if bind(pattern, request, edit bindings) { bindings } else { none }
}

fn bind(pattern: Pattern, request: Request, edit bindings: Bindings) -> Bool {
  claim extends(bindings, old bindings)
  claim if result { fits(pattern, bindings, request) }
  claim every other: Bindings {
    if extends(other, old bindings) and fits(pattern, other, request) {
      result and extends(other, bindings)
    }
  }

  match pattern {
    :variable(name) => {
      if bindings.get(name) is some(earlier) { return earlier == request }
      bindings[name] = request
    }
    :node(name, arguments) => {
      if name != request.name or arguments.size != request.arguments.size { return false }
      for at, argument in arguments {
        if not bind(argument, request.arguments[at], edit bindings) { return false }
      }
    }
    :blank => {}
  }

  true
}

// Replaces each variable with what it stands for. They all have to be bound.
pub fn fill(pattern: Pattern, bindings: Bindings) -> Request {
  proved require pattern.is_blank_free()
  proved require every name: Text {
    if pattern.mentions(name) { bindings.has(name) }
  }

  claim fits(pattern, bindings, result)

  match pattern {
    :variable(name) => bindings.get(name) else panic("a rule's head binds all of its variables")
    :node(name, arguments) => Request(name, arguments.map(argument => fill(argument, bindings)))
    :blank => panic("no rule has a blank in a premise")
  }
}
