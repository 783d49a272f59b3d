// Matches patterns against requests, and fills them in.

import ./pattern { Pattern }
import ./request { Request }

// What each variable of a rule stands for.
pub type Bindings = Map<Text, Request>

// Returns what the variables have to stand for to make the pattern into the request, or none if
// nothing would.
pub fn bindings_for(pattern: Pattern, request: Request) -> Bindings? {
  var bindings = Bindings()
  if bind(pattern, request, edit bindings) { bindings } else { none }
}

fn bind(pattern: Pattern, request: Request, edit bindings: Bindings) -> Bool {
  match pattern {
    :variable(name) => {
      if bindings.get(name) is some(earlier) { return earlier == request }
      bindings[name] = request
    }
    :node(name, arguments) => {
      if name != request.name or arguments.size != request.arguments.size { return false }
      for at, argument in arguments {
        if not bind(argument, request.arguments[at], edit bindings) { return false }
      }
    }
  }

  true
}

// Replaces each variable with what it stands for. They all have to be bound.
pub fn fill(pattern: Pattern, bindings: Bindings) -> Request {
  match pattern {
    :variable(name) => bindings.get(name) else panic("a rule's head binds all of its variables")
    :node(name, arguments) => Request(name, arguments.map(argument => fill(argument, bindings)))
  }
}

// Whether `general` matches every request that `specific` does.
pub fn covers(general: Pattern, specific: Pattern) -> Bool {
  var parts = Map<Text, Pattern>()
  bind_parts(general, specific, edit parts)
}

// Like `bind`, but for another pattern, whose variables are treated as names that nothing else has.
fn bind_parts(general: Pattern, specific: Pattern, edit parts: Map<Text, Pattern>) -> Bool {
  match general {
    :variable(name) => {
      if parts.get(name) is some(earlier) { return earlier == specific }
      parts[name] = specific
    }
    :node(name, arguments) => {
      :node(other_name, other_arguments) = specific else return false
      if name != other_name or arguments.size != other_arguments.size { return false }
      for at, argument in arguments {
        if not bind_parts(argument, other_arguments[at], edit parts) { return false }
      }
    }
  }

  true
}
