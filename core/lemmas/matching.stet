// Why matching is exact, and why heads that match one request have a case in common.

part of matching

spec fn extends(larger: Bindings, smaller: Bindings) -> Bool {
  every name, value in smaller { larger.get(name) is some(same) and same == value }
}

proof fn still_fits(pattern: Pattern, smaller: Bindings, larger: Bindings, request: Request) {
  about fits(pattern, smaller, request), extends(larger, smaller)
  claim if extends(larger, smaller) and fits(pattern, smaller, request) {
    fits(pattern, larger, request)
  }

  if pattern is :node(_, arguments) and arguments.size == request.arguments.size {
    prove every at, argument in arguments {
      if extends(larger, smaller) and fits(argument, smaller, request.arguments[at]) {
        fits(argument, larger, request.arguments[at])
      }
    } by {
      still_fits(argument, smaller, larger, request.arguments[at])
    }
  }
}

pub proof fn shared_request_is_a_case(first: Pattern, second: Pattern) {
  about share_a_request(first, second)
  claim if share_a_request(first, second) { have_a_common_case(first, second) }

  prove every request: Request {
    if request.is_collision_free() and matches(first, request) and matches(second, request) {
      have_a_common_case(first, second)
    }
  } by {
    // The common case is the request itself.
    match_is_a_case(first, request)
    match_is_a_case(second, request)
  }
}

proof fn match_is_a_case(pattern: Pattern, request: Request) {
  require request.is_collision_free(), matches(pattern, request)
  claim is_case_of(request.as_pattern(), pattern)

  prove every bindings: Bindings {
    if fits(pattern, bindings, request) { is_case_of(request.as_pattern(), pattern) }
  } by {
    fit_becomes(pattern, bindings, request, request)
  }
}

proof fn fit_becomes(pattern: Pattern, bindings: Bindings, request: Request, whole: Request) {
  require whole.is_collision_free(), fits(pattern, bindings, request)
  require is_inside(request, whole)
  claim becomes(pattern, parts_for(bindings, whole), request.as_pattern())

  if pattern is :node(_, arguments) {
    prove every at, argument in arguments {
      becomes(argument, parts_for(bindings, whole), request.arguments[at].as_pattern())
    } by {
      fit_becomes(argument, bindings, request.arguments[at], whole)
    }
  }
}

spec fn is_inside(request: Request, whole: Request) -> Bool {
  every part in request.parts() {
    any same in whole.parts() { identical(same, part) }
  }
}

// For each variable, the part of `whole` that it stands for.
spec fn parts_for(bindings: Bindings, whole: Request) -> Parts {
  claim every name, value in bindings { result.get(name) == pattern_for(value, whole) }
  claim every _, part in result { part.is_blank_free() }

  var parts = Parts()
  for entry in bindings.entry_list() {
    parts = parts.with_entry(entry.key, pattern_for(entry.value, whole))
  }

  parts
}

spec fn pattern_for(value: Request, whole: Request) -> Pattern {
  at = whole.parts().find_where(part => part == value) else return value.as_pattern()
  whole.parts()[at].as_pattern()
}

pub proof fn fit_binds(pattern: Pattern, bindings: Bindings, request: Request, name: Text) {
  about fits(pattern, bindings, request), pattern.mentions(name)
  claim if fits(pattern, bindings, request) and pattern.mentions(name) { bindings.has(name) }

  if pattern is :node(_, arguments) and arguments.size == request.arguments.size {
    prove every at, argument in arguments {
      if fits(argument, bindings, request.arguments[at]) and argument.mentions(name) {
        bindings.has(name)
      }
    } by {
      fit_binds(argument, bindings, request.arguments[at], name)
    }
  }
}
