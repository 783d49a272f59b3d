// Why the index never leaves out a head that overlaps.

part of place_index

// Whether each part of the pattern is recorded under this id, at the place where it stands.
spec fn holds(place: Place, pattern: Pattern, id: Size) -> Bool {
  match pattern {
    :variable(_) | :blank => place.variables.has(id)
    :node(name, arguments) => {
      place.named.get((name, arguments.size)) is some(named)
        and named.ids.has(id)
        and every at, argument in arguments {
          at < named.arguments.size and holds(named.arguments[at], argument, id)
        }
    }
  }
}

// Whether the two have the same name at each place where both have a name.
spec fn agree(first: Pattern, second: Pattern) -> Bool {
  if first is :node(name, arguments) and second is :node(other_name, others) {
    name == other_name
      and arguments.size == others.size
      and every at, argument in arguments { agree(argument, others[at]) }
  }
}

proof fn overlaps_agree(first: Pattern, second: Pattern) {
  about share_a_request(first, second), agree(first, second)
  claim if share_a_request(first, second) { agree(first, second) }

  prove every request: Request {
    if matches(first, request) and matches(second, request) { agree(first, second) }
  } by {
    matches_agree(first, second, request)
  }
}

proof fn matches_agree(first: Pattern, second: Pattern, request: Request) {
  require matches(first, request), matches(second, request)
  claim agree(first, second)

  if first is :node(_, arguments) and second is :node(_, others) {
    prove every at, argument in arguments { agree(argument, others[at]) } by {
      matches_agree(argument, others[at], request.arguments[at])
    }
  }
}
