// Why the index never leaves out a head that agrees with a term.

part of place_index

// Whether each part of the pattern is recorded under this id, at the place where it stands.
spec fn holds(place: Place, pattern: Pattern, id: Size) -> Bool {
  match pattern {
    :variable(_) | :blank => place.variables.has(id)
    :node(name, arguments) => {
      place.named.get((name, arguments.size)) is some(named)
        and named.ids.has(id)
        and every at, argument in arguments {
          at < named.arguments.size and holds(named.arguments[at], argument, id)
        }
    }
  }
}
