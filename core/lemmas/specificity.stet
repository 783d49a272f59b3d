// Why `covers` is exact, and why being a case of a head is transitive.

part of specificity

spec fn extends(larger: Parts, smaller: Parts) -> Bool {
  every name, part in smaller { larger.get(name) == part }
}

// This is `copies_no_blank` for a part of a head, when the variables in `earlier` came before it.
spec fn reuses_no_blank(general: Pattern, parts: Parts, earlier: Parts) -> Bool {
  every name, part in parts {
    if general.repeats(name) or general.mentions(name) and earlier.has(name) {
      part.is_blank_free()
    }
  }
}

// Whether the variable is in `earlier`, or in one of the arguments before `end`.
spec fn comes_before(name: Text, earlier: Parts, arguments: [Pattern], end: Int) -> Bool {
  earlier.has(name) or any at, argument in arguments { at < end and argument.mentions(name) }
}

spec fn has_just(parts: Parts, earlier: Parts, arguments: [Pattern], end: Int) -> Bool {
  every name: Text {
    parts.has(name) == comes_before(name, earlier, arguments, end)
  }
}

// This is `reuses_no_blank` for the arguments before `end`.
spec fn reuse_no_blank(arguments: [Pattern], end: Int, parts: Parts, earlier: Parts) -> Bool {
  every name, part in parts {
    every at, argument in arguments {
      is_reused = argument.repeats(name)
        or argument.mentions(name) and comes_before(name, earlier, arguments, at)
      if at < end and is_reused { part.is_blank_free() }
    }
  }
}

proof fn argument_reuses_no_blank(
  general: Pattern,
  arguments: [Pattern],
  at: Int,
  so_far: Parts,
  earlier: Parts,
) {
  require general is :node(_, own) and own == arguments
  require 0 <= at < arguments.size, has_just(so_far, earlier, arguments, at)
  claim every parts: Parts {
    if reuses_no_blank(general, parts, earlier) { reuses_no_blank(arguments[at], parts, so_far) }
  }
}

proof fn still_becomes(general: Pattern, smaller: Parts, larger: Parts, specific: Pattern) {
  about becomes(general, smaller, specific), extends(larger, smaller)
  claim if extends(larger, smaller) and becomes(general, smaller, specific) {
    becomes(general, larger, specific)
  }

  if general is :node(_, arguments)
      and specific is :node(_, others)
      and arguments.size == others.size {
    prove every at, argument in arguments {
      if extends(larger, smaller) and becomes(argument, smaller, others[at]) {
        becomes(argument, larger, others[at])
      }
    } by {
      still_becomes(argument, smaller, larger, others[at])
    }
  }
}

// A case of a case of a head is a case of that head.
pub proof fn cases_are_transitive(specific: Pattern, middle: Pattern, general: Pattern) {
  about is_case_of(specific, middle), is_case_of(middle, general)
  claim if is_case_of(specific, middle) and is_case_of(middle, general) {
    is_case_of(specific, general)
  }

  prove every first: Parts {
    every second: Parts {
      if becomes(general, first, middle)
          and copies_no_blank(general, first)
          and becomes(middle, second, specific)
          and copies_no_blank(middle, second) {
        is_case_of(specific, general)
      }
    }
  } by {
    composing_gives_a_case(general, first, middle, second, specific)
  }
}

proof fn composing_gives_a_case(
  general: Pattern,
  first: Parts,
  middle: Pattern,
  second: Parts,
  specific: Pattern,
) {
  require becomes(general, first, middle), copies_no_blank(general, first)
  require becomes(middle, second, specific), copies_no_blank(middle, second)
  claim is_case_of(specific, general)

  both = composed(general, first, second, specific)
  becomes_in_one_go(general, first, middle, second, specific, both)

  // A repeated variable's part is in `middle` twice, so each variable in that part is repeated too.
  prove every name, part in first {
    if general.repeats(name) { replaced(part, second).is_blank_free() }
  } by {
    prove every inner: Text {
      if part.mentions(inner) { middle.repeats(inner) }
    } by {
      uses_carry_over(general, first, middle, name, inner)
    }

    replacing_adds_no_blank(part, second)
  }
}

proof fn becomes_in_one_go(
  general: Pattern,
  first: Parts,
  middle: Pattern,
  second: Parts,
  specific: Pattern,
  both: Parts,
) {
  require becomes(general, first, middle), copies_no_blank(general, first)
  require becomes(middle, second, specific)
  require every name, part in first {
    if general.mentions(name) {
      both.get(name) == final_part(general, name, part, second, specific)
    }
  }

  claim becomes(general, both, specific)

  if middle.is_blank_free() { replacing_gives(middle, second, specific) }
  if general is :node(_, arguments)
      and middle is :node(_, middles)
      and specific is :node(_, others) {
    prove every at, argument in arguments { becomes(argument, both, others[at]) } by {
      becomes_in_one_go(argument, first, middles[at], second, others[at], both)
    }
  }
}

// The parts that do what replacing by `first` and then by `second` does.
spec fn composed(general: Pattern, first: Parts, second: Parts, specific: Pattern) -> Parts {
  claim every name, part in first {
    result.get(name) == final_part(general, name, part, second, specific)
  }

  claim every name, _ in result { first.has(name) }

  var both = Parts()
  for entry in first.entry_list() {
    both = both.with_entry(entry.key, final_part(general, entry.key, entry.value, second, specific))
  }

  both
}

// What a variable's part turns into. `second` doesn't say what replaces a blank, but a variable
// whose part has one is only in one place, so the answer is whatever `specific` has there.
spec fn final_part(
  general: Pattern,
  name: Text,
  part: Pattern,
  second: Parts,
  specific: Pattern,
) -> Pattern {
  if part.is_blank_free() { replaced(part, second) } else { facing(general, name, specific) }
}

// What `specific` has at the first place where `general` has the variable.
spec fn facing(general: Pattern, name: Text, specific: Pattern) -> Pattern {
  if general is :node(_, arguments)
      and specific is :node(_, others)
      and arguments.find_where(argument => argument.mentions(name)) is some(at)
      and at < others.size {
    facing(arguments[at], name, others[at])
  } else {
    specific
  }
}

spec fn replaced(pattern: Pattern, parts: Parts) -> Pattern {
  match pattern {
    :variable(name) => parts.get(name) else pattern
    :node(name, arguments) => :node(name, arguments.map(argument => replaced(argument, parts)))
    :blank => :blank
  }
}

proof fn replacing_gives(general: Pattern, parts: Parts, specific: Pattern) {
  require becomes(general, parts, specific), general.is_blank_free()
  claim replaced(general, parts) == specific

  if general is :node(_, arguments) and specific is :node(_, others) {
    prove every at, argument in arguments { replaced(argument, parts) == others[at] } by {
      replacing_gives(argument, parts, others[at])
    }
  }
}

proof fn replacing_adds_no_blank(pattern: Pattern, parts: Parts) {
  require pattern.is_blank_free()
  require every name, part in parts {
    if pattern.mentions(name) { part.is_blank_free() }
  }

  claim replaced(pattern, parts).is_blank_free()

  if pattern is :node(_, arguments) {
    prove every argument in arguments { replaced(argument, parts).is_blank_free() } by {
      replacing_adds_no_blank(argument, parts)
    }
  }
}

// If a variable's part has the variable `inner`, that's wherever the first one was.
proof fn uses_carry_over(
  general: Pattern,
  parts: Parts,
  specific: Pattern,
  name: Text,
  inner: Text,
) {
  require becomes(general, parts, specific), parts.get(name) is some(part) and part.mentions(inner)
  claim if general.mentions(name) { specific.mentions(inner) }
  claim if general.repeats(name) { specific.repeats(inner) }

  if general is :node(_, arguments) and specific is :node(_, others) {
    prove every at, argument in arguments {
      (if argument.mentions(name) { others[at].mentions(inner) })
        and if argument.repeats(name) { others[at].repeats(inner) }
    } by {
      uses_carry_over(argument, parts, others[at], name, inner)
    }
  }
}
