// Why `covers` is exact, and why being a case of a head is transitive.

part of specificity

spec fn extends(larger: Parts, smaller: Parts) -> Bool {
  every name, part in smaller { larger.get(name) == part }
}

proof fn still_becomes(general: Pattern, smaller: Parts, larger: Parts, specific: Pattern) {
  about becomes(general, smaller, specific), extends(larger, smaller)
  claim if extends(larger, smaller) and becomes(general, smaller, specific) {
    becomes(general, larger, specific)
  }

  if general is :node(_, arguments)
      and specific is :node(_, others)
      and arguments.size == others.size {
    prove every at, argument in arguments {
      if extends(larger, smaller) and becomes(argument, smaller, others[at]) {
        becomes(argument, larger, others[at])
      }
    } by {
      still_becomes(argument, smaller, larger, others[at])
    }
  }
}

// A case of a case of a head is a case of that head.
pub proof fn cases_are_transitive(specific: Pattern, middle: Pattern, general: Pattern) {
  about is_case_of(specific, middle), is_case_of(middle, general)
  claim if is_case_of(specific, middle) and is_case_of(middle, general) {
    is_case_of(specific, general)
  }

  prove every first: Parts {
    every second: Parts {
      if becomes(general, first, middle) and becomes(middle, second, specific) {
        is_case_of(specific, general)
      }
    }
  } by {
    becomes_in_one_go(general, first, middle, second, specific)
  }
}

proof fn becomes_in_one_go(
  general: Pattern,
  first: Parts,
  middle: Pattern,
  second: Parts,
  specific: Pattern,
) {
  require becomes(general, first, middle), becomes(middle, second, specific)
  claim becomes(general, composed(first, second), specific)

  replacing_gives(middle, second, specific)
  if general is :node(_, arguments)
      and middle is :node(_, middles)
      and specific is :node(_, others) {
    prove every at, argument in arguments {
      becomes(argument, composed(first, second), others[at])
    } by {
      becomes_in_one_go(argument, first, middles[at], second, others[at])
    }
  }
}

// The parts that do what replacing by `first` and then by `second` does.
spec fn composed(first: Parts, second: Parts) -> Parts {
  claim every name, part in first { result.get(name) == replaced(part, second) }

  var both = Parts()
  for entry in first.entry_list() {
    both = both.with_entry(entry.key, replaced(entry.value, second))
  }

  both
}

pub spec fn replaced(pattern: Pattern, parts: Parts) -> Pattern {
  match pattern {
    :variable(name) => parts.get(name) else pattern
    :node(name, arguments) => :node(name, arguments.map(argument => replaced(argument, parts)))
    :blank => :blank
  }
}

pub proof fn replacing_gives(general: Pattern, parts: Parts, specific: Pattern) {
  require becomes(general, parts, specific)
  claim replaced(general, parts) == specific

  if general is :node(_, arguments) and specific is :node(_, others) {
    prove every at, argument in arguments { replaced(argument, parts) == others[at] } by {
      replacing_gives(argument, parts, others[at])
    }
  }
}
