// Compares heads by how specific they are.

import ./pattern { Pattern }

part lemmas/specificity

// The pattern that each variable is replaced with.
pub type Parts = SpecMap<Text, Pattern>

// Whether `specific` is what you get by replacing each variable of `general` with its part, and
// each blank with anything.
pub spec fn becomes(general: Pattern, parts: Parts, specific: Pattern) -> Bool {
  match general {
    :variable(name) => parts.get(name) is some(part) and part == specific
    :node(name, arguments) => {
      specific is :node(other_name, others)
        and name == other_name
        and arguments.size == others.size
        and every at, argument in arguments { becomes(argument, parts, others[at]) }
    }
    :blank => true
  }
}

// Whether no variable that's repeated stands for a part with a blank. Two blanks look the same, but
// needn't match the same thing, so P(?_, ?_) isn't a case of P(?a, ?a).
pub spec fn copies_no_blank(general: Pattern, parts: Parts) -> Bool {
  every name, part in parts {
    if general.repeats(name) { part.is_blank_free() }
  }
}

// Whether replacing the variables and blanks of `general` can make it into `specific`.
pub spec fn is_case_of(specific: Pattern, general: Pattern) -> Bool {
  any parts: Parts {
    becomes(general, parts, specific) and copies_no_blank(general, parts)
  }
}

pub spec fn is_more_specific(first: Pattern, second: Pattern) -> Bool {
  is_case_of(first, second) and not is_case_of(second, first)
}

pub spec fn have_a_common_case(first: Pattern, second: Pattern) -> Bool {
  any common: Pattern { is_case_of(common, first) and is_case_of(common, second) }
}

// Whether `general` matches every request that `specific` does.
pub fn covers(general: Pattern, specific: Pattern) -> Bool {
  claim result == is_case_of(specific, general)

  var parts = Map<Text, Pattern>()
  bind_parts(general, specific, edit parts)
}

// This is like matching a request, but the variables of `specific` are treated as names that
// nothing else has. Each of its blanks is a different such name, so no part that has one is the
// same as another part.
fn bind_parts(general: Pattern, specific: Pattern, edit parts: Map<Text, Pattern>) -> Bool {
  claim extends(SpecMap.of(parts), SpecMap.of(old parts))
  claim if result { becomes(general, SpecMap.of(parts), specific) }
  claim if result {
    every name: Text {
      parts.has(name) == ((old parts).has(name) or general.mentions(name))
    }
  }

  claim if result {
    reuses_no_blank(general, SpecMap.of(parts), SpecMap.of(old parts))
  }

  claim every other: Parts {
    if extends(other, SpecMap.of(old parts))
        and becomes(general, other, specific)
        and reuses_no_blank(general, other, SpecMap.of(old parts)) {
      result and extends(other, SpecMap.of(parts))
    }
  }

  match general {
    :variable(name) => {
      if parts.get(name) is some(earlier) {
        return earlier == specific and not specific.has_blank()
      }

      parts[name] = specific
    }
    :node(name, arguments) => {
      :node(other_name, other_arguments) = specific else return false
      if name != other_name or arguments.size != other_arguments.size { return false }
      for at, argument in arguments {
        spec start = SpecMap.of(old parts)

        invariant reuse_no_blank(arguments, at, SpecMap.of(parts), start)

        proof argument_reuses_no_blank(general, arguments, at, SpecMap.of(parts), start)
        if not bind_parts(argument, other_arguments[at], edit parts) { return false }
      }
    }
    :blank => {}
  }

  true
}
