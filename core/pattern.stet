// The trees with variables and blanks that rules are written in, such as Show(List(?item)).

import ./names
import ./syntax
import ./writing { Nested }

// The most levels that a rule's pattern, or anything that's read from text, can have. Those are
// walked by recursion, so this keeps them well inside the stack.
pub const max_nesting = 1_000

// A blank matches any one part of a request, and binds nothing.
pub type Pattern = variable(Text) | node(Text, List<Pattern>) | blank

// Whether the pattern has a variable with this name.
pub spec fn Pattern.mentions(self, variable: Text) -> Bool {
  match self {
    :variable(name) => name == variable
    :node(_, arguments) => any argument in arguments { argument.mentions(variable) }
    :blank => false
  }
}

// Whether the pattern has this variable in two places or more.
pub spec fn Pattern.repeats(self, variable: Text) -> Bool {
  claim if result { @mentions(variable) }

  self is :node(_, arguments) and any at, argument in arguments {
    argument.repeats(variable)
      or argument.mentions(variable)
        and any earlier in 0..at { arguments[earlier].mentions(variable) }
  }
}

pub spec fn Pattern.is_blank_free(self) -> Bool {
  match self {
    :variable(_) => true
    :node(_, arguments) => every argument in arguments { argument.is_blank_free() }
    :blank => false
  }
}

// It recurses, so the pattern has to be within `max_nesting`.
internal fn Pattern.has_blank(self) -> Bool {
  claim result == not @is_blank_free()

  :node(_, arguments) = self else return self is :blank
  for argument in arguments {
    if argument.has_blank() { return true }
  }

  false
}

Pattern is Shown {
  fn text(self) -> Text { writing.written(self) }
}

pub Pattern is Nested {
  fn label(self) -> Text {
    match self {
      :variable("_") => `?"_"`  // Without the quotes, it would be the spelling of a blank.
      :variable(name) => "?{names.written(name)}"
      :node(name, _) => names.written(name)
      :blank => "?_"
    }
  }

  fn children(self) -> [Pattern] {
    match self {
      :variable(_) | :blank => []
      :node(_, arguments) => arguments
    }
  }
}

// Reads a pattern, such as "Show(Pair(?first, Int))".
pub fn Pattern.parse(source: Str) -> Pattern fails syntax.SyntaxError {
  syntax.parse_pattern(source)
}
