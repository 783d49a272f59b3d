// The model's own trees, which stand for both patterns and requests.

// The name "?_" is a blank, and any other that starts with "?" is a variable.
pub data PlainTerm { name: Text, arguments: List<PlainTerm> = [] }

PlainTerm is Shown {
  fn text(self) -> Text {
    if @arguments.is_empty() { return @name }
    "{@name}({@arguments.map(argument => "{argument}").join(", ")})"
  }
}

fn PlainTerm.is_blank(self) -> Bool { @name == "?_" }

fn PlainTerm.is_variable(self) -> Bool { @name.starts_with("?") and not @is_blank() }

// The head with a name invented for each blank, which is how heads are compared.
pub fn PlainTerm.named(self, place: Str = "") -> PlainTerm {
  if @is_blank() { return PlainTerm { name: "?blank{place}" } }
  arguments = List.filled_by(@arguments.size, at => @arguments[at].named("{place}.{at}"))
  PlainTerm { name: @name, arguments }
}

pub fn PlainTerm.depth(self) -> Int {
  1 + (@arguments.map(argument => argument.depth()).max() else 0)
}

// What's in the term at each place where the pattern has a variable, if they agree elsewhere.
pub fn places(pattern: PlainTerm, term: PlainTerm) -> List<(Text, PlainTerm)>? {
  if pattern.is_blank() { return [] }
  if pattern.is_variable() { return [(pattern.name, term)] }
  if pattern.name != term.name or pattern.arguments.size != term.arguments.size { return none }
  var found = List<(Text, PlainTerm)>()
  for at, argument in pattern.arguments { found += try places(argument, term.arguments[at]) }
  found
}

pub fn matches(pattern: PlainTerm, term: PlainTerm) -> Bool {
  found = places(pattern, term) else return false
  found.all(a => found.all(b => a.0 != b.0 or a.1 == b.1))
}

pub fn filled(pattern: PlainTerm, values: [(Text, PlainTerm)]) -> PlainTerm {
  if values.first_where(value => value.0 == pattern.name) is some(value) { return value.1 }
  PlainTerm { name: pattern.name, arguments: pattern.arguments.map(part => filled(part, values)) }
}

pub fn PlainTerm.mentions(self, variable: Text) -> Bool {
  @name == variable or @arguments.any(argument => argument.mentions(variable))
}

fn PlainTerm.primed(self) -> PlainTerm {
  if @is_variable() { return PlainTerm { name: "{@name}'" } }
  PlainTerm { name: @name, arguments: @arguments.map(argument => argument.primed()) }
}

// Whether some request matches both heads, by the textbook's unification.
pub fn overlaps(first: PlainTerm, second: PlainTerm) -> Bool {
  var equations: List<(PlainTerm, PlainTerm)> = [(first, second.primed())]
  while equations.pop() is some((left, right)) {
    if left == right { continue }
    if left.is_variable() {
      if right.mentions(left.name) { return false }
      value = [(left.name, right)]
      equations = equations.map(((a, b)) => (filled(a, value), filled(b, value)))
    } else if right.is_variable() {
      equations.push((right, left))
    } else {
      if left.name != right.name or left.arguments.size != right.arguments.size { return false }
      for at, argument in left.arguments { equations.push((argument, right.arguments[at])) }
    }
  }

  true
}
