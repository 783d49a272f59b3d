// Reads patterns, premises and requests from text.
//
//   premise = [ "^" ] tree
//   tree = "?_" | "?" name | name [ "(" [ tree { "," tree } ] ")" ]
//   name = letters, digits, "_" and ".", or a JSON string of whole characters

import json
import scan
import ./names
import ./pattern { Pattern, max_nesting }
import ./request { Request }

// How many bytes of a long source a message quotes, on each side of the trouble.
const context_size = 100

// `offset` is where in `source` the trouble is, in bytes.
pub data SyntaxError { source: Text, offset: Size, message: Text }

SyntaxError is Shown {
  fn text(self) -> Text {
    (start, end) = @excerpt()
    before = if start > 0 { "…" } else { "" }
    after = if end < @source.size { "…" } else { "" }
    "{@message} at byte {@offset} of {before}{names.quoted(@source[start..end])}{after}"
  }
}

// Where the piece of the source that's quoted starts and ends.
fn SyntaxError.excerpt(self) -> (Size, Size) {
  claim result.0 <= result.1 <= @source.size and result.1 - result.0 <= 200
  claim if @offset <= @source.size { result.0 <= @offset <= result.1 }
  claim if @offset < @source.size { @offset < result.1 }
  claim if @source.size <= 200 { result.0 == 0 and result.1 == @source.size }

  if @source.size <= 2 * context_size { return (0, @source.size) }
  end = @source.first_bytes(@offset + context_size).size
  var start = (@offset - context_size).clamp(0, end)
  while not @source.is_boundary(start) {
    // At the latest, it stops where the character at the offset starts.
    invariant start <= @source.first_bytes(@offset).size

    start += 1
  }

  (start, end)
}

pub fn parse_pattern(source: Str) -> Pattern {
  parse_rest(source, scan.new(source), allows_variables: true)
}

// Returns the premise's pattern, and whether a "^" comes before it.
pub fn parse_premise(source: Str) -> (Pattern, Bool) {
  var input = scan.new(source)
  looks_beneath = input.eat_token("^")
  (parse_rest(source, input, allows_variables: true), looks_beneath)
}

pub fn parse_request(source: Str) -> Request {
  to_request(parse_rest(source, scan.new(source), allows_variables: false))
}

fn to_request(pattern: Pattern) -> Request {
  :node(name, arguments) = pattern else panic("the parser refuses a variable in a request")
  Request(name, arguments.map(to_request))
}

// Reads what `input` has left of the source, which has to be one tree.
fn parse_rest(source: Str, take input: scan.Scanner, allows_variables: Bool) -> Pattern {
  {
    pattern = read_tree(edit input, allows_variables)
    input.expect_end()
    pattern
  } catch failure {
    (offset, message) = match failure {
      scan.ParseError(error) => (error.offset, error.message)
      TooDeep(_) => (input.offset(), "nested more than {max_nesting} levels deep")
    }

    fail SyntaxError { source, offset, message }
  }
}

fn read_tree(edit input: scan.Scanner, allows_variables: Bool) -> Pattern {
  max_depth max_nesting
  claim input.remaining() <= (old input).remaining()

  if input.skip_to_token() == '?' and not allows_variables {
    fail input.error("a request can't have a variable")
  }

  start = input.offset()
  if input.eat("?") {
    variable = read_name(edit input)

    // It's the spelling that makes a blank, since ?"_" is a variable.
    return if input.text_since(start) == "?_" { :blank } else { :variable(variable) }
  }

  name = read_name(edit input)
  var arguments = List<Pattern>()
  if input.eat_token("(") and not input.eat_token(")") {
    arguments.push(read_tree(edit input, allows_variables))
    while input.eat_token(",") { arguments.push(read_tree(edit input, allows_variables)) }
    if not input.eat_token(")") {
      fail input.error("expected a comma or a closing parenthesis")
    }
  }

  :node(name, arguments)
}

fn read_name(edit input: scan.Scanner) -> Text {
  claim input.remaining() <= (old input).remaining()

  start = input.offset()
  if input.eat("\"") {
    while input.next() is some(character) and character != '"' {
      if character == '\\' { _ = input.next() }
    }

    quoted = input.text_since(start)
    unquoted =
      json.unquote(quoted) else fail input.error_at(start, "a quoted name has to be a JSON string")

    // Each half is read as U+FFFD, so different names would become the same one.
    if json.has_lone_surrogate(quoted) {
      fail input.error_at(start, "a quoted name can't have half a surrogate pair")
    }

    return unquoted
  }

  name = input.eat_chars_while(names.is_plain)
  if name.is_empty() { fail input.error("expected a name") }
  name
}
