expect parse_pattern(" Pair( ?a ,\n Unit() ) ")
  == :node("Pair", [:variable("a"), :node("Unit", [])])

expect parse_pattern(`"a \"b\", c"(?"")`) == :node(`a "b", c`, [:variable("")])

expect parse_request("Array(größe.v2, 16)")
  == Request("Array", [Request("größe.v2"), Request("16")])

test "a pattern reads back as it was written" (pattern: Pattern) {
  expect parse_pattern("{pattern}") == pattern
}

test "a request reads back as it was written" (outer: Text, inner: List<Text>) {
  request = Request(outer, inner.map(name => Request(name, [Request(outer)])))
  expect parse_request("{request}") == request
}

test "any text is read or refused at a place inside it" (source: Text) {
  _ = parse_pattern(source) catch error { expect error.offset <= source.size }
}

test "a mistake is reported where it is" {
  (source, offset) = each(
    ("", 0),
    ("List(", 5),
    ("List(Int", 8),
    ("List(Int,)", 9),
    ("List(Int Int)", 9),
    ("List(Int))", 9),
    ("? a", 1),
    ("?f(Int)", 2),
    (`List("Int)`, 5),
    (`"\q"`, 0),
  )

  _ = parse_pattern(source) catch error {
    expect error.offset == offset
    return
  }

  expect false
}

test "half a surrogate pair is refused, since every half would read as the same character" {
  name = each(`"caf\udce9"`, `"\ud83d"`, `"\ude00\ud83d"`, `"\ud83d\u0041"`, `"\\\uDFFF"`)
  expect parse_request("Same({name})") fails SyntaxError { offset: 5, .. }
  expect parse_pattern("Same(?{name})") fails SyntaxError { offset: 6, .. }
}

test "a whole surrogate pair is read, and so is what only resembles half of one" {
  expect parse_request(`"\ud83d\ude00"`).name.value == "😀"
  expect parse_request(`"\\ud83d"`).name.value == `\ud83d`
  expect parse_request(`"\ufffd"`).name.value == "\u{fffd}"
}

test "a request can't have a variable" {
  expect parse_request("Show(?a)") fails SyntaxError {
    source: "Show(?a)",
    offset: 5,
    message: "a request can't have a variable",
  }
}

test "only the exact spelling ?_ is a blank" {
  expect parse_pattern(each("?_", " ?_ ")) == :blank
  expect parse_pattern(each(`?"_"`, `?"\u005f"`)) == :variable("_")
  for name in ["_a", "a_", "__", "_.", "_0", "_é"] {
    expect parse_pattern("?{name}") == :variable(name)
  }

  expect parse_pattern(`_("?_")`) == :node("_", [:node("?_", [])])
  expect parse_pattern("? _") fails SyntaxError { offset: 1, .. }
}

fn nested(levels: Int) -> Text { "L(".repeat(levels - 1) + "Int" + ")".repeat(levels - 1) }

test "text can nest a thousand levels and no more" {
  expect parse_request(nested(1_000)).depth == 1_000
  expect "{parse_pattern(nested(1_000))}" == nested(1_000)
  expect parse_request(nested(each(1_001, 100_000))) fails SyntaxError { offset: 2_000, .. }
}

test "a mistake's message quotes the text" {
  error = SyntaxError { source: `L("a`, offset: 2, message: "expected a name" }
  expect "{error}" == `expected a name at byte 2 of "L(\"a"`
}
