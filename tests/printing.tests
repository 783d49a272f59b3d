import json
import providers { InvalidRule, Overlap, Pattern, Registry, Request, Rule, SyntaxError, Unresolved }
import ./helpers { registry_of }

// The first and last code of each range of characters that README.md says are escaped.
const escaped_ranges: List<(Int, Int)> = [
  (0x007F, 0x009F),
  (0x00AD, 0x00AD),
  (0x061C, 0x061C),
  (0x200B, 0x200F),
  (0x2028, 0x202E),
  (0x2060, 0x206F),
  (0xFEFF, 0xFEFF),
]

// How a character should look between quotes.
fn spelling(character: Char) -> Text {
  code = Int(character)
  if escaped_ranges.any(((first, last)) => first <= code <= last) { return `\u` + code.hex(4) }
  quoted = json.quote("{character}")
  quoted[1..quoted.size - 1]
}

// Each kind of text that the package prints, with this name in every place that can have one.
fn texts_with(name: Str) -> List<Text> {
  request = Request(name, [Request(name)])
  pattern = Pattern.node(name, [:variable(name), :node(name, [])])
  [
    "{request}",
    request.summary(),
    "{pattern}",
    "{Pattern.variable(name)}",
    "{InvalidRule.unbound_variable(name)}",
    "{SyntaxError { source: name, offset: 0, message: "expected a name" }}",
    "{Overlap { existing: pattern, added: pattern, example: request }}",
    "{Unresolved { reason: :missing, chain: [request] }}",
    "{Unresolved { reason: :circular, chain: [request, request] }}",
    "{Unresolved { reason: :growing(0), chain: [Request(name), request] }}",
    "{Unresolved { reason: :too_many(0), chain: [request] }}",
    registry_of(["any: ?any"]).resolve(request).outline(),
  ]
}

test "everything that's printed escapes the invisible characters, and not their neighbors" {
  (first, last) = escaped_ranges[each(0..escaped_ranges.size)]
  for code in first - 1..=last + 1 {
    character = Char.of(u32(code)) else panic("no range is next to the surrogates")
    expected = texts_with("é #").map(text => text.replace("#", spelling(character)))
    expect texts_with("é {character}") == expected
  }
}

test "an invisible character is escaped even if its name has nothing else that needs quotes" {
  (first, last) = escaped_ranges[each(0..escaped_ranges.size)]
  for code in first..=last {
    character = Char.of(u32(code)) else panic("no range has a surrogate")
    expect "{Request("a{character}")}" == "\"a{spelling(character)}\""
  }
}

test "every character has the right spelling, even after a backslash, and reads back" {
  for start in 0..0x110000 by 0x100 {
    var name = " ", expected = " "
    for code in start..start + 0x100 {
      character = Char.of(u32(code)) else continue
      name.add("\\{character}")
      expected.add(`\\` + spelling(character))
    }

    pattern = Pattern.variable(name)
    expect "{pattern}" == "?\"{expected}\"" and Pattern.parse("{pattern}") == pattern
    expect Request.parse("{Request(name)}").name.value == name
  }
}

test "a variable that's named _ is quoted, and no other name with an underscore is" {
  pattern = Pattern.node("_", [:variable("_"), :variable("__"), :variable("_a")])
  expect "{pattern}" == `_(?"_", ?__, ?_a)` and Pattern.parse("{pattern}") == pattern
  expect "{InvalidRule.unbound_variable("_")}" == `?"_" is in a premise but not in the head`
}

test "an outline escapes a request's name, but not its provider" {
  name = "a\"\u{200b}"
  var registry = Registry<Text>.new()
  registry.add(Rule<Text>.parse(name, "?any"))
  expect registry.resolve(Request(name)).outline() == `"a\"\u200b" by ` + name
}

test "a long request is cut after it's escaped, even inside an escape" {
  start = "x".repeat(196)
  tree = registry_of(["any: ?any"]).resolve(Request("{start}\u{200b}"))
  expect tree.outline() == "\"{start}\\u2… by any"
}
