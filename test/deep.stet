// Prints very deep patterns and requests of drawn shapes. It's a script because a test has a much
// larger stack than a built program does.

import providers { Overlap, Pattern, Request }
import random { Rng }

const levels = 1_000_000

// A node on the way down, and how many other arguments it has on each side of the deep one.
type Level { name: Text, before: Size, after: Size }

fn random_level(edit rng: Rng, width: Size) -> Level {
  Level { name: "N{rng.below(10)}", before: rng.below(width), after: rng.below(width) }
}

fn text_for(shape: [Level], leaf: Str) -> Text {
  var text = ""
  for level in shape { text.add("{level.name}({"{leaf}, ".repeat(level.before)}") }
  text.add(leaf)
  for level in reverse shape { text.add("{", {leaf}".repeat(level.after)})") }
  text
}

fn pattern_for(shape: [Level], leaf: Pattern) -> Pattern {
  var pattern = leaf
  for level in reverse shape {
    var arguments = List.filled(level.before + level.after, leaf)
    arguments.insert(level.before, pattern)
    pattern = :node(level.name, arguments)
  }

  pattern
}

fn request_for(shape: [Level], leaf: Request) -> Request {
  var request = leaf
  for level in reverse shape {
    var arguments = List.filled(level.before + level.after, leaf)
    arguments.insert(level.before, request)
    request = Request(level.name, arguments)
  }

  request
}

fn main() {
  lists = List.filled(levels - 1, Level { name: "L", before: 0, after: 0 })
  expected = "L(".repeat(lists.size) + "A" + ")".repeat(lists.size)
  if "{pattern_for(lists, :node("A", []))}" != expected { panic("a plain pattern's text is wrong") }

  var rng = random.new(1)
  for width in 1..=3 {
    shape = List.filled_by(levels, _ => random_level(edit rng, width))
    request = request_for(shape, Request("A"))
    if "{request}" != text_for(shape, "A") { panic("a request's text is wrong") }

    for leaf in ["A", "?a", "?_", `"a b"`] {
      pattern = pattern_for(shape, Pattern.parse(leaf))
      text = text_for(shape, leaf)
      if "{pattern}" != text { panic("a pattern's text is wrong") }

      overlap = Overlap { existing: pattern, added: pattern, example: request }
      if not "{overlap}".starts_with("{text} overlaps {text}: ") {
        panic("an overlap's message is wrong")
      }
    }
  }
}
