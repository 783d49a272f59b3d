import json
import providers { Request, Rule, SyntaxError }
import random

fn error_in(source: Str) -> SyntaxError {
  _ = Request.parse(source) catch SyntaxError(error) { return error }
  panic("it was read")
}

test "a mistake in a megabyte of text has a short message, but keeps its whole source" {
  source = "Row({"A".repeat(1_000_000)},!)"
  error = error_in(source)
  expect "{error}" == "expected a name at byte 1000005 of …\"{"A".repeat(99)},!)\""
  expect error.source == source and error.offset == 1_000_005
}

test "a source is quoted whole up to 200 bytes, and else only near the mistake" {
  expect "{error_in("A".repeat(199) + "!")}"
    == "expected the end at byte 199 of \"{"A".repeat(199)}!\""
  expect "{error_in("A".repeat(200) + "!")}"
    == "expected the end at byte 200 of …\"{"A".repeat(100)}!\""
  expect "{error_in("!" + "A".repeat(300))}"
    == "expected a name at byte 0 of \"!{"A".repeat(99)}\"…"
}

test "a character that either end would split is left out" {
  expect "{error_in("{"é".repeat(100)} !{"é".repeat(100)}")}"
    == "expected the end at byte 201 of …\"{"é".repeat(49)} !{"é".repeat(49)}\"…"
}

test "a rule's first syntax error is reported, even after a premise that has a blank" {
  (head, expected) = each(
    ("Db", "expected a name at byte 308 of …\"{"A".repeat(99)},)\""),
    ("Db(", "expected a name at byte 3 of \"Db(\""),
  )

  var message = ""
  _ = Rule.parse(1, head, ["?_", " ^ Row({"A".repeat(300)},)"]) catch SyntaxError(error) {
    message = "{error}"
  }

  expect message == expected
}

// Characters of each size, and some that grow when they're escaped.
const alphabet = "A!é語😀\"\\\n\u{200b}"

// How a source should be quoted, decided for one character at a time.
fn plain_quote(source: Str, offset: Size) -> Text {
  var before = "", kept = "", after = "", start = 0
  for character in source.chars {
    end = start + character.utf8_size()
    if source.size > 200 and start < offset - 100 {
      before = "…"
    } else if source.size > 200 and end > offset + 100 {
      after = "…"
    } else {
      kept.push_char(character)
    }

    start = end
  }

  before + json.quote(kept).replace("\u{200b}", `\u200b`) + after
}

// A caller can build an error whose offset is inside a character, or past the end.
test "a message quotes what's near its offset, for any source and any offset" {
  var rng = random.new(1)
  characters = alphabet.char_list()
  for size in [0, 1, 99, 150, 196, 197, 198, 199, 200, 201, 202, 250, 400, 1_000] {
    var source = ""
    while source.size < size {
      character = characters[rng.below(characters.size)]
      if source.size + character.utf8_size() <= size { source.push_char(character) }
    }

    for offset in 0..size + 110 {
      expect "{SyntaxError { source, offset, message: "oops" }}"
        == "oops at byte {offset} of {plain_quote(source, offset)}"
    }
  }
}
