import providers { Request, SyntaxError }

fn error_in(source: Str) -> SyntaxError {
  _ = Request.parse(source) catch SyntaxError(error) { return error }
  panic("it was read")
}

test "a mistake in a megabyte of text has a short message, but keeps its whole source" {
  source = "Row({"A".repeat(1_000_000)},!)"
  error = error_in(source)
  expect "{error}" == "expected a name at byte 1000005 of …\"{"A".repeat(99)},!)\""
  expect error.source == source and error.offset == 1_000_005
}

test "a source is quoted whole up to 200 bytes, and else only near the mistake" {
  expect "{error_in("A".repeat(199) + "!")}"
    == "expected the end at byte 199 of \"{"A".repeat(199)}!\""
  expect "{error_in("A".repeat(200) + "!")}"
    == "expected the end at byte 200 of …\"{"A".repeat(100)}!\""
  expect "{error_in("!" + "A".repeat(300))}"
    == "expected a name at byte 0 of \"!{"A".repeat(99)}\"…"
}

test "a character that either end would split is left out" {
  expect "{error_in("{"é".repeat(100)} !{"é".repeat(100)}")}"
    == "expected the end at byte 201 of …\"{"é".repeat(49)} !{"é".repeat(49)}\"…"
}
