import providers { Request, SyntaxError }
import ./helpers { registry_of }

test "an accented letter and a letter with a combining accent make different names" {
  (accented, combined) = ("caf\u{e9}", "\"cafe\u{301}\"")
  registry = registry_of(["one: {accented}", "two: {combined}"])
  expect registry.resolve(Request.parse(accented)).outline() == "{accented} by one"
  expect registry.resolve(Request.parse(combined)).outline() == "{combined} by two"
}

test "a name with a combining mark, or with a digit that isn't ASCII, needs quotes" {
  (source, offset) = each(("cafe\u{301}", 4), ("V\u{663}", 1))
  message = ("{Request.parse(source)}") catch SyntaxError(error) { "{error}" }
  expect message == "expected the end at byte {offset} of \"{source}\""
}
