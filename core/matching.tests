import ./small_world

fn matched(pattern: Str, request: Str) -> Text? {
  "{try bindings_for(Pattern.parse(pattern), Request.parse(request))}"
}

expect matched("Map(?k, List(?v))", "Map(Int, List(Set(A)))") == `Map { "k": Int, "v": Set(A) }`
expect matched("List(?a)", "Set(Int)") is none
expect matched("Tuple(?a)", each("Tuple", "Tuple(Int, Int)")) is none

test "a variable that's used twice stands for the same thing both times" {
  expect matched("Same(?a, List(?a))", "Same(Set(Int), List(Set(Int)))") is not none
  expect matched("Same(?a, List(?a))", "Same(Set(Int), List(Set(Text)))") is none
}

test "a pattern matches just the requests that filling it in can make" {
  requests = small_world.requests(3)
  for pattern in small_world.patterns(3) {
    // Unless the pattern is a lone variable, those in a request of three levels stand for two.
    values = small_world.requests(if pattern is :variable(_) { 3 } else { 2 })
    var made = Set<Text>()
    for x in values {
      for y in values {
        made.add("{fill(pattern, Map.of_pairs([("x", x), ("y", y)]))}")
      }
    }

    for request in requests {
      bindings = bindings_for(pattern, request)
      expect (bindings is not none) == made.has("{request}")
      if bindings is some(found) { expect fill(pattern, found) == request }
    }
  }
}
