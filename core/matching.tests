import ./small_world

fn matched(pattern: Str, request: Str) -> Text? {
  "{try bindings_for(Pattern.parse(pattern), Request.parse(request))}"
}

expect matched("Map(?k, List(?v))", "Map(Int, List(Set(A)))") == `Map { "k": Int, "v": Set(A) }`
expect matched("List(?a)", "Set(Int)") is none
expect matched("Tuple(?a)", each("Tuple", "Tuple(Int, Int)")) is none

test "a variable that's used twice stands for the same thing both times" {
  expect matched("Same(?a, List(?a))", "Same(Set(Int), List(Set(Int)))") is not none
  expect matched("Same(?a, List(?a))", "Same(Set(Int), List(Set(Text)))") is none
}

// The text of each request that the pattern makes, with any part that fits in `levels` levels in
// place of each blank.
fn fillings(pattern: Pattern, bindings: Bindings, levels: Int) -> List<Text> {
  if not "{pattern}".contains("?_") { return ["{fill(pattern, bindings)}"] }
  :node(name, arguments) = pattern else return small_world.requests(levels).map(part => "{part}")
  var lists: List<List<Text>> = [[]]
  for argument in arguments {
    parts = fillings(argument, bindings, levels - 1)
    lists = lists.flat_map(list => parts.map(part => list + [part]))
  }

  lists.map(list => "{name}({list.join(", ")})")
}

test "a pattern matches just the requests that filling it in can make" {
  requests = small_world.requests(3)
  for pattern in small_world.patterns(3) {
    // Unless the pattern is a lone variable, those in a request of three levels stand for two.
    values = small_world.requests(if pattern is :variable(_) { 3 } else { 2 })
    var made = Set<Text>()
    for x in values {
      for y in values {
        made.extend(fillings(pattern, Map.of_pairs([("x", x), ("y", y)]), 3))
      }
    }

    for request in requests {
      bindings = bindings_for(pattern, request)
      expect (bindings is not none) == made.has("{request}")
      if bindings is some(found) {
        expect fillings(pattern, found, 3).has("{request}")
        expect found.size == ["?x", "?y"].count(variable => "{pattern}".contains(variable))
      }
    }
  }
}
