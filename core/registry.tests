import ./small_world

// A registry that has a rule with no premises for each head.
fn with_heads(heads: [Str]) -> Registry<Text> {
  var registry = Registry<Text>.new()
  for head in heads { registry.add(Rule<Text>.parse(head, head)) }
  registry
}

fn Registry.chosen(self, request: Str) -> Text? {
  "{(try @choose(Request.parse(request))).rule.head}"
}

test "the most specific head wins, in whatever order the rules came" {
  var heads: List<Str> = ["?any", "P(?a, ?b)", "P(?a, ?a)", "P(Int, Int)"]
  for at in 1..heads.size { heads.swap(at, each(0..=at)) }
  registry = with_heads(heads)
  expect registry.chosen("Int") == "?any"
  expect registry.chosen("P(Int, Text)") == "P(?a, ?b)"
  expect registry.chosen("P(Text, Text)") == "P(?a, ?a)"
  expect registry.chosen("P(Int, Int)") == "P(Int, Int)"
}

expect with_heads([]).chosen("Int") is none
expect with_heads(["P(?a, ?a)"]).chosen("P(Int, Text)") is none

test "an overlap is refused with an example, and changes nothing" {
  var registry = with_heads(["P(Int, ?b)"])
  var message = ""
  registry.add(Rule<Text>.parse("", "P(?a, L(?b))")) catch Overlap(overlap) {
    message = "{overlap}"
  }

  expect message
    == "P(?a, L(?b)) overlaps P(Int, ?b): both match P(Int, L(_)), and neither is more specific"
  expect registry.rules.size == 1 and registry.chosen("P(Text, L(Int))") is none
}

test "heads that only differ in their variables' names are refused" {
  expect with_heads(["Int", "Int"]) fails Overlap { .. }
  expect with_heads(["P(?a, ?b)", "P(?b, ?a)"]) fails Overlap { .. }
}

test "a third head that covers an overlap doesn't excuse it" {
  expect with_heads(["P(Int, Int)", "P(Int, ?b)", "P(?a, Int)"]) fails Overlap { .. }
}

test "two small heads are refused just when they share requests and neither set is the smaller" {
  requests = small_world.requests(3)
  patterns = small_world.patterns(2)
  for first in patterns {
    for second in patterns {
      firsts = Set.of(requests.filter(r => bindings_for(first, r) is not none).map(r => "{r}"))
      seconds = Set.of(requests.filter(r => bindings_for(second, r) is not none).map(r => "{r}"))
      var is_refused = false
      _ = with_heads(["{first}", "{second}"]) catch Overlap(_) { is_refused = true }
      is_nested = firsts != seconds and (firsts.has_all(seconds) or seconds.has_all(firsts))
      expect is_refused == (firsts.has_any(seconds) and not is_nested)
    }
  }
}

test "heads that nest as deeply as is allowed are compared by their innermost parts" {
  heads = ["P(?a, ?b)", "P(Int, ?b)", "P(Text, ?b)", "P(?a, Int)"].map(
    inner => "{"L(".repeat(998)}{inner}{")".repeat(998)}"
  )
  var registry = with_heads([heads[0], heads[1], heads[2]])
  var blamed = ""
  registry.add(Rule<Text>.parse("", heads[3])) catch Overlap(overlap) {
    blamed = "{overlap.existing}"
  }

  expect blamed == heads[1]
  expect registry.chosen(heads[2].replace("?b", "Int")) == heads[2]
}

test "a head that's ambiguous with many is refused against the earliest" {
  var registry = Registry<Int>.new()
  for n in reverse 0..256 {
    flags = List<Text>.filled_by(8, bit => if (n >> bit) % 2 == 1 { "On" } else { "?_" })
    registry.add(Rule.parse(n, "Make(Env({flags.join(", ")}), S{n})"))
  }

  var blamed = "", example = ""
  registry.add(Rule.parse(-1, "Make(Env(Off{", ?_".repeat(7)}), ?s)")) catch Overlap(overlap) {
    (blamed, example) = ("{overlap.existing}", "{overlap.example}")
  }

  expect blamed == "Make(Env(?_, On, On, On, On, On, On, On), S254)"
  expect example == "Make(Env(Off, On, On, On, On, On, On, On), S254)"
}
