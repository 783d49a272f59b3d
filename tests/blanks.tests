import providers { InvalidRule, Overlap, Pattern, Registry, Request, Rule, SyntaxError }
import ./helpers { outcome, registry_of, stack_failure, stack_of }

test "a test double with two blanks stands in for any cache" {
  stack = stack_of([["redis: Cache(?k, ?v)"], ["fake: Cache(?_, ?_)"]])
  request = each("Cache(Text, List(Int))", "Cache(Int, Int)")
  tree = stack.resolve(Request.parse(request))
  expect tree.outline() == "{request}@1 by fake" and tree.steps[tree.root].bindings.is_empty()
  expect "{stack_failure(stack, "Cache(Text)")}" == "no provider for Cache(Text): Cache(Text)"
}

test "a head can have blanks at any depth, and only its variables are bound" {
  registry = registry_of(["keys: Keys(Map(?k, ?_), ?_) <- Show(?k)", "text: Show(Text)"])
  tree = registry.resolve(Request.parse("Keys(Map(Text, Socket), Sorted)"))
  expect tree.outline() == """
    Keys(Map(Text, Socket), Sorted) by keys
      Show(Text) by text
    """
  expect "{tree.steps[tree.root].bindings}" == `Map { "k": Text }`
}

test "a head can be a blank alone" {
  stack = stack_of([["stub: ?_"], ["app: App <- Db; Queue(Mail)"]])
  expect stack.resolve(Request("App")).outline() == """
    App@1 by app
      Db by stub
      Queue(Mail) by stub
    """
}

test "a blank prints and matches the same whether it's read or built in code" {
  built = Pattern.node("Route", [:blank, :node("Get", []), :variable("path")])
  head = each(Pattern.parse("Route( ?_ ,Get,?path )"), built)
  expect "{head}" == "Route(?_, Get, ?path)"

  var registry = Registry<Int>.new()
  registry.add(Rule.new(1, head))
  choice = registry.choose(Request.parse("Route(V2, Get, Home)"))
  expect choice?.bindings == Map.of_pairs([("path", Request("Home"))])
}

test "a premise can't have a blank" {
  premise = each("Table(?_)", "^Repo(?_)", "Join(?t, ?_)", "?_", "^?_")
  expect Rule.parse(1, "Repo(?_)", [premise]) fails InvalidRule.blank_in_premise
  expect "{InvalidRule.blank_in_premise}" == "a premise can't have a blank"
}

test "a blank in a head binds no variable for its premises" {
  expect Rule.parse(1, "Repo(?_)", ["Table(?t)"]) fails InvalidRule.unbound_variable("t")
  expect "{InvalidRule.unbound_variable("t")}" == "?t is in a premise but not in the head"
  expect Rule.parse(1, "Repo(?_)", [`Table(?"_")`]) fails InvalidRule.unbound_variable("_")
}

test "a request can't have a blank, and a blank can't have arguments" {
  in_request = ("{Request.parse("Cache(?_, Int)")}") catch SyntaxError(error) { "{error}" }
  expect in_request == `a request can't have a variable at byte 6 of "Cache(?_, Int)"`

  applied = ("{Pattern.parse("Q(?_(Int))")}") catch SyntaxError(error) { "{error}" }
  expect applied == `expected a comma or a closing parenthesis at byte 4 of "Q(?_(Int))"`
}

test "other names with an underscore aren't blanks" {
  registry = registry_of(["same: Same(?_a, ?_a)", "box: Box(_)"])
  expect outcome(registry, "Same(A, A)") == "same[]" and outcome(registry, "Box(_)") == "box[]"
  expect registry.choose(Request.parse(each("Same(A, B)", "Box(Int)"))) is none
}

test "nor is a variable that's named _ in code" {
  variable = Pattern.variable("_")
  var registry = registry_of(["a: A"])
  registry.add(Rule<Text>.new("same", :node("Same", [variable, :blank, variable]), [variable]))
  expect outcome(registry, "Same(A, B, A)") == "a[] same[0]"
  expect registry.choose(Request.parse("Same(A, B, A)"))?.bindings.keys() == ["_"]
  expect registry.choose(Request.parse("Same(A, A, B)")) is none
}

test "a blank matches a part with 2^200 leaves" {
  var part = Request("Int")
  for _ in 0..200 { part = Request("Pair", [part, part]) }
  expect registry_of(["box: Box(?_)"]).resolve(Request("Box", [part])).steps.size == 1
}

test "a repeated variable is more specific than two blanks, in whatever order the rules came" {
  var lines: List<Str> = ["any: ?_", "pair: P(?_, ?_)", "same: P(?a, ?a)", "ints: P(Int, Int)"]
  for at in 1..lines.size { lines.swap(at, each(0..=at)) }
  registry = registry_of(lines)
  expect outcome(registry, "Int") == "any[]"
  expect outcome(registry, "P(Int, Text)") == "pair[]"
  expect outcome(registry, "P(Text, Text)") == "same[]"
  expect outcome(registry, "P(Int, Int)") == "ints[]"
}

test "heads with blanks are refused as they would be with a new variable for each" {
  (first, second, example) = each(
    ("?_", "?_", "_"),
    ("P(?_, ?_)", "P(?_, ?_)", "P(_, _)"),
    ("P(?_, ?_)", "P(?a, ?b)", "P(_, _)"),
    ("T(?_, ?_, C)", "T(A, B, ?_)", "T(A, B, C)"),
    ("P(L(?_), L(?_))", "P(?a, ?a)", "P(L(_), L(_))"),
  )

  (existing, added) = each((first, second), (second, first))
  var message = ""
  _ = registry_of(["a: {existing}", "b: {added}"]) catch Overlap(overlap) { message = "{overlap}" }
  expect message
    == "{added} overlaps {existing}: both match {example}, and neither is more specific"
}
