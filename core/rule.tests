test "a premise can only use the head's variables" {
  expect Rule.parse(1, "Show(Pair(?a, ?b))", ["Show(?b)", "Log"]).premises.size == 2
  expect Rule.parse(1, "Show(?a)", ["Into(?a, List(?b))"]) fails InvalidRule.unbound_variable("b")
}

fn nested(levels: Int) -> Pattern {
  var pattern = Pattern.node("Int", [])
  for _ in 1..levels { pattern = :node("List", [pattern]) }
  pattern
}

test "a pattern that's built in code has the same limit as one that's read" {
  expect Rule.new(1, nested(1_000), [nested(1_000)]).head == nested(1_000)
  expect Rule.new(1, nested(1_001)) fails InvalidRule.too_deep
  expect Rule.new(1, nested(1), [nested(1_001)]) fails InvalidRule.too_deep
}

expect "{InvalidRule.unbound_variable("a b")}" == `?"a b" is in a premise but not in the head`
expect "{InvalidRule.too_deep}" == "a pattern is nested more than 1000 levels deep"

test "a rule says which of its premises start with ^" {
  rule = Rule.parse(1, "Logged(?x)", ["^Db", "Db", "^?x", " ^ Db"])
  expect rule.looks_beneath.keys() == [0, 2, 3]
  expect rule.premises.map(premise => "{premise}") == ["Db", "Db", "?x", "Db"]
  expect Rule.parse(1, "Db", ["^?x"]) fails InvalidRule.unbound_variable("x")
}

test "a rule that's built in code can have such premises too" {
  db = Pattern.node("Db", [])
  expect Rule.new(1, db, [db, db], looks_beneath: [1]).looks_beneath.keys() == [1]
  expect Rule.new(1, db, [db, db]).looks_beneath.is_empty()
}

test "^ is a syntax error anywhere but at the start of a premise" {
  expect syntax.parse_request("^Db") fails SyntaxError { offset: 0, .. }
  expect Rule.parse(1, "^Db") fails SyntaxError { offset: 0, .. }
  expect Rule.parse(1, "Db", ["^^Db"]) fails SyntaxError { source: "^^Db", offset: 1, .. }
  expect Rule.parse(1, "Db", ["List(^Db)"]) fails SyntaxError { offset: 5, .. }
  expect Rule.parse(1, "Db", ["^"]) fails SyntaxError { offset: 1, .. }
  expect Rule.parse(1, "Db", ["Db^"]) fails SyntaxError { offset: 2, .. }
  expect Rule.parse(1, "?x", ["?^x"]) fails SyntaxError { offset: 1, .. }
}

test "^ in a quoted name is part of the name" {
  rule = Rule.parse(1, "Db", [`"^Db"`])
  expect rule.premises == [Pattern.node("^Db", [])] and rule.looks_beneath.is_empty()
  expect "{rule.premises[0]}" == `"^Db"`
}

test "a blank in a premise is reported after deep nesting, and before an unbound variable" {
  var premises: List<Pattern> = [:blank, :variable("unbound"), nested(1_001)]
  for at in 1..premises.size { premises.swap(at, each(0..=at)) }
  expect Rule.new(1, :blank, premises) fails InvalidRule.too_deep

  premises.retain(premise => premise is not :node(_, _))
  expect Rule.new(1, nested(1_001), premises) fails InvalidRule.too_deep
  expect Rule.new(1, :blank, premises) fails InvalidRule.blank_in_premise
}

test "a blank is a level of nesting, and is found at the deepest one" {
  deepest = Pattern.parse("{"L(".repeat(999)}?_{")".repeat(999)}")
  expect Rule.new(1, deepest).head == deepest
  expect Rule.new(1, deepest, [deepest]) fails InvalidRule.blank_in_premise
  expect Rule.new(1, :node("L", [deepest])) fails InvalidRule.too_deep
  expect Rule.new(1, deepest, [:node("L", [deepest])]) fails InvalidRule.too_deep
}
