test "a premise can only use the head's variables" {
  expect Rule.parse(1, "Show(Pair(?a, ?b))", ["Show(?b)", "Log"]).premises.size == 2
  expect Rule.parse(1, "Show(?a)", ["Into(?a, List(?b))"]) fails InvalidRule.unbound_variable("b")
}

fn nested(levels: Int) -> Pattern {
  var pattern = Pattern.node("Int", [])
  for _ in 1..levels { pattern = :node("List", [pattern]) }
  pattern
}

test "a pattern that's built in code has the same limit as one that's read" {
  expect Rule.new(1, nested(1_000), [nested(1_000)]).head == nested(1_000)
  expect Rule.new(1, nested(1_001)) fails InvalidRule.too_deep
  expect Rule.new(1, nested(1), [nested(1_001)]) fails InvalidRule.too_deep
}

expect "{InvalidRule.unbound_variable("a b")}" == `?"a b" is in a premise but not in the head`
expect "{InvalidRule.too_deep}" == "a pattern is nested more than 1000 levels deep"
