import ./rule { InvalidRule, Rule }

test "a pattern that's a million levels deep can be printed, though no rule can have it" {
  var pattern = Pattern.node("A", [])
  for _ in 0..999_999 { pattern = :node("L", [pattern]) }
  text = "{pattern}"
  expect text.size == 2_999_998 and text == "L(".repeat(999_999) + "A" + ")".repeat(999_999)
  expect Rule.new(1, pattern) fails InvalidRule.too_deep
}
