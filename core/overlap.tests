import ./matching { bindings_for }
import ./small_world

fn common(first: Str, second: Str) -> Text? {
  "{try common_request(Pattern.parse(first), Pattern.parse(second))}"
}

expect common("Pair(Int, ?a)", "Pair(?a, List(?b))") == "Pair(Int, List(_))"
expect common("Pair(?a, ?a)", "Pair(Int, ?b)") == "Pair(Int, Int)"
expect common("Pair(?a, ?a)", "Pair(Int, Text)") is none
expect common("Tuple(?a)", "Tuple(?a, ?b)") is none
expect common("T(?a, ?a, ?b, ?b)", "T(Int, ?c, ?c, Text)") is none

test "heads that only an infinite request would match don't overlap" {
  expect common("Pair(?a, ?a)", "Pair(?b, List(?b))") is none
  expect common("T(?a, ?b, ?a, ?b)", "T(?c, ?d, List(?d), List(?c))") is none
  expect common("T(?a, ?a, ?b, ?b, ?a, ?b)", "T(?c, L(?c), ?d, L(?d), ?e, ?e)") is none
}

test "of all small patterns, those that share a request overlap, and the example is real" {
  patterns = small_world.patterns(3)
  requests = small_world.requests(3)
  matched = patterns.map(pattern => {
    Set.of(requests.filter(request => bindings_for(pattern, request) is not none).map(r => "{r}"))
  })

  for i, first in patterns {
    for j, second in patterns {
      if common_request(first, second) is some(example) {
        expect bindings_for(first, example) is not none
        expect bindings_for(second, example) is not none
      } else {
        expect not matched[i].has_any(matched[j])
      }
    }
  }
}

test "heads whose smallest common request has 2^300 leaves are compared quickly" {
  // Each ?x has to be a pair of the one before.
  xs = List.filled_by(300, n => "?x{n}").join(", ")
  later_xs = List.filled_by(300, n => "?x{n + 1}").join(", ")
  pairs = List.filled_by(300, n => "P(?x{n}, ?x{n})").join(", ")
  first = Pattern.parse("F(A({xs}), B({later_xs}))")
  second = Pattern.parse("F(A({xs}), B({pairs}))")
  expect common_request(first, second)?.depth == 303
}

test "a wide node that many variables stand for is only built once" {
  variables = List.filled_by(30_000, n => "?x{n}").join(", ")
  first = Pattern.parse("F({variables}, W({"A, ".repeat(30_000)}A))")
  second = Pattern.parse("F({"?y, ".repeat(30_000)}?y)")
  expect common_request(first, second)?.depth == 3
}

test "the check on a class that contains itself refuses what isn't a cycle" {
  // The variable is in the class of the first list, which holds the second, which holds it.
  nodes: List<Node> = [:variable, :named("L", [2]), :named("L", [0])]
  classes: List<Size> = [1, 1, 2]
  expect is_cycle(nodes, classes, [1, 2]) and is_cycle(nodes, classes, [2, 1])
  expect not is_cycle(nodes, classes, []) and not is_cycle(nodes, classes, [1])
  expect not is_cycle(nodes, classes, [0]) and not is_cycle(nodes, [0, 1, 2], [1, 2])
}
