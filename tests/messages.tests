import providers { Limits, Pattern, Registry, Request, Stack }
import ./helpers { failure, outcome, registry_of, stack_failure }

// A registry in which S0 needs S1, which needs S2, and so on up to the `last`.
fn line_to(last: Int, other_rules: [Str] = []) -> Registry<Text> {
  line = List.filled_by(last, n => "line: S{n} <- S{n + 1}")
  registry_of(line.map(rule => rule[..]) + other_rules)
}

fn line_that_then_grows(last: Int) -> Registry<Text> {
  line_to(last, ["start: S{last} <- F(A)", "wrap: F(?a) <- F(L(?a))"])
}

// The part of a message that shows such a line's requests from `first` to `last`.
fn arrows(first: Int, last: Int) -> Text {
  List.filled_by(last - first + 1, n => "S{first + n}").join(" -> ")
}

test "a runaway's message shows the last rule to join it, though all have one provider" {
  registry = registry_of([
    "same: App <- Server",
    "same: Server <- Router",
    "same: Router <- Orders",
    "same: Orders <- Repo",
    "same: Repo <- Codec",
    "same: Codec <- Enc(Order)",
    "same: Enc(?a) <- Schema(?a)",
    "same: Schema(?a) <- Enc(Opt(?a))",
  ])

  found = failure(registry, "App", Limits { max_growth: 5 })
  expect found.chain.size == 17 and found.turn == 7
  expect "{found}"
    == "requests keep growing (max_growth is 5): App -> Server -> Router -> Orders -> Repo -> "
      + "Codec -> Enc(Order) -> Schema(Order) -> Enc(Opt(Order)) -> Schema(Opt(Order)) -> "
      + "Enc(Opt(Opt(Order))) -> Schema(Opt(Opt(Order))) -> (4 more) -> "
      + "Enc(Opt(Opt(Opt(Opt(Opt(Order))))))"
}

test "a turn that's far from both ends is shown with four requests on each side" {
  limits = Limits { max_requests: 110 }
  found = failure(line_that_then_grows(99), "S0", limits)
  expect found.chain.size == 111 and found.turn == 100
  expect "{found}"
    == "too many requests (max_requests is 110): S0 -> S1 -> S2 -> S3 -> S4 -> (91 more) -> "
      + "S96 -> S97 -> S98 -> S99 -> F(A) -> F(L(A)) -> F(L(L(A))) -> F(L(L(L(A)))) -> "
      + "F(L(L(L(L(A))))) -> (5 more) -> F(L(L(L(L(L(L(L(L(L(L(A)))))))))))"
}

test "a chain that's stopped before any rule is chosen has no turn" {
  limits = Limits { max_requests: 0 }
  found = failure(line_that_then_grows(99), "S0", limits)
  expect found.turn is none
  expect "{found}" == "too many requests (max_requests is 0): S0"
}

test "a single request between the first five and those around the turn is shown" {
  limits = Limits { max_growth: 7 }
  found = failure(line_that_then_grows(9), "S0", limits)
  expect "{found}"
    == "requests keep growing (max_growth is 7): S0 -> S1 -> S2 -> S3 -> S4 -> S5 -> S6 -> S7 -> "
      + "S8 -> S9 -> F(A) -> F(L(A)) -> F(L(L(A))) -> F(L(L(L(A)))) -> F(L(L(L(L(A))))) -> "
      + "(2 more) -> F(L(L(L(L(L(L(L(A))))))))"
}

test "the message for a missing provider shows the first five requests and the last fifty" {
  expect outcome(line_to(55), "S0") == "no provider for S55: {arrows(0, 55)}"

  found = failure(line_to(56), "S0")
  expect found.chain.size == 57 and found.turn is none
  expect "{found}" == "no provider for S56: {arrows(0, 4)} -> (2 more) -> {arrows(7, 56)}"
}

test "the message for a cycle also shows where the repeated request first appears" {
  expect outcome(line_to(99, ["back: S99 <- S40"]), "S0")
    == "S40 needs itself: {arrows(0, 4)} -> (35 more) -> S40 -> (10 more) -> "
      + "{arrows(51, 99)} -> S40"
}

test "it shows the repeated step, and not an earlier one for the same request" {
  // S99@1 goes back to S40 in layer 0, which S40@1 comes just before.
  top = registry_of(["wrap: S40 <- ^S40", "back: S99 <- ^S40"])
  expect "{stack_failure(Stack.new(line_to(99)).with_layer(top), "S0")}"
    == "S40 needs itself: {arrows(0, 4)} -> (36 more) -> S40 -> (10 more) -> "
      + "{arrows(51, 98)} -> S99@1 -> S40"
}

test "a name with an invisible character doesn't look like the one without it" {
  expect outcome(registry_of(["db: Db"]), "\"Db\u{200b}\"")
    == `no provider for "Db\u200b": "Db\u200b"`
}

test "a syntax error shows the invisible character that it's about" {
  message = ("{Request.parse("Db\u{200b}")}") catch error { "{error}" }
  expect message == `expected the end at byte 2 of "Db\u200b"`
}

expect "{Pattern.variable("a\u{202e}b")}" == `?"a\u202eb"`
expect "{Request.parse("é(日本)")}" == "é(日本)"
