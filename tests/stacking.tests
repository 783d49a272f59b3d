import providers { Request, Rule, Stack }
import ./helpers { registry_of, stack_of }

fn chosen(stack: Stack<Text>, request: Str) -> Text? {
  choice = try stack.choose(Request.parse(request))
  "{choice.rule.provider} in {choice.layer}"
}

test "the highest layer with a match wins, and then its most specific head" {
  stack =
    stack_of([["orders: Repo(Order)", "pg: Db"], ["memory: Repo(?t)", "users: Repo(User)"], []])

  expect chosen(stack, "Repo(Order)") == "memory in 1"
  expect chosen(stack, "Repo(User)") == "users in 1"
  expect chosen(stack, "Db") == "pg in 0"
  expect chosen(stack, "Mail") is none
}

test "a stack is unchanged by what's put on it" {
  real = stack_of([["pg: Db"]])
  faked = real.with_layer(registry_of(["fake: Db"]))
  broken = real.with_layer(registry_of(["down: Db"]))
  expect chosen(faked, "Db") == "fake in 1" and chosen(broken, "Db") == "down in 1"
  expect chosen(real, "Db") == "pg in 0" and real.layers.size == 1
}

test "a stack is unchanged by later additions to its registries" {
  var registry = registry_of(["pg: Db"])
  stack = Stack.new(registry).with_layer(registry)
  registry.add(Rule<Text>.parse("smtp", "Mail"))
  expect chosen(stack, "Mail") is none and chosen(stack, "Db") == "pg in 1"
  expect registry.choose(Request("Mail"))?.layer == 0
}
