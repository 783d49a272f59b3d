import providers { Limits, Registry, Request, Rule, Stack, SyntaxError, Tree, Unresolved }

// Makes a registry from lines such as "pair: Show(P(?a, ?b)) <- Show(?a); Show(?b)". A rule
// permits cycles if its name ends with "*".
pub fn registry_of(lines: [Str]) -> Registry<Text> {
  var registry = Registry<Text>.new()
  for line in lines {
    (name, rest) = line.cut(':')
    (head, premises) = (rest else panic("a rule needs a name")).cut_text("<-")
    texts = premises?.split(';').list() else []
    registry.add(Rule<Text>.parse(name, head, texts, permits_cycles: name.ends_with("*")))
  }

  registry
}

// Makes a stack from such lines for each layer, with the bottom first.
pub fn stack_of(layers: [List<Str>]) -> Stack<Text> {
  var stack = Stack.new(registry_of(layers[0]))
  for lines in layers[1..] { stack = stack.with_layer(registry_of(lines)) }
  stack
}

// Lists the steps in order, each with the positions of its premises.
pub fn steps_of(tree: Tree<Text>) -> Text {
  tree.steps.map(step => "{step.rule.provider}{step.premises}").join(" ")
}

// The steps for a request, or the message that says why there are none.
pub fn outcome(registry: Registry<Text>, request: Str) -> Text {
  steps_of(registry.resolve(Request.parse(request))) catch Unresolved(failure) { "{failure}" }
}

// The failure for a request that has to have one.
pub fn failure(registry: Registry<Text>, request: Str, limits: Limits = Limits {}) -> Unresolved {
  caught(() => registry.resolve(Request.parse(request), limits))
}

pub fn stack_failure(stack: Stack<Text>, request: Str, limits: Limits = Limits {}) -> Unresolved {
  caught(() => stack.resolve(Request.parse(request), limits))
}

fn caught(resolve: fn() -> Tree<Text> fails Unresolved | SyntaxError) -> Unresolved {
  _ = resolve() catch Unresolved(found) { return found }
  panic("it was resolved")
}
