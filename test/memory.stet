// Checks that what a variable passes along doesn't cost its size in memory again at each step.
// It passes each kind of large part into each kind of answer.

import providers { Limits, Overlap, Registry, Request, Rule, Stack, Unresolved }
import unix
import ./samples { counter }

const max_bytes = 100_000_000

// One copy of a large part for each of this many uses would be over the limit.
const uses = 2_000

// The peak is that of the whole run so far.
fn check_peak(what: Str) {
  :ok(_, _, peak) = Process.resource_usage() else panic("can't read the peak of memory")
  Log.line("{peak / 1_000_000} MB after {what}")
  if peak >= max_bytes { panic("that's too much memory") }
}

fn pass_through_a_tree(passed: Request) {
  var registry = Registry<Int>.new()
  registry.add(Rule.parse(0, "G(S(?n), ?p, ?r)", ["G(?n, L(?p), ?r)", "G(?n, R(?p), ?r)"]))
  registry.add(Rule.parse(1, "G(Z, ?p, ?r)"))
  tree = registry.resolve(Request("G", [counter(12), Request("P"), passed]))
  if tree.steps.size != 8_191 { panic("the tree is wrong") }
}

// Counts down through a wrapper to a rule with this premise, and returns how the search ends.
fn pass_along_a_chain(passed: Request, last_premise: Str) -> Text {
  var base = Registry<Int>.new(), wrapper = Registry<Int>.new()
  base.add(Rule.parse(0, "G(S(?n), ?r, ?r)", ["G(?n, ?r, ?r)"]))
  base.add(Rule.parse(1, "G(Z, ?r, ?_)", [last_premise]))
  base.add(Rule.parse(2, "Done(?r)"))
  base.add(Rule.parse(3, "Grow(?n, ?r)", ["Grow(Pair(Pair(?n, ?r), ?r), ?r)"]))
  base.add(Rule.parse(4, "Creep(?n, ?r)", ["Creep(S(?n), ?r)"]))
  wrapper.add(Rule.parse(5, "G(?n, ?a, ?b)", ["^G(?n, ?b, ?a)"]))
  request = Request("G", [counter(uses), passed, passed])
  limits = Limits { max_requests: 3 * uses }
  _ = Stack.new(base).with_layer(wrapper).resolve(request, limits) catch Unresolved(failure) {
    return "{failure.reason}".cut('(').0
  }

  "tree"
}

// Each layer passes the whole request down to the next.
fn pass_down_a_stack(passed: Request) {
  var base = Registry<Int>.new(), wrapper = Registry<Int>.new()
  base.add(Rule.parse(0, "?any"))
  wrapper.add(Rule.parse(1, "?any", ["^?any"]))
  var stack = Stack.new(base)
  for _ in 1..uses { stack = stack.with_layer(wrapper) }
  if stack.resolve(passed).steps.size != uses { panic("the stack's tree is wrong") }
}

// The example has the part in each place where a head repeats its variable.
fn pass_into_a_refusal(passed: Request) {
  var registry = Registry<Int>.new()
  registry.add(Rule.parse(0, "Row(?r{", ?r".repeat(uses)})"))
  registry.add(Rule.parse(1, "Row({passed}{", ?_".repeat(uses)})")) catch Overlap(overlap) {
    if overlap.example.arguments.all(argument => argument == passed) { return }
  }

  panic("the refusal is wrong")
}

const endings: List<(Text, Text)> = [
  ("Done(?r)", "tree"),
  ("?r", "missing"),
  ("G(Z, ?r, ?r)", "circular"),
  ("Grow(Z, ?r)", "growing"),
  ("Creep(Z, ?r)", "too_many"),
]

fn main() {
  long = "x".repeat(100_000)
  parts = [
    ("a long name in a box", Request("Box", [Request(long)])),
    ("a wide row", Request("Row", List.filled(10_000, Request("Int")))),
    ("a long name", Request(long)),
    ("a long name with an argument", Request(long, [Request("Int")])),
  ]

  for (kind, part) in parts {
    pass_through_a_tree(part)
    pass_down_a_stack(part)
    pass_into_a_refusal(part)
    for (premise, ending) in endings {
      if pass_along_a_chain(part, premise) != ending { panic("{premise} isn't {ending}") }
    }

    check_peak(kind)
  }
}
