// Checks that what a variable passes along doesn't cost its size in memory again at each step.

import providers { Registry, Request, Rule }
import unix

const max_bytes = 100_000_000

// The peak is that of the whole run so far.
fn check_peak(what: Str) {
  :ok(_, _, peak) = Process.resource_usage() else panic("can't read the peak of memory")
  Log.line("{peak / 1_000_000} MB after {what}")
  if peak >= max_bytes { panic("that's too much memory") }
}

fn pass_through_a_tree(passed: Request) {
  var registry = Registry<Int>.new()
  registry.add(Rule.parse(0, "G(S(?n), ?p, ?r)", ["G(?n, L(?p), ?r)", "G(?n, R(?p), ?r)"]))
  registry.add(Rule.parse(1, "G(Z, ?p, ?r)"))
  tree = registry.resolve(Request("G", [counter(12), Request("P"), passed]))
  if tree.steps.size != 8_191 { panic("the tree is wrong") }
}

fn counter(count: Size) -> Request {
  var request = Request("Z")
  for _ in 0..count { request = Request("S", [request]) }
  request
}

fn main() {
  pass_through_a_tree(Request("x".repeat(100_000)))
  check_peak("a long name in a tree")
}
