// Resolves 20,000 services that each need some of 16 flags on, and ignore the rest.

import providers { Registry, Request, Rule, Unresolved }
import ./stopwatch

const services = 20_000
const flags = 16

// How the same rules can be written.
data Spelling { has_variables: Bool, is_name_first: Bool }

fn Spelling.make(self, settings: [Text], service: Int) -> Text {
  env = "Env({settings.join(", ")})"
  if @is_name_first { "Make(S{service}, {env})" } else { "Make({env}, S{service})" }
}

fn all_on() -> List<Text> { List.filled(flags, "On") }

// A service needs the flags that are its number's bits, and the service before it.
fn registry_in(spelling: Spelling) -> Registry<Int> {
  var registry = Registry<Int>.new()
  for n in 0..services {
    settings = List<Text>.filled_by(flags, bit => {
      if (n >> bit) % 2 == 1 { "On" } else if spelling.has_variables { "?f{bit}" } else { "?_" }
    })

    needs: List<Text> = if n == 0 { [] } else { [spelling.make(all_on(), n - 1)] }
    registry.add(Rule.parse(n, spelling.make(settings, n), needs))
  }

  registry
}

fn check_answers(spelling: Spelling) {
  registry = registry_in(spelling)
  whole = registry.resolve(Request.parse(spelling.make(all_on(), services - 1)))
  if whole.steps.map(step => step.rule.provider) != List<Int>.filled_by(services, n => n) {
    panic("the last service's tree is wrong")
  }

  var first_off = all_on()
  first_off[0] = "Off"
  short = registry.resolve(Request.parse(spelling.make(first_off, 2)))
  if short.steps.map(step => step.rule.provider) != [0, 1, 2] { panic("S2's tree is wrong") }

  unmet = Request.parse(spelling.make(first_off, 3))
  _ = registry.resolve(unmet) catch Unresolved(failure) {
    if failure.reason == :missing and failure.chain == [unmet] { return }
  }

  panic("S3 should be missing when its first flag is off")
}

fn main() {
  for has_variables in [false, true] {
    for is_name_first in [true, false] {
      spelling = Spelling { has_variables, is_name_first }

      // It should take a second at most. The rest is room for a slower machine.
      stopwatch.run("{spelling}", () => check_answers(spelling), limit: 2s)
    }
  }
}
