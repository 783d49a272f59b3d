// Prints the messages for chains of a million requests.

import providers { Unresolved }
import ./samples { ring_rules, ring_start }
import ./stopwatch

fn check_message(length: Size, last_premise: Str, pieces: [Str]) {
  _ = ring_rules(last_premise).resolve(ring_start(length)) catch Unresolved(failure) {
    message = "{failure}"
    if pieces.all(piece => message.contains(piece)) { return }
  }

  panic("a ring that ends in {last_premise} should fail, with {pieces} in its message")
}

fn main() {
  stopwatch.run("a missing provider a million requests down", () => {
    check_message(999_999, "Absent", [" -> (999945 more) -> "])
  })

  stopwatch.run("a cycle of a million requests", () => {
    check_message(1_000_000, "Ring(?start, ?start)", [" -> (999946 more) -> "])
  })

  // The count starts again halfway along the chain, and that's the turn.
  stopwatch.run("a runaway of a million requests", () => {
    check_message(500_000, "Ring(S(?start), S(?start))", [
      " -> (499990 more) -> Ring(S(S(S(S(Z)))), ",
      " -> (499996 more) -> ",
    ])
  })
}
