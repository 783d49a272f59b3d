// Steps for testing the checks on cycles, which only read their premises and permits.

import ./request { Request }
import ./rule { Rule }
import ./tree { Step }

pub fn step(premises: List<Size>, permits_cycles: Bool = false) -> Step<Int> {
  rule = Frozen.of(Rule.parse(0, "A", permits_cycles: permits_cycles))
  Step { request: Request("A"), rule, bindings: Map(), premises }
}
