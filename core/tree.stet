// The answer to a request: which rule provides it, which provide that rule's premises, and so on.

import ./matching { Bindings }
import ./request { Request }
import ./rule { Rule }

// Deeper lines of an outline give their level as a number, or a long chain would be mostly spaces.
const max_indent = 32

pub data Step<Provider: Owned> {
  request: Request,
  rule: Frozen<Rule<Provider>>,
  bindings: Bindings,
  // For each of the rule's premises, the position of the step that provides it.
  premises: List<Size>,
}

// A request has one step, however many others need it. `root` is the position of the one that was
// asked for.
//
// A step comes after its premises, so a loop over the steps can build them all. The one exception
// is a premise that leads back to its step, if that step's own rule permits cycles.
pub type Tree<Provider: Owned> { pub readonly steps: List<Step<Provider>>, pub readonly root: Size }

// Makes a tree of the steps at the positions in `order`, which has each of them once. The first of
// `steps` is the root.
pub fn Tree.arranged(steps: [Step<Provider>], order: [u32]) -> Tree<Provider> {
  var new_positions = List<Size>.filled(steps.size, 0)
  for new_position, position in order { new_positions[position] = new_position }

  arranged = order.map(position => {
    step = steps[position]
    Step { ..step, premises: step.premises.map(premise => new_positions[premise]) }
  })

  Tree { steps: arranged, root: new_positions[0] }
}

// Draws the tree with a line for the root and for each premise, indented under what needs it. A
// step's premises are only listed the first time that it appears.
pub fn Tree.outline<Provider: Owned + Shown>(self) -> Text {
  var lines = List<Text>(), pending: List<(Size, Size)> = [(@root, 0)]
  var path = List<Size>(), first_levels = Map<Size, Size>()
  while pending.pop() is some((position, level)) {
    step = @steps[position]
    start = "{indent(level)}{step.request.summary()}"
    path.truncate(level)
    if first_levels.get(position) is some(first_level) {
      is_ancestor = path.get(first_level) == position
      lines.push("{start} ({if is_ancestor { "cycle" } else { "shared" }})")
      continue
    }

    lines.push("{start} by {step.rule.provider}")
    path.push(position)
    first_levels[position] = level
    for premise in reverse step.premises { pending.push((premise, level + 1)) }
  }

  lines.join("\n")
}

fn indent(level: Size) -> Text {
  if level <= max_indent { "  ".repeat(level) } else { "{"  ".repeat(max_indent)}[{level}] " }
}
