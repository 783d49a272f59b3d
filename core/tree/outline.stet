// Prints a tree as indented lines.

part of tree

// Deeper lines of an outline give their level as a number, or a long chain would be mostly spaces.
const max_indent = 32

// Draws the tree with a line for the root and for each premise, indented under what needs it. A
// step's premises are only listed the first time that it appears.
pub fn Tree.outline<Provider: Owned + Shown>(self) -> Text {
  var lines = List<Text>(), pending: List<(Size, Size)> = [(@root, 0)]
  var path = List<Size>(), first_levels = Map<Size, Size>()
  while pending.pop() is some((position, level)) {
    step = @steps[position]
    start = "{indent(level)}{step.request.summary_in(step.layer)}"
    path.truncate(level)
    if first_levels.get(position) is some(first_level) {
      is_ancestor = path.get(first_level) == position
      lines.push("{start} ({if is_ancestor { "cycle" } else { "shared" }})")
      continue
    }

    lines.push("{start} by {step.rule.provider}")
    path.push(position)
    first_levels[position] = level
    for premise in reverse step.premises { pending.push((premise, level + 1)) }
  }

  lines.join("\n")
}

fn indent(level: Size) -> Text {
  if level <= max_indent { "  ".repeat(level) } else { "{"  ".repeat(max_indent)}[{level}] " }
}
