// Writes patterns and requests as text. It doesn't recurse, since nothing limits the depth of one
// that's built in code.

pub trait Nested {
  // What's written before the parentheses.
  label(self) -> Text
  children(self) -> [Self]
}

// A node whose label has been written, and how many of its children have been.
type Unclosed<Node> { children: [Node], done: Size = 0 }

// Writes the tree, but stops once the text is longer than `enough`.
pub fn written<Node: Nested>(root: Node, enough: Size? = none) -> Text {
  var text = root.label()
  var unclosed: List<Unclosed<Node>> = [Unclosed { children: root.children() }]
  while unclosed.pop() is some(Unclosed { children, done }) {
    if enough is some(size) and text.size > size { break }
    if children.get(done) is some(next) {
      text.add(if done == 0 { "(" } else { ", " })
      text.add(next.label())
      unclosed.push(Unclosed { children, done: done + 1 })
      unclosed.push(Unclosed { children: next.children() })
    } else if done > 0 {
      text.add(")")
    }
  }

  text
}
