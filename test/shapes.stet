// Checks that adding rules takes about as long as reading them, for heads of many shapes.
//
// A program with many rules generates them in families, which differ only by a number. This draws
// pairs of families and adds their rules in turn, so that each meets all the earlier ones of both.

import providers { Overlap, Pattern, Registry, Rule }
import random { Rng }
import ./stopwatch

// Adding takes a few times as long as reading, and a hundred times if it visits the other family.
const max_slowdown = 20

const digits = ascii_set("0123456789")

// A head with "#" wherever the number goes. Each of its variables is used once.
fn random_shape(edit rng: Rng, family: Str, levels: Int, place: Str = "") -> Text {
  if levels == 1 or not place.is_empty() and rng.below(4) > 0 {
    return match rng.below(5) {
      0 | 1 => "?v{place}"
      2 => "Same"
      3 => family
      else => "{family}#"
    }
  }

  name = if not place.is_empty() and rng.below(2) == 0 { "{family}#" } else { "Make" }
  count = if place.is_empty() { 3 } else { 1 + rng.below(2) }

  // allow(may-not-terminate): each call has one level fewer.
  parts = List.filled_by(count, at => random_shape(edit rng, family, levels - 1, "{place}{at}"))
  "{name}({parts.join(", ")})"
}

fn with_blanks(shape: Text) -> Text {
  shape.split_text("?v").map(rest => rest.trim_chars(digits)).join("?_")
}

fn heads_of(shapes: [Text], count: Size) -> List<Text> {
  List.filled_by(count, n => shapes[n % shapes.size].replace("#", "{n}"))
}

fn can_share_a_registry(shapes: [Text]) -> Bool {
  var registry = Registry<Int>.new()
  for head in heads_of(shapes, 2 * shapes.size) {
    registry.add(Rule.parse(0, head)) catch Overlap(_) { return false }
  }

  true
}

// How many times as long it takes to add the heads as to read them.
fn slowdown(heads: [Text]) -> Int {
  var rules = List<Rule<Int>>(), registry = Registry<Int>.new()
  reading = stopwatch.time(() => { rules = heads.map(head => Rule.parse(0, head)) })
  adding = stopwatch.time(() => {
    // The rules are moved out of the list, so that no copying is timed.
    for rule in replace(edit rules, []) { registry.add(rule) }
  })

  adding.micros() / reading.micros()
}

fn is_quick(shapes: [Text], count: Size) -> Bool {
  heads = heads_of(shapes, count)
  what = shapes.map(shape => shape.last_bytes(60)).join(" with ")
  stopwatch.passes_a_try(what, () => slowdown(heads) <= max_slowdown)
}

fn main() {
  var rng = random.new(1), tried = 0, slow = 0
  while tried < 60 {
    shapes = [random_shape(edit rng, "A", 3), random_shape(edit rng, "B", 3)]
    if not can_share_a_registry(shapes) { continue }
    tried += 1
    if not is_quick(shapes, 30_000) { slow += 1 }

    // Some are tried again with a blank for each variable.
    if tried % 4 == 0 and not is_quick(shapes.map(with_blanks), 30_000) { slow += 1 }

    // Some are tried again behind a long start that they all share.
    if tried % 20 == 0 {
      long = shapes.map(shape => "Column(Row({"Int, ".repeat(300)}Int), {shape})")
      if not is_quick(long, 500) { slow += 1 }
    }
  }

  if slow > 0 { panic("{slow} pairs of families were slow to add") }
}
