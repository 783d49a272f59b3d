// Works out how to display a type from a few rules, and then displays a value with the result.

import providers { Overlap, Registry, Request, Rule, Tree, Unresolved }

type Formatter = integer | list | pair | folder
type Value = number(Int) | parts(List<Value>)

fn formatters() -> Registry<Formatter> {
  var registry = Registry<Formatter>.new()
  registry.add(Rule.parse(Formatter.integer, "Show(Int)"))
  registry.add(Rule.parse(Formatter.list, "Show(List(?item))", ["Show(?item)"]))
  registry.add(Rule.parse(Formatter.pair, "Show(Pair(?a, ?b))", ["Show(?a)", "Show(?b)"]))

  // A folder has a number and a list of folders, so displaying one needs itself.
  contents = "Show(Pair(Int, List(Folder)))"
  registry.add(Rule.parse(Formatter.folder, "Show(Folder)", [contents], permits_cycles: true))
  registry
}

// Displays a value by the step at `position`, which hands its parts to the step's premises.
fn show(tree: Tree<Formatter>, position: Size, value: Value) -> Text {
  step = tree.steps[position]
  match (step.rule.provider, value) {
    (:integer, :number(number)) => "{number}"
    // allow(may-not-terminate): each trip around a cycle of steps goes into a part of the value.
    (:list, :parts(items)) => "[{items.map(item => show(tree, step.premises[0], item)).join(", ")}]"
    (:pair, :parts([first, second])) => {
      "({show(tree, step.premises[0], first)}, {show(tree, step.premises[1], second)})"
    }
    (:folder, _) => "folder {show(tree, step.premises[0], value)}"
    else => panic("the value isn't of the type that was requested")
  }
}

fn folder(number: Int, inside: List<Value>) -> Value { :parts([:number(number), :parts(inside)]) }

fn main() {
  var registry = formatters()

  pairs = registry.resolve(Request.parse("Show(List(Pair(Int, Int)))"))
  Console.print(pairs.outline())
  Console.print(show(pairs, pairs.root, :parts([:parts([:number(1), :number(2)])])))

  folders = registry.resolve(Request.parse("Show(Folder)"))
  Console.print("\n{folders.outline()}")
  Console.print(show(folders, folders.root, folder(1, [folder(2, []), folder(3, [])])))

  _ = registry.resolve(Request.parse("Show(List(Socket))")) catch Unresolved(failure) {
    Console.print("\n{failure}")
  }

  registry.add(Rule.parse(Formatter.pair, "Show(Pair(?x, ?y))")) catch Overlap(overlap) {
    Console.print("{overlap}")
  }
}
