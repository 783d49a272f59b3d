// Checks that it doesn't matter which argument has the name that tells heads apart.
//
// It draws families of heads whose other arguments each have blanks or variables in places of their
// own. Each family is added and resolved with its names in each argument in turn.

import providers { Registry, Request, Rule }
import random { Rng }
import ./stopwatch

const max_ratio = 3

// About how many names and blanks a family has in all.
const family_size = 100_000

// One argument of every head. A head has "On" or else nothing in particular for each "*", and its
// own number for "#".
fn random_argument(edit rng: Rng) -> Text {
  match rng.below(6) {
    0 => "Env({"*, ".repeat(2 + rng.below(30))}*)"
    1 => "Env({"Pair(*, *), ".repeat(1 + rng.below(8))}Same)"
    2 => "Row({"Int, ".repeat(300)}*)"
    3 => "Row({"*, ".repeat(300)}*)"
    4 => {
      levels = 2 + rng.below(20)
      "{"Cons(*, ".repeat(levels)}Nil{")".repeat(levels)}"
    }
    else => "*"
  }
}

// `percent_on` is how many of the "*" a head cares about.
data Family { name: Text, others: List<Text>, percent_on: Int, has_variables: Bool }

fn random_family(edit rng: Rng) -> Family {
  names: List<Text> = ["S#", "S#(*)", "Service(*, S#)"]
  Family {
    name: names[rng.below(names.size)],
    others: List.filled_by(1 + rng.below(2), _ => random_argument(edit rng)),
    percent_on: 10 + rng.below(80),
    has_variables: rng.below(2) == 0,
  }
}

fn Family.shape(self, name_at: Size) -> Text {
  var arguments = copy @others
  arguments.insert(name_at, @name)
  "Make({arguments.join(", ")})"
}

fn Family.head(self, shape: Str, number: Int) -> Text {
  var rng = random.new(number), head = ""
  for at, piece in shape.replace("#", "{number}").split('*').list() {
    if at > 0 {
      ignored = if @has_variables { "?v{at}" } else { "?_" }
      head.add(if rng.below(100) < @percent_on { "On" } else { ignored })
    }

    head.add(piece)
  }

  head
}

// How long it takes to add the rules, and to resolve a request for each.
fn Family.time(self, name_at: Size) -> Duration {
  shape = @shape(name_at)
  count = family_size / (shape.count(",") + shape.count("(") + 1)
  rules = List.filled_by(count, n => Rule<Int>.parse(n, @head(shape, n)))
  all_on = shape.replace("*", "On")
  requests = List.filled_by(count, n => Request.parse(all_on.replace("#", "{n}")))
  stopwatch.time(() => {
    var registry = Registry<Int>.new()
    registry.add(Rule.parse(-1, "?fallback"))
    for rule in rules { registry.add(rule) }
    for n, request in requests {
      if registry.resolve(request).steps[0].rule.provider != n { panic("the wrong rule is chosen") }
    }
  })
}

fn Family.is_even(self) -> Bool {
  what = "heads like {@shape(0).first_bytes(80)}"
  stopwatch.passes_a_try(what, () => {
    times = List.filled_by(@others.size + 1, name_at => @time(name_at))
    Log.line("{times} for {what}")
    times.all(time => times.all(other => time <= other * max_ratio))
  })
}

fn main() {
  var rng = random.new(1)
  families = List.filled_by(30, _ => random_family(edit rng))
  uneven = families.count(family => not family.is_even())
  if uneven > 0 {
    panic("the order of the arguments mattered to {uneven} families")
  }
}
