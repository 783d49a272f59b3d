// Checks that twice the rules take about twice as long to add.
//
// It draws families of heads that have every mix of some names, as a rule for each tenant, region
// and service does. Those range from one place with a name for each head, to 19 with two names
// each.

import providers { Registry, Rule }
import random { Rng }
import ./stopwatch

const few = 25_000
const many = 16 * few

// That's 2.6 for each doubling, since a large registry doesn't fit in the processor's caches.
const max_ratio = 48

// A head has a digit of its number between each two of the pieces.
data Family { pieces: List<Text>, base: Int, is_shuffled: Bool, has_fallback: Bool }

fn random_family(edit rng: Rng, places: Size) -> Family {
  kinds: List<Text> = ["N#", "N#", "Of(N#)", "N#(?_)", "Route(Api, N#, ?_)"]
  var arguments = List<Text>.filled_by(places, _ => kinds[rng.below(kinds.size)])
  for same in ["?scope", "Request(Json, Utf8)"] {
    if rng.below(2) == 0 { arguments.insert(rng.below(arguments.size + 1), same) }
  }

  var base = 2
  while base.pow(places) < many { base += 1 }
  Family {
    pieces: "Make({arguments.join(", ")})".split('#').map(piece => "{piece}"),
    base,
    is_shuffled: rng.below(2) == 0,
    has_fallback: rng.below(2) == 0,
  }
}

fn Family.head(self, number: Int) -> Text {
  var head = copy @pieces[0], rest = number
  for piece in @pieces[1..] {
    head.add("{rest % @base}{piece}")
    rest /= @base
  }

  head
}

fn Family.time(self, count: Size) -> Duration {
  var rng = random.new(count), numbers = List<Int>.filled_by(count, n => n)
  if @is_shuffled { rng.shuffle(edit numbers) }
  var registry = Registry<Int>.new()
  if @has_fallback { registry.add(Rule.parse(-1, "?fallback")) }
  stopwatch.time(() => {
    for n in numbers { registry.add(Rule.parse(n, @head(n))) }
  })
}

fn Family.keeps_pace(self) -> Bool {
  what = "heads like {@head(0).first_bytes(60)}"
  stopwatch.passes_a_try(what, () => {
    (short, long) = (@time(few), @time(many))
    Log.line("{short.ms()} ms and {long.ms()} ms for {what}")
    long <= short * max_ratio
  })
}

fn main() {
  var rng = random.new(1)
  families = [1, 1, 2, 2, 3, 3, 4, 6, 10, 19].map(places => random_family(edit rng, places))
  slow = families.count(family => not family.keeps_pace())
  if slow > 0 { panic("{slow} families got slower as they grew") }
}
