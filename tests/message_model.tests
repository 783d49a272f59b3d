// Compares the messages for drawn chains with a slow, plain reading of the rules in README.md.

import providers { Limits, Registry, Stack, Unresolved }
import random { Rng }
import ./helpers { failure, registry_of, stack_failure }

// The places that a message has to show. Some may be outside the chain.
fn required_places(layers: [read Registry<Text>], found: Unresolved) -> List<Int> {
  last = found.chain.size - 1
  var places: List<Int> = [0, 1, 2, 3, 4, last]
  if found.reason is :missing | :circular {
    for at in last - 49..=last { places.push(at) }
  } else if turn_of(layers, found) is some(turn) {
    for at in turn - 4..=turn + 4 { places.push(at) }
  }

  if found.reason is :circular {
    steps = List.filled_by(found.chain.size, at => (found.chain[at], found.layers[at]))
    places.push(steps[..last].find(steps[last]) else panic("a cycle repeats a step"))
  }

  places
}

fn turn_of(layers: [read Registry<Text>], found: Unresolved) -> Int? {
  rules = List.filled_by(found.chain.size - 1, at => {
    layer = found.layers[at]
    choice = layers[layer].choose(found.chain[at]) else panic("its layer has a rule for it")
    "{layer}: {choice.rule.head} <- {choice.rule.premises}"
  })

  for at in reverse 0..rules.size {
    if not rules[..at].has(rules[at]) { return at }
  }

  none
}

fn shown_at(found: Unresolved, at: Int) -> Text {
  match found.layers.get(at) {
    none | some(0) => found.chain[at].summary()
    some(layer) => "{found.chain[at].summary()}@{layer}"
  }
}

// Reads the message along the chain. It has to account for every place, and show just the required
// ones and those that would be left out alone.
fn check_message(layers: [read Registry<Text>], found: Unresolved) {
  required = required_places(layers, found)
  listed = "{found}".cut_text(": ").1 else panic("a message has opening words")
  var at = 0
  for item in listed.split_text(" -> ") {
    var gap = 0
    while not required.has(at + gap) and at + gap < found.chain.size { gap += 1 }
    expect item == if gap >= 2 { "({gap} more)" } else { shown_at(found, at) }
    at += max(gap, 1)
  }

  expect at == found.chain.size
}

// Each letter's rule takes it off the front of a request such as C(A(B(End))), so a word spells out
// the rules on its chain. A also uses H's rule off the chain, and B has two rules.
fn letter_rules(ending: [Str]) -> Registry<Text> {
  plain = "BCDEFGH".char_list().map(letter => "same: {letter}(?rest) <- ?rest")
  others: List<Str> = [
    "same: A(?rest) <- H(Leaf); ?rest",
    "same: Leaf",
    "same: B(C(?rest)) <- C(?rest)",
  ]
  registry_of(plain.map(rule => rule[..]) + others + ending)
}

// New letters come into use at a drawn pace, so the last one may do so anywhere.
fn random_word(edit rng: Rng, size: Int) -> List<Char> {
  pace = 1 + rng.below(20)
  List.filled_by(size, at => Char("ABCDEFGH"[rng.below(min(1 + at / pace, 8))]))
}

fn spelled(word: [Char]) -> Text {
  word.map(letter => "{letter}(").join("") + "End" + ")".repeat(word.size)
}

test "the message for either limit shows the turn, wherever it is" (seed: Int) {
  var rng = random.new(seed)
  registry = letter_rules(["same: ?other <- Grow(?other)"])
  for size in 0..60 {
    request = spelled(random_word(edit rng, size))
    limits = Limits { max_growth: rng.below(10), max_requests: rng.below(80) }
    check_message([registry], failure(registry, request, limits))
  }
}

test "the message for a missing provider shows both ends of a chain of any length" {
  var rng = random.new(1)
  registry = letter_rules([])
  for size in 0..130 {
    found = failure(registry, spelled(random_word(edit rng, size)))
    expect found.reason == :missing
    check_message([registry], found)
  }
}

test "the message for a cycle shows where it starts, wherever that is" (seed: Int) {
  var rng = random.new(seed)
  word = random_word(edit rng, rng.below(90))
  for start in 0..=word.size {
    // A cycle that's first reached by a permitted one is found in another way.
    registry = letter_rules([
      if rng.below(2) == 0 { "same: End <- Back" } else { "same: End <- Lazy; Back" },
      "lazy*: Lazy <- Back",
      "same: Back <- {spelled(word[start..])}",
    ])

    found = failure(registry, spelled(word))
    expect found.reason == :circular
    check_message([registry], found)
  }
}

// Puts up to three layers on the letters' rules, each of which wraps a few of the letters.
fn wrapped(edit rng: Rng, registry: Registry<Text>) -> Stack<Text> {
  var stack = Stack.new(registry)
  for _ in 0..=rng.below(3) {
    letters = "ABCDEFGH".char_list().filter(_ => rng.below(2) == 0)
    wrappers = letters.map(letter => "same: {letter}(?rest) <- ^{letter}(?rest)")
    stack = stack.with_layer(registry_of(wrappers.map(rule => rule[..])))
  }

  stack
}

test "each kind of message follows the same rules when its chain goes through layers" {
  var rng = random.new(1)
  for size in 0..80 {
    word = random_word(edit rng, size)
    check_failure(wrapped(edit rng, letter_rules([])), word, Limits {})

    limits = Limits { max_growth: rng.below(10), max_requests: rng.below(200) }
    check_failure(wrapped(edit rng, letter_rules(["same: ?other <- Grow(?other)"])), word, limits)

    // The cycle comes back beneath the top layer, whose step for that request is earlier still.
    back = "same: End <- ^{spelled(word[rng.below(max(size, 1))..])}"
    top = registry_of(["same: ?any <- ^?any", back])
    check_failure(wrapped(edit rng, letter_rules([])).with_layer(top), word, Limits {})
  }
}

fn check_failure(stack: Stack<Text>, word: [Char], limits: Limits) {
  var layers = List<read Registry<Text>>()
  for layer in stack.layers { layers.push(layer.value) }
  check_message(layers, stack_failure(stack, spelled(word), limits))
}
