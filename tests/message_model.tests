// Compares the messages for drawn chains with a slow, plain reading of the rules in README.md.

import providers { Limits, Registry, Request, Unresolved }
import random { Rng }
import ./helpers { failure, registry_of }

// The places that a message has to show. Some may be outside the chain.
fn required_places(registry: Registry<Text>, found: Unresolved) -> List<Int> {
  last = found.chain.size - 1
  var places: List<Int> = [0, 1, 2, 3, 4, last]
  if found.reason is :missing | :circular {
    for at in last - 49..=last { places.push(at) }
  } else if turn_of(registry, found.chain) is some(turn) {
    for at in turn - 4..=turn + 4 { places.push(at) }
  }

  if found.reason is :circular {
    places.push(found.chain[..last].find(found.chain[last]) else panic("a cycle repeats a request"))
  }

  places
}

fn turn_of(registry: Registry<Text>, chain: [Request]) -> Int? {
  rules = chain[..chain.size - 1].map(request => {
    choice = registry.choose(request) else panic("only a chain's last request has no rule")
    "{choice.rule.head} <- {choice.rule.premises}"
  })

  for at in reverse 0..rules.size {
    if not rules[..at].has(rules[at]) { return at }
  }

  none
}

// Reads the message along the chain. It has to account for every place, and show just the required
// ones and those that would be left out alone.
fn check_message(registry: Registry<Text>, found: Unresolved) {
  required = required_places(registry, found)
  listed = "{found}".cut_text(": ").1 else panic("a message has opening words")
  var at = 0
  for item in listed.split_text(" -> ") {
    var gap = 0
    while not required.has(at + gap) and at + gap < found.chain.size { gap += 1 }
    expect item == if gap >= 2 { "({gap} more)" } else { found.chain[at].summary() }
    at += max(gap, 1)
  }

  expect at == found.chain.size
}

// Each letter's rule takes it off the front of a request such as C(A(B(End))), so a word spells out
// the rules on its chain. A also uses H's rule off the chain, and B has two rules.
fn letter_rules(ending: [Str]) -> Registry<Text> {
  plain = "BCDEFGH".char_list().map(letter => "same: {letter}(?rest) <- ?rest")
  others: List<Str> = [
    "same: A(?rest) <- H(Leaf); ?rest",
    "same: Leaf",
    "same: B(C(?rest)) <- C(?rest)",
  ]
  registry_of(plain.map(rule => rule[..]) + others + ending)
}

// New letters come into use at a drawn pace, so the last one may do so anywhere.
fn random_word(edit rng: Rng, size: Int) -> List<Char> {
  pace = 1 + rng.below(20)
  List.filled_by(size, at => Char("ABCDEFGH"[rng.below(min(1 + at / pace, 8))]))
}

fn spelled(word: [Char]) -> Text {
  word.map(letter => "{letter}(").join("") + "End" + ")".repeat(word.size)
}

test "the message for either limit shows the turn, wherever it is" (seed: Int) {
  var rng = random.new(seed)
  registry = letter_rules(["same: ?other <- Grow(?other)"])
  for size in 0..60 {
    request = spelled(random_word(edit rng, size))
    limits = Limits { max_growth: rng.below(10), max_requests: rng.below(80) }
    check_message(registry, failure(registry, request, limits) else panic("it was resolved"))
  }
}

test "the message for a missing provider shows both ends of a chain of any length" {
  var rng = random.new(1)
  registry = letter_rules([])
  for size in 0..130 {
    found = failure(registry, spelled(random_word(edit rng, size))) else panic("it was resolved")
    expect found.reason == :missing
    check_message(registry, found)
  }
}

test "the message for a cycle shows where it starts, wherever that is" (seed: Int) {
  var rng = random.new(seed)
  word = random_word(edit rng, rng.below(90))
  for start in 0..=word.size {
    // A cycle that's first reached by a permitted one is found in another way.
    registry = letter_rules([
      if rng.below(2) == 0 { "same: End <- Back" } else { "same: End <- Lazy; Back" },
      "lazy*: Lazy <- Back",
      "same: Back <- {spelled(word[start..])}",
    ])

    found = failure(registry, spelled(word)) else panic("it was resolved")
    expect found.reason == :circular
    check_message(registry, found)
  }
}
