# providers
A Stet package that chooses providers for structured requests, as a compiler does for type classes
or a container does for services. You give it rules such as "a list can be shown if its items can".
It returns the whole tree of rules for a request, or the chain that leads to what's wrong.

Add it to a project with `stet add PATH/TO/THIS/FOLDER local/providers`, and then:

```stet
import local/providers { Registry, Request, Rule, Unresolved }

// A provider can be any type of yours, such as a name, a case or a stored function.
type Formatter = integer | list | pair

fn main() {
  var registry = Registry<Formatter>.new()
  registry.add(Rule.parse(Formatter.integer, "Show(Int)"))
  registry.add(Rule.parse(Formatter.list, "Show(List(?item))", ["Show(?item)"]))
  registry.add(Rule.parse(Formatter.pair, "Show(Pair(?a, ?b))", ["Show(?a)", "Show(?b)"]))

  tree = registry.resolve(Request.parse("Show(List(Pair(Int, Int)))"))
  Console.print(tree.outline())

  _ = registry.resolve(Request.parse("Show(List(Socket))")) catch Unresolved(failure) {
    Console.print("{failure}")
  }
}
```
```
Show(List(Pair(Int, Int))) by list
  Show(Pair(Int, Int)) by pair
    Show(Int) by integer
    Show(Int) (shared)
no provider for Show(Socket): Show(List(Socket)) -> Show(Socket)
```
demo/main.stet goes on to display values with such trees, including one that has a cycle.

## Requests and rules
A request is a name with optional arguments, as in `Map(Text, List(Int))`. A name has letters,
digits, `_` and `.`, or is a JSON string. A rule's head and premises can also have variables, such
as `?item`, and each variable in a premise has to be in the head.

| Call | What it does | Fails with |
|-|-|-|
| `Request.parse(text)` | Reads a request. | `SyntaxError` |
| `Request.new(name, arguments)` | Builds one in code. | |
| `Rule.parse(provider, head, premises, permits_cycles)` | Reads a rule. The last two are optional. | `SyntaxError`, `InvalidRule` |
| `Rule.new(provider, head, premises, permits_cycles)` | Builds one from `Pattern` values. | `InvalidRule` |
| `registry.add(rule)` | Adds a rule, unless its head overlaps another and neither is strictly more specific. | `Overlap`, with a request that both match |
| `registry.choose(request)` | Returns the most specific rule that matches, if any. | |
| `registry.resolve(request, limits)` | Does that for the request, and for each premise in turn. `limits` is optional. | `Unresolved` |

`Pair(?a, ?a)` only matches a pair of one thing, and is more specific than `Pair(?a, ?b)`.
`Pair(Int, ?b)` and `Pair(?a, Int)` can't be in the same registry. Once a rule is chosen, a less
specific one is never tried in its place.

## The tree
`tree.steps` has one step for each different request, and `tree.root` is the position of yours. A
step has its `request`, its `rule` (and so `rule.provider`), the `bindings` of the rule's variables,
and the positions of its `premises`. Steps come after their premises, so one loop can build them all.

A cycle is allowed if a rule on it has `permits_cycles: true`. Only such a rule's step can have a
premise that isn't built yet, and only one that leads back to it. So use it for providers that can
wait, such as a pointer or a lazy value.

## When there's no tree
An `Unresolved` has a `chain` of requests, from yours to the one where the search stopped, a
`reason`, and the `turn` that its message uses.

| Reason | The chain's last request |
|-|-|
| `:missing` | matches no head. |
| `:circular` | needs itself, and no rule on the way permits that. |
| `:growing(limit)` | is more than `max_growth` levels deeper than yours. The default is 1,000. |
| `:too_many(limit)` | is one more than `max_requests` different requests. The default is 1,000,000. |

To change a limit, pass `Limits { max_growth: 50 }`. Patterns, and requests that are read from text,
can nest 1,000 levels. A request that's built in code can be any depth. A deeper pattern that's
built in code still prints whole, though `Rule.new` refuses it.

## What's printed
A failure's message may leave requests out, but **`chain` has everything**.

| Reason | Its message shows the chain's first five requests, and |
|-|-|
| `:missing` | the last fifty. |
| `:circular` | the repeated request where it first appears, and the last fifty. |
| `:growing`, `:too_many` | the turn with the four before and the four after it, and the last. |

The *turn* is the latest request whose rule no earlier request on the chain used, and the failure's
`turn` is its position in `chain`. Different rules with the same provider are still different, and
the last request is never the turn, since no rule was chosen for it. The turn is often where growth
starts, but not always.

Requests stay in the chain's order, and each place is shown once. A run of two or more that are left
out becomes `(N more)`, and a run of one is shown instead.

Requests share their parts, so one that has doubled 200 times is still cheap to resolve, though it
could never be printed. `"{request}"` is the whole text, while `request.summary()`, messages and
outlines show the first 200 bytes.

In every printed name, including a variable's, and in the source that a `SyntaxError` quotes, these
characters are written as `\u` and four lower-case hex digits: U+007F to U+009F, U+00AD, U+061C,
U+200B to U+200F, U+2028 to U+202E, U+2060 to U+206F and U+FEFF. Others are only escaped if JSON
needs that.

## Speed
100,000 rules are added and resolved in about half a second, and a million are added in one to seven
seconds. A million small requests take about a second and a half, and a gigabyte. The limits count
requests and not bytes, so wide premises or long names can take several gigabytes to reach one.

Two kinds of head are tried one by one, so thousands of them take seconds:
- those that are only told apart by a repeated variable, as `T(?a, ?a, X)` is from `T(A, B, ?c)`;
- in choosing a rule, those that only differ after their first 256 names and variables.

## What's proved
One head is *more specific* than another if replacing the other's variables can give it, but not the
other way around.

- **Matching.** A head matches a request exactly when its variables can each stand for one thing
  that makes the head into the request.
- **Rules.** `Rule.new` keeps what it's given. Each variable in a premise is in the head, so a
  premise can always be filled in.
- **Adding.** A head is refused if it shares a request with one in the registry and neither is more
  specific, so no registry has such a pair. A refusal names a head in the registry, and neither of
  the two is more specific. No earlier head is ambiguous with the new one, and the registry is left
  as it was. An accepted rule goes last, and the others are kept.
- **Choosing.** A rule is chosen if any matches, and it's more specific than each other one that
  does. That holds for heads of any length, and whatever order they were added in.
- **A tree.** Its root is your request, and no request has two steps. Each step has the registry's
  most specific rule for its request, and each premise has a step for just what it asks for, with
  the same meanings for the variables. The tree is within both limits.
- **A failure.** Its chain starts at your request, and each link is a premise of the most specific
  rule for the one before. Its reason is true of the last, as the table above says. For `:too_many`,
  your request really does lead to that many others.
- **A failure's message.** An `Unresolved`'s message is at most 12,500 bytes. It's printed from a
  division of the chain that has every place once, in order. Which requests it shows, and the text
  for each part, are only tested.
- **Resolving always ends.**

Where those proofs stop:
- Two requests count as equal if their SHA-256 fingerprints are. What's proved of overlaps and of
  the most specific rule supposes that no two different parts of a request share one. That
  fingerprints tell requests apart is only tested.
- They're about calls that return or fail, and don't rule out a panic.
- They take the claims of Stet's own libraries as given, and generic code is proved for the provider
  types used here.

**Checked on every call.** These come from graph searches that aren't proved here, so a wrong answer
would panic rather than be returned.
- A step comes after its premises, except for one that leads back to it when its own rule permits
  cycles. It's proved that a tree which passes has no cycle that none of the rules on it permits.
  For "leads back", the check trusts the graph library's components, as the search does.
- Both heads match a refusal's `example`, so heads that share nothing aren't refused.
- When heads are accepted because only an infinite request could match both, that's really so.
- When a forbidden cycle was hidden behind a permitted one, the cycle that's reported is real.

**Only tested:** that those checks always pass, that a tree has no step which your request doesn't
need, which of several problems is reported, that a chain doesn't repeat itself before its end, the
limit on nesting, reading and printing, and speed. The first four are compared with a plain model in
tests/model.tests, on all graphs of three requests and on random registries. Those include heads
that are longer than the 256 symbols which are indexed for choosing, and searches that meet each
limit. Messages, and the turn that they show, are checked against drawn chains in
tests/message_model.tests. Every character is printed and read back in tests/printing.tests. The
scripts in test/ time large inputs and adding families of heads with drawn shapes, and print trees
that are a million levels deep.
