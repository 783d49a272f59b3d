# providers
A Stet package that chooses providers for structured requests, as a compiler does for type classes
or a container does for services. You give it rules such as "a list can be shown if its items can".
It returns the whole tree of rules for a request, or the chain that leads to what's wrong.

Add it to a project with `stet add PATH/TO/THIS/FOLDER local/providers`, and then:

```stet
import local/providers { Registry, Request, Rule, Unresolved }

// A provider can be any type of yours, such as a name, a case or a stored function.
type Formatter = integer | list | pair

fn main() {
  var registry = Registry<Formatter>.new()
  registry.add(Rule.parse(Formatter.integer, "Show(Int)"))
  registry.add(Rule.parse(Formatter.list, "Show(List(?item))", ["Show(?item)"]))
  registry.add(Rule.parse(Formatter.pair, "Show(Pair(?a, ?b))", ["Show(?a)", "Show(?b)"]))

  tree = registry.resolve(Request.parse("Show(List(Pair(Int, Int)))"))
  Console.print(tree.outline())

  _ = registry.resolve(Request.parse("Show(List(Socket))")) catch Unresolved(failure) {
    Console.print("{failure}")
  }
}
```
```
Show(List(Pair(Int, Int))) by list
  Show(Pair(Int, Int)) by pair
    Show(Int) by integer
    Show(Int) (shared)
no provider for Show(Socket): Show(List(Socket)) -> Show(Socket)
```
demo/main.stet goes on to display values with such trees, including one that has a cycle.

## Requests and rules
A request is a name with optional arguments, as in `Map(Text, List(Int))`. A name has letters,
digits, `_` and `.`, or is a JSON string. A rule's head and premises can also have variables, such
as `?item`, and each variable in a premise has to be in the head.

| Call | What it does | Fails with |
|-|-|-|
| `Request.parse(text)` | Reads a request. | `SyntaxError` |
| `Request.new(name, arguments)` | Builds one in code. | |
| `Rule.parse(provider, head, premises, permits_cycles)` | Reads a rule. The last two are optional. | `SyntaxError`, `InvalidRule` |
| `Rule.new(provider, head, premises, permits_cycles, looks_beneath)` | Builds one from `Pattern` values. The last three are optional. | `InvalidRule` |
| `registry.add(rule)` | Adds a rule, unless its head overlaps another and neither is strictly more specific. | `Overlap`, with a request that both match |
| `registry.choose(request)` | Returns the most specific rule that matches, if any. | |
| `registry.resolve(request, limits)` | Does that for the request, and for each premise in turn. `limits` is optional. | `Unresolved` |

A request's name is shared between its copies, so its text is `request.name.value`.

`Pair(?a, ?a)` only matches a pair of one thing, and is more specific than `Pair(?a, ?b)`.
`Pair(Int, ?b)` and `Pair(?a, Int)` can't be in the same registry. Once a rule is chosen, a less
specific one is never tried in its place.

## Blanks
In a head, `?_` is a *blank*. It matches any one part of a request, however large, and binds
nothing. A head can have any number of them, at any depth, or be a blank alone.

```stet
import local/providers { Registry, Request, Rule }

type Service = keys | text

fn main() {
  var registry = Registry<Service>.new()
  registry.add(Rule.parse(Service.keys, "Keys(Map(?k, ?_), ?_)", ["Show(?k)"]))
  registry.add(Rule.parse(Service.text, "Show(Text)"))

  tree = registry.resolve(Request.parse("Keys(Map(Text, Socket), Sorted)"))
  Console.print(tree.outline())
  Console.print("{tree.steps[tree.root].bindings}")
}
```
```
Keys(Map(Text, Socket), Sorted) by keys
  Show(Text) by text
Map { "k": Text }
```

When heads are compared, each blank counts as a variable that's used nowhere else. So `Pair(?a, ?a)`
is more specific than `Pair(?_, ?_)`, which can't be in the same registry as `Pair(?a, ?b)`.

A rule with a blank in a premise fails with `InvalidRule.blank_in_premise`. That's reported after
nesting that's too deep, and ahead of a variable that the head lacks. A blank in a request, or with
arguments, is a `SyntaxError`.

In code, a blank is `Pattern.blank`. In text, only the exact spelling `?_` is one: `_` is a name,
and `?_a` and `?"_"` are variables. The last is how `Pattern.variable("_")` is printed.

## Layers
To replace or wrap a provider, put another registry on top of the one that has it.

```stet
import local/providers { Registry, Request, Rule, Stack }

type Service = app | postgres | fake | logged

fn main() {
  var base = Registry<Service>.new()
  base.add(Rule.parse(Service.app, "App", ["Db"]))
  base.add(Rule.parse(Service.postgres, "Db"))
  real = Stack.new(base)

  // A test double takes the place of the real Db.
  var doubles = Registry<Service>.new()
  doubles.add(Rule.parse(Service.fake, "Db"))
  Console.print(real.with_layer(doubles).resolve(Request("App")).outline())

  // A wrapper asks for the Db beneath it.
  var wrappers = Registry<Service>.new()
  wrappers.add(Rule.parse(Service.logged, "Db", ["^Db"]))
  Console.print(real.with_layer(wrappers).resolve(Request("App")).outline())
}
```
```
App by app
  Db@1 by fake
App by app
  Db@1 by logged
    Db by postgres
```

| Call | What it does | Fails with |
|-|-|-|
| `Stack.new(registry)` | Makes a stack with the registry as layer 0. | |
| `stack.with_layer(registry)` | Returns a new stack with the registry on top. | |
| `stack.choose(request)` | Returns the most specific matching rule of the highest layer that has one, and that `layer`. | |
| `stack.resolve(request, limits)` | Does that for the request, and for each premise in turn. | `Unresolved` |

A stack never changes, even if you add to one of its registries later. `stack.layers` has them as
they were, from the bottom up. Heads in different layers never conflict, and the higher one wins
even if the lower is more specific. If its premises fail, nothing else is tried.

An ordinary premise is looked up from the top, whichever layer its rule is in. One that starts with
`^` is only looked up beneath its own rule's layer. A lone registry is layer 0, with nothing
beneath. Anywhere else outside a quoted name, `^` is a syntax error.

`rule.looks_beneath` has the positions of a rule's `^` premises. To build such a rule in code, list
them, as in `Rule.new(provider, db, [db], looks_beneath: [0])`. A position that has no premise
panics.

## The tree
A *step* is a request together with the layer that provides it. `tree.steps` has each one once, and
`tree.root` is the position of yours. A step has its `request` and `layer`, its `rule` (and so
`rule.provider`), the `bindings` of the rule's variables, and the positions of its `premises`. Steps
come after their premises, so one loop can build them all.

A cycle is a return to the same step, and is allowed if a rule on it has `permits_cycles: true`.
Only such a rule's step can have a premise that isn't built yet, and only one that leads back to it.
So use it for providers that can wait, such as a pointer or a lazy value.

## When there's no tree
An `Unresolved` has a `chain` of requests, from yours to the one where the search stopped, a
`reason`, and the `turn` that its message uses. `layers.get(at)` is the layer that provides
`chain[at]`, which is none for the last request unless it's circular. If a `^` premise is missing,
`beneath` is the layer that it looked beneath.

| Reason | The chain's last request |
|-|-|
| `:missing` | matches no head in the layers that it may look in. |
| `:circular` | needs itself in the same layer, and no rule on the way permits that. |
| `:growing(limit)` | is more than `max_growth` levels deeper than yours. The default is 1,000. |
| `:too_many(limit)` | would be one more than `max_requests` steps. The default is 1,000,000. |

To change a limit, pass `Limits { max_growth: 50 }`. Patterns, and requests that are read from text,
can nest 1,000 levels. A request that's built in code can be any depth. A deeper pattern that's
built in code still prints whole, though `Rule.new` refuses it.

## What's printed
A failure's message may leave requests out, but **`chain` has everything**.

| Reason | Its message shows the chain's first five requests, and |
|-|-|
| `:missing` | the last fifty. |
| `:circular` | the repeated step where it first appears, and the last fifty. |
| `:growing`, `:too_many` | the turn with the four before and the four after it, and the last. |

The *turn* is the latest request whose rule no earlier request on the chain used, and the failure's
`turn` is its position in `chain`. Rules with the same provider, or with equal heads in different
layers, are still different. The last request is never the turn, since it has no step. The turn is
often where growth starts, but not always.

Requests stay in the chain's order, and each place is shown once. A run of two or more that are left
out becomes `(N more)`, and a run of one is shown instead.

Requests share their parts, so one that has doubled 200 times is still cheap to resolve, though it
could never be printed. `"{request}"` is the whole text, while `request.summary()`, messages and
outlines show the first 200 bytes. In messages and outlines, a request that's provided by a layer
above 0 is then followed by `@` and the layer's number.

A `SyntaxError` keeps its whole `source` and `offset`, and its message quotes a source of up to 200
bytes whole. Of a longer one, it quotes the 100 bytes before the offset and the 100 from it on, or
as many as there are, without a character that either end would split. Bytes are counted before
escaping. A `…` goes outside the quotation mark on each side where something is left out.

In every printed name, including a variable's, and in the source that a `SyntaxError` quotes, these
characters are written as `\u` and four lower-case hex digits: U+007F to U+009F, U+00AD, U+061C,
U+200B to U+200F, U+2028 to U+202E, U+2060 to U+206F and U+FEFF. Others are only escaped if JSON
needs that.

## Speed
These times are for heads that each overlap only a few others, and are of one of two kinds:
- each has a name of its own, in any argument, where few other heads have a variable or a blank; or
- they're told apart by a mix of names, and any variables or blanks are in the same places in each.

For those, twice the rules take about twice as long. The last column is one request for each rule.

| Heads like | Rules | Adding | Resolving |
|-|-|-|-|
| `Make(S7)` | 1,000,000 | 1 s | 1 s |
| `Conv(A7, B12)`, with 1,000 names in each place | 1,000,000 | 1 s | 1.5 s |
| `Make(T7, R3, S42)`, with 100 names in each place | 1,000,000 | 1.5 s | 2 s |
| `Handler(Route(Api, V1, Get, Path7), …)`, with 13 names | 1,000,000 | 3 s | 4 s |
| `Make(Env(On, ?_, On, …), S5)`, with 16 flags, in either order | 100,000 | 0.5 s | 0.6 s |

A million such rules take from 0.6 GB for the shortest heads to about 4 GB for the longest.

These kinds of head are known to be slow. Twice as many take about four times as long, or more.
- **A long series that are each more specific than the last.** The 999 heads `?x`, `L(?x)`,
  `L(L(?x))` and so on take 10 s to add, and a tree with a step for each takes 5 s.
- **Heads that each overlap thousands of others,** since a new head is compared with every one that
  it overlaps. That takes about 3 ms for each 10,000.
- **Heads that are only told apart by a repeated variable,** as `T(?a, ?a, X)` is from
  `T(A, B, ?c)`. 10,000 take 9 s to add.
- **Heads with blanks or variables in different places, where no one name rules out nearly all the
  others.** 100,000 like `Make(Env(On, ?_, …), T7, R3, S4)` take 2 s to add and 4 s to resolve. A
  name doesn't rule out a head that has a blank in its place, so a million that are half like
  `Make(A7, ?_, A)` and half like `Make(?_, B7, B)` take 8 s to add.
- **Heads that are only told apart by a mix of common names after their first 256** names, variables
  and blanks. 100,000 with 300 names each take 13 s to add and 26 s to resolve.

A tree of a million small requests takes about a second and a half, and a gigabyte. What a variable
passes along is shared, even a bare name, so 8,191 steps that pass along 100 KB take 14 MB.

There's no limit on memory, since the limits count requests and not bytes. What a premise itself
spells out may cost memory at each step, and so do the names of a rule's variables. A runaway whose
premises each have a row of 20 names takes 4 GB to reach the default `max_requests`. On a small
machine, pass a smaller `max_requests`: at 100,000, that runaway takes 0.4 GB.

Stacks share their layers. A registry is copied once as it's put on a stack, if you go on using it.
Putting a thousand ten-rule registries on a stack of 100,000 rules, each alone, and resolving three
steps with each, takes about 10 ms in all. That time grows with the number of layers, since a lookup
tries them in turn: it's 0.2 seconds if those rules are in 1,000 layers, and 2 seconds in 10,000.

## What's proved
One head is *more specific* than another if replacing the other's variables and blanks can give it,
but not the other way around. A repeated variable can't be replaced by a part that has a blank,
since two blanks needn't match the same thing.

- **Matching.** A head matches a request exactly when filling in its variables and blanks can give
  that request. A variable stands for the same thing in each place, and each blank for anything.
- **Bindings.** A choice or a step has a binding for each of its head's variables, and no others.
- **Rules.** A rule that `Rule.new` accepts has just what you gave it. No premise has a blank, and
  each variable in a premise is in the head, so a premise can always be filled in. That every valid
  rule is accepted is only tested.
- **Adding.** A head is refused if it shares a request with one in the registry and neither is more
  specific, so no registry has such a pair. A refusal names the earliest head that conflicts in that
  way, though that the two share a request is only checked on every call. A refusal leaves the
  registry as it was. An accepted rule goes last, and the others are kept.
- **Choosing.** A rule is chosen if any matches, and it's more specific than each other one that
  does. That holds for heads of any length, and whatever order they were added in.
- **Stacking.** A new stack has the old one's layers, and then the new registry. A stack chooses a
  rule if any layer has a match, and it's the most specific one of the highest such layer. A new top
  layer that doesn't match a request doesn't change which choice is the right one for it.
- **A tree,** from a registry or a stack. Its root is your request, and no request has two steps in
  one layer. Each step has its layer's most specific rule for its request, and each premise has a
  step for just what it asks for, with the same meanings for the variables. The root and each
  premise get the highest layer with a match, among those that they may look in. The tree is within
  both limits.
- **A failure,** from either. Its chain starts at your request, and each later request is a premise
  of the rule for the one before. Those rules and their layers are the ones that a tree would use.
  Its `reason` and `beneath` are true of the last request. For `:too_many`, your request really does
  lead to that many other steps. Its `turn` is only tested.
- **A failure's message.** An `Unresolved`'s message is at most 14,000 bytes. Dividing the chain
  into requests to show and runs to leave out keeps every place once, in order. That the message
  then prints all of those, and shows the right requests, is only tested.
- **A syntax error's message.** The piece of the source that's picked for quoting is at most 200
  bytes, and has the error's offset. It's the whole of a source of up to 200 bytes. Just where a
  longer one is cut, and that the message then prints that piece, are only tested.
- **Resolving always ends,** though nothing limits the memory that it takes.

Where those proofs stop:
- Two requests count as equal if their SHA-256 fingerprints are. What's proved of overlaps and of
  the most specific rule supposes that no two different parts of a request share one. That
  fingerprints tell requests apart is only tested.
- They're about calls that return or fail, and don't rule out a panic.
- They take the claims of Stet's own libraries as given, and generic code is proved for the provider
  types used here.

**Checked on every call.** These come from graph searches that aren't proved here, so a wrong answer
would panic rather than be returned.
- A step comes after its premises, except for one that leads back to it when its own rule permits
  cycles. It's proved that a tree which passes has no cycle that none of the rules on it permits.
  For "leads back", the check trusts the graph library's components, as the search does.
- Both heads match a refusal's `example`, so heads that share nothing aren't refused.
- When heads are accepted because only an infinite request could match both, that's really so.
- When a forbidden cycle was hidden behind a permitted one, the cycle that's reported is real.

**Only tested.** tests/model.tests compares the package with a plain model, on all graphs of three
requests with up to two different premises each, and on random registries and stacks. Those include
blanks, heads of more than 256 names and variables, and searches that meet each limit. It tests:
- that the checks above always pass;
- that a tree has no step which your request doesn't need;
- which of several problems is reported;
- that a chain doesn't repeat a step before its end;
- that a top layer which matches none of the requests leaves the whole tree or failure as it was;
- that a blank is ranked as a new variable would be.

These are only tested too:
- **Reading and printing,** including outlines and the limit on nesting. The proofs start from the
  rule that `Rule.parse` returns, so they don't cover how it takes `^`, `?_` or `permits_cycles`.
  tests/printing.tests prints every character and reads it back, and tests/message_model.tests
  checks messages and their turns on random chains.
- **Speed and memory.** The scripts in test/ time large inputs, large and tall stacks, and heads of
  random shapes, with their names in each argument and in growing numbers. They also measure the
  memory for passing large parts along, and print trees that are a million levels deep.
