# providers
This Stet package chooses providers for structured requests, as a compiler does for type classes or
a container does for services. You give it rules such as "a list can be shown if its items can". It
returns the whole tree of rules for a request, or the chain that leads to what's wrong.

## Resolving a request
Add the package to your project with `stet add PATH/TO/THIS/FOLDER local/providers`. This program
then works out how to show a list of pairs, and finds that it can't show a list of sockets.

```stet
import local/providers { Registry, Request, Rule, Unresolved }

// A provider can be any type of yours, such as a name, a case or a stored function.
type Formatter = integer | list | pair

fn main() {
  var registry = Registry<Formatter>.new()
  registry.add(Rule.parse(Formatter.integer, "Show(Int)"))
  registry.add(Rule.parse(Formatter.list, "Show(List(?item))", ["Show(?item)"]))
  registry.add(Rule.parse(Formatter.pair, "Show(Pair(?a, ?b))", ["Show(?a)", "Show(?b)"]))

  tree = registry.resolve(Request.parse("Show(List(Pair(Int, Int)))"))
  Console.print(tree.outline())

  _ = registry.resolve(Request.parse("Show(List(Socket))")) catch Unresolved(failure) {
    Console.print("{failure}")
  }
}
```
```
Show(List(Pair(Int, Int))) by list
  Show(Pair(Int, Int)) by pair
    Show(Int) by integer
    Show(Int) (shared)
no provider for Show(Socket): Show(List(Socket)) -> Show(Socket)
```

**A request** is a name with optional arguments, such as `Show(List(Int))`.

**A rule** has a *provider*, which is any value of yours, and a *head*, which says what requests it
can meet. Its *premises* are the further requests that it needs. A variable such as `?item` stands
for the same thing throughout the rule, and a *blank*, written `?_`, matches anything in a head.

**A registry** uses the most specific rule that matches. For example, `Pair(?a, ?a)` only matches a
pair of one thing, so it's more specific than `Pair(?a, ?b)`. If two heads can match one request and
neither is more specific, as with `Pair(Int, ?b)` and `Pair(?a, Int)`, adding the second fails with
an `Overlap`. To replace or wrap a provider, you can stack registries in [layers](#layers).

**A tree** lists its work in `tree.steps`, and `tree.root` is the position of your request. Each
step has its `request`, its `rule` (and so `rule.provider`), the `bindings` of the rule's variables,
and the positions of its `premises`. A step that's needed twice is only there once. Steps come after
their premises, so one loop can build them all, unless a rule [permits a cycle](#cycles).
demo/main.stet displays values with such trees.

**If there's no tree,** `resolve` fails with an `Unresolved`. Its `chain` has the requests from
yours to the one where the search stopped, and its `reason` says what's wrong with that last one.

| Reason | What it means |
|-|-|
| `:missing` | No head matches the request. |
| `:circular` | The request needs itself, and no rule on the way permits that. |
| `:growing(limit)` | It's more than `max_growth` levels deeper than yours. The default is 1,000. |
| `:too_many(limit)` | It would be one more than `max_requests` steps. The default is 1,000,000. |

To change a limit, call `registry.resolve(request, Limits { max_growth: 50 })`.

## What's proved, and what's only tested
These are proved, both for a lone registry and for a stack of them:
- **Matching is exact.** A head matches a request just when filling in its variables and blanks can
  give that request. Each of its variables gets a binding, and nothing else does.
- **A rule's premises can always be filled in.** A rule that `Rule.new` accepts has just what you
  gave it, and its premises have no blank and no variable that its head lacks.
- **No registry is ambiguous.** A head is refused if it shares a request with an earlier one and
  neither is more specific. The refusal names the earliest such head, and changes nothing. An
  accepted rule goes last, and the others are kept.
- **The best rule is chosen** if any matches, whatever order the rules were added in. It's the most
  specific one in the highest layer that has a match. A new top layer keeps the layers beneath it,
  and doesn't change which rule is best for a request that it doesn't match.
- **A tree answers your request,** within both limits. Each premise has a step for just what it asks
  for, each step has the best rule among the layers that it may use, and no step is there twice.
- **A failure is real.** Its chain starts at your request, each later request is a premise of the
  best rule for the one before, and its reason is true of the last.
- **Messages are short.** An `Unresolved`'s is at most 14,000 bytes, and dividing its chain into
  what's shown and what's left out keeps every place once, in order. The piece of source that's
  picked for a `SyntaxError`'s message has the mistake, and is at most 200 bytes.
- **Resolving always ends,** though nothing limits the memory that it takes.

The proofs don't rule out a panic. They take the claims of Stet's own libraries as given, and cover
generic code for the provider types used here. Requests are compared by their SHA-256 fingerprints,
so the proofs about overlaps and the best rule suppose that no two different parts of a request
share one.

These aren't proved, but are checked on every call, so a wrong answer would panic:
- A step comes after its premises, except where its rule permits a cycle. It's proved that a tree
  which passes this check has no forbidden cycle. The check trusts Stet's graph library to say
  which steps are on a cycle.
- Both heads match an `Overlap`'s `example`, so heads that share no request aren't refused.
- When heads are accepted because only an infinite request could match both, that's really so.
- When a forbidden cycle was hidden behind a permitted one, the cycle that's reported is real.

These are only tested:
- **The rest of resolving** is compared with a slow, plain model in tests/model.tests, on random
  registries and stacks and on small graphs. That tests that the checks above pass, that a tree has
  no needless step, and that a chain repeats no step before its end. It also tests which of several
  problems is reported, that a blank is ranked as a new variable would be, and that a top layer
  which matches none of the requests leaves the whole answer as it was.
- **Reading and printing** have their own tests. Those cover how `Rule.parse` reads its arguments,
  the limit on nesting, outlines, a failure's `turn`, and just what each message shows. Others check
  that valid rules are accepted, and that fingerprints tell requests apart.
- **Speed and memory** are measured on large inputs by the scripts in test/.

## Fine points
### The calls
| Call | What it does | Fails with |
|-|-|-|
| `Request.parse(text)` | Reads a request. | `SyntaxError` |
| `Request.new(name, arguments)` | Builds one in code. | |
| `Rule.parse(provider, head, premises, permits_cycles)` | Reads a rule. The last two are optional. | `SyntaxError`, `InvalidRule` |
| `Rule.new(provider, head, premises, permits_cycles, looks_beneath)` | Builds one from `Pattern` values. The last three are optional. | `InvalidRule` |
| `registry.add(rule)` | Adds a rule. | `Overlap`, with a request that both heads match |
| `Stack.new(registry)` | Makes a stack with the registry as layer 0. | |
| `stack.with_layer(registry)` | Returns a new stack with the registry on top. | |
| `choose(request)`, on a registry or a stack | Returns the best matching rule, if any, with its `bindings` and `layer`. | |
| `resolve(request, limits)`, on either | Does that for the request, and for each premise in turn. `limits` is optional. | `Unresolved` |

A name has letters, digits, `_` and `.`, or is a JSON string. A request's name is shared between its
copies, so its text is `request.name.value`.

Patterns, and requests that are read from text, can nest 1,000 levels. A request that's built in
code can be any depth. A deeper pattern that's built in code still prints whole, though `Rule.new`
refuses it.

One head is *more specific* than another if replacing the other's variables and blanks can give it,
but not the other way around. Once a rule is chosen, neither a less specific rule nor a lower layer
is tried in its place, even if its premises fail.

### Cycles
A cycle is a return to the same step, and is allowed if a rule on it has `permits_cycles: true`.
Only such a rule's step can have a premise that isn't built yet, and only one that leads back to it.
So use it for providers that can wait, such as a pointer or a lazy value. It lifts neither limit.

### Blanks
A blank matches any one part of a request, however large, and binds nothing. A head can have any
number of them, at any depth, or be a blank alone.

```stet
import local/providers { Registry, Request, Rule }

type Service = keys | text

fn main() {
  var registry = Registry<Service>.new()
  registry.add(Rule.parse(Service.keys, "Keys(Map(?k, ?_), ?_)", ["Show(?k)"]))
  registry.add(Rule.parse(Service.text, "Show(Text)"))

  tree = registry.resolve(Request.parse("Keys(Map(Text, Socket), Sorted)"))
  Console.print(tree.outline())
  Console.print("{tree.steps[tree.root].bindings}")
}
```
```
Keys(Map(Text, Socket), Sorted) by keys
  Show(Text) by text
Map { "k": Text }
```

When heads are compared, each blank counts as a variable that's used nowhere else. So `Pair(?a, ?a)`
is more specific than `Pair(?_, ?_)`, which can't be in the same registry as `Pair(?a, ?b)`. Nor
can `Pair(?a, ?a)` be with `Pair(L(?_), L(?_))`, since two blanks needn't match the same thing.

A rule with a blank in a premise fails with `InvalidRule.blank_in_premise`. That's reported after
nesting that's too deep, and ahead of a variable that the head lacks. A blank in a request, or with
arguments, is a `SyntaxError`.

In code, a blank is `Pattern.blank`. In text, only the exact spelling `?_` is one: `_` is a name,
and `?_a` and `?"_"` are variables. The last is how `Pattern.variable("_")` is always printed.

### Layers
To replace or wrap a provider, put another registry on top of the one that has it.

```stet
import local/providers { Registry, Request, Rule, Stack }

type Service = app | postgres | fake | logged

fn main() {
  var base = Registry<Service>.new()
  base.add(Rule.parse(Service.app, "App", ["Db"]))
  base.add(Rule.parse(Service.postgres, "Db"))
  real = Stack.new(base)

  // A test double takes the place of the real Db.
  var doubles = Registry<Service>.new()
  doubles.add(Rule.parse(Service.fake, "Db"))
  Console.print(real.with_layer(doubles).resolve(Request("App")).outline())

  // A wrapper asks for the Db beneath it.
  var wrappers = Registry<Service>.new()
  wrappers.add(Rule.parse(Service.logged, "Db", ["^Db"]))
  Console.print(real.with_layer(wrappers).resolve(Request("App")).outline())
}
```
```
App by app
  Db@1 by fake
App by app
  Db@1 by logged
    Db by postgres
```

A stack never changes, even if you add to one of its registries later. `stack.layers` has them as
they were, from the bottom up. Heads in different layers never conflict, and the higher one wins
even if the lower is more specific.

An ordinary premise is looked up from the top, whichever layer its rule is in. One that starts with
`^` is only looked up beneath its own rule's layer. A lone registry is layer 0, with nothing
beneath. Anywhere else outside a quoted name, `^` is a syntax error.

`rule.looks_beneath` has the positions of a rule's `^` premises. To build such a rule in code, list
them, as in `Rule.new(provider, db, [db], looks_beneath: [0])`. A position that has no premise
panics.

A request has a step for each `layer` that provides it, so the wrapper above isn't a cycle. In an
`Unresolved`, `layers.get(at)` is the layer that provides `chain[at]`, which is none for the last
request unless it's circular. If a `^` premise is missing, `beneath` is the layer that it looked
beneath, and otherwise it's none.

### What's printed
A failure's message may leave requests out, but **`chain` has everything**.

| Reason | Its message shows the chain's first five requests, and |
|-|-|
| `:missing` | the last fifty. |
| `:circular` | the repeated step where it first appears, and the last fifty. |
| `:growing`, `:too_many` | the turn with the four before and the four after it, and the last. |

The *turn* is the latest request whose rule no earlier request on the chain used, and the failure's
`turn` is its position in `chain`. Rules with the same provider, or with equal heads in different
layers, are still different. The last request is never the turn, since it has no step. The turn is
often where growth starts, but not always.

Requests stay in the chain's order, and each place is shown once. A run of two or more that are left
out becomes `(N more)`, and a run of one is shown instead.

Requests share their parts, so one that has doubled 200 times is still cheap to resolve, though it
could never be printed. `"{request}"` is the whole text, while `request.summary()`, messages and
outlines show the first 200 bytes. In messages and outlines, a request that's provided by a layer
above 0 is then followed by `@` and the layer's number.

A `SyntaxError` keeps its whole `source` and `offset`, and its message quotes a source of up to 200
bytes whole. Of a longer one, it quotes the 100 bytes before the offset and the 100 from it on, or
as many as there are, without a character that either end would split. Bytes are counted before
escaping. A `…` goes outside the quotation mark on each side where something is left out.

In every printed name, including a variable's, and in the source that a `SyntaxError` quotes, these
characters are written as `\u` and four lower-case hex digits: U+007F to U+009F, U+00AD, U+061C,
U+200B to U+200F, U+2028 to U+202E, U+2060 to U+206F and U+FEFF. Others are only escaped if JSON
needs that.

### Speed
These times are for heads that each overlap only a few others, and are of one of two kinds:
- each has a name of its own, in any argument, where few other heads have a variable or a blank; or
- they're told apart by a mix of names, and any variables or blanks are in the same places in each.

A name doesn't tell a head apart from rivals that have a blank or a variable in its place. "Few" of
those means up to about 7 in a small registry, 12 among 10,000 rules, and 50 among 100,000 or more.
With just 100 like `Make(T7, ?_)` among the 100,000 with flags in the table below, adding and
resolving take about three times as long with the flags first: 2 s against 0.6 s, or 5 s against
1.7 s on a slower machine. With 490 among a million, they take 60 s against 6 s.

For both kinds, twice the rules take about twice as long. The last column is one request for each
rule.

| Heads like | Rules | Adding | Resolving |
|-|-|-|-|
| `Make(S7)` | 1,000,000 | 1 s | 1 s |
| `Conv(A7, B12)`, with 1,000 names in each place | 1,000,000 | 1 s | 1.5 s |
| `Make(T7, R3, S42)`, with 100 names in each place | 1,000,000 | 1.5 s | 2 s |
| `Handler(Route(Api, V1, Get, Path7), …)`, with 13 names | 1,000,000 | 3 s | 4 s |
| `Make(Env(On, ?_, On, …), S5)`, with 16 flags, in either order | 100,000 | 0.5 s | 0.6 s |

A million such rules take from 0.6 GB for the shortest heads to about 4 GB for the longest.

These kinds of head are known to be slow. Twice as many take about four times as long, or more.
- **A long series that are each more specific than the last.** The 999 heads `?x`, `L(?x)`,
  `L(L(?x))` and so on take 10 s to add, and a tree with a step for each takes 5 s.
- **Heads that each overlap thousands of others,** since a new head is compared with every one that
  it overlaps. That takes about 3 ms for each 10,000.
- **Heads that are only told apart by a repeated variable,** as `T(?a, ?a, X)` is from
  `T(A, B, ?c)`. 10,000 take 9 s to add.
- **Heads with blanks or variables in different places, where no one name rules out nearly all the
  others.** 100,000 like `Make(Env(On, ?_, …), T7, R3, S4)` take 2 s to add and 4 s to resolve. A
  name doesn't rule out a head that has a blank in its place, so a million that are half like
  `Make(A7, ?_, A)` and half like `Make(?_, B7, B)` take 8 s to add.
- **Heads that are only told apart by a mix of common names after their first 256** names, variables
  and blanks. 100,000 with 300 names each take 13 s to add and 26 s to resolve.

A tree of a million small requests takes about a second and a half, and a gigabyte. What a variable
passes along is shared, even a bare name, so 8,191 steps that pass along 100 KB take 14 MB.

There's no limit on memory, since the limits count requests and not bytes. What a premise itself
spells out may cost memory at each step, and so do the names of a rule's variables. A runaway whose
premises each have a row of 20 names takes 4 GB to reach the default `max_requests`. On a small
machine, pass a smaller `max_requests`: at 100,000, that runaway takes 0.4 GB.

Stacks share their layers. A registry is copied once as it's put on a stack, if you go on using it.
Putting a thousand ten-rule registries on a stack of 100,000 rules, each alone, and resolving three
steps with each, takes about 10 ms in all. That time grows with the number of layers, since a lookup
tries them in turn: it's 0.2 seconds if those rules are in 1,000 layers, and 2 seconds in 10,000.
