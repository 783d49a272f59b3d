# Reviews

## 2027-01-08, at 16e62e5
One bug, which is about speed. No wrong answer or panic was found.

### Bug: a million ordinary rules can take well over a minute to add
**Input.** A rule for each of 100 tenants, 100 regions and 100 services. No head has a variable or
overlaps another, so these are neither of README.md's two slow kinds.

```stet
var registry = Registry<Int>.new()
for n in 0..1_000_000 {
  registry.add(Rule.parse(n, "Make(T{n % 100}, R{n / 100 % 100}, S{n / 10_000})"))
}
```

**Right answer.** README.md says that "a million are added in one to seven seconds", and that's the
time which the owner accepted (NOTES.md).

**What it did.** It took 88 s in a release build, and 68 s from another caller. Twice the rules take
four times as long: 0.8 s for 100,000, 4.5 s for 250,000 and 18 s for 500,000. The same release took
these times for a million of other heads, of which the first shows that the machine wasn't slow.

| Head | Time |
|-|-|
| `Make(S{n})` | 0.9 s |
| `Conv(A{n % 1000}, B{n / 1000})` | 20 s |
| `Handler(Route(Api, V1, Get, Path{n}), Request(Json, Utf8), Response(Result(Json, Error)))` | 24 s |

### For the owner to decide
- **Is a third slow kind of head acceptable?** README.md doesn't name a long series in which each
  head is more specific than the last. The 999 heads `?x`, `L(?x)`, `L(L(?x))` and so on, each with
  the one before as its premise, took 20 s to add. The tree of 999 steps then took 14 s. With 250
  heads it's half a second in all, so this isn't counted as a bug.
- **Is having no limit on memory still acceptable at this size?** README.md says "several
  gigabytes". A runaway whose premises each have a row of 20 names took 3.9 GB to reach the default
  `max_requests`. With 100 names it took 1.3 GB to get a tenth of the way. A tree of just 8,191
  steps, which pass along one name of 100 KB, took 2.4 GB. A small machine could run out of memory
  before it shows a chain.

### What was tried, and was right
All of it was through callers that aren't committed.
- README.md's three programs, in a new project that added the package.
- A new model in Python, on 176,000 random rules and 65,600 requests, with blanks, `?"_"`, repeated
  variables, up to four layers, `^`, cycles and both limits. Refusals, outlines and messages agreed,
  including cut ones. For a cycle hidden behind a permitted one, only the reason was compared.
- 400,000 strings of odd text, with quotes, escapes, surrogates and near misses of `?_`. Each one
  that was accepted printed as text that read back and printed the same.
- Adding, refusing and resolving at the nesting limit, natively and as JavaScript and Wasm.
- Patterns and requests a million levels deep, and a request that doubles a thousand times.
- A function as a provider, adding to a registry after it's stacked, and a thousand tasks that each
  put a layer on one stack.
- The two slow kinds of head, which take seconds for thousands, as README.md says.

## 2027-01-08, at a5d097c
A second review of the same code, which looked where the first didn't. It found one more bug about
speed, and no wrong answer or panic. The first review's bug and questions are still open.

### Bug: 20,000 rules with blanks or variables can take a minute and a half to resolve
**Input.** An environment has 16 flags. Each service needs some of them on, doesn't care about the
rest, and needs the service before it. Each head ends in its own service's name, so none overlaps
another. None repeats a variable or has more than 19 names and blanks, so these are neither of
README.md's two slow kinds.

```stet
all_on = List.filled(16, "On").join(", ")
var registry = Registry<Int>.new()
for n in 0..20_000 {
  flags = List.filled_by(16, bit => if (n >> bit) % 2 == 1 { "On" } else { "?_" }).join(", ")
  needs: List<Text> = if n == 0 { [] } else { ["Make(Env({all_on}), S{n - 1})"] }
  registry.add(Rule.parse(n, "Make(Env({flags}), S{n})", needs))
}

tree = registry.resolve(Request.parse("Make(Env({all_on}), S19999)"))
```

**Right answer.** The tree, in well under a second. README.md says that "100,000 rules are added and
resolved in about half a second". With the two arguments swapped, as in `Make(S7, Env(…))`, the same
rules are resolved in 0.15 s.

**What it did.** The tree was right, but `resolve` took 92 s in a release build, and 97 s from
another caller. Twice the rules take about four times as long. Adding them took just 0.13 s, so this
isn't the first review's bug. These are the times for `resolve`, with a step for each rule.

| Rules | Flags | `Make(Env(…), Sn)` | `Make(Sn, Env(…))` |
|-|-|-|-|
| 5,000 | 16 | 6.5 s | 0.03 s |
| 10,000 | 16 | 27 s | 0.09 s |
| 20,000 | 16 | 97 s | 0.15 s |
| 10,000 | 16, with a variable for each blank, and a tree of 14 levels | 24 s | 0.06 s |
| 100,000 | 10 | 6.7 s | 0.6 s |
| 10,000 | 30, of which each service needs three at random | 14 s | 0.1 s |
| 100,000 | 30, likewise | 180 s | 1.1 s |

### What was tried, and was right
All of it was through callers that aren't committed.
- 60,000 random graphs of 4 to 150 requests, in up to three layers with `^`, against a new checker
  in Python. It checked which are refused, the order of steps, outlines, chains and messages. That
  includes the whole chain and message of 367 cycles that were hidden behind a permitted one.
- Providers that are a `unique` type, NaN or none, and both limits at the largest `Size`.
- Copying, comparing and hashing a pattern a million levels deep, and using it after it's refused.
- Comparing two failures whose requests have doubled a thousand times, and leaving one uncaught.
- Changing a stack through a choice's rule, which only changes the copy, and a request through its
  `arguments`, which doesn't compile.
- A thousand rules that all need each other, a row of 100,000 names passed along 100,000 steps, and
  10,000 refusals by a registry of 100,000 rules. Each took under half a second.
