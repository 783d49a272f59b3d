# Reviews

## 2027-01-08, at 16e62e5
One bug, which is about speed. No wrong answer or panic was found.

### Bug: a million ordinary rules can take well over a minute to add
**Input.** A rule for each of 100 tenants, 100 regions and 100 services. No head has a variable or
overlaps another, so these are neither of README.md's two slow kinds.

```stet
var registry = Registry<Int>.new()
for n in 0..1_000_000 {
  registry.add(Rule.parse(n, "Make(T{n % 100}, R{n / 100 % 100}, S{n / 10_000})"))
}
```

**Right answer.** README.md says that "a million are added in one to seven seconds", and that's the
time which the owner accepted (NOTES.md).

**What it did.** It took 88 s in a release build, and 68 s from another caller. Twice the rules take
four times as long: 0.8 s for 100,000, 4.5 s for 250,000 and 18 s for 500,000. The same release took
these times for a million of other heads, of which the first shows that the machine wasn't slow.

| Head | Time |
|-|-|
| `Make(S{n})` | 0.9 s |
| `Conv(A{n % 1000}, B{n / 1000})` | 20 s |
| `Handler(Route(Api, V1, Get, Path{n}), Request(Json, Utf8), Response(Result(Json, Error)))` | 24 s |

### For the owner to decide
- **Is a third slow kind of head acceptable?** README.md doesn't name a long series in which each
  head is more specific than the last. The 999 heads `?x`, `L(?x)`, `L(L(?x))` and so on, each with
  the one before as its premise, took 20 s to add. The tree of 999 steps then took 14 s. With 250
  heads it's half a second in all, so this isn't counted as a bug.
- **Is having no limit on memory still acceptable at this size?** README.md says "several
  gigabytes". A runaway whose premises each have a row of 20 names took 3.9 GB to reach the default
  `max_requests`. With 100 names it took 1.3 GB to get a tenth of the way. A tree of just 8,191
  steps, which pass along one name of 100 KB, took 2.4 GB. A small machine could run out of memory
  before it shows a chain.

### What was tried, and was right
All of it was through callers that aren't committed.
- README.md's three programs, in a new project that added the package.
- A new model in Python, on 176,000 random rules and 65,600 requests, with blanks, `?"_"`, repeated
  variables, up to four layers, `^`, cycles and both limits. Refusals, outlines and messages agreed,
  including cut ones. For a cycle hidden behind a permitted one, only the reason was compared.
- 400,000 strings of odd text, with quotes, escapes, surrogates and near misses of `?_`. Each one
  that was accepted printed as text that read back and printed the same.
- Adding, refusing and resolving at the nesting limit, natively and as JavaScript and Wasm.
- Patterns and requests a million levels deep, and a request that doubles a thousand times.
- A function as a provider, adding to a registry after it's stacked, and a thousand tasks that each
  put a layer on one stack.
- The two slow kinds of head, which take seconds for thousands, as README.md says.
