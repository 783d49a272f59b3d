# Notes

## Open questions about the spec
- **If the most specific rule's premises can't be met, is a less specific rule tried?** The spec
  doesn't say. It isn't: the missing provider is reported. Otherwise a forgotten rule would silently
  change which provider is used.
- **How many rules on a cycle have to permit it?** The spec says "a rule", so one is enough. Every
  cycle needs its own, so a second way around that avoids that rule is still refused.
- **When is a request "ever-growing"?** No program can tell in general, since rules can compute
  anything. So the search has two limits that the caller can change, on how much deeper requests
  get and on how many there are. Permitting cycles lifts neither, as such a tree would be infinite.
- **May two heads overlap if a third covers just what they share?** The spec makes no exception, so
  they're still refused.
- **Should a search be limited by memory too?** It isn't, so a runaway whose premises are 20 names
  wide takes over 3 GB before `max_requests` stops it. A caller can lower that limit. The
  alternative is a third limit, on the bytes that a search builds.
- **Do the two slow kinds of head in README.md matter?** The spec gives no sizes. They get the right
  answers, in time that grows with the square of their number. Indexing them would take more code
  and proofs.

## What must always hold
1. A rule is only used for a request that its head matches, and a variable stands for the same thing
   everywhere in that rule.
2. I get the most specific rule that matches, whatever order the rules were added in.
3. Two heads that overlap are refused unless one is strictly more specific. No other pair is.
4. A tree is complete: every premise has a provider, and a request that comes up twice is resolved
   once.
5. A tree never has a cycle that none of the rules on it permits. A step comes after its premises,
   except for one that leads back to it when its own rule permits cycles.
6. Resolving always stops, and if there's no tree, I get a real chain from my request to the trouble.
7. A failure's message is true to its chain: the requests shown and the counts left out account for
   every place, in order.
8. The whole printed text of a request or pattern within the nesting limit reads back as the same
   thing.

## Other rules
- A name with a different number of arguments is a different thing, and `Unit()` is `Unit`.
- Names are compared byte for byte.
- A name with a combining mark, or with a digit that isn't ASCII, has to be quoted.
- A quoted name with half a surrogate pair, such as `"\ud83d"`, is a `SyntaxError`.
- The 200 bytes of a request that a message shows are counted after escaping, and may end inside an
  escape. A `SyntaxError`'s offset counts the bytes of its `source`, before escaping.
- An outline prints a provider's own text as it is, with no escapes.
- If a request has several problems, the first in the order of the premises is reported. The
  exception is a forbidden cycle whose steps were first reached by a permitted one, which is only
  reported if nothing else is wrong.
- A new head that's ambiguous with several rules is reported against the earliest.
- A failure's `turn` is none for a missing or circular request, and for a chain of one.
- A new request is held to `max_growth` first, then to `max_requests`, and only then looked up. So
  one that's over a limit isn't reported as missing.
