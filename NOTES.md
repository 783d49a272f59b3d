# Notes

## Open questions about the spec
None.

## What must always hold
1. A rule is only used for a request that its head matches, and a variable stands for the same thing
   everywhere in that rule.
2. I get the most specific rule that matches, whatever order the rules were added in.
3. Two heads that overlap are refused unless one is strictly more specific. No other pair is.
4. A tree is complete: every premise has a provider, and a request that comes up twice is resolved
   once.
5. A tree never has a cycle that none of the rules on it permits. A step comes after its premises,
   except for one that leads back to it when its own rule permits cycles.
6. Resolving always stops, and if there's no tree, I get a real chain from my request to the trouble.
7. A failure's message is true to its chain: the requests shown and the counts left out account for
   every place, in order.
8. The whole printed text of a request or pattern within the nesting limit reads back as the same
   thing.

## Other rules
- A less specific rule is never tried when the chosen one's premises fail.
- One permitting rule on each cycle is enough. A second way around that avoids it is still refused.
- `max_growth` and `max_requests` define "ever-growing", and permitting cycles lifts neither. There's
  no limit on memory.
- A third head doesn't excuse an overlap, even if it covers just what the two share.
- A chain is "shown" by the failure's `chain`, which is whole. Its message is cut as README.md says.
- The two slow kinds of head, and the time for a million rules, are acceptable as README.md gives
  them.
- A name with a different number of arguments is a different thing, and `Unit()` is `Unit`.
- Names are compared byte for byte.
- A name with a combining mark, or with a digit that isn't ASCII, has to be quoted.
- A quoted name with half a surrogate pair, such as `"\ud83d"`, is a `SyntaxError`.
- The 200 bytes of a request that a message shows are counted after escaping, and may end inside an
  escape. A `SyntaxError`'s offset counts the bytes of its `source`, before escaping.
- An `Overlap`'s message has both heads whole, and a `SyntaxError`'s has its whole source.
- An outline prints a provider's own text as it is, with no escapes.
- If a request has several problems, the first in the order of the premises is reported. The
  exception is a forbidden cycle whose steps were first reached by a permitted one, which is only
  reported if nothing else is wrong.
- A new head that's ambiguous with several rules is reported against the earliest.
- A failure's `turn` is none for a missing or circular request, and for a chain of one.
- A new request is held to `max_growth` first, then to `max_requests`, and only then looked up. So
  one that's over a limit isn't reported as missing.
