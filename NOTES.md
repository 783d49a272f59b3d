# Notes

## Open questions about the spec
None.

## What must always hold
1. A rule is only used for a request that its head matches, and a variable stands for the same thing
   everywhere in that rule.
2. Each request and premise gets the most specific matching rule of the highest layer that has one,
   among the layers that it may look in, whatever order a registry's rules were added in. A `^`
   premise may look beneath its own rule's layer, and any other in the whole stack.
3. Two heads in one registry that overlap are refused unless one is strictly more specific. No other
   pair is.
4. A tree is complete: every premise has a provider, and a step (a request and the layer that
   provides it) that comes up twice is resolved once.
5. A tree never has a cycle that none of the rules on it permits. A step comes after its premises,
   except for one that leads back to it when its own rule permits cycles.
6. Resolving always stops, and if there's no tree, I get a real chain from my request to the trouble.
7. A failure's message is true to its chain: the requests shown and the counts left out account for
   every place, in order.
8. The whole printed text of a request or pattern within the nesting limit reads back as the same
   thing.
9. A stack never changes, whatever is put on it or added to its registries later.
10. A new top layer changes neither the tree nor the failure for my request, unless one of its heads
    matches a request that came up without it.
11. A blank matches any one part of a request, whatever the rest of the head matches.
12. The bindings of a choice or a step are those of the head's variables, with nothing for its
    blanks.
13. No rule has a blank in a premise.
14. A syntax error's message quotes one unbroken piece of its source, of at most 200 bytes before
    escaping, which has the place of the error.

## Other rules
- A less specific rule or a lower layer is never tried when the chosen one's premises fail.
- One permitting rule on each cycle is enough. A second way around that avoids it is still refused.
- `max_growth` and `max_requests` define "ever-growing", and permitting cycles lifts neither. There's
  no limit on memory.
- A third head doesn't excuse an overlap, even if it covers just what the two share.
- A chain is "shown" by the failure's `chain`, which is whole. Its message is cut as README.md says.
- The speed that's asked for is about the number of rules. When a name tells each head apart from
  the others, no order of the arguments may take more than about three times as long as another. A
  million plain heads like `Make(T7, R3, S42)` are added within seven seconds.
- A kind of head that stays slow is named in README.md, with a measured figure. The times for
  thousands of layers, and the memory for what a premise spells out, are acceptable as given there.
- When heads are compared, each blank counts as a variable that's used nowhere else. So `P(?_, ?_)`
  can't share a registry with `P(?a, ?b)`, nor `P(L(?_), L(?_))` with `P(?a, ?a)`.
- A variable that's named `_` is printed as `?"_"`, in messages too, since `?_` would read back as a
  blank.
- A name with a different number of arguments is a different thing, and `Unit()` is `Unit`.
- Names are compared byte for byte.
- A name with a combining mark, or with a digit that isn't ASCII, has to be quoted.
- A quoted name with half a surrogate pair, such as `"\ud83d"`, is a `SyntaxError`.
- The 200 bytes of a request that a message shows are counted after escaping, and may end inside an
  escape. A `SyntaxError`'s offset counts the bytes of its `source`, before escaping.
- An `Overlap`'s message has both heads whole.
- An outline prints a provider's own text as it is, with no escapes.
- If a request has several problems, the first in the order of the premises is reported. The
  exception is a forbidden cycle whose steps were first reached by a permitted one, which is only
  reported if nothing else is wrong.
- A new head that's ambiguous with several rules is reported against the earliest.
- A failure's `turn` is none for a missing or circular request, and for a chain of one.
- A request that doesn't come to a step that's already there is held to `max_growth` first, then to
  `max_requests`. So one that's over a limit isn't reported as missing, with or without `^`.
- A failure's `beneath` is none unless a `^` premise is missing, even if one ran into a limit.
- A premise may have spaces before and after its `^`.
- One registry may be in a stack several times, and is a different layer each time.
