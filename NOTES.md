# Notes

## Open questions about the spec
None.

## What must always hold
1. A rule is only used for a request that its head matches. A variable stands for the same thing
   everywhere in that rule, and a blank matches any one part, whatever the rest of the head matches.
2. The bindings of a choice or a step are just those of the head's variables. A blank binds nothing,
   and no rule has one in a premise.
3. Each request and premise gets the most specific matching rule of the highest layer that has one,
   among the layers that it may look in, whatever order a registry's rules were added in. A `^`
   premise may look beneath its own rule's layer, and any other in the whole stack.
4. Two heads in one registry that overlap are refused unless one is strictly more specific, even if
   a third covers just what they share. No other pair is refused.
5. A tree is complete: every premise has a provider, and a step (a request and the layer that
   provides it) that comes up twice is resolved once.
6. Each cycle in a tree has a rule on it that permits cycles, so a second way around that avoids
   that rule is refused. A step comes after its premises, except for one that leads back to it when
   its own rule permits cycles.
7. Resolving always stops, and if there's no tree, I get a real chain from my request to the
   trouble.
8. A failure's message is true to its chain: the requests shown and the counts left out account for
   every place, in order.
9. The whole printed text of a request or pattern within the nesting limit reads back as the same
   thing.
10. A stack never changes, whatever is put on it or added to its registries later.
11. A new top layer changes neither the tree nor the failure for my request, unless one of its heads
    matches a request that came up without it.
12. A syntax error's message quotes one unbroken piece of its source, of at most 200 bytes before
    escaping, which has the place of the error.

## Other rules
### Reading
- Names are compared byte for byte. A name with a different number of arguments is a different
  thing, and `Unit()` is `Unit`.
- A name with a combining mark, or with a digit that isn't ASCII, has to be quoted.
- A quoted name with half a surrogate pair, such as `"\ud83d"`, is a `SyntaxError`.
- A premise may have spaces before and after its `^`.
- A rule's head is read first, and then its premises in order. A `SyntaxError` in any of them is
  reported ahead of an `InvalidRule`.

### Adding and stacking
- A new head that's ambiguous with several rules is reported against the earliest.
- One registry may be in a stack several times, and is a different layer each time.

### Failures
- If a request has several problems, the first in the order of the premises is reported. The
  exception is a forbidden cycle whose steps were first reached by a permitted one, which is only
  reported if nothing else is wrong.
- A request that doesn't come to a step that's already there is held to `max_growth` first, then to
  `max_requests`. So one that's over a limit isn't reported as missing, and its failure has no
  `beneath`, even for a `^` premise.
- A failure's `turn` is none for a missing or circular request, and for a chain of one.

### Printing
- The 200 bytes of a request that a message or an outline shows are counted after escaping, and may
  end inside an escape. A `SyntaxError`'s offset counts the bytes of its `source`, before escaping.
- An `Overlap`'s message has both heads whole.
- An outline prints a provider's own text as it is, with no escapes.

### Speed
- The speed that's asked for is about the number of rules. A million plain heads like
  `Make(T7, R3, S42)` are added within seven seconds.
- When a name tells each head apart from the others, no order of the arguments may take more than
  about three times as long as another. A name doesn't tell a head apart from rivals that have a
  blank or a variable in its place.
- A kind of head that stays slow has to be named in README.md, with a measured figure.
