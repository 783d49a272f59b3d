import ./matching { bindings_for }
import ./overlap { common_request }
import ./small_world

fn index_of(heads: [Pattern]) -> HeadIndex {
  var index = HeadIndex()
  for id, head in heads { index.add(head, id) }
  index
}

// The same pattern with no variable used twice, which is how the index sees it.
fn loosened(pattern: Pattern, place: Str = "") -> Pattern {
  :node(name, arguments) = pattern else return :variable(place)
  :node(name, List.filled_by(arguments.size, at => loosened(arguments[at], "{place}.{at}")))
}

test "among all small heads, it offers just those that fit if variables needn't agree" {
  heads = small_world.patterns(3)
  loose_heads = heads.map(head => loosened(head))
  index = index_of(heads)
  ids = List<Size>.filled_by(heads.size, id => id)
  for request in small_world.requests(3) {
    expect index.may_match(request).sorted()
      == ids.filter(id => bindings_for(loose_heads[id], request) is not none)
  }

  for at, head in heads {
    expect index.may_overlap(head)
      == ids.filter(id => common_request(loose_heads[id], loose_heads[at]) is not none)
  }
}

test "a head is still offered if it's longer than what's indexed" {
  count = each(253, 254, 255, 256, 50_000)
  start = "T({"A, ".repeat(count)}"
  index = index_of([Pattern.parse("{start}B)"), Pattern.parse("{start}C)")])
  expect index.may_match(Request.parse("{start}C)")).has(1)
  expect index.may_overlap(Pattern.parse("{start}C)")).has(1)
  expect index.may_overlap(Pattern.parse("{start}?last)")) == [0, 1]
  expect index.may_overlap(Pattern.parse("?any")) == [0, 1]
}
