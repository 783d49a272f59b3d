import ./overlap { common_request }
import ./small_world

fn index_of(heads: [Pattern]) -> PlaceIndex {
  var index = PlaceIndex()
  for id, head in heads { index.add(head, id) }
  index
}

test "among all small heads, it offers just those that overlap if variables needn't agree" {
  heads = small_world.patterns(3)
  loose_heads = heads.map(head => small_world.loosened(head))
  index = index_of(heads)
  ids = List<Size>.filled_by(heads.size, id => id)
  for at, head in heads {
    expect index.may_overlap(head)
      == ids.filter(id => common_request(loose_heads[id], loose_heads[at]) is not none)
  }
}

test "long heads are told apart by their last names" {
  count = each(253, 254, 255, 256, 50_000)
  start = "T({"A, ".repeat(count)}"
  index = index_of([Pattern.parse("{start}B)"), Pattern.parse("{start}C)")])
  expect index.may_overlap(Pattern.parse("{start}C)")) == [1]
  expect index.may_overlap(Pattern.parse("{start}?last)")) == [0, 1]
  expect index.may_overlap(Pattern.parse("?any")) == [0, 1]
}
