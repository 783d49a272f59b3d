import ./matching { bindings_for }
import ./overlap { common_request }
import ./request { Request }
import ./small_world

fn index_of(heads: [Pattern]) -> HeadTrie {
  var index = HeadTrie()
  for id, head in heads { index.add(head, id) }
  index
}

test "among all small heads, it offers just those that fit if variables needn't agree" {
  heads = small_world.patterns(3)
  loose_heads = heads.map(head => small_world.loosened(head))
  index = index_of(heads)
  ids = List<Size>.filled_by(heads.size, id => id)
  for request in small_world.requests(3) {
    expect index.search(request, max_forks: heads.size)?.sorted()
      == ids.filter(id => bindings_for(loose_heads[id], request) is not none)
  }
}

test "among all small heads, it offers just those that overlap if variables needn't agree" {
  heads = small_world.patterns(3)
  loose_heads = heads.map(head => small_world.loosened(head))
  index = index_of(heads)
  ids = List<Size>.filled_by(heads.size, id => id)
  for at, head in heads {
    expect index.search(head, max_forks: heads.size)?.sorted()
      == ids.filter(id => common_request(loose_heads[id], loose_heads[at]) is not none)
  }
}

test "a head is still offered if it's longer than what's indexed" {
  count = each(253, 254, 255, 256, 50_000)
  start = "T({"A, ".repeat(count)}"
  index = index_of([Pattern.parse("{start}B)"), Pattern.parse("{start}C)")])
  expect index.search(Request.parse("{start}C)"), max_forks: 1)?.has(1) == true
}

test "it gives up once it would fork too often" {
  texts: List<Str> = each(["P(A, A)", "P(A, ?_)", "P(?_, ?_)"], ["P(?a, ?a)", "P(?a, ?b)", "?_"])
  index = index_of(texts.map(text => Pattern.parse(text)))
  expect index.search(Request.parse("P(A, A)"), max_forks: 2)?.sorted() == [0, 1, 2]
  expect index.search(Request.parse("P(A, A)"), max_forks: 1) is none
  expect index.search(Pattern.blank, max_forks: 2)?.sorted() == [0, 1, 2]
  expect index.search(Pattern.blank, max_forks: 1) is none
}
