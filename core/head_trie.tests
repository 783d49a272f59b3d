import ./request { Request }
import ./small_world

fn index_of(heads: [Pattern]) -> HeadTrie {
  var index = HeadTrie()
  for id, head in heads { index.add(head, id) }
  index
}

fn HeadTrie.offers<T: Term>(self, term: T, max_forks: Size) -> List<Size> {
  :found(found) = @search(term, max_forks) else panic("the trie gave up")
  found.sorted()
}

test "among all small heads, it offers just those that agree with a request or another head" {
  heads = small_world.patterns(3)
  index = index_of(heads)
  small_world.check_index(
    heads,
    request => index.offers(request, max_forks: heads.size),
    head => index.offers(head, max_forks: heads.size),
  )
}

test "a head is still offered if it's longer than what's indexed" {
  count = each(253, 254, 255, 256, 50_000)
  start = "T({"A, ".repeat(count)}"
  index = index_of([Pattern.parse("{start}B)"), Pattern.parse("{start}C)")])
  expect index.offers(Request.parse("{start}C)"), max_forks: 1).has(1)
}

test "it gives up once it would fork too often" {
  texts: List<Str> = each(["P(A, A)", "P(A, ?_)", "P(?_, ?_)"], ["P(?a, ?a)", "P(?a, ?b)", "?_"])
  index = index_of(texts.map(text => Pattern.parse(text)))
  expect index.offers(Request.parse("P(A, A)"), max_forks: 2) == [0, 1, 2]
  expect index.search(Request.parse("P(A, A)"), max_forks: 1) is :gave_up
  expect index.offers(Pattern.blank, max_forks: 2) == [0, 1, 2]
  expect index.search(Pattern.blank, max_forks: 1) is :gave_up
}
