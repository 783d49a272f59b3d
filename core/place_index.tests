import ./small_world

fn index_of(heads: [Pattern]) -> PlaceIndex {
  var index = PlaceIndex()
  for id, head in heads { index.add(head, id) }
  index
}

// Searches in each way that there is, and checks that they find the same heads.
fn PlaceIndex.offers<T: Term>(self, term: T) -> List<Size> {
  found = @search(term, none)
  expect @search(term, @shortlist(term)).sorted() == found
  expect @search(term, shortlist_at(@root, term, @all.size)).sorted() == found
  expect @search(term, @all.list()).sorted() == found
  found
}

test "among all small heads, it offers just those that agree with a request or another head" {
  heads = small_world.patterns(3)
  index = index_of(heads)
  small_world.check_index(heads, request => index.offers(request), head => index.offers(head))
}

test "a shortlist has the heads with the rarest name, and those with a variable at or above it" {
  texts = List.filled_by(100, n => "Make(On, Service(S{n}))") + ["Make(Off, ?_)", "?any"]
  index = index_of(texts.map(text => Pattern.parse(text)))
  expect index.shortlist(Pattern.parse("Make(On, Service(S7))")) == [7, 100, 101]
  expect index.shortlist(Pattern.parse("Make(On, Service(New))")) == [100, 101]
  expect index.shortlist(Pattern.parse("Make(On, Service(?_))")) is none
}

test "long heads are told apart by their last names" {
  count = each(253, 254, 255, 256, 50_000)
  start = "T({"A, ".repeat(count)}"
  index = index_of([Pattern.parse("{start}B)"), Pattern.parse("{start}C)")])
  expect index.offers(Pattern.parse("{start}C)")) == [1]
  expect index.offers(Pattern.parse("{start}?last)")) == [0, 1]
  expect index.offers(Pattern.parse("?any")) == [0, 1]
}
