import ./small_world

fn index_of(heads: [Pattern]) -> PlaceIndex {
  var index = PlaceIndex()
  for id, head in heads { index.add(head, id) }
  index
}

// Searches in each way that there is, and checks that they find the same heads.
fn PlaceIndex.offers<T: Term>(self, term: T) -> List<Size> {
  found = Plan<T> { index: self, term, shortlist: :too_many }.run()
  expect @plan(term).run().sorted() == found
  for shortlist in [shortlist_at(@root, term, @all.size), :listed(@all.list())] {
    expect Plan<T> { index: self, term, shortlist }.run().sorted() == found
  }

  found
}

test "among all small heads, it offers just those that agree with a request or another head" {
  heads = small_world.patterns(3)
  index = index_of(heads)
  small_world.check_index(heads, request => index.offers(request), head => index.offers(head))
}

test "a shortlist has the heads with the rarest name, and those with a variable at or above it" {
  texts = List.filled_by(100, n => "Make(On, Service(S{n}))") + ["Make(Off, ?_)", "?any"]
  index = index_of(texts.map(text => Pattern.parse(text)))
  expect index.plan(Pattern.parse("Make(On, Service(S7))")).shortlist == :listed([7, 100, 101])
  expect index.plan(Pattern.parse("Make(On, Service(New))")).shortlist == :listed([100, 101])
  expect index.plan(Pattern.parse("Make(On, Service(?_))")).shortlist is :too_many
}

test "long heads are told apart by their last names" {
  count = each(253, 254, 255, 256, 50_000)
  start = "T({"A, ".repeat(count)}"
  index = index_of([Pattern.parse("{start}B)"), Pattern.parse("{start}C)")])
  expect index.offers(Pattern.parse("{start}C)")) == [1]
  expect index.offers(Pattern.parse("{start}?last)")) == [0, 1]
  expect index.offers(Pattern.parse("?any")) == [0, 1]
}
