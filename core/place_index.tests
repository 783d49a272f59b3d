import ./matching { bindings_for }
import ./overlap { common_request }
import ./small_world

fn index_of(heads: [Pattern]) -> PlaceIndex {
  var index = PlaceIndex()
  for id, head in heads { index.add(head, id) }
  index
}

// Searches in each way that there is, and checks that they find the same heads.
fn PlaceIndex.offers<T: Term>(self, term: T) -> List<Size> {
  found = @search(term, none)
  expect @search(term, @shortlist(term)).sorted() == found
  expect @search(term, shortlist_at(@root, term, @all.size)).sorted() == found
  expect @search(term, @all.list()).sorted() == found
  found
}

test "among all small heads, it offers just those that overlap if variables needn't agree" {
  heads = small_world.patterns(3)
  loose_heads = heads.map(head => small_world.loosened(head))
  index = index_of(heads)
  ids = List<Size>.filled_by(heads.size, id => id)
  for at, head in heads {
    expect index.offers(head)
      == ids.filter(id => common_request(loose_heads[id], loose_heads[at]) is not none)
  }
}

test "among all small heads, it offers just those that fit if variables needn't agree" {
  heads = small_world.patterns(3)
  loose_heads = heads.map(head => small_world.loosened(head))
  index = index_of(heads)
  ids = List<Size>.filled_by(heads.size, id => id)
  for request in small_world.requests(3) {
    expect index.offers(request)
      == ids.filter(id => bindings_for(loose_heads[id], request) is not none)
  }
}

test "a shortlist has the heads with the rarest name, and those with a variable at or above it" {
  texts = List.filled_by(100, n => "Make(On, Service(S{n}))") + ["Make(Off, ?_)", "?any"]
  index = index_of(texts.map(text => Pattern.parse(text)))
  expect index.shortlist(Pattern.parse("Make(On, Service(S7))")) == [7, 100, 101]
  expect index.shortlist(Pattern.parse("Make(On, Service(New))")) == [100, 101]
  expect index.shortlist(Pattern.parse("Make(On, Service(?_))")) is none
}

test "long heads are told apart by their last names" {
  count = each(253, 254, 255, 256, 50_000)
  start = "T({"A, ".repeat(count)}"
  index = index_of([Pattern.parse("{start}B)"), Pattern.parse("{start}C)")])
  expect index.offers(Pattern.parse("{start}C)")) == [1]
  expect index.offers(Pattern.parse("{start}?last)")) == [0, 1]
  expect index.offers(Pattern.parse("?any")) == [0, 1]
}
