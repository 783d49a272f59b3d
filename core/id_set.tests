test "a set has just what was added, before and after it changes to bits" {
  gap = each(1, 7, 100)
  var set = IdSet(), added = List<Size>()
  for n in 0..200 {
    set.add(n * gap)
    added.push(n * gap)
    expect set.bits().list() == added and set.list() == added and set.size == added.size
    for id in 0..300 { expect set.has(id) == added.has(id) }
  }

  expect (set.ids is :many(_)) == (gap < 64)
}
