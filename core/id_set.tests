test "a set has just what was added, before and after it changes to bits" {
  gap = each(1, 7, 100)
  var set = IdSet.few([]), added = List<Size>()
  for n in 0..200 {
    set.add(n * gap)
    added.push(n * gap)
    expect set.bits().list() == added
  }

  expect (set is :many(_)) == (gap < 64)
}
