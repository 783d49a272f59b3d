fn doubled(times: Int, leaf: Str) -> Request {
  var request = Request(leaf)
  for _ in 0..times { request = Request("Pair", [request, request]) }
  request
}

expect "{doubled(2, "Int")}" == "Pair(Pair(Int, Int), Pair(Int, Int))"
expect "{Request("größe.v2", [Request(""), Request("a, b")])}" == `größe.v2("", "a, b")`
expect Request("Map", [Request("Int"), doubled(2, "Int")]).depth == 4

type Tree = tree(Letter, List<Tree>)
type Letter = a | b

fn request_for(tree: Tree) -> Request {
  :tree(letter, children) = tree
  Request(letter.name, children.map(request_for))
}

test "two requests are equal exactly when their trees are" (first: Tree, second: Tree) {
  expect request_for(first) == request_for(first)
  expect (request_for(first) == request_for(second)) == (first == second)
}

test "requests with the same names in other places are different" {
  a = Request("a")
  b = Request("b")
  expect Request("f", [a, b]) != Request("f", [b, a])
  expect Request("f", [a, b]) != Request("f", [Request("a", [b])])
  expect Request("f", [a]) != Request("f", [a, a]) and Request("f", [a]) != Request("fa")
}

test "a request with 2^200 leaves can be compared and summarized" {
  expect doubled(200, "Int") == doubled(200, "Int") and doubled(200, "Int") != doubled(200, "Text")
  expect doubled(200, "Int").summary() == "Pair(".repeat(40) + "…"
}

test "a summary is only cut if it's too long, and never inside a character" {
  expect Request("x".repeat(200)).summary() == "x".repeat(200)
  expect Request("x".repeat(201)).summary() == "x".repeat(200) + "…"
  expect Request("x" + "é".repeat(100)).summary() == "x" + "é".repeat(99) + "…"
}

test "a request can be far deeper than the stack" {
  var request = Request("Z")
  for _ in 0..100_000 { request = Request("S", [request]) }
  expect "{request}" == "S(".repeat(100_000) + "Z" + ")".repeat(100_000)
}

test "a fingerprint covers the name's size, the name and each argument's fingerprint" {
  leaf = Request("größe")
  expect leaf.fingerprint() == sha256.sha256(concat([u64(7).be_bytes(), "größe"]))

  inner = leaf.fingerprint()
  expect Request("f", [leaf, leaf]).fingerprint()
    == sha256.sha256(concat([u64(1).be_bytes(), "f", inner, inner]))
}
