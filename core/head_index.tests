import random { Rng }
import ./matching { bindings_for }
import ./overlap { common_request }

// Flags, and then one of several names. Any of those may be `other` instead.
fn random_text(edit rng: Rng, flags: Size, names: Int, other: Str) -> Text {
  settings = List<Text>.filled_by(flags, _ => if rng.below(3) == 0 { other } else { "On" })
  name: Text = if rng.below(200) == 0 { other } else { "S{rng.below(names)}" }
  "Make(Env({settings.join(", ")}), {name})"
}

test "it offers the same heads, however often the trie forks and however rare the names are" {
  (flags, names) = (each(0, 3, 12), each(1, 60, 1_000))
  var rng = random.new(1), index = HeadIndex()
  heads = List.filled_by(400, _ => Pattern.parse(random_text(edit rng, flags, names, "?_")))
  for id, head in heads { index.add(head, id) }

  ids = List<Size>.filled_by(heads.size, id => id)
  for head in heads[..50] {
    expect index.may_overlap(head) == ids.filter(id => common_request(heads[id], head) is not none)

    request = Request.parse(random_text(edit rng, flags, names, "Off"))
    expect index.may_match(request).sorted()
      == ids.filter(id => bindings_for(heads[id], request) is not none)
  }
}
