// Every small pattern and request over a few names, for tests that try them all.

import ./matching { bindings_for }
import ./overlap { common_request }
import ./pattern { Pattern }
import ./request { Request }

// The trees of at most `levels` levels that can be made from the leaves by L(_) and P(_, _).
fn trees(leaves: [Str], levels: Int) -> List<Text> {
  var all: List<Text> = leaves.map(leaf => "{leaf}")
  if levels == 1 { return all }
  smaller = trees(leaves, levels - 1)
  for first in smaller {
    all.push("L({first})")
    for second in smaller { all.push("P({first}, {second})") }
  }

  all
}

pub fn patterns(levels: Int) -> List<Pattern> {
  trees(["A", "?x", "?y", "?_"], levels).map(text => Pattern.parse(text))
}

pub fn requests(levels: Int) -> List<Request> {
  trees(["A", "B"], levels).map(text => Request.parse(text))
}

// The same pattern with no blank and no variable used twice, which is how an index sees it.
fn loosened(pattern: Pattern, place: Str = "") -> Pattern {
  :node(name, arguments) = pattern else return :variable(place)
  :node(name, List.filled_by(arguments.size, at => loosened(arguments[at], "{place}.{at}")))
}

// Checks an index of these heads, whose ids are their positions. It has to offer just those that
// match each small request, or overlap each head, if variables needn't agree.
pub fn check_index(
  heads: [Pattern],
  for_request: fn(Request) -> List<Size>,
  for_head: fn(Pattern) -> List<Size>,
) {
  loose = heads.map(head => loosened(head))
  ids = List<Size>.filled_by(heads.size, id => id)
  for request in requests(3) {
    expect for_request(request) == ids.filter(id => bindings_for(loose[id], request) is not none)
  }

  for at, head in heads {
    expect for_head(head) == ids.filter(id => common_request(loose[id], loose[at]) is not none)
  }
}
