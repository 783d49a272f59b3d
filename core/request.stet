// What a provider is wanted for: a tree of names, such as Show(List(Int)).

import sha256
import ./names
import ./pattern { Pattern }
import ./syntax
import ./writing { Nested }

// The most of one request that a message shows, in bytes.
const summary_size = 200

pub type Fingerprint = [u8; 32]

// A request shares its name and arguments with every other request that was built from it, so a
// copy is always small. A rule that uses a variable twice can double a request at each step, so one
// that takes a few kilobytes may be far too large to walk. That's why each one remembers its depth
// and its fingerprint.
pub type Request {
  pub readonly name: Frozen<Text>,
  pub readonly arguments: Frozen<List<Request>>,
  // How many levels it has. A name with no arguments has one.
  pub readonly depth: Int,
  hash: Fingerprint,
}
  // Without this, a claim that "some request" has a given fingerprint could be met by a made-up
  // one.
  claim @hash == fingerprint_of(@name.value, @arguments.value)
  claim every argument in @arguments { argument.depth < @depth }
  claim if @arguments.is_empty() {
    @depth == 1
  } else {
    any argument in @arguments { argument.depth + 1 == @depth }
  }

Request is Equal {
  fn equals(self, other: Request) -> Bool { @hash == other.hash }
}

Request is Shown {
  fn text(self) -> Text { writing.written(self) }
}

pub Request is Nested {
  fn label(self) -> Text { names.written(@name.value) }
  fn children(self) -> [Request] { @arguments.value }
}

pub fn Request.new(take name: Text, take arguments: List<Request> = []) -> Request {
  claim result.name.value == name and identical(result.arguments.value, arguments)

  depth = 1 + (arguments.map(argument => argument.depth).max() else 0)
  hash = fingerprint_of(name, arguments)
  Request { name: Frozen.of(name), arguments: Frozen.of(arguments), depth, hash }
}

// Reads a request, such as "Show(Pair(Text, Int))".
pub fn Request.parse(source: Str) -> Request fails syntax.SyntaxError {
  syntax.parse_request(source)
}

// A SHA-256 hash of the whole tree. Use it where you need a request as a Map's key.
pub fn Request.fingerprint(self) -> Fingerprint { @hash }

// Whether the parts of this request that have the same fingerprint are the same tree. Nobody has
// found an exception to that for SHA-256, but no proof can rule one out.
pub spec fn Request.is_collision_free(self) -> Bool {
  every first in @parts() {
    every second in @parts() {
      if first == second { first.as_pattern() == second.as_pattern() }
    }
  }
}

// The request itself, and all that's inside it.
pub spec fn Request.parts(self) -> [Request] {
  [self] + @arguments.flat_map(argument => argument.parts())
}

pub spec fn Request.as_pattern(self) -> Pattern {
  claim result.is_blank_free()

  :node(@name.value, @arguments.map(argument => argument.as_pattern()))
}

fn fingerprint_of(name: Str, arguments: [Request]) -> Fingerprint {
  var hash = sha256.Sha256.new()

  // The size says where the name ends, so that no name can pass for an argument's fingerprint.
  hash.add(u64(name.size).be_bytes())
  hash.add(name)
  for argument in arguments { hash.add(argument.hash) }
  hash.digest()
}

// Returns the request's text, cut short with "…" if it's long. It's quick for any request.
pub fn Request.summary(self) -> Text {
  claim result.size <= summary_size + "…".size

  text = writing.written(self, enough: summary_size)
  if text.size <= summary_size { text } else { "{text.first_bytes(summary_size)}…" }
}

// The summary as outlines and messages show it, followed by the layer that provides the request if
// that's above 0.
internal fn Request.summary_in(self, layer: Size?) -> Text {
  if layer is some(number) and number > 0 { "{@summary()}@{number}" } else { @summary() }
}
