// How the names of nodes and variables are written.

import json
import unicode

// Whether a name can have this character without needing quotes.
pub fn is_plain(character: Char) -> Bool {
  character is '0'..='9' | '_' | '.' or unicode.is_letter(character)
}

// Quotes a name if it could otherwise be mistaken for punctuation or for several names.
pub fn written(name: Str) -> Text {
  if not name.is_empty() and name.chars.all(is_plain) { name } else { json.quote(name) }
}
