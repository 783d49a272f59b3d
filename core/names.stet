// How the names of nodes and variables are written.

import json
import unicode

// Whether a name can have this character without needing quotes.
pub fn is_plain(character: Char) -> Bool {
  character is '0'..='9' | '_' | '.' or unicode.is_letter(character)
}

// Quotes a name if it could otherwise be mistaken for punctuation or for several names.
pub fn written(name: Str) -> Text {
  if not name.is_empty() and name.chars.all(is_plain) { name } else { quoted(name) }
}

// Writes a JSON string whose invisible characters are escaped too, though JSON allows them raw.
pub fn quoted(text: Str) -> Text {
  var escaped = ""
  for character in json.quote(text).chars {
    if is_invisible(character) {
      escaped.add("\\u{Int(character).hex(4)}")
    } else {
      escaped.push_char(character)
    }
  }

  escaped
}

// These show as nothing, or change how a terminal shows what's around them.
table is_invisible(character: Char) -> Bool {
  '\u{7f}'..='\u{9f}'     => true  // delete, and the C1 controls
  '\u{ad}'                => true  // the soft hyphen
  '\u{61c}'               => true  // the Arabic letter mark
  '\u{200b}'..='\u{200f}' => true  // zero-width characters and direction marks
  '\u{2028}'..='\u{202e}' => true  // separators and direction overrides
  '\u{2060}'..='\u{206f}' => true  // the word joiner, invisible operators and isolates
  '\u{feff}'              => true  // the byte order mark
  else                    => false
}
