// Writes a node's name for a person to read.
import json

// Returns the name as a JSON string, so that a comma or a quote in it can't be misread. JSON lets
// through some characters that break a line, control a terminal or reverse the text after them, so
// those are escaped too.
pub fn quoted(name: Str) -> Text {
  var text = ""
  for char in json.quote(name).chars {
    if char.is_unsafe_to_print() { text.add(escape(Int(char))) } else { text.push_char(char) }
  }

  text
}

// JSON writes a code above 0xffff as two UTF-16 units.
fn escape(code: Int) -> Text {
  if code <= 0xffff { return "\\u{code.hex(4)}" }
  high = 0xd800 + (code - 0x10000) / 0x400
  low = 0xdc00 + (code - 0x10000) % 0x400
  "\\u{high.hex(4)}\\u{low.hex(4)}"
}
