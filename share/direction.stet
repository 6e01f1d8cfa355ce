// Names that are written from right to left. A browser turns round a whole run of such text, with
// any commas and numbers in it, so two of those names in a row would swap sides.

// Sets a name apart from the rest of its sentence, by invisible characters, if it needs that.
pub fn isolated(name: Str) -> Text {
  if not name.chars.list().any(can_change_direction) { return name }
  var text = "\u{2068}"
  for c in name.chars {
    text.push_char(if can_end_isolation(c) { ' ' } else { c })
  }

  text + "\u{2069}"
}

// These are Unicode's blocks for right-to-left scripts, and then its controls of direction.
fn can_change_direction(c: Char) -> Bool {
  c is '\u{590}'..='\u{8ff}' | '\u{fb1d}'..='\u{fdff}' | '\u{fe70}'..='\u{fefc}'
    or c is '\u{10800}'..='\u{10fff}' | '\u{1e800}'..='\u{1efff}'
    or c is '\u{200f}' | '\u{202a}'..='\u{202e}' | '\u{2066}'..='\u{2069}'
}

// These begin or end an isolated part of their own, or end the paragraph.
fn can_end_isolation(c: Char) -> Bool {
  c is '\u{2066}'..='\u{2069}' | '\n' | '\r' | '\u{1c}'..='\u{1e}' | '\u{85}' | '\u{2029}'
}

expect ["Sam", "Émile", "李"].all(name => isolated(name) == name)
expect isolated("\u{5d3}\u{2069}2") == "\u{2068}\u{5d3} 2\u{2069}"
