// The code that lets a student into a class, such as K7QM-2X9D.

// These leave out the characters that look alike on a whiteboard.
const alphabet = "23456789ABCDEFGHJKMNPQRSTUVWXYZ"

pub fn random() -> Text {
  letters = List.filled_by(8, _ => alphabet[Random.below(alphabet.size)])
  tidy(letters.utf8_lossy())
}

// Writes a code as it's saved, whatever case, spaces and hyphens it was typed with.
pub fn tidy(typed: Str) -> Text {
  var code = ""
  for c in typed.upper_ascii().chars {
    if c == '-' or c.is_space() { continue }
    if code.size == 4 { code.push('-') }
    code.push_char(c)
  }

  code
}

expect tidy(each("k7qm2x9d", " K7QM - 2x9d ", "K7QM-2X9D")) == "K7QM-2X9D"
expect tidy("") == ""
