// Keeps a name that reads from right to left from moving the words around it.

// Returns the name in a Unicode isolate, where it reads in its own direction and affects nothing
// outside. A name that couldn't turn anything is left as it is.
pub fn isolated(name: Str) -> Text {
  characters = name.chars.list()
  if not characters.any(can_turn_text) { return name }
  inside = characters.filter(it => not could_break_out(it)).map(it => "{it}").join("")
  "\u{2068}{inside}\u{2069}"
}

table can_turn_text(character: Char) -> Bool {
  // Unicode keeps these blocks for right-to-left scripts.
  '\u{590}'..='\u{8ff}' or '\u{fb1d}'..='\u{fdff}' or '\u{fe70}'..='\u{fefe}' => true
  '\u{10800}'..='\u{10fff}' or '\u{1e800}'..='\u{1efff}' => true
  // These are its controls for direction.
  '\u{200f}' or '\u{202a}'..='\u{202e}' or '\u{2066}'..='\u{2069}' => true
  else => false
}

// These begin or end an isolate of their own, or end a paragraph and every isolate in it.
fn could_break_out(character: Char) -> Bool {
  character is '\u{2066}'..='\u{2069}' | '\n' | '\r' | '\u{1c}'..='\u{1e}' | '\u{85}' | '\u{2029}'
}
