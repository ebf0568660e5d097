// What a dinner or a friend may be called.
import unicode

pub const max_length = 24

pub table NameProblem | message: Str {
  blank               | "Type a name first."
  too_long            | "Keep the name to {max_length} characters."
  taken               | "That name is taken."
}

// Returns the name without its spare spaces.
pub fn check_name(typed: Str, taken: [Text]) -> Text {
  name = unicode.words(typed).join(" ")
  if unicode.display_width(name) == 0 { fail NameProblem.blank }
  if name.char_count() > max_length { fail NameProblem.too_long }
  if taken.any(other => unicode.name_key(other) == unicode.name_key(name)) {
    fail NameProblem.taken
  }

  name
}

expect check_name("  Pad   Thai ", ["Pho"]) == "Pad Thai"
expect check_name(each("", " \u{a0}", "\u{200b}"), []) fails NameProblem.blank
expect check_name("CRÊPES", ["Crêpes"]) fails NameProblem.taken
expect check_name("é".repeat(24), []) == "é".repeat(24)
expect check_name("é".repeat(25), []) fails NameProblem.too_long

// A name as it's put in a sentence. One that's read from right to left goes between isolating
// marks, or the browser would turn the score or the list beside it round too.
pub fn isolated(name: Str) -> Text {
  var shown = "", has_right_to_left = false
  for letter in name.chars {
    // These set a direction for what follows, even past the end of the name.
    if letter is '\u{202a}'..='\u{202e}' | '\u{2066}'..='\u{2069}' { continue }
    if is_right_to_left(letter) { has_right_to_left = true }
    shown.push_char(letter)
  }

  if has_right_to_left { "\u{2068}{shown}\u{2069}" } else { shown }
}

// The right-to-left mark, and the ranges that Unicode keeps for such scripts.
fn is_right_to_left(letter: Char) -> Bool {
  letter is '\u{200f}' | '\u{590}'..='\u{8ff}' | '\u{fb1d}'..='\u{fdff}' | '\u{fe70}'..='\u{fefe}'
    | '\u{10800}'..='\u{10fff}' | '\u{1e800}'..='\u{1efff}'
}

expect isolated("Crêpes 🦑") == "Crêpes 🦑" and isolated("كباب") == "\u{2068}كباب\u{2069}"
