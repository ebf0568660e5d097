// What a dinner or a friend may be called.
import unicode

const max_length = 24

pub table NameProblem | message: Str {
  blank               | "Type a name first."
  too_long            | "Keep the name to 24 characters."
  taken               | "That name is taken."
}

// Returns the name without its spare spaces.
pub fn check_name(typed: Str, taken: [Text]) -> Text {
  name = unicode.words(typed).join(" ")
  if unicode.display_width(name) == 0 { fail NameProblem.blank }
  if name.char_count() > max_length { fail NameProblem.too_long }
  if taken.any(other => unicode.name_key(other) == unicode.name_key(name)) {
    fail NameProblem.taken
  }

  name
}

expect check_name("  Pad   Thai ", ["Pho"]) == "Pad Thai"
expect check_name(each("", " \u{a0}", "\u{200b}"), []) fails NameProblem.blank
expect check_name("CRÊPES", ["Crêpes"]) fails NameProblem.taken
expect check_name("é".repeat(24), []) == "é".repeat(24)
expect check_name("é".repeat(25), []) fails NameProblem.too_long
