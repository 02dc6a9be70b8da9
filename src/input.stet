// What the readers of the three input files have in common.
import unicode

// Something that the office manager has to correct in a file.
pub data Mistake { line: Int, message: Text }

// Returns a name as the report will print it. A control character could redraw the report on a
// terminal, or start a line that looks like one of the report's own, so it's refused.
pub fn read_name(text: Str, what: Str, line: Int) -> Text {
  name = unicode.trim(text)
  if name.char_list().any(c => c.is_unsafe_to_print() or c is '\t' | '\n' | '\r') {
    fail Mistake { line, message: "the {what} has a control character in it" }
  }

  if key(name).is_empty() { fail Mistake { line, message: "the {what} is missing" } }
  name
}

// Returns the key for a piece of equipment, which both the roster and the map have to be able to
// name. The roster would end the name at a `;`, and the map at a `:` or a `#`. A comma is
// probably meant to separate two items, and `hint` says how this file does that.
pub fn read_equipment(text: Str, line: Int, hint: Str) -> Text {
  name = read_name(text, "equipment's name", line)
  if name.has(',') {
    fail Mistake { line, message: "the equipment's name can't have a comma in it ({hint})" }
  }

  if name.char_list().any(c => c is ';' | ':' | '#') {
    fail Mistake { line, message: "the equipment's name can't have a ; or a : or a # in it" }
  }

  key(name)
}

// Two names mean the same thing if their keys are equal, whatever their case and spacing. Pasted
// text can have characters that nobody sees, so those don't count either.
pub fn key(name: Str) -> Text {
  visible = unicode.split_where(name, c => unicode.is_default_ignorable(c)).join("")
  unicode.words(unicode.name_key(visible)).join(" ")
}

expect read_name("  Zoë Park ", "name", 1) == "Zoë Park"
expect read_name(" ", "name", 4) fails Mistake { line: 4, message: "the name is missing" }
expect read_name(each("a\nb", "a\tb", "a\u{1b}[2J", "a\u{202e}b"), "name", 1) fails Mistake { .. }
expect key("Dual  Monitors") == key("dual monitors")

test "what can't be seen makes no difference to a name, and isn't one by itself" {
  for code in 0..=0x10ffff {
    c = Char.of(u32(code)) else continue
    if not unicode.is_default_ignorable(c) { continue }
    expect key("{c}Zo{c}e{c}\u{308} {c} Park{c}") == key("Zoë Park")
    expect read_name("{c}", "name", 1) fails Mistake { .. }
  }
}
