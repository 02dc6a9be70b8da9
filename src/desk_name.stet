// What makes a desk's name, on the map and in a saved plan.
import unicode
import ./input

pub type Flaw =
  | no_digit  // It's a label, or a wall that's drawn as | or ---, and nobody could sit at it.
  | not_one_name

// Returns none if some map could have a desk of this name.
pub fn flaw_in(name: Str) -> Flaw? {
  claim if result is none { has_digit(name) }

  if not has_digit(name) { return :no_digit }
  if unicode.words(name).size != 1 or not are_joined_well(input.key(name).char_list()) {
    return :not_one_name
  }

  none
}

pub fn has_digit(text: Str) -> Bool { text.char_list().any(c => unicode.is_digit(c)) }

// A symbol may only join the parts of a name, as in north-3 or L3.05. Any other is probably a wall
// or an aisle that lacks its spaces, and would be lost if it were read as part of the name.
fn are_joined_well(chars: [Char]) -> Bool {
  for at, c in chars {
    if not unicode.is_punctuation_or_symbol(c) { continue }
    next = chars.get(at + 1) else return false
    if at == 0 or unicode.is_punctuation_or_symbol(next) { return false }
    is_joiner = c is '-' | '_' or (c == '.' and unicode.is_digit(next))
    if not is_joiner { return false }
  }

  true
}
