// Reads the map of the floor.
//
//     A1 A2 ~ A3
//     B1 B2 . B3
//     standing desk: A1 B3
import unicode
import ./desk_name { has_digit }
import ./floor { Cell, Desk, Floor, are_adjacent }
import ./input { Mistake }

pub fn read(text: Str) -> Floor {
  claim if succeeds {
    every a: Size, b: Size {
      result.are_neighbors(a, b) == are_adjacent(result.rows, a, b)
    }
  }

  var sketch = Sketch {}, last_row_line: Int? = none
  var equipment = List<(Int, Str, Str)>()
  for index, line_text in text.lines() {
    line = index + 1
    match kind_of(line_text, line) {
      :blank | :comment | :heading => {}
      :equipment(item, desks) => equipment.push((line, item, desks))
      :row => {
        // Any line between two rows separates them, since it may be all that marks another floor.
        if last_row_line != line - 1 { sketch.add_row_of_gaps() }
        sketch.add_row(line_text, line)
        last_row_line = line
      }
    }
  }

  if sketch.desks.is_empty() { fail Mistake { line: 1, message: "the map has no desks" } }

  // Equipment comes last, since it may be listed above its desks.
  for (line, item, desks) in equipment { sketch.add_equipment(item, desks, line) }
  Floor(sketch.desks, sketch.rows)
}

type LineKind =
  | blank
  | comment                           // # by the window
  | heading                           // South wing:
  | equipment(item: Str, desks: Str)  // standing desk: A1 B3
  | row                               // A1 A2 ~ A3

// Fails if the line could be taken for another kind, since desks might then be lost.
fn kind_of(text: Str, line: Int) -> LineKind {
  check_is_one_line(text, line)
  trimmed = unicode.trim(text)
  if trimmed.is_empty() { return :blank }
  if trimmed.starts_with("#") { return :comment }

  // A # later in a line may be a wall or part of a name, so the rest of the line can't be dropped.
  if trimmed.has('#') {
    hint = "write . for a wall"
    fail Mistake { line, message: "a # starts a comment, which needs a line to itself ({hint})" }
  }

  match trimmed.cut(':') {
    (_, none) => :row
    (before, some("")) if is_row_of_desks(before) => {
      hint = "drop the colon from a row, or put # before a heading"
      fail Mistake { line, message: "this looks like a row that ends with a colon ({hint})" }
    }
    (_, some("")) => :heading
    (item, some(desks)) => :equipment(item, desks)
  }
}

// An editor may start a new line at any of these. Reading one as a space would join two rows end to
// end, and make neighbors of desks that the manager sees on opposite sides of the floor.
fn check_is_one_line(text: Str, line: Int) {
  if unicode.trim(text)
      .char_list()
      .any(c => c is '\u{b}'..='\r' | '\u{85}' | '\u{2028}' | '\u{2029}') {
    fail Mistake { line, message: "a line has to end with LF or CR LF" }
  }
}

fn is_row_of_desks(text: Str) -> Bool {
  names = unicode.words(text).filter(word => word is not "." | "~")
  not names.is_empty() and names.all(name => desk_name.flaw_in(name) is none)
}

// The floor as far as it has been read. Its desks have no neighbors yet.
type Sketch {
  desks: List<Desk> = [],
  rows: List<List<Cell>> = [],
  desk_by_key: Map<Text, Size> = Map(),
}
  claim every desk in @desks { has_digit(desk.name) and desk.neighbors.size == 0 }

fn Sketch.add_row_of_gaps(edit self) {
  if @rows.first() is some(first) { @rows.push(List.filled(first.size, Cell.gap)) }
}

fn Sketch.add_row(edit self, text: Str, line: Int) {
  var row = List<Cell>()
  for word in unicode.words(text) {
    match word {
      "." => row.push(:gap)
      "~" => row.push(:aisle)
      else => row.push(:desk(@add_desk(word, line)))
    }
  }

  // A row that's short of a cell would shift its desks, and give them the wrong neighbors.
  if @rows.first() is some(first) and first.size != row.size {
    message = "this row has {row.size.with_noun("cell", "cells")}, but the first has {first.size}"
    fail Mistake { line, message: "{message} (write . where there's no desk)" }
  }

  @rows.push(row)
}

fn Sketch.add_desk(edit self, word: Str, line: Int) -> Size {
  name = input.read_name(word, "desk's name", line)
  if desk_name.flaw_in(name) is some(flaw) {
    fail Mistake { line, message: "\"{name}\" {complaint_about(flaw)}" }
  }

  key = input.key(name)
  if @desk_by_key.has(key) {
    fail Mistake { line, message: "desk {name} is on the map twice" }
  }

  desk = @desks.size
  @desk_by_key[key] = desk
  @desks.push(Desk { name })
  desk
}

table complaint_about(flaw: desk_name.Flaw) -> Str {
  :no_digit     => "needs a digit to be a desk's name (write . for a space that isn't a desk)"
  :not_one_name => "isn't one desk's name (put spaces between cells, and write . for a wall)"
}

fn Sketch.add_equipment(edit self, item: Str, desks: Str, line: Int) {
  key = input.read_equipment(item, line, hint: "give each item a line of its own")
  for name in unicode.words(desks) {
    desk = @desk_by_key.get(input.key(name))
      else fail Mistake { line, message: "desk {name} isn't on the map" }
    _ = @desks[desk].equipment.push_unique(key)
  }
}
