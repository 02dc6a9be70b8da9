// The floor map: where the desks are, which of them are neighbors, and what equipment they have.
//
//     A1 A2 ~ A3
//     B1 B2 . B3
//     standing desk: A1 B3
import unicode
import ./input { Mistake }

pub data Desk {
  name: Text,
  equipment: List<Text> = [],  // Each item is an `input.key`.
  neighbors: List<Size> = [],
}

// Desks on opposite sides of an aisle are neighbors, but those on opposite sides of a gap aren't.
pub type Cell = desk(Size) | aisle | gap

// Everywhere else, a desk is known by its position in `desks`. The rows are all equally long.
pub data Floor { desks: List<Desk>, rows: List<List<Cell>> }

pub fn Floor.are_neighbors(self, a: Size, b: Size) -> Bool {
  @desks.get(a) is some(desk) and desk.neighbors.has(b)
}

pub fn read(text: Str) -> Floor {
  var floor = Floor { desks: [], rows: [] }, desk_by_key = Map<Text, Size>()
  var equipment_lines = List<(Int, Str)>(), follows_blank_line = false
  for index, whole_line in text.lines() {
    check_is_one_line(whole_line, index + 1)
    (line, comment) = whole_line.cut('#')
    if line.has(':') {
      equipment_lines.push((index + 1, line))
    } else if not unicode.trim(line).is_empty() {
      if follows_blank_line { floor.add_row_of_gaps() }
      floor.add_row(line, index + 1, edit desk_by_key)
      follows_blank_line = false
    } else if comment is none {
      follows_blank_line = true
    }
  }

  if floor.desks.is_empty() { fail Mistake { line: 1, message: "the map has no desks" } }
  for (line_number, line) in equipment_lines { floor.add_equipment(line, line_number, desk_by_key) }
  floor.link_neighbors()
  floor
}

// An editor may start a new line at any of these. Reading one as a space would join two rows end to
// end, and make neighbors of desks that the manager sees on opposite sides of the floor.
fn check_is_one_line(text: Str, line: Int) {
  if unicode.trim(text)
      .char_list()
      .any(c => c is '\u{b}'..='\r' | '\u{85}' | '\u{2028}' | '\u{2029}') {
    fail Mistake { line, message: "a line has to end with LF or CR LF" }
  }
}

fn Floor.add_row_of_gaps(edit self) {
  if @rows.first() is some(first) { @rows.push(List.filled(first.size, Cell.gap)) }
}

fn Floor.add_row(edit self, text: Str, line: Int, edit desk_by_key: Map<Text, Size>) {
  var row = List<Cell>()
  for word in unicode.words(text) {
    match word {
      "." => row.push(:gap)
      "~" => row.push(:aisle)
      else => row.push(:desk(@add_desk(word, line, edit desk_by_key)))
    }
  }

  // A row that's short of a cell would shift its desks, and give them the wrong neighbors.
  if @rows.first() is some(first) and first.size != row.size {
    message = "this row has {row.size.with_noun("cell", "cells")}, but the first has {first.size}"
    fail Mistake { line, message: "{message} (write . where there's no desk)" }
  }

  @rows.push(row)
}

fn Floor.add_desk(edit self, word: Str, line: Int, edit desk_by_key: Map<Text, Size>) -> Size {
  name = input.read_name(word, "desk's name", line)

  // Otherwise a wall that's drawn as | or --- would be given to someone to sit at.
  if not name.char_list().any(c => unicode.is_letter(c) or unicode.is_digit(c)) {
    fail Mistake { line, message: "\"{name}\" isn't a desk's name, a . or a ~" }
  }

  if desk_by_key.has(input.key(name)) {
    fail Mistake { line, message: "desk {name} is on the map twice" }
  }

  desk = @desks.size
  desk_by_key[input.key(name)] = desk
  @desks.push(Desk { name })
  desk
}

fn Floor.add_equipment(edit self, text: Str, line: Int, desk_by_key: Map<Text, Size>) {
  (before, some(desk_names)) = text.cut(':') else panic("an equipment line has a colon")
  item = input.key(input.read_name(before, "equipment's name", line))
  for name in unicode.words(desk_names) {
    desk = desk_by_key.get(input.key(name))
      else fail Mistake { line, message: "desk {name} isn't on the map" }
    _ = @desks[desk].equipment.push_unique(item)
  }
}

fn Floor.link_neighbors(edit self) {
  rows = copy @rows
  for row in rows { @link_along(row) }
  for column in 0..rows[0].size { @link_along(rows.map(row => row[column])) }
}

// Makes neighbors of the desks in a row or a column that have nothing but aisles between them.
fn Floor.link_along(edit self, cells: [Cell]) {
  var previous: Size? = none
  for cell in cells {
    match cell {
      :aisle => {}
      :gap => previous = none
      :desk(desk) => {
        if previous is some(other) {
          @desks[desk].neighbors.push(other)
          @desks[other].neighbors.push(desk)
        }

        previous = desk
      }
    }
  }
}
