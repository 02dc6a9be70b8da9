// The floor map: where the desks are, which of them are neighbors, and what equipment they have.
//
//     A1 A2 ~ A3
//     B1 B2 . B3
//     standing desk: A1 B3
import unicode
import ./input { Mistake }

pub data Desk {
  name: Text,
  equipment: List<Text> = [],  // Each item is an `input.key`.
  neighbors: List<Size> = [],
}

// Desks on opposite sides of an aisle are neighbors, but those on opposite sides of a gap aren't.
pub type Cell = desk(Size) | aisle | gap

// Everywhere else, a desk is known by its position in `desks`. The rows are all equally long.
pub type Floor { pub readonly desks: List<Desk>, pub readonly rows: List<List<Cell>> }
  claim every a, desk in @desks {
    every b in desk.neighbors { b < @desks.size and @desks[b].neighbors.has(a) }
  }
  // A word with no digit, such as Kitchen, is never a desk, so no plan can seat anyone there.
  claim every desk in @desks { has_digit(desk.name) }

pub fn Floor.are_neighbors(self, a: Size, b: Size) -> Bool {
  claim result == (@desks.get(b) is some(desk) and desk.neighbors.has(a))  // It goes both ways.

  @desks.get(a) is some(desk) and desk.neighbors.has(b)
}

// The same map, with gaps in place of the other desks. Each is now known by its position in
// `desks`.
pub fn Floor.only(self, desks: [Size]) -> Floor {
  var floor = Floor {
    desks: desks.map(desk => Desk { ..@desks[desk], neighbors: [] }),
    rows: @rows.map(row => row.map(cell => {
      :desk(desk) = cell else return cell
      if desks.find(desk) is some(at) { Cell.desk(at) } else { Cell.gap }
    })),
  }

  floor.link_neighbors()
  floor
}

// In some row or column of the map, there's nothing between the two desks but aisles.
pub spec fn are_adjacent(rows: [List<Cell>], a: Int, b: Int) -> Bool {
  (any row in rows { adjoin(row, a, b) })
    or (rows.size > 0 and any x in 0..rows[0].size { adjoin(column_of(rows, x), a, b) })
}

spec fn column_of(rows: [List<Cell>], x: Int) -> [Cell] { rows.map(row => row.get(x) else :gap) }

spec fn adjoin(cells: [Cell], a: Int, b: Int) -> Bool {
  any at in 0..cells.size { links(cells, at, a, b) or links(cells, at, b, a) }
}

// Desk `b` is at `at`, and the last thing before it that isn't an aisle is desk `a`.
spec fn links(cells: [Cell], at: Int, a: Int, b: Int) -> Bool {
  cells.get(at) is some(:desk(desk)) and desk == b and ends_with_desk(cells, at, a)
}

spec fn ends_with_desk(cells: [Cell], end: Int, a: Int) -> Bool {
  end <= cells.size and any at in 0..end {
    cells[at] is :desk(desk)
      and desk == a
      and every between in at + 1..end { cells[between] is :aisle }
  }
}

pub fn read(text: Str) -> Floor {
  claim if succeeds {
    every a: Size, b: Size {
      result.are_neighbors(a, b) == are_adjacent(result.rows, a, b)
    }
  }

  var floor = Floor { desks: [], rows: [] }, desk_by_key = Map<Text, Size>()
  var equipment_lines = List<(Int, Str)>(), last_row_index: Int? = none
  for index, line in text.lines() {
    invariant floor.is_unlinked()

    check_is_one_line(line, index + 1)
    check_has_no_stray_hash(line, index + 1)
    if unicode.trim(line).is_empty() or is_comment(line) { continue }
    if unicode.trim(line).cut(':') is (heading, some("")) {
      check_is_no_row(heading, index + 1)
    } else if line.has(':') {
      equipment_lines.push((index + 1, line))
    } else {
      // Any line between two rows separates them, since it may be all that marks another floor.
      if last_row_index != index - 1 { floor.add_row_of_gaps() }
      floor.add_row(line, index + 1, edit desk_by_key)
      last_row_index = index
    }
  }

  if floor.desks.is_empty() { fail Mistake { line: 1, message: "the map has no desks" } }
  for (line_number, line) in equipment_lines { floor.add_equipment(line, line_number, desk_by_key) }

  floor.link_neighbors()
  floor
}

spec fn Floor.is_unlinked(self) -> Bool {
  every desk in @desks { desk.neighbors.size == 0 }
}

// An editor may start a new line at any of these. Reading one as a space would join two rows end to
// end, and make neighbors of desks that the manager sees on opposite sides of the floor.
fn check_is_one_line(text: Str, line: Int) {
  if unicode.trim(text)
      .char_list()
      .any(c => c is '\u{b}'..='\r' | '\u{85}' | '\u{2028}' | '\u{2029}') {
    fail Mistake { line, message: "a line has to end with LF or CR LF" }
  }
}

fn is_comment(text: Str) -> Bool { unicode.trim(text).starts_with("#") }

// A # later in a line may be a wall or part of a name, so the rest of the line can't be dropped.
fn check_has_no_stray_hash(text: Str, line: Int) {
  if text.has('#') and not is_comment(text) {
    hint = "write . for a wall"
    fail Mistake { line, message: "a # starts a comment, which needs a line to itself ({hint})" }
  }
}

// A heading, such as "South wing:", is skipped. So a row with a stray colon would lose its desks.
fn check_is_no_row(heading: Str, line: Int) {
  names = unicode.words(heading).filter(word => word is not "." | "~")
  if not names.is_empty() and names.all(name => is_desk_name(name)) {
    hint = "drop the colon from a row, or put # before a heading"
    fail Mistake { line, message: "this looks like a row that ends with a colon ({hint})" }
  }
}

fn has_digit(text: Str) -> Bool { text.char_list().any(c => unicode.is_digit(c)) }

fn Floor.add_row_of_gaps(edit self) {
  if @rows.first() is some(first) { @rows.push(List.filled(first.size, Cell.gap)) }
}

fn Floor.add_row(edit self, text: Str, line: Int, edit desk_by_key: Map<Text, Size>) {
  claim if (old self).is_unlinked() { @is_unlinked() }

  var row = List<Cell>()
  for word in unicode.words(text) {
    match word {
      "." => row.push(:gap)
      "~" => row.push(:aisle)
      else => row.push(:desk(@add_desk(word, line, edit desk_by_key)))
    }
  }

  // A row that's short of a cell would shift its desks, and give them the wrong neighbors.
  if @rows.first() is some(first) and first.size != row.size {
    message = "this row has {row.size.with_noun("cell", "cells")}, but the first has {first.size}"
    fail Mistake { line, message: "{message} (write . where there's no desk)" }
  }

  @rows.push(row)
}

fn Floor.add_desk(edit self, word: Str, line: Int, edit desk_by_key: Map<Text, Size>) -> Size {
  claim if (old self).is_unlinked() { @is_unlinked() }

  name = input.read_name(word, "desk's name", line)

  // Otherwise a label, or a wall that's drawn as | or ---, would be given to someone to sit at.
  if not has_digit(name) {
    hint = "write . for a space that isn't a desk"
    fail Mistake { line, message: "\"{name}\" needs a digit to be a desk's name ({hint})" }
  }

  if not is_one_name(input.key(name).char_list()) {
    hint = "put spaces between cells, and write . for a wall"
    fail Mistake { line, message: "\"{name}\" isn't one desk's name ({hint})" }
  }

  if desk_by_key.has(input.key(name)) {
    fail Mistake { line, message: "desk {name} is on the map twice" }
  }

  desk = @desks.size
  desk_by_key[input.key(name)] = desk
  @desks.push(Desk { name })
  desk
}

// Whether some map could have a desk of this name.
pub fn is_desk_name(name: Str) -> Bool {
  unicode.words(name).size == 1 and has_digit(name) and is_one_name(input.key(name).char_list())
}

// A symbol may only join the parts of a name, as in north-3 or L3.05. Any other is probably a wall
// or an aisle that lacks its spaces, and would be lost if it were read as part of the name.
fn is_one_name(chars: [Char]) -> Bool {
  for at, c in chars {
    if not unicode.is_punctuation_or_symbol(c) { continue }
    next = chars.get(at + 1) else return false
    if at == 0 or unicode.is_punctuation_or_symbol(next) { return false }
    is_joiner = c is '-' | '_' or (c == '.' and unicode.is_digit(next))
    if not is_joiner { return false }
  }

  true
}

fn Floor.add_equipment(edit self, text: Str, line: Int, desk_by_key: Map<Text, Size>) {
  claim if (old self).is_unlinked() { @is_unlinked() }

  (before, some(desk_names)) = text.cut(':') else panic("an equipment line has a colon")
  item = input.read_equipment(before, line, hint: "give each item a line of its own")
  for name in unicode.words(desk_names) {
    desk = desk_by_key.get(input.key(name))
      else fail Mistake { line, message: "desk {name} isn't on the map" }
    _ = @desks[desk].equipment.push_unique(item)
  }
}

fn Floor.link_neighbors(edit self) {
  claim @rows == old @rows
  claim every a: Size, b: Size {
    @are_neighbors(a, b) == ((old self).are_neighbors(a, b) or are_adjacent(@rows, a, b))
  }

  rows = copy @rows
  for y, row in rows {
    invariant every a: Size, b: Size {
      @are_neighbors(a, b)
        == ((old self).are_neighbors(a, b) or any done in 0..y { adjoin(rows[done], a, b) })
    }

    @link_along(row)
  }

  spec across = self
  for x in 0..rows[0].size {
    invariant every a: Size, b: Size {
      @are_neighbors(a, b)
        == (across.are_neighbors(a, b) or any done in 0..x { adjoin(column_of(rows, done), a, b) })
    }

    column = rows.map(row => row[x])
    prove identical(column, column_of(rows, x))
    @link_along(column)
  }
}

// Makes neighbors of the desks in a row or a column that have nothing but aisles between them.
fn Floor.link_along(edit self, cells: [Cell]) {
  claim @rows == old @rows
  claim every a: Size, b: Size {
    @are_neighbors(a, b) == ((old self).are_neighbors(a, b) or adjoin(cells, a, b))
  }

  var previous: Size? = none
  for at, cell in cells {
    invariant every a: Size { (previous == a) == ends_with_desk(cells, at, a) }
    invariant every a: Size, b: Size {
      @are_neighbors(a, b)
        == ((old self).are_neighbors(a, b)
          or any done in 0..at { links(cells, done, a, b) or links(cells, done, b, a) })
    }

    match cell {
      :aisle => {}
      :gap => previous = none
      :desk(desk) => {
        if previous is some(other) { @link(desk, other) }
        previous = desk
      }
    }
  }
}

fn Floor.link(edit self, one: Size, other: Size) {
  claim @rows == old @rows
  claim every a: Size, b: Size {
    @are_neighbors(a, b)
      == ((old self).are_neighbors(a, b) or (a, b) == (one, other) or (a, b) == (other, one))
  }

  @desks[one].neighbors.push(other)
  @desks[other].neighbors.push(one)
}
