// Where the desks are, which of them are neighbors, and what equipment they have.
import ./desk_name { has_digit }

pub data Desk {
  name: Text,
  equipment: List<Text> = [],  // Each item is an `input.key`.
  neighbors: List<Size> = [],
}

// Desks on opposite sides of an aisle are neighbors, but those on opposite sides of a gap aren't.
pub type Cell = desk(Size) | aisle | gap

// Everywhere else, a desk is known by its position in `desks`. The rows are all equally long.
pub type Floor { pub readonly desks: List<Desk>, pub readonly rows: List<List<Cell>> }
  claim every a, desk in @desks {
    every b in desk.neighbors { b < @desks.size and @desks[b].neighbors.has(a) }
  }
  // A word with no digit, such as Kitchen, is never a desk, so no plan can seat anyone there.
  claim every desk in @desks { has_digit(desk.name) }

// Works out the neighbors of `desks` from the grid.
pub fn Floor.new(take desks: List<Desk>, take rows: List<List<Cell>>) -> Floor {
  proved require every desk in desks { has_digit(desk.name) and desk.neighbors.size == 0 }
  claim every a: Size, b: Size {
    result.are_neighbors(a, b) == are_adjacent(result.rows, a, b)
  }

  var floor = Floor { desks, rows }
  floor.link_neighbors()
  floor
}

pub fn Floor.are_neighbors(self, a: Size, b: Size) -> Bool {
  claim result == (@desks.get(b) is some(desk) and desk.neighbors.has(a))  // It goes both ways.

  @desks.get(a) is some(desk) and desk.neighbors.has(b)
}

// The same map, with gaps in place of the other desks. Each is now known by its position in
// `desks`.
pub fn Floor.only(self, desks: [Size]) -> Floor {
  rows = @rows.map(row => row.map(cell => {
    :desk(desk) = cell else return cell
    if desks.find(desk) is some(at) { Cell.desk(at) } else { Cell.gap }
  }))

  Floor(desks.map(desk => Desk { ..@desks[desk], neighbors: [] }), rows)
}

// In some row or column of the map, there's nothing between the two desks but aisles.
pub spec fn are_adjacent(rows: [List<Cell>], a: Int, b: Int) -> Bool {
  (any row in rows { adjoin(row, a, b) })
    or (rows.size > 0 and any x in 0..rows[0].size { adjoin(column_of(rows, x), a, b) })
}

spec fn column_of(rows: [List<Cell>], x: Int) -> [Cell] { rows.map(row => row.get(x) else :gap) }

spec fn adjoin(cells: [Cell], a: Int, b: Int) -> Bool {
  any at in 0..cells.size { links(cells, at, a, b) or links(cells, at, b, a) }
}

// Desk `b` is at `at`, and the last thing before it that isn't an aisle is desk `a`.
spec fn links(cells: [Cell], at: Int, a: Int, b: Int) -> Bool {
  cells.get(at) is some(:desk(desk)) and desk == b and ends_with_desk(cells, at, a)
}

spec fn ends_with_desk(cells: [Cell], end: Int, a: Int) -> Bool {
  end <= cells.size and any at in 0..end {
    cells[at] is :desk(desk)
      and desk == a
      and every between in at + 1..end { cells[between] is :aisle }
  }
}

fn Floor.link_neighbors(edit self) {
  claim @rows == old @rows
  claim every a: Size, b: Size {
    @are_neighbors(a, b) == ((old self).are_neighbors(a, b) or are_adjacent(@rows, a, b))
  }

  rows = copy @rows
  for y, row in rows {
    invariant every a: Size, b: Size {
      @are_neighbors(a, b)
        == ((old self).are_neighbors(a, b) or any done in 0..y { adjoin(rows[done], a, b) })
    }

    @link_along(row)
  }

  spec across = self
  for x in 0..rows[0].size {
    invariant every a: Size, b: Size {
      @are_neighbors(a, b)
        == (across.are_neighbors(a, b) or any done in 0..x { adjoin(column_of(rows, done), a, b) })
    }

    column = rows.map(row => row[x])
    prove identical(column, column_of(rows, x))
    @link_along(column)
  }
}

// Makes neighbors of the desks in a row or a column that have nothing but aisles between them.
fn Floor.link_along(edit self, cells: [Cell]) {
  claim @rows == old @rows
  claim every a: Size, b: Size {
    @are_neighbors(a, b) == ((old self).are_neighbors(a, b) or adjoin(cells, a, b))
  }

  var previous: Size? = none
  for at, cell in cells {
    invariant every a: Size { (previous == a) == ends_with_desk(cells, at, a) }
    invariant every a: Size, b: Size {
      @are_neighbors(a, b)
        == ((old self).are_neighbors(a, b)
          or any done in 0..at { links(cells, done, a, b) or links(cells, done, b, a) })
    }

    match cell {
      :aisle => {}
      :gap => previous = none
      :desk(desk) => {
        if previous is some(other) { @link(desk, other) }
        previous = desk
      }
    }
  }
}

fn Floor.link(edit self, one: Size, other: Size) {
  claim @rows == old @rows
  claim every a: Size, b: Size {
    @are_neighbors(a, b)
      == ((old self).are_neighbors(a, b) or (a, b) == (one, other) or (a, b) == (other, one))
  }

  @desks[one].neighbors.push(other)
  @desks[other].neighbors.push(one)
}
