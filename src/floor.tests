import ./floor_file { read }

pub fn neighbors_of(map: Str, name: Str) -> Text {
  floor = read(map)
  desk = floor.desks.first_where(desk => desk.name == name) else panic("the desk is on the map")
  desk.neighbors.map(other => floor.desks[other].name).sorted().join(" ")
}

test "desks that share a side are neighbors, and those that share a corner aren't" {
  expect neighbors_of("a1 b1 c1\nd1 e1 f1\ng1 h1 i1", "e1") == "b1 d1 f1 h1"
  expect neighbors_of("a1 .\n. b1", "a1") == ""
}

test "neighbors reach straight across aisles, but not across gaps or blank lines" {
  expect neighbors_of("a1 ~ ~ b1 . c1", "b1") == "a1"
  expect neighbors_of("a1 ~\n~ b1\nc1 .", "a1") == "c1"
  expect neighbors_of("\na1\n\n\nb1\nc1\n\n", "b1") == "c1"
}

test "a part of the floor keeps its desks' equipment, and their places on the map" {
  expect read("a1 b1 ~ c1 d1\ne1 . . f1 g1\nlamp: a1 c1").only([1, 2, 5])
    == read(". b1 ~ c1 .\n. . . f1 .\nlamp: c1")
}

type Symbol = desk | aisle | gap

test "neighbors are in line, with only aisles between them" (symbols: [[Symbol; 4]; 4]) {
  var map = "", places = List<(Int, Int)>()
  for y, row in symbols {
    for x, symbol in row {
      if symbol is :desk { places.push((x, y)) }
      map.add(match symbol {
        :desk => "d{x}{y} "
        :aisle => "~ "
        :gap => ". "
      })
    }

    map.add("\n")
  }

  if places.is_empty() { return }
  floor = read(map)
  for a, (ax, ay) in places {
    for b, (bx, by) in places {
      var obstacles = 0
      for y in min(ay, by)..=max(ay, by) {
        for x in min(ax, bx)..=max(ax, bx) {
          if symbols[y][x] is not :aisle { obstacles += 1 }
        }
      }

      expect floor.desks[a].neighbors.has(b) == ((ax == bx or ay == by) and obstacles == 2)
    }
  }
}
