import random
import ./floor { neighbors_of }

const desk_names: List<Text> = ["A1", "É2", "north-3", "b_4", "L3.05", "कुर्सी७"]

const other_lines: List<Text> = [
  "",
  " \t",
  "# by the window",
  "# note:",
  "\t # indented: a1 #2",
  "# c1 c2",
  "#",
  "## ##",
  " #---#",
  "Wing 2:",
  "spare:",
  "lamp: a0",
  "arm: a0 b0",
]

fn mistake_in(map: Str) -> Text {
  _ = read(map) catch e { return "{e.line}: {e.message}" }
  "none"
}

// Returns none if the map is refused.
fn last_desk(map: Str) -> Desk? {
  floor = read(map) catch _ { return none }
  floor.desks.last()
}

test "equipment may be listed anywhere, in any case" {
  floor = read("Standing Desk: a1\r\nA1 A2\r\nlamp: A1 A1\r\nspare:")
  expect floor.desks.map(desk => desk.equipment) == [["standing desk", "lamp"], []]
}

test "a mistake is reported with its line" {
  expect mistake_in(each("", ". ~")) == "1: the map has no desks"
  expect mistake_in("a1 b1\nA1 c1") == "2: desk A1 is on the map twice"
  expect mistake_in("a1 | b1")
    == "1: \"|\" needs a digit to be a desk's name (write . for a space that isn't a desk)"
  expect mistake_in("a1 b1\nlamp: c1") == "2: desk c1 isn't on the map"
  expect mistake_in("a1 b1\n: a1") == "2: the equipment's name is missing"
  expect mistake_in("a1 b1\nlamp; arm: a1")
    == "2: the equipment's name can't have a ; or a : or a # in it"
  expect mistake_in("a1 b1\nc1")
    == "2: this row has 1 cell, but the first has 2 (write . where there's no desk)"
}

test "two rows aren't read as one, whatever ends the first" {
  ending = each("\r", "\u{b}", "\u{c}", "\u{85}", "\u{2028}", "\u{2029}")
  expect mistake_in("a1 b1{each("", " # north")}{ending}c1 d1")
    == "1: a line has to end with LF or CR LF"
  expect neighbors_of("a1 b1{ending}\nc1 d1", "b1") == "a1 d1"
}

test "a wall that touches a desk's name doesn't vanish into it" {
  word = each("A2.", ".A2", "A2|", "A2.A3", "A2|A3", "A2~A3", "A2,A3")
  expect mistake_in("A1 {word} A4")
    == "1: \"{word}\" isn't one desk's name (put spaces between cells, and write . for a wall)"
}

test "a # inside a word doesn't hide the rest of its line" {
  expect mistake_in(each("A#1 A#2 A#3\nB#1 B#2 B#3", "A1#A2", "A1# A2", "lamp: a1#b1\na1 b1"))
    == "1: a # starts a comment, which needs a line to itself (write . for a wall)"
}

test "a comment can't share its line with a row, a list of equipment or a heading" {
  line = each("B1 # north", "B1 #", ". # B1", "lamp: A1 # new", "lamp: A1 ###", "Wing 2: # quiet")
  expect mistake_in("A1\n{line}")
    == "2: a # starts a comment, which needs a line to itself (write . for a wall)"
}

test "a heading or a wall between two rows doesn't vanish" {
  expect neighbors_of("A1 A2\n{each("South wing:", "#####", "# #")}\nB1 B2", "A1") == "A2"
}

test "a desk's name may have several parts, in any script" {
  expect read(desk_names.join(" ")).desks.map(desk => desk.name) == desk_names
}

test "one digit, anywhere in a name, is enough for a desk" {
  name = each("7", "north-3", "3.14", "2nd", "Room2")
  expect read(name).desks.map(desk => desk.name) == [name]
}

test "however a row is drawn, it's refused or has just its desks and its walls" (seed: u32) {
  var rng = random.new(seed)
  (left, right) = (desk_names[rng.below(3)], desk_names[3 + rng.below(3)])
  symbols = [" ", " ", " ", "~", "~", ".", ".", "|", "│", "█", "/", "+", "=", ",", "--", "]["]
  between = List.filled_by(rng.between(1, 3), _ => symbols[rng.below(symbols.size)]).join("")
  floor = read("{left}{between}{right}") catch _ { return }
  expect floor.desks.map(desk => desk.name) == [left, right]
  expect floor.are_neighbors(0, 1) == between.char_list().all(c => c is ' ' | '~')
}

test "no character that touches a desk's name can hide the desks after it" {
  rest = each("", "1")
  for code in 0..=0xffff {
    c = Char.of(u32(code)) else continue
    floor = read("a1 b1{c}{rest} y1 z1") catch _ { continue }
    expect floor.desks.map(desk => desk.name).last_items(2) == ["y1", "z1"]
  }
}

test "no character that starts a word can hide the rest of a row, or of a list of equipment" {
  rest = each("", " ")
  for code in 0..=0xffff {
    c = Char.of(u32(code)) else continue
    desks = "a1 {c}{rest}y1 z1"
    if last_desk(desks) is some(desk) { expect desk.name == "z1" }
    if last_desk("a1 y1 z1\nlamp: {desks}") is some(desk) { expect desk.equipment == ["lamp"] }
  }
}

test "no character at the end of a row can hide its desks" {
  space = each("", " ")
  for code in 0..=0xffff {
    c = Char.of(u32(code)) else continue
    floor = read("a1 b1\ny1 z1{space}{c}") catch _ { continue }
    expect floor.desks.size == 4
  }
}

test "a line that ends with a colon is a heading, unless it's a row of desks without it" (
  seed: u32,
) {
  var rng = random.new(seed)
  words = desk_names + ["2", "L2", ".", ".", "~", "~", "Floor", "wing", "|", "C1|C2"]
  before = rng.sample(words, rng.below(4)).join(each(" ", "\t", "\u{a0}"))
  map = "x1\n{each("", " ")}{before}{each(":", " : ")}\ny1"
  if last_desk(before) is none {
    expect read(map).rows == read("x1\n\ny1").rows
  } else {
    expect mistake_in(map).starts_with("2: this looks like a row")
  }
}

test "two rows touch exactly if one is on the line after the other" (seed: u32) {
  var rng = random.new(seed), lines = List<Text>(), row_lines = List<Int>()
  for row in 0..rng.between(2, 5) {
    lines.append(rng.sample(other_lines, rng.below(3)))
    row_lines.push(lines.size)
    lines.push("a{row} b{row}")
  }

  lines.append(rng.sample(other_lines, rng.below(3)))
  floor = read(lines.join(each("\n", "\r\n")))
  for a in 0..floor.desks.size {
    for b in 0..floor.desks.size {
      steps = (row_lines[a / 2] - row_lines[b / 2]).abs() + (a % 2 - b % 2).abs()
      expect floor.are_neighbors(a, b) == (steps == 1)
    }
  }
}

test "a row of aisles joins just the rows that it touches" {
  line = other_lines[each(0..other_lines.size)]
  expect neighbors_of("a0 b0\n~ ~\na1 b1", "a0") == "a1 b0"
  expect neighbors_of("a0 b0\n{each("~ ~\n{line}", "{line}\n~ ~")}\na1 b1", "a0") == "b0"
}

test "any lines between two rows are drawn as one row of gaps, and others aren't drawn" {
  lines =
    [other_lines[each(0..other_lines.size)], other_lines[each(0..other_lines.size)]].join("\n")
  expect read("{lines}\na0 b0\n{lines}\na1 b1\n{lines}").rows == read("a0 b0\n. .\na1 b1").rows
}
