// Reads the files that come from a spreadsheet: the teams, the roster and a saved plan.
import csv
import unicode
import ./desk_name
import ./input { Mistake }
import ./office { DayCount, Overlap, Person, Team, Weekday }
import ./saved { Entry, Saved }

// `lines` has the line that each team is on.
pub data TeamSheet { teams: List<Team>, overlaps: List<Overlap>, lines: List<Int> }

pub fn read_teams(text: Str) -> TeamSheet {
  rows = read_rows(text, ["team", "days", "required", "meets"])
  var teams = List<Team>(), keys = Set<Text>()
  for row in rows {
    team = read_team(row)
    if keys.has(input.key(team.name)) { fail row.mistake("team {team.name} is listed twice") }
    _ = keys.add(input.key(team.name))
    teams.push(team)
  }

  if teams.is_empty() { fail Mistake { line: 1, message: "there are no teams" } }
  overlaps = read_overlaps(rows, teams)
  TeamSheet { teams, overlaps, lines: rows.map(row => row.line) }
}

pub fn read_roster(text: Str, teams: [Team]) -> List<Person> {
  team_by_key = index_teams(teams)
  var people = List<Person>(), line_by_key = Map<Text, Int>()
  for row in read_rows(text, ["name", "team", "needs"]) {
    name = read_person(row, edit line_by_key)
    team = row.find_team(row.cell("team"), team_by_key)
    var needs = List<Text>()
    for item in row.items("needs") {
      _ = needs.push_unique(input.read_equipment(item, row.line, hint: "put ; between two items"))
    }

    people.push(Person { name, team, needs: needs.sorted() })
  }

  people
}

// Its people, teams and desks needn't exist any more, so it's read without the other files.
pub fn read_saved(text: Str) -> Saved {
  var entries = Map<Text, Entry>(), line_by_key = Map<Text, Int>()
  var line_by_desk = Map<(Weekday, Text), Int>()
  for row in read_rows(text, ["name", "team", "Mon", "Tue", "Wed", "Thu", "Fri"]) {
    name = read_person(row, edit line_by_key)
    team = input.read_name(row.cell("team"), "team's name", row.line)
    desks = Weekday.all.map(day => read_desk(row, day, edit line_by_desk))
    entries[input.key(name)] = Entry { name, team, desks }
  }

  Saved { entries }
}

fn read_desk(row: Row, day: Weekday, edit line_by_desk: Map<(Weekday, Text), Int>) -> Text? {
  cell = row.cell(day.short.lower_ascii())
  if cell.is_empty() { return none }
  name = input.read_name(cell, "desk's name", row.line)
  if desk_name.flaw_in(name) is not none {
    fail row.mistake("\"{name}\" isn't one desk's name (leave the cell empty for a day at home)")
  }

  if line_by_desk.get((day, input.key(name))) is some(first) {
    fail row.mistake("desk {name} is also taken on {day.title} by line {first}")
  }

  line_by_desk[(day, input.key(name))] = row.line
  name
}

// One person on two rows would be given two desks.
fn read_person(row: Row, edit line_by_key: Map<Text, Int>) -> Text {
  name = input.read_name(row.cell("name"), "person's name", row.line)
  if line_by_key.get(input.key(name)) is some(first) {
    fail row.mistake("{name} is also on line {first} (tell two people apart by an initial)")
  }

  line_by_key[input.key(name)] = row.line
  name
}

// A team with nobody in it means that the roster is incomplete, and its overlaps would be empty.
pub fn TeamSheet.check_staffed(self, people: [Person]) {
  for index, team in @teams {
    if not people.any(person => person.team == index) {
      fail Mistake { line: @lines[index], message: "nobody on the roster is in {team.name}" }
    }
  }
}

fn read_team(row: Row) -> Team {
  name = input.read_name(row.cell("team"), "team's name", row.line)
  if name.has(';') { fail row.mistake("a team's name can't have a ; in it") }

  required_days = read_weekdays(row)
  days = row.cell("days")
  count = if days.is_empty() and not required_days.is_empty() {
    required_days.size
  } else {
    days.to_int() else fail row.mistake("days has to be a number from 0 to 5")
  }

  day_count = DayCount.of(count) else fail row.mistake("days has to be a number from 0 to 5")
  if required_days.size > day_count {
    required = required_days.size.with_noun("weekday", "weekdays")
    fail row.mistake("{name} requires {required}, but days is {day_count}")
  }

  Team { name, day_count, required_days }
}

fn read_weekdays(row: Row) -> List<Weekday> {
  var days = List<Weekday>()
  for word in unicode.words(row.cell("required").replace(";", " ").replace(",", " ")) {
    day = Weekday.all.first_where(day => {
      word.equals_no_case_ascii(day.short) or word.equals_no_case_ascii(day.title)
    }) else fail row.mistake("\"{word}\" isn't Mon, Tue, Wed, Thu or Fri")

    days.push(day)
  }

  Weekday.all.filter(day => days.has(day))
}

// Either team may ask for an overlap. If both do, it's still one overlap.
fn read_overlaps(rows: [Row], teams: [Team]) -> List<Overlap> {
  team_by_key = index_teams(teams)
  var overlaps = Set<Overlap>()
  for team, row in rows {
    for name in row.items("meets") {
      other = row.find_team(name, team_by_key)
      if other == team { fail row.mistake("{name} can't meet itself") }
      _ = overlaps.add(Overlap { first: min(team, other), second: max(team, other) })
    }
  }

  overlaps.keys()
}

fn index_teams(teams: [Team]) -> Map<Text, Size> {
  var team_by_key = Map<Text, Size>()
  for index, team in teams { team_by_key[input.key(team.name)] = index }
  team_by_key
}

type Row { line: Int, cells: Map<Text, Text> }

fn Row.cell(self, column: Str) -> Str {
  @cells.get(column) else panic("a row has every column that was asked for")
}

fn Row.items(self, column: Str) -> List<Str> {
  @cell(column).split(';').map(item => unicode.trim(item)).filter(item => not item.is_empty())
}

fn Row.find_team(self, text: Str, team_by_key: Map<Text, Size>) -> Size {
  name = input.read_name(text, "team's name", @line)
  team_by_key.get(input.key(name)) else fail @mistake("there's no team called {name}")
}

fn Row.mistake(self, message: Str) -> Mistake { Mistake { line: @line, message } }

// Every one of `columns` has to be in the header, so that a misspelled "needs" can't cost people
// their equipment. Other columns are ignored, and so are empty rows.
fn read_rows(text: Str, columns: [Str]) -> List<Row> {
  records = read_records(text)
  (header_line, header) = records.first()
    else fail Mistake { line: 1, message: "the header is missing: {columns.join(",")}" }
  keys = header.map(cell => input.key(cell))
  for column in columns {
    if keys.count(key => key == column.lower_ascii()) != 1 {
      fail Mistake { line: header_line, message: "the header needs one column called {column}" }
    }
  }

  var rows = List<Row>()
  for (line, cells) in records[1..] {
    // A comma between two needs would put the second one in a cell that nothing reads.
    if cells.size != header.size {
      counts = "{cells.size.with_noun("cell", "cells")}, but the header has {header.size}"
      fail Mistake { line, message: "this row has {counts} (put ; between a list's items)" }
    }

    var row = Row { line, cells: Map() }
    for index, cell in cells { row.cells[keys[index]] = unicode.trim(cell) }
    rows.push(row)
  }

  rows
}

fn read_records(text: Str) -> List<(Int, List<Text>)> {
  var reader = csv.reader(text, ','), records = List<(Int, List<Text>)>()
  loop {
    has_row = reader.next() catch e { fail Mistake { line: e.line, message: "{e.kind.message()}" } }
    if not has_row { return records }
    if reader.row.any(cell => not cell.is_blank()) { records.push((reader.line, reader.row)) }
  }
}
