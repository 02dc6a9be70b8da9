import random
import ./floor_file
import ./samples { office_of }

const team_header = "team,days,required,meets\n"
const roster_header = "name,team,needs\n"
const two_teams = [Team { name: "Design", day_count: 2 }, Team { name: "Sales", day_count: 3 }]

fn team_mistake(rows: Str) -> Text {
  _ = read_teams("{team_header}{rows}") catch e { return "{e.line}: {e.message}" }
  "none"
}

fn roster_mistake(text: Str) -> Text {
  _ = read_roster(text, two_teams) catch e { return "{e.line}: {e.message}" }
  "none"
}

test "a team gives a number of days, particular weekdays or both" {
  sheet = read_teams("{team_header}A,2,,\nB,,\"friday, MON;Fri\",\nC,3,Tue,\nRemote,0,,\n")
  expect sheet.teams == [
    Team { name: "A", day_count: 2 },
    Team { name: "B", day_count: 2, required_days: [:monday, :friday] },
    Team { name: "C", day_count: 3, required_days: [:tuesday] },
    Team { name: "Remote", day_count: 0 },
  ]
}

test "an overlap that both teams ask for counts once" {
  expect read_teams("{team_header}A,1,,c; B\nB,1,,a;\nC,1,,").overlaps
    == [Overlap { first: 0, second: 2 }, Overlap { first: 0, second: 1 }]
}

test "a spreadsheet's export is read as it is" {
  text = "\u{feff}Team,Phone, Needs ,Name\r\nsales,12,Lamp; arm;lamp,\"Park, Zoë\"\r\n,,,\r\n\r\n"
  expect read_roster(text, two_teams)
    == [Person { name: "Park, Zoë", team: 1, needs: ["arm", "lamp"] }]
}

test "mistakes among the teams" {
  expect team_mistake("") == "1: there are no teams"
  expect team_mistake(",1,,") == "2: the team's name is missing"
  expect team_mistake("A;B,1,,") == "2: a team's name can't have a ; in it"
  expect team_mistake("A,1,,\n\na,1,,") == "4: team a is listed twice"
  expect team_mistake("A,{each("", "6", "-1", "two", "99999999999999999999")},,")
    == "2: days has to be a number from 0 to 5"
  expect team_mistake("A,1,Mon Tue,") == "2: A requires 2 weekdays, but days is 1"
  expect team_mistake("A,1,Sat,") == "2: \"Sat\" isn't Mon, Tue, Wed, Thu or Fri"
  expect team_mistake("A,1,,B") == "2: there's no team called B"
  expect team_mistake("A,1,,A") == "2: A can't meet itself"
  expect team_mistake("\"A,1,,").starts_with("2: ")
}

test "mistakes on the roster" {
  expect roster_mistake("") == "1: the header is missing: name,team,needs"
  expect roster_mistake(each("name,team,need", "name,team,needs,Needs"))
    == "1: the header needs one column called needs"
  expect roster_mistake("{roster_header}Ann,Legal,") == "2: there's no team called Legal"
  expect roster_mistake("{roster_header}Ann,Design,\nANN,Sales,")
    == "3: ANN is also on line 2 (tell two people apart by an initial)"
  expect roster_mistake("{roster_header}Ann,Design,{each("big :#", "screen: #2", "21:9", "C#")}")
    == "2: the equipment's name can't have a ; or a : or a # in it"
  expect roster_mistake("{roster_header}Ann,Design,lamp,arm")
    == "2: this row has 4 cells, but the header has 3 (put ; between a list's items)"
}

test "every team has someone in it" {
  sheet = read_teams("{team_header}A,1,,\nB,1,,")
  expect sheet.check_staffed([Person { name: "Ann", team: 0 }]) fails Mistake {
    line: 3,
    message: "nobody on the roster is in B",
  }
}

test "equipment that's written alike in both files is refused, or suits its person" (seed: u32) {
  var rng = random.new(seed)
  pieces = ["lamp", "Arm", "27", "é", " ", ";", ";", ",", ":", "#", "/", "&", "-"]
  item = List.filled_by(rng.between(1, 4), _ => pieces[rng.below(pieces.size)]).join("")
  office = office_of("A,1,,", "Ann,A,\"big {item}\"", "x1 . . . . .\nbig {item}: x1") catch _ {
    expect item.char_list().any(c => c is ';' | ':' | '#' | ',')
    return
  }

  expect office.people[0].needs == office.floor.desks[0].equipment
}

test "a list in either file is refused, or read as just its items" (seed: u32) {
  var rng = random.new(seed), list = ""
  kinds: List<Text> = ["arm", "lamp", "standing desk"]
  items = rng.sample(kinds, rng.between(1, 3))
  separators = [";", "; ", ",", ", ", " , ", ";,"]
  for index, item in items {
    list.add(item)
    if index < items.size - 1 or rng.chance(0.3) {
      list.add(separators[rng.below(separators.size)])
    }
  }

  is_on_map = each(false, true)
  (needs, map) = if is_on_map { ("", "A1\n{list}: A1") } else { (list, "A1") }
  office = office_of("A,1,,", "Ann,A,\"{needs}\"", map) catch _ {
    expect list.has(',') or (is_on_map and list.has(';'))
    return
  }

  found = office.people[0].needs + office.floor.desks[0].equipment
  expect found.sorted() == items.sorted()
}

test "a person, a team and a heading on the map may have a comma" {
  teams = "\"Sales, East\",1,,\nB,1,,\"Sales, East\""
  office = office_of(teams, "\"Park, Zoë\",\"Sales, East\",", "Level 2, south:\nA1")
  expect office.people == [Person { name: "Park, Zoë", team: 0 }]
  expect office.overlaps == [Overlap { first: 0, second: 1 }]
}

const plan_header = "name,team,Mon,Tue,Wed,Thu,Fri\n"

fn saved_mistake(text: Str) -> Text {
  _ = read_saved(text) catch e { return "{e.line}: {e.message}" }
  "none"
}

test "a saved plan is read like the other files, and keeps its spelling" {
  text = "\u{feff}Team,NAME,fri,Thu,Wed,Tue,Mon,note\r\nGone, ANN ,,,,a1 ,A1,x\r\n,,,,,,,\r\n"
  expect read_saved(text).entries.keys() == ["ann"]
  expect read_saved(text).entries["ann"]
    == Entry { name: "ANN", team: "Gone", desks: ["A1", "a1", none, none, none] }
  expect read_saved(plan_header).entries.is_empty()
}

test "mistakes in a saved plan" {
  expect saved_mistake("") == "1: the header is missing: name,team,Mon,Tue,Wed,Thu,Fri"
  expect saved_mistake("name,team,Mon,Tue,Wed,Thu") == "1: the header needs one column called Fri"
  expect saved_mistake("{plan_header},A,A1,,,,") == "2: the person's name is missing"
  expect saved_mistake("{plan_header}Ann,,A1,,,,") == "2: the team's name is missing"
  expect saved_mistake("{plan_header}Ann,A,A1,,,,\n ann,B,,A2,,,")
    == "3: ann is also on line 2 (tell two people apart by an initial)"
  expect saved_mistake("{plan_header}Ann,A,,B9,,,\n\nBo,A,B9,b\u{200b}9,,,")
    == "4: desk b\u{200b}9 is also taken on Tuesday by line 2"
  expect saved_mistake("{plan_header}Ann,A,,,,,A\u{1b}1")
    == "2: the desk's name has a control character in it"
}

test "a day's cell that couldn't be a desk's name is refused" {
  cell = each("-", "home", ".", "~", "A1 A2", "A1\u{a0}2", "A1;A2", "A1|", "#1", "A:1")
  expect saved_mistake("{plan_header}Ann,A,,,{cell},,")
    == "2: \"{cell}\" isn't one desk's name (leave the cell empty for a day at home)"
}

test "a day's cell is accepted exactly if a map could have that one desk" (seed: u32) {
  var rng = random.new(seed), cell = ""
  parts = ["a", "É", "7", "\u{663}", "-", "_", ".", "~", "|", "/", " ", "\u{200b}", "\u{a8}"]
  for _ in 0..rng.between(1, 4) { cell.add(parts[rng.below(parts.size)]) }
  if cell.is_blank() { return }
  is_desk = (floor_file.read(cell).rows == [[:desk(0)]]) catch _ { false }
  expect (saved_mistake("{plan_header}Ann,A,{cell},,,,") == "none") == is_desk
}
