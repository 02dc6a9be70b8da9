// Offices for the tests of other modules, and a slow model of what can be seated.
import random
import ./floor
import ./office { Office, Person }
import ./sheets

// Takes the rows of the two CSV files, without their headers.
pub fn office_of(teams: Str, roster: Str, map: Str) -> Office {
  sheet = sheets.read_teams("team,days,required,meets\n{teams}")
  people = sheets.read_roster("name,team,needs\n{roster}", sheet.teams)
  Office { floor: floor.read(map), teams: sheet.teams, people, overlaps: sheet.overlaps }
}

// Up to four teams and six desks, which is few enough to try every plan. Desks are scarce, so many
// of these offices have no plan, and many others can't have all of their overlaps.
pub fn small_office(seed: u32) -> Office {
  var rng = random.new(seed), teams = "", roster = ""
  team_count = 2 + rng.below(3)
  for team in 0..team_count {
    day_count = [0, 1, 1, 1, 2, 2, 2, 3, 4, 5][rng.below(10)]
    required = rng.sample(["Mon", "Tue", "Wed", "Thu", "Fri"], min(day_count, rng.below(2)))
    meets = List.filled_by(team, other => "T{other}").filter(_ => rng.chance(0.7))
    teams.add("T{team},{day_count},{required.join(" ")},{meets.join(";")}\n")
    for member in 0..1 + rng.below(3) {
      needs = ["lamp", "arm"].filter(_ => rng.chance(0.15))
      roster.add("P{team}{member},T{team},{needs.join(";")}\n")
    }
  }

  var map = "", desks = List<Text>()
  for cell in 0..6 {
    is_desk = cell == 0 or rng.chance(0.8)
    if is_desk { desks.push("d{cell}") }
    map.add(if is_desk { "d{cell} " } else { ". " })
    if cell % 3 == 2 { map.add("\n") }
  }

  for item in ["lamp", "arm"] {
    map.add("{item}: {desks.filter(_ => rng.chance(0.4)).join(" ")}\n")
  }

  office_of(teams, roster, map)
}

// Tries every way of giving desks to the people in `teams`.
pub fn can_seat(office: Office, teams: [Size]) -> Bool {
  people = office.people.filter(person => teams.has(person.team))
  people.size <= office.floor.desks.size and can_seat_rest(office, people, [])
}

fn can_seat_rest(office: Office, people: [Person], taken: [Int]) -> Bool {
  person = people.first() else return true
  for index, desk in office.floor.desks {
    if taken.has(index) or person.needs.any(item => not desk.equipment.has(item)) { continue }
    if can_seat_rest(office, people[1..], taken + [index]) { return true }
  }

  false
}

// Teams of these sizes that are in on `day_count` days, and one row of desks.
pub fn plain_office(sizes: [Int], day_count: Int, desk_count: Size) -> Office {
  var teams = "", roster = ""
  for team, size in sizes {
    teams.add("T{team},{day_count},,\n")
    for member in 0..size { roster.add("P{team}-{member},T{team},\n") }
  }

  office_of(teams, roster, List.filled_by(desk_count, desk => "d{desk}").join(" "))
}
