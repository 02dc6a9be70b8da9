// Offices for the tests of other modules, and slow models of what can be seated, and how well.
import random { Rng }
import ./distances { Distances }
import ./floor { Floor }
import ./floor_file
import ./office { Office, Overlap, Person, Team, Weekday }
import ./patches
import ./plan { Plan, Seat }
import ./routine { Routine }
import ./saved { Saved }
import ./sheets
import ./workday { Seating, Workday }

// Takes the rows of the two CSV files, without their headers.
pub fn office_of(teams: Str, roster: Str, map: Str) -> Office {
  sheet = sheets.read_teams("team,days,required,meets\n{teams}")
  people = sheets.read_roster("name,team,needs\n{roster}", sheet.teams)
  Office { floor: floor_file.read(map), teams: sheet.teams, people, overlaps: sheet.overlaps }
}

pub fn saved_of(rows: Str) -> Saved { sheets.read_saved("name,team,Mon,Tue,Wed,Thu,Fri\n{rows}") }

// Up to four teams and six desks, which is few enough to try every plan. Desks are scarce, so many
// of these offices have no plan, and many others can't have all of their overlaps.
pub fn small_office(seed: u32) -> Office {
  var rng = random.new(seed), teams = "", roster = ""
  team_count = 2 + rng.below(3)
  for team in 0..team_count {
    day_count = [0, 1, 1, 1, 2, 2, 2, 3, 4, 5][rng.below(10)]
    required = rng.sample(["Mon", "Tue", "Wed", "Thu", "Fri"], min(day_count, rng.below(2)))
    meets = List.filled_by(team, other => "T{other}").filter(_ => rng.chance(0.7))
    teams.add("T{team},{day_count},{required.join(" ")},{meets.join(";")}\n")
    for member in 0..1 + rng.below(3) {
      needs = ["lamp", "arm"].filter(_ => rng.chance(0.15))
      roster.add("P{team}{member},T{team},{needs.join(";")}\n")
    }
  }

  var map = "", desks = List<Text>()
  for cell in 0..6 {
    is_desk = cell == 0 or rng.chance(0.8)
    if is_desk { desks.push("d{cell}") }
    map.add(if is_desk { "d{cell} " } else { ". " })
    if cell % 3 == 2 { map.add("\n") }
  }

  for item in ["lamp", "arm"] {
    map.add("{item}: {desks.filter(_ => rng.chance(0.4)).join(" ")}\n")
  }

  office_of(teams, roster, map)
}

// Tries every way of giving desks to the people in `teams`.
pub fn can_seat(office: Office, teams: [Size]) -> Bool {
  people = office.people.filter(person => teams.has(person.team))
  people.size <= office.floor.desks.size and can_seat_rest(office, people, [])
}

fn can_seat_rest(office: Office, people: [Person], taken: [Int]) -> Bool {
  person = people.first() else return true
  for index, desk in office.floor.desks {
    if taken.has(index) or person.needs.any(item => not desk.equipment.has(item)) { continue }
    if can_seat_rest(office, people[1..], taken + [index]) { return true }
  }

  false
}

pub fn patch_counts(office: Office, seats: [Seat]) -> List<Int> {
  List.filled_by(office.teams.size, team => {
    desks = seats.filter(seat => office.people[seat.person].team == team).map(seat => seat.desk)
    patches.find(office.floor, desks).size
  })
}

// Tries every desk that isn't in `seats` for each of `people` in turn.
pub fn fewest_splits(office: Office, people: [Size], seats: [Seat]) -> Int? {
  person = people.first() else return patch_counts(office, seats).count(count => count > 1)
  var fewest = List<Int>()
  for index, desk in office.floor.desks {
    is_taken = seats.any(seat => seat.desk == index)
    if is_taken or office.people[person].needs.any(item => not desk.equipment.has(item)) {
      continue
    }

    longer = seats + [Seat { person, desk: index }]
    if fewest_splits(office, people[1..], longer) is some(count) { fewest.push(count) }
  }

  fewest.min()
}

// A saved plan that has drifted from the office. Some people are new, gone or in other teams, some
// desks are gone, and the days and desks that are left were chosen with no care for the rules.
pub fn stale_plan(office: Office, seed: u32) -> Saved {
  var rng = random.stream(seed, 1), rows = ""
  drift = [0.0, 0.1, 0.4][rng.below(3)]
  week = office.teams.map(team => rng.sample(Weekday.all, team.day_count))
  var people = office.people.filter(_ => not rng.chance(drift))
  if rng.chance(drift) { people.push(Person { name: "Leaver", team: 0 }) }

  names = office.floor.desks.map(desk => desk.name)
  var free = Weekday.all.map(_ => rng.sample(names, names.size))
  for at, person in people {
    team = if rng.chance(drift) { rng.below(office.teams.size) } else { person.team }
    rows.add("{person.name},{office.teams[team].name}")
    for day in Weekday.all {
      rows.add(",")
      if week[team].has(day) == rng.chance(drift / 4.0) { continue }
      rows.add(
        if rng.chance(drift / 2.0) { "gone{at}" } else { free[Int(day)].pop() else "gone{at}" }
      )
    }

    rows.add("\n")
  }

  saved_of(rows)
}

// The model only knows names that are spelled alike in both files.
pub fn saved_desk(saved: Saved, person: Person, day: Weekday) -> Text? {
  for _, entry in saved.entries {
    if entry.name == person.name { return entry.desks[Int(day)] }
  }

  none
}

// A day's splits and moves.
pub fn seating_score(office: Office, saved: Saved, day: Weekday, seats: [Seat]) -> (Int, Int) {
  moves = seats.count(seat => {
    saved_desk(saved, office.people[seat.person], day) is some(name)
      and name != office.floor.desks[seat.desk].name
  })

  (patch_counts(office, seats).count(count => count > 1), moves)
}

// Returns the splits and moves that `search` gets on a Monday when every team is in. It has to seat
// each person once, at a desk of their own, and to count as the model does.
pub fn monday_score(office: Office, saved: Saved, search: fn(Workday) -> Seating) -> (Int, Int) {
  distances = Distances(office.floor)
  routine = Routine.of(office, saved)
  teams = List.filled_by(office.teams.size, team => Size(team))
  Seating { seats, scatter } = search(Workday { office, distances, teams, saved: routine.days[0] })
  expect seats.map(seat => seat.person).sorted() == office.people_by_team().sorted()
    and Set.of(seats.map(seat => seat.desk)).size == seats.size

  score = seating_score(office, saved, :monday, seats)
  expect score == (scatter.splits, scatter.moves)
  score
}

// Like `fewest_splits`, but it returns the least `seating_score`.
pub fn best_seating(
  office: Office,
  saved: Saved,
  day: Weekday,
  people: [Size],
  seats: [Seat],
) -> (Int, Int)? {
  person = people.first() else return seating_score(office, saved, day, seats)
  List
    .filled_by(office.floor.desks.size, desk => Seat { person, desk: Size(desk) })
    .filter(seat => seats.all(other => other.desk != seat.desk))
    .filter(seat => office.people[person].is_suited_by(office.floor.desks[seat.desk]))
    .filter_map(seat => best_seating(office, saved, day, people[1..], seats + [seat]))
    .min()
}

// Teams of these sizes that are in on `day_count` days, and one row of desks.
pub fn plain_office(sizes: [Int], day_count: Int, desk_count: Size) -> Office {
  var teams = "", roster = ""
  for team, size in sizes {
    teams.add("T{team},{day_count},,\n")
    for member in 0..size { roster.add("P{team}-{member},T{team},\n") }
  }

  office_of(teams, roster, List.filled_by(desk_count, desk => "d{desk}").join(" "))
}

// Teams that are all in on Monday, and rooms that are `depth` desks deep, with walls between them.
pub fn office_with_rooms(team_sizes: [Int], room_widths: [Int], depth: Int) -> Office {
  var office = plain_office(team_sizes, 1, 1), map = ""
  for edit team in office.teams { team.required_days = [:monday] }
  for y in 0..depth {
    for room, width in room_widths {
      for x in 0..width { map.add("r{room}-{y}-{x} ") }
      map.add(". ")
    }

    map.add("\n")
  }

  office.floor = floor_file.read(map)
  office
}

// An office that's too large to try every week, but is known to have a plan, because it's made from
// one. Teams are added until the floor is full, and most people need all that their desks have, so
// there's little to spare. Most of the overlaps are ones that the plan has.
pub fn planted_plan(seed: u32, desk_count: Size) -> Plan {
  var rng = random.new(seed)
  var office = Office {
    floor: equipped_row(desk_count, edit rng),
    teams: [],
    people: [],
    overlaps: [],
  }

  var week = List<List<Weekday>>(), seating = List.filled(5, List<Seat>())
  for _ in 0..60 {
    days = rng.sample(Weekday.all, rng.between(1, 4))
    free = List.filled_by(desk_count, desk => Size(desk)).filter(desk => {
      days.all(day => seating[Int(day)].all(seat => seat.desk != desk))
    })

    if free.is_empty() { continue }
    team = office.teams.size
    for desk in rng.sample(free, min(free.size, rng.between(2, desk_count / 4))) {
      person = office.people.size
      needs = office.floor.desks[desk].equipment.filter(_ => rng.chance(0.9)).sorted()
      office.people.push(Person { name: "P{person}", team, needs })
      for day in days { seating[Int(day)].push(Seat { person, desk }) }
    }

    required_days = days.filter(_ => rng.chance(0.15))
    office.teams.push(Team { name: "T{team}", day_count: days.size, required_days })
    for other, theirs in week {
      if rng.chance(if days.any(day => theirs.has(day)) { 0.4 } else { 0.02 }) {
        office.overlaps.push(Overlap { first: other, second: team })
      }
    }

    week.push(days)
  }

  Plan.of(office, week, seating) else panic("the office was made to fit the plan")
}

fn equipped_row(desk_count: Size, edit rng: Rng) -> Floor {
  desks = List.filled_by(desk_count, desk => "d{desk}")
  var map = desks.join(" ")
  for item in 0..rng.between(2, 6) {
    map.add("\nitem{item}: {rng.sample(desks, rng.between(1, desk_count / 5)).join(" ")}")
  }

  floor_file.read(map)
}
