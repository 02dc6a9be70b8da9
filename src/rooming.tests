import ./floor
import ./routine { Routine }
import ./samples { plain_office, saved_of, seating_score }

// Returns the splits and moves of a Monday on which every team is in. It starts with everyone at
// their saved desks, and each of `rows` has a team, a first desk and how many sat from there on.
fn monday_score(office: Office, rows: [(Int, Int, Int)], seed: Int) -> (Int, Int) {
  var text = "", counts = List.filled(office.teams.size, 0)
  for (team, first, count) in rows {
    for desk in first..first + count {
      text.add("P{team}-{counts[team]},T{team},{office.floor.desks[desk].name},,,,\n")
      counts[team] += 1
    }
  }

  saved = saved_of(text)
  monday = Routine.of(office, saved).days[0]
  teams = List.filled_by(office.teams.size, team => Size(team))
  distances = Distances(office.floor)
  var rng = random.new(seed)
  grown = growing.seat(office, distances, teams, edit rng, monday.seats_for(office, teams))
  known = desk_annealing.assess(office, distances, grown, monday)
  seats = improve(office, distances, monday, teams, known, rng).seating.seats
  seating_score(office, saved, :monday, seats)
}

// Each room is one row of desks.
fn office_with_rooms(team_sizes: [Int], room_sizes: [Int]) -> Office {
  var map = ""
  for room, size in room_sizes {
    map.add(List.filled_by(size, desk => "r{room}-{desk} ").join("") + ". ")
  }

  Office { ..plain_office(team_sizes, 1, 1), floor: floor.read(map) }
}

test "teams that share a room stay there, while two others trade theirs" {
  office = office_with_rooms([7, 6, 3, 2], [6, 7, 5, 2])
  expect monday_score(office, [(0, 0, 6), (1, 6, 6), (2, 13, 3), (3, 16, 2)], each(0..5)) == (0, 12)
}

test "a team at both ends of a long room is joined at the end that has more of them" {
  office = office_with_rooms([41], [150])
  expect monday_score(office, [(0, 0, 15), (0, 125, 25)], each(0..5)) == (0, 15)
}

test "nobody moves if some team can't have a room of its own" {
  office = office_with_rooms([7, 7], [6, 8])
  expect monday_score(office, [(0, 0, 6), (1, 6, 7)], 1) == (1, 0)
}
