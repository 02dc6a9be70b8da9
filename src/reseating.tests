import ./floor
import ./office { Weekday }
import ./routine { Routine }
import ./samples { office_of, plain_office, saved_of, seating_score, stale_plan }

// Returns the splits and moves of a Monday on which every team is in.
fn monday_score(office: Office, rows: Str, seed: Int) -> (Int, Int) {
  saved = saved_of(rows)
  monday = Routine.of(office, saved).days[0]
  teams = List.filled_by(office.teams.size, team => Size(team))
  var rng = random.new(seed)
  found = seat(office, Distances(office.floor), monday, teams, 0, 20_000_000, edit rng).seating
  expect seating_score(office, saved, :monday, found.seats)
    == (found.scatter.splits, found.scatter.moves)
  (found.scatter.splits, found.scatter.moves)
}

// The first `count` of a team's people, in a row from desk `from` on.
fn rows_for(team: Int, count: Size, from: Int) -> Text {
  List.filled_by(count, member => "P{team}-{member},T{team},d{from + member},,,,\n").join("")
}

test "each team that's between a new hire and the free desk gives up one desk" {
  rows = rows_for(0, 3, 0) + rows_for(1, 4, 3) + rows_for(2, 4, 7) + rows_for(3, 4, 11)
  expect monday_score(plain_office([4, 4, 4, 4], 1, 16), rows, each(0..5)) == (0, 3)
}

test "a split stays on a day that's just as it was saved, and is mended on any other" {
  office = plain_office([2, 1], 1, each(4, 20))
  rows = "P0-0,T0,d0,,,,\nP0-1,T0,d3,,,,\n"
  expect monday_score(office, "{rows}P1-0,T1,d2,,,,", 1) == (1, 0)
  expect monday_score(office, "{rows}P1-0,Renamed,d2,,,,", 1) == (0, 1)
  expect monday_score(office, rows, 1) == (0, 1)
}

test "a new hire who needs someone's desk gets it" {
  map = List.filled_by(14, desk => "d{desk}").join(" ")
  office = office_of("A,1,,", "Ann,A,\nBo,A,\nCy,A,lamp", "{map}\nlamp: d4")
  expect monday_score(office, "Ann,A,d4,,,,\nBo,A,d5,,,,", each(0..5)) == (0, 1)
}

// These seeds are fixed, because nothing makes the search certain to find the best.
test "the search does as well as trying every seating, on floors that allow both" {
  set_time_limit(120s)
  seed = u32(each(0..25))
  var rng = random.new(seed)
  var office = plain_office(List.filled_by(3, _ => rng.between(2, 4)), 5, 1)
  office.floor = floor.read("a1 a2 a3 . a4 a5\nb1 b2 . b3 b4 b5\n. c1 ~ c2 . .")
  saved = stale_plan(office, seed)
  monday = Routine.of(office, saved).days[0]
  teams: List<Size> = [0, 1, 2]

  var effort = 0
  found = search(office, Distances(office.floor), monday, teams, 0, 10_000_000, edit rng).seating
  expect seating_score(office, saved, :monday, found.seats)
    == seating_score(office, saved, :monday, small_floor.seat(office, monday, teams, edit effort))
}
