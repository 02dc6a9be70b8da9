import ./floor
import ./routine { Routine }
import ./samples { monday_score, office_of, plain_office, saved_of, stale_plan }

fn score_keeping(office: Office, rows: Str, seed: Int) -> (Int, Int) {
  var rng = random.new(seed)
  monday_score(office, saved_of(rows), day => seat(day, 0, 20_000_000, edit rng).seating)
}

// The first `count` of a team's people, in a row from desk `from` on.
fn rows_for(team: Int, count: Size, from: Int) -> Text {
  List.filled_by(count, member => "P{team}-{member},T{team},d{from + member},,,,\n").join("")
}

test "each team that's between a new hire and the free desk gives up one desk" {
  rows = rows_for(0, 3, 0) + rows_for(1, 4, 3) + rows_for(2, 4, 7) + rows_for(3, 4, 11)
  expect score_keeping(plain_office([4, 4, 4, 4], 1, 16), rows, each(0..5)) == (0, 3)
}

test "a split stays on a day that's just as it was saved, and is mended on any other" {
  office = plain_office([2, 1], 1, each(4, 20))
  rows = "P0-0,T0,d0,,,,\nP0-1,T0,d3,,,,\n"
  expect score_keeping(office, "{rows}P1-0,T1,d2,,,,", 1) == (1, 0)
  expect score_keeping(office, "{rows}P1-0,Renamed,d2,,,,", 1) == (0, 1)
  expect score_keeping(office, rows, 1) == (0, 1)
}

test "a new hire who needs someone's desk gets it" {
  map = List.filled_by(14, desk => "d{desk}").join(" ")
  office = office_of("A,1,,", "Ann,A,\nBo,A,\nCy,A,lamp", "{map}\nlamp: d4")
  expect score_keeping(office, "Ann,A,d4,,,,\nBo,A,d5,,,,", each(0..5)) == (0, 1)
}

// Rooms of any shape, and a team that fills or nearly fills each of most of them.
fn office_with_own_rooms(seed: u32) -> Office {
  var rng = random.new(seed), map = ""
  for y in 0..rng.between(3, 6) {
    map.add(
      List.filled_by(8, x => if rng.chance(0.6) { "d{x}-{y} " } else { ". " }).join("") + "\n"
    )
  }

  rooms = floor.read("{map}\ne1 . e2 e3 . . . .")
  sizes = patches.find(rooms, List.filled_by(rooms.desks.size, desk => Size(desk)))
    .map(room => max(room.size - rng.below(3), 1))
  Office { ..plain_office(rng.sample(sizes, sizes.size - rng.below(2)), 5, 1), floor: rooms }
}

test "however soon it stops, no team is split if each could have a room of its own" (seed: u32) {
  set_time_limit(120s)
  office = office_with_own_rooms(seed)
  saved = stale_plan(office, seed)
  var rng = random.new(seed)
  max_effort = each(0, 3_000_000)
  (splits, moves) = monday_score(office, saved, day => seat(day, 0, max_effort, edit rng).seating)
  teams = List.filled_by(office.teams.size, team => Size(team))
  is_repeated = Routine.of(office, saved).days[0].is_repeated_by(office, teams)
  expect if is_repeated { moves == 0 } else { splits == 0 }
}

// These seeds are fixed, because nothing makes the search certain to find the best.
test "the search does as well as trying every seating, on floors that allow both" {
  set_time_limit(120s)
  seed = u32(each(0..25))
  var rng = random.new(seed)
  var office = plain_office(List.filled_by(3, _ => rng.between(2, 4)), 5, 1)
  office.floor = floor.read("a1 a2 a3 . a4 a5\nb1 b2 . b3 b4 b5\n. c1 ~ c2 . .")
  saved = stale_plan(office, seed)
  expect monday_score(office, saved, day => search(day, 0, 10_000_000, edit rng).seating)
    == monday_score(office, saved, day => small_floor.seat(day).seating)
}
