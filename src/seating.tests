import ./floor_file
import ./patches
import ./samples { monday_score, office_with_rooms, plain_office, saved_of, stale_plan }
import ./saved { Saved }

// Seats a Monday as a run with a saved plan does, but with this much effort on a large floor.
fn kept_score(office: Office, saved: Saved, max_effort: Int, seed: Int) -> (Int, Int) {
  var rng = random.new(seed)
  monday_score(office, saved, day => {
    is_small = small_floor.is_small(office.floor)
    var method = method_for(day.is_repeated(), has_saved_plan: true, is_small, :first_plan)
    if method is :from_saved_desks(_) { method = :from_saved_desks(max_effort) }
    method.seat(day, 0, edit rng).seating
  })
}

// Rooms of any shape, and a team that fills or nearly fills each of most of them.
fn office_with_own_rooms(seed: u32) -> Office {
  var rng = random.new(seed), map = ""
  for y in 0..rng.between(3, 6) {
    map.add(
      List.filled_by(8, x => if rng.chance(0.6) { "d{x}-{y} " } else { ". " }).join("") + "\n"
    )
  }

  rooms = floor_file.read("{map}\ne1 . e2 e3 . . . .")
  sizes = patches.find(rooms, List.filled_by(rooms.desks.size, desk => Size(desk)))
    .map(room => max(room.size - rng.below(3), 1))
  Office { ..plain_office(rng.sample(sizes, sizes.size - rng.below(2)), 5, 1), floor: rooms }
}

test "no team is split if each could have a room of its own" (seed: u32) {
  set_time_limit(120s)
  var rng = random.new(seed)
  widths = List.filled_by(rng.between(2, 10), _ => rng.between(1, 6))
  sizes = widths.filter(_ => rng.chance(0.8)).map(width => max(2 * width - rng.below(3), 1))
  if sizes.is_empty() { return }
  office = office_with_rooms(sizes, widths, depth: 2)
  teams = List.filled_by(sizes.size, team => Size(team))
  seater = Seater { office, distances: Distances(office.floor), routine: Routine {} }
  expect seater.seat(Crowd { teams }, :first_plan, 0, edit rng).seating.scatter.splits == 0
}

test "a split stays on a day that's just as it was saved, and is mended on any other" {
  office = plain_office([2, 1], 1, each(4, 20))
  rows = "P0-0,T0,d0,,,,\nP0-1,T0,d3,,,,\n"
  expect kept_score(office, saved_of("{rows}P1-0,T1,d2,,,,"), 20_000_000, 1) == (1, 0)
  expect kept_score(office, saved_of("{rows}P1-0,Renamed,d2,,,,"), 20_000_000, 1) == (0, 1)
  expect kept_score(office, saved_of(rows), 20_000_000, 1) == (0, 1)
}

test "however soon it stops, no team is split if each could have a room of its own" (seed: u32) {
  set_time_limit(120s)
  office = office_with_own_rooms(seed)
  saved = stale_plan(office, seed)
  (splits, moves) = kept_score(office, saved, each(0, 3_000_000), seed)
  teams = List.filled_by(office.teams.size, team => Size(team))
  is_repeated = Routine.of(office, saved).days[0].is_repeated_by(office, teams)
  expect if is_repeated { moves == 0 } else { splits == 0 }
}
