import ./floor
import ./samples { office_of, plain_office, small_office }

fn split_count(plan: Plan) -> Int { Weekday.all.sum(day => plan.splits_on(day).size) }

// `make` would panic if its seats broke a rule.
test "every week that's chosen gets its seats" (seed: u32) {
  set_time_limit(120s)
  office = small_office(seed)
  var rng = random.new(seed)
  chosen = schedule.choose(office, edit rng) catch _ { return }
  expect make(office, seed).plan.week.size == chosen.week.size
}

test "teams fill a row from its ends, so that none is split" (seed: u8) {
  expect split_count(make(plain_office([3, 4, 2, 5], 5, 14), seed).plan) == 0
}

test "equipment comes before sitting together" {
  plan = make(office_of("A,1,Mon,", "Ann,A,lamp\nBo,A,arm", "x1 y1 z1\nlamp: x1\narm: z1"), 0).plan
  expect plan.seating[0].map(seat => (seat.person, seat.desk)) == [(0, 0), (1, 2)]
  expect split_count(plan) == 1
}

test "a desk that suits two people goes to the one who has no other" (seed: u8) {
  office =
    office_of("A,1,Mon,\nB,1,Mon,", "Ann,A,lamp\nBo,B,lamp;arm", "x1 y1\nlamp: x1 y1\narm: x1")
  expect make(office, seed).plan.seating[0].map(seat => seat.desk) == [1, 0]
}

// Teams that are all in on Monday, and rooms that are two desks deep, with walls between them.
fn office_with_rooms(team_sizes: [Int], room_widths: [Int]) -> Office {
  var office = plain_office(team_sizes, 1, 1), map = ""
  for edit team in office.teams { team.required_days = [:monday] }
  for row in ["a", "b"] {
    for room, width in room_widths {
      for x in 0..width { map.add("{row}{room}-{x} ") }
      map.add(". ")
    }

    map.add("\n")
  }

  office.floor = floor.read(map)
  office
}

test "a team that has the floor to itself gets the one room that holds it" {
  office = office_with_rooms([12], [6] + List.filled(27, 2))
  expect split_count(make(office, each(0..20)).plan) == 0
}

test "no team is split if each could have a room of its own" (seed: u32) {
  set_time_limit(120s)
  var rng = random.new(seed)
  widths = List.filled_by(rng.between(2, 10), _ => rng.between(1, 6))
  sizes = widths.filter(_ => rng.chance(0.8)).map(width => max(2 * width - rng.below(3), 1))
  if sizes.is_empty() { return }
  office = office_with_rooms(sizes, widths)
  teams = List.filled_by(sizes.size, team => Size(team))
  expect seat_day(office, Distances(office.floor), teams, edit rng).scatter.splits == 0
}

// From Monday to Thursday, Legal needs the only desk beside Ann's.
fn office_with_a_clash(more_teams: Str, more_people: Str) -> Office {
  office_of(
    "Design,1,,\nLegal,4,Mon Tue Wed Thu,\nSales,1,Fri,\n{more_teams}",
    "Ann,Design,lamp\nBo,Design,\nCy,Legal,arm\nDi,Sales,phone\nEd,Sales,screen\n{more_people}",
    "A1 A2 A3 . B1 B2\nlamp: A1\narm: A2\nphone: B1\nscreen: B2",
  )
}

fn attendance(plan: Plan) -> List<Int> { plan.seating.map(seats => Int(seats.size)) }

test "sitting together comes before even attendance" {
  plan = make(office_with_a_clash("", ""), each(1..=8)).plan
  expect split_count(plan) == 0
  expect plan.week[0] == [:friday] and attendance(plan) == [1, 1, 1, 1, 4]
}

test "two teams trade days so that one can sit together" {
  plan = make(office_with_a_clash("Support,4,,", "Flo,Support,lamp"), each(1..=8)).plan
  expect split_count(plan) == 0
  expect plan.week[0] == [:friday] and attendance(plan) == [2, 2, 2, 2, 4]
}

test "an overlap comes before sitting together" {
  roster = "Ann,Design,lamp\nBo,Design,\nCy,Legal,arm"
  office = office_of("Design,1,,Legal\nLegal,1,Mon,", roster, "A1 A2 A3\nlamp: A1\narm: A2")
  plan = make(office, each(1..=8)).plan
  expect plan.missed_overlaps().is_empty() and split_count(plan) == 1
}
