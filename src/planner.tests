import ./samples { fewest_splits, office_of, office_with_rooms, plain_office, small_office }

fn split_count(plan: Plan) -> Int { Weekday.all.sum(day => plan.splits_on(day).size) }

// `make` would panic if its seats broke a rule.
test "every week that's chosen gets its seats" (seed: u32) {
  set_time_limit(120s)
  office = small_office(seed)
  var rng = random.new(seed)
  chosen = schedule.choose(office, edit rng) catch _ { return }
  expect make(office, seed).plan.week.size == chosen.week.size
}

test "teams fill a row from its ends, so that none is split" (seed: u8) {
  expect split_count(make(plain_office([3, 4, 2, 5], 5, 14), seed).plan) == 0
}

test "equipment comes before sitting together" {
  plan = make(office_of("A,1,Mon,", "Ann,A,lamp\nBo,A,arm", "x1 y1 z1\nlamp: x1\narm: z1"), 0).plan
  expect plan.seating[0].map(seat => (seat.person, seat.desk)) == [(0, 0), (1, 2)]
  expect split_count(plan) == 1
}

test "a desk that suits two people goes to the one who has no other" (seed: u8) {
  office =
    office_of("A,1,Mon,\nB,1,Mon,", "Ann,A,lamp\nBo,B,lamp;arm", "x1 y1\nlamp: x1 y1\narm: x1")
  expect make(office, seed).plan.seating[0].map(seat => seat.desk) == [1, 0]
}

test "a team that has the floor to itself gets the one room that holds it" {
  office = office_with_rooms([12], [6] + List.filled(27, 2), depth: 2)
  expect split_count(make(office, each(0..20)).plan) == 0
}

// From Monday to Thursday, Legal needs the only desk beside Ann's.
fn office_with_a_clash(more_teams: Str, more_people: Str) -> Office {
  office_of(
    "Design,1,,\nLegal,4,Mon Tue Wed Thu,\nSales,1,Fri,\n{more_teams}",
    "Ann,Design,lamp\nBo,Design,\nCy,Legal,arm\nDi,Sales,phone\nEd,Sales,screen\n{more_people}",
    "A1 A2 A3 . B1 B2\nlamp: A1\narm: A2\nphone: B1\nscreen: B2",
  )
}

fn attendance(plan: Plan) -> List<Int> { plan.seating.map(seats => Int(seats.size)) }

test "sitting together comes before even attendance" {
  plan = make(office_with_a_clash("", ""), each(1..=8)).plan
  expect split_count(plan) == 0
  expect plan.week[0] == [:friday] and attendance(plan) == [1, 1, 1, 1, 4]
}

test "two teams trade days so that one can sit together" {
  plan = make(office_with_a_clash("Support,4,,", "Flo,Support,lamp"), each(1..=8)).plan
  expect split_count(plan) == 0
  expect plan.week[0] == [:friday] and attendance(plan) == [2, 2, 2, 2, 4]
}

test "an overlap comes before sitting together" {
  roster = "Ann,Design,lamp\nBo,Design,\nCy,Legal,arm"
  office = office_of("Design,1,,Legal\nLegal,1,Mon,", roster, "A1 A2 A3\nlamp: A1\narm: A2")
  plan = make(office, each(1..=8)).plan
  expect plan.missed_overlaps().is_empty() and split_count(plan) == 1
}

// Four teams and a row of six desks. Someone in each team needs one particular desk, so the teams
// are often in each other's way.
fn cramped_office(seed: u32) -> Office {
  var rng = random.new(seed), teams = "", roster = ""
  for team in 0..4 {
    day_count = rng.between(1, 3)
    required = rng.sample(["Mon", "Tue", "Wed", "Thu", "Fri"], rng.between(0, day_count))
    meets = List.filled_by(team, other => "T{other}").filter(_ => rng.chance(0.25))
    teams.add("T{team},{day_count},{required.join(" ")},{meets.join(";")}\n")
    roster.add("P{team},T{team},item{if rng.chance(0.8) { team } else { rng.below(4) }}\n")
    for member in 0..rng.below(3) { roster.add("P{team}-{member},T{team},\n") }
  }

  var map = "d1 d2 d3 d4 {if rng.chance(0.3) { "." } else { "~" }} d5 d6"
  for item, desk in rng.sample([1, 2, 3, 4, 5, 6], 4) { map.add("\nitem{item}: d{desk}") }
  office_of(teams, roster, map)
}

// The model: it tries every week that starts with `week`, and returns the least of their missed
// overlaps, splits and unevenness, in that order. `splits` has the fewest for each set of teams.
fn best_score(office: Office, splits: [Int?], week: [List<Weekday>]) -> (Int, Int, Int)? {
  team = office.teams.get(week.size) else return score_of(office, splits, week)
  subsets(5)
    .map(indexes => indexes.map(index => Weekday.all[index]))
    .filter(days => days.size == team.day_count and team.required_days.all(day => days.has(day)))
    .filter_map(days => best_score(office, splits, week + [days]))
    .min()
}

fn score_of(office: Office, splits: [Int?], week: [List<Weekday>]) -> (Int, Int, Int)? {
  missed =
    office.overlaps.count(pair => week[pair.first].all(day => not week[pair.second].has(day)))
  var split_total = 0, unevenness = 0
  for day in Weekday.all {
    split_total += try splits[schedule.teams_in(week, day).sum(team => 1 << team)]
    unevenness += office.people.count(person => week[person.team].has(day)).pow(2)
  }

  (missed, split_total, unevenness)
}

// Each subset of 0..count is at the position whose bits are its members.
fn subsets(count: Int) -> List<List<Size>> {
  all = List.filled_by(count, at => Size(at))
  List.filled_by(1 << count, bits => all.filter(at => ((bits >> at) & 1) == 1))
}

fn expect_best_plan(seed: u32) {
  office = cramped_office(seed)
  everyone = List.filled_by(office.people.size, person => Size(person))
  splits = subsets(office.teams.size).map(teams => {
    fewest_splits(office, everyone.filter(person => teams.has(office.people[person].team)), [])
  })

  best = best_score(office, splits, []) else {
    expect make(office, seed) fails Shortage(_)
    return
  }

  plan = make(office, seed).plan
  unevenness = attendance(plan).sum(count => count * count)
  expect (plan.missed_overlaps().size, split_count(plan), unevenness) == best
}

test "no plan has fewer missed overlaps, or else fewer splits, or else evener days" (seed: u32) {
  set_time_limit(120s)
  expect_best_plan(seed)
}

// Few offices have a split that another week avoids, so a short run of drawn ones may meet none.
test "the same holds for 200 fixed offices" {
  set_time_limit(120s)
  expect_best_plan(u32(each(0..200)))
}
