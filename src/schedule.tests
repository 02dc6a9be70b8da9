import random
import ./samples { can_seat, office_of, plain_office, small_office }

// The model: it tries every week, where a team's days are the bits of a number. Returns the fewest
// missed overlaps of any week that starts with `chosen`, or none if no such week can be seated.
fn fewest_missed(office: Office, chosen: [Int]) -> Int? {
  team = office.teams.get(chosen.size)
    else return office.overlaps.count(pair => (chosen[pair.first] & chosen[pair.second]) == 0)
  var fewest = List<Int>()
  for bits in 0..32 {
    days = Weekday.all.filter(day => ((bits >> Int(day)) & 1) == 1)
    if days.size != team.day_count or team.required_days.any(day => not days.has(day)) { continue }
    longer = chosen + [bits]
    fits = days.all(day => {
      var teams = List<Size>()
      for index, theirs in longer {
        if ((theirs >> Int(day)) & 1) == 1 { teams.push(index) }
      }

      can_seat(office, teams)
    })

    if fits and fewest_missed(office, longer) is some(missed) { fewest.push(missed) }
  }

  fewest.min()
}

test "it refuses only when no week fits, and misses as few overlaps as any week does" (seed: u32) {
  office = small_office(seed)
  var rng = random.new(seed)

  // With no reshuffling, the exhaustive search has to find the week by itself.
  effort = Effort { reshuffles_per_team: each(0, 200) }
  fewest = fewest_missed(office, []) else {
    expect choose(office, edit rng, effort) fails Shortage(_)
    return
  }

  Schedule { week, is_best } = choose(office, edit rng, effort)
  expect is_best
  expect Weekday.all.all(day => can_seat(office, teams_in(week, day)))
  missed =
    office.overlaps.filter(pair => not week[pair.first].any(day => week[pair.second].has(day)))
  expect missed.size == fewest
}

test "teams that want the same desk for different reasons are kept apart" {
  office = office_of("A,3,,B\nB,2,,", "Ann,A,lamp\nBo,B,arm", "x y\nlamp: x\narm: x")
  var rng = random.new(1)
  week = choose(office, edit rng).week
  expect week[0].all(day => not week[1].has(day))
}

test "a search that runs out of steps doesn't say that no week fits" {
  // Six teams that each take over half of the floor would need six days.
  office = plain_office([6, 6, 6, 6, 6, 7, 1, 1, 1], 1, 10)
  var rng = random.new(1)
  expect choose(office, edit rng) fails Shortage.no_week_fits
  expect choose(office, edit rng, Effort { exhaustive_steps: 1 }) fails GaveUp {}
}
