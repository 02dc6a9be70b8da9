import random
import ./samples { can_seat, office_of, plain_office, planted_plan, small_office }

// The model: it tries every week, where a team's days are the bits of a number. Returns the fewest
// missed overlaps of any week that starts with `chosen`, or none if no such week can be seated.
fn fewest_missed(office: Office, chosen: [Int]) -> Int? {
  team = office.teams.get(chosen.size)
    else return office.overlaps.count(pair => (chosen[pair.first] & chosen[pair.second]) == 0)
  var fewest = List<Int>()
  for bits in 0..32 {
    days = Weekday.all.filter(day => ((bits >> Int(day)) & 1) == 1)
    if days.size != team.day_count or team.required_days.any(day => not days.has(day)) { continue }
    longer = chosen + [bits]
    fits = days.all(day => {
      var teams = List<Size>()
      for index, theirs in longer {
        if ((theirs >> Int(day)) & 1) == 1 { teams.push(index) }
      }

      can_seat(office, teams)
    })

    if fits and fewest_missed(office, longer) is some(missed) { fewest.push(missed) }
  }

  fewest.min()
}

fn missed_in(office: Office, week: [List<Weekday>]) -> Int {
  office.overlaps.count(pair => not week[pair.first].any(day => week[pair.second].has(day)))
}

test "it refuses only when no week fits, and misses as few overlaps as any week does" (seed: u32) {
  office = small_office(seed)
  var rng = random.new(seed)

  // With no annealing, the exhaustive search has to find the week by itself.
  effort = Effort { annealing_steps_per_team: each(0, 200) }
  fewest = fewest_missed(office, []) else {
    expect choose(office, edit rng, effort) fails Shortage(_)
    return
  }

  Schedule { week, is_best } = choose(office, edit rng, effort)
  expect is_best
  expect Weekday.all.all(day => can_seat(office, teams_in(week, day)))
  expect missed_in(office, week) == fewest
}

test "wherever the search is cut short, it promises only what's true" (seed: u32) {
  office = small_office(seed)
  fewest = fewest_missed(office, [])
  for exhaustive_steps in 0..30 {
    var rng = random.new(seed)
    Schedule { week, is_best } = choose(office, edit rng, Effort {
      annealing_steps_per_team: 0,
      exhaustive_steps,
    }) catch e {
      if e is Shortage(_) { expect fewest is none }
      continue
    }

    expect Weekday.all.all(day => can_seat(office, teams_in(week, day)))
    if is_best { expect missed_in(office, week) == fewest }
  }
}

test "a week isn't called the best until the search has tried the others" {
  // Only two teams fit on a day, so the three can't all meet. It takes a search to see that.
  office = office_of("A,1,,B;C\nB,1,,C\nC,1,,", "a,A,\nb,B,\nc,C,", "x1 y1")
  var rng = random.new(1)
  effort = Effort { annealing_steps_per_team: 200 }
  cut_short = choose(office, edit rng, Effort { ..effort, exhaustive_steps: each(0, 1, 2) })
  expect missed_in(office, cut_short.week) == 2 and not cut_short.is_best

  finished = choose(office, edit rng, effort)
  expect missed_in(office, finished.week) == 2 and finished.is_best
}

test "a large office that has a plan is never told that it has none" (seed: u32) {
  set_time_limit(120s)
  planted = planted_plan(seed, each(12, 30, 120))
  office = planted.office
  var rng = random.new(seed)

  // Without annealing, a week that the exhaustive search wrongly skips isn't found another way.
  effort = Effort { annealing_steps_per_team: 0, exhaustive_steps: 2_000 }
  Schedule { week, is_best } = choose(office, edit rng, effort) catch e {
    expect e is GaveUp(_)
    return
  }

  if is_best {
    expect missed_in(office, week) <= missed_in(office, planted.week)
  }
}

// These seeds are fixed, because now and then a search gives up on an office with no overlaps too.
test "a week is found however many overlaps are hoped for" {
  set_time_limit(120s)
  seed = each(0..30)
  meeting_chance = each(0.0, 0.5, 1.0)
  var office = copy planted_plan(u32(seed), 30).office, rng = random.new(seed)
  office.overlaps = []
  for second in 0..office.teams.size {
    for first in 0..second {
      if rng.chance(meeting_chance) { office.overlaps.push(Overlap { first, second }) }
    }
  }

  week =
    choose(office, edit rng, Effort { annealing_steps_per_team: 3_000, exhaustive_steps: 0 }).week
  expect Weekday.all.all(day => capacity.broken_limit(office, teams_in(week, day)) is none)
}

test "teams that want the same desk for different reasons are kept apart" {
  office = office_of("A,3,,B\nB,2,,", "Ann,A,lamp\nBo,B,arm", "x1 y1\nlamp: x1\narm: x1")
  var rng = random.new(1)
  week = choose(office, edit rng).week
  expect week[0].all(day => not week[1].has(day))
}

test "a search that runs out of steps doesn't say that no week fits" {
  // Six teams that each take over half of the floor would need six days.
  office = plain_office([6, 6, 6, 6, 6, 7, 1, 1, 1], 1, 10)
  var rng = random.new(1)
  expect choose(office, edit rng) fails Shortage.no_week_fits
  expect choose(office, edit rng, Effort { exhaustive_steps: 1 }) fails GaveUp {}
}
