import random
import ./office { Weekday }
import ./samples { can_seat, office_of, planted_plan, small_office }
import ./schedule

test "two needs can compete for one desk, though each has enough by itself" {
  office = office_of("A,1,,\nB,1,,", "Ann,A,lamp\nBo,B,arm\nCy,B,", "x1 y1 z1\nlamp: x1\narm: x1")
  expect basic_limits(office) == [Limit { kinds: [[]], desk_count: 3, demand: [1, 2] }]
  expect broken_limit(office, [each(0, 1)]) is none
  expect broken_limit(office, [0, 1])
    == Limit { kinds: [["lamp"], ["arm"]], desk_count: 1, demand: [1, 1] }
}

test "a limit is broken exactly when the teams can't be seated" (seed: u32) {
  office = small_office(seed)
  var limits = basic_limits(office), seatable = List<List<Size>>()
  for subset in 0..1 << office.teams.size {
    var teams = List<Size>()
    for team in 0..office.teams.size {
      if ((subset >> team) & 1) == 1 { teams.push(team) }
    }

    broken = broken_limit(office, teams)
    expect (broken is none) == can_seat(office, teams)
    if broken is some(limit) {
      expect not limit.admits(teams)
      limits.push(limit)
    } else {
      seatable.push(teams)
    }
  }

  // No limit may turn away teams that could have been seated.
  expect limits.all(limit => seatable.all(teams => limit.admits(teams)))
}

test "at full size, no limit turns away a day that's known to fit" (seed: u32) {
  set_time_limit(120s)
  planted = planted_plan(seed, 120)
  office = planted.office
  days = Weekday.all.map(day => schedule.teams_in(planted.week, day))
  var rng = random.new(seed), limits = basic_limits(office)
  for teams in days {
    expect broken_limit(office, teams) is none

    // Swapping one team for another usually runs short of some mix of equipment.
    other = rng.below(office.teams.size)
    changed = rng.sample(teams, teams.size - 1).filter(team => team != other) + [other]
    if broken_limit(office, changed) is some(limit) {
      expect not limit.admits(changed)
      limits.push(limit)
    }
  }

  expect limits.all(limit => days.all(teams => limit.admits(teams)))
}
