import ./samples { can_seat, office_of, small_office }

test "two needs can compete for one desk, though each has enough by itself" {
  office = office_of("A,1,,\nB,1,,", "Ann,A,lamp\nBo,B,arm\nCy,B,", "x y z\nlamp: x\narm: x")
  expect basic_limits(office) == [Limit { kinds: [[]], desk_count: 3, demand: [1, 2] }]
  expect broken_limit(office, [each(0, 1)]) is none
  expect broken_limit(office, [0, 1])
    == Limit { kinds: [["lamp"], ["arm"]], desk_count: 1, demand: [1, 1] }
}

test "a limit is broken exactly when the teams can't be seated" (seed: u32) {
  office = small_office(seed)
  var limits = basic_limits(office), seatable = List<List<Size>>()
  for subset in 0..1 << office.teams.size {
    var teams = List<Size>()
    for team in 0..office.teams.size {
      if ((subset >> team) & 1) == 1 { teams.push(team) }
    }

    broken = broken_limit(office, teams)
    expect (broken is none) == can_seat(office, teams)
    if broken is some(limit) {
      expect not limit.admits(teams)
      limits.push(limit)
    } else {
      seatable.push(teams)
    }
  }

  // No limit may turn away teams that could have been seated.
  expect limits.all(limit => seatable.all(teams => limit.admits(teams)))
}
