import ./plan { Seat }
import ./samples { office_of, planted_plan }

test "a team isn't moved to a day when its equipment is taken for another reason" {
  // B is in A's way until Friday, when Di needs Ann's desk. No basic limit shows that.
  office = office_of(
    "A,1,,\nB,,Mon Tue Wed Thu,\nC,,Fri,",
    "Ann,A,lamp\nBo,A,\nCy,B,arm\nDi,C,dock",
    "d1 d2 d3\nlamp: d1\ndock: d1\narm: d2",
  )

  cy = Seat { person: 2, desk: 1 }
  monday = [Seat { person: 0, desk: 0 }, Seat { person: 1, desk: 2 }, cy]
  week: List<List<Weekday>> = [[:monday], office.teams[1].required_days, [:friday]]
  first = Plan.of(office, week, [monday, [cy], [cy], [cy], [Seat { person: 3, desk: 0 }]])
    else panic("it's valid")
  var rng = random.new(each(0..5))
  expect improve(first, Distances(office.floor), edit rng) == first
}

// `improve` would panic if a week that it tried broke a rule.
test "however soon it stops, a full floor with scarce equipment is no worse off" (seed: u32) {
  set_time_limit(120s)
  first = planted_plan(seed, 12)
  var rng = random.new(seed)
  max_effort = rng.below(200_000_000)
  plan = improve(first, Distances(first.office.floor), edit rng, max_effort)
  expect rank_of(plan, Routine {}) <= rank_of(first, Routine {})
}
