import ./samples { office_of }

// Ann needs the lamp, which is on desk 1. Cy's team stays at home.
fn is_accepted(days: [Weekday], day: Weekday, seats: [(Size, Size)]) -> Bool {
  office = office_of("A,1,Mon,\nB,0,,", "Ann,A,lamp\nBo,A,\nCy,B,", "x1 y1 z1\nlamp: y1")
  var seating = List.filled(5, List<Seat>())
  seating[Int(day)] = seats.map(((person, desk)) => Seat { person, desk })
  Plan.of(office, [copy days, []], seating) is not none
}

test "a proposal that keeps the rules becomes a plan" {
  expect is_accepted([:monday], :monday, [(0, 1), (1, each(0, 2))])
}

test "a proposal that breaks a rule is refused" {
  expect not is_accepted([:monday], :monday, [(0, 1)])                  // Bo has no desk.
  expect not is_accepted([:monday], :monday, [(0, 1), (1, 0), (1, 2)])  // Bo has two.
  expect not is_accepted([:monday], :monday, [(0, 1), (1, 1)])          // They share one.
  expect not is_accepted([:monday], :monday, [(0, 1), (1, 3)])          // Bo's isn't on the map.
  expect not is_accepted([:monday], :monday, [(0, 0), (1, 1)])          // Ann has no lamp.
  expect not is_accepted([:monday], :monday, [(0, 1), (1, 0), (2, 2)])  // Cy isn't due in.
  expect not is_accepted([:friday], :friday, [(0, 1), (1, 0)])          // Monday is required.
  expect not is_accepted([], :monday, [])
}

test "a plan knows its missed overlaps and its splits" {
  office = office_of("A,1,,B;C\nB,1,,\nC,1,,", "Ann,A,\nBo,B,\nCy,A,\nDi,C,", "x1 y1 z1")
  monday = [Seat { person: 0, desk: 0 }, Seat { person: 1, desk: 1 }, Seat { person: 2, desk: 2 }]
  seating: List<List<Seat>> = [monday, [Seat { person: 3, desk: 0 }], [], [], []]
  plan = Plan.of(office, [[:monday], [:monday], [:tuesday]], seating) else panic("it's valid")
  expect plan.missed_overlaps() == [Overlap { first: 0, second: 2 }]
  expect plan.splits_on(:monday) == [Split { day: :monday, team: 0, patches: [[0], [2]] }]
}
