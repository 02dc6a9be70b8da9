import ./plan { Seat }
import ./samples { office_of, saved_of }

// Cy is at A3 on Monday and Tuesday. Ann and Bo are at A1 and A2 on Monday.
fn sample_plan() -> Plan {
  office = office_of("A,1,,\nB,2,,", "Cy,B,\nAnn,A,\nBo,A,", "A1 A2 A3")
  cy = Seat { person: 0, desk: 2 }
  monday = [cy, Seat { person: 1, desk: 0 }, Seat { person: 2, desk: 1 }]
  Plan.of(office, [[:monday], [:monday, :tuesday]], [monday, [cy], [], [], []])
    else panic("it's valid")
}

test "another spelling or another team isn't a change" {
  saved = saved_of("ANN,B,a1,,,,\nbo,Gone,A2,,,,\nCy,B,A\u{200b}3,a3,,,")
  expect notices(sample_plan(), saved).is_empty()
  expect leavers(sample_plan().office, saved).is_empty()
}

test "people are listed team by team, and leavers in the file's order" {
  saved = saved_of("Zed,A,,,,,\nCy,B,b9,,a3,,\nAnn,A,A1,,,,\nAl,A,A2,,,,")
  shifts = [
    Shift { day: :monday, before: "b9", after: "A3" },
    Shift { day: :tuesday, before: none, after: "A3" },
    Shift { day: :wednesday, before: "a3", after: none },
  ]

  expect notices(sample_plan(), saved)
    == [Notice { person: 2, change: :joined }, Notice { person: 0, change: :shifted(shifts) }]
  expect leavers(sample_plan().office, saved) == ["Zed", "Al"]
}

test "a leaver belongs to their saved team in any spelling, and to none if it's gone" {
  saved = saved_of("Zed,a,,,,,\nCy,A,,,,,\nAl,Gone,,,,,\nEd,B\u{200b},,,,,\nDi,A,,,,,")
  expect leavers(sample_plan().office, saved, team: 0) == ["Zed", "Di"]
  expect leavers(sample_plan().office, saved, team: 1) == ["Ed"]
}
