import ./plan { Seat }
import ./samples { office_of }

// A is in on Monday, and hopes to meet B.
fn plan_with_b_on(day: Weekday) -> Plan {
  office = office_of("A,1,,B\nB,1,,", "a,A,\nb,B,", "x1 y1")
  var seating = List.filled(5, List<Seat>())
  seating[0].push(Seat { person: 0, desk: 0 })
  seating[Int(day)].push(Seat { person: 1, desk: 1 })
  Plan.of(office, [[:monday], [day]], seating) else panic("it's valid")
}

test "the report promises that no week misses fewer only if that's certain" {
  (is_certain, closing_line) = each(
    (true, "No other week misses fewer."),
    (false, "There were too many weeks to try them all, so another --seed might miss fewer."),
  )

  sections = of_plan(plan_with_b_on(:tuesday), is_certain).split_text("\n\n").list()
  expect sections[1].lines() == [
    "MISSED OVERLAPS: 1 of 1",
    "A and B: it didn't fit in with the rest of the week",
    closing_line,
  ]
}

test "with no overlap missed, there's no closing line" {
  expect of_plan(plan_with_b_on(:monday), each(true, false))
    .contains("\n\nMISSED OVERLAPS: 0 of 1\n\n")
}

test "a short report's days are in weekday order, however the plan holds them" {
  seats = [Seat { person: 0, desk: 0 }]
  plan = Plan.of(office_of("A,2,,", "a,A,", "x1"), [[:friday, :monday]], [seats, [], [], [], seats])
    else panic("it's valid")
  expect of_team(plan, 0) == "TEAM A: Mon, Fri\na: Mon x1, Fri x1\n"
}
