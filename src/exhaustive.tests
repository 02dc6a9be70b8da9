import ./capacity
import ./office { Office }
import ./samples { office_of, plain_office }

fn search_in(office: Office, max_steps: Int = 10_000) -> Outcome {
  search(Draft(office, capacity.basic_limits(office), office.overlaps), none, max_steps)
}

test "it finds the week with the fewest missed overlaps" {
  // Only two teams fit on a day. A can meet both of the others, who then can't meet each other.
  outcome = search_in(office_of("A,2,Fri,B;C\nB,1,,C\nC,1,Tue,", "a,A,\nb,B,\nc,C,", "x y"))
  best = outcome.best else panic("a week fits")
  expect outcome.is_complete and best.missed == 1
  expect best.week() == [[:tuesday, :friday], [:friday], [:tuesday]]
}

test "it sees at once that desks which no team can fill are wasted" {
  // They ask for 594 of the 600 desk-days, but only 110 people fit on a day.
  outcome = search_in(plain_office(List.filled(18, 11), 3, 120), max_steps: 0)
  expect outcome.is_complete and outcome.best is none
}

test "it says so when it stops early" {
  outcome = search_in(plain_office([2, 2, 2], 1, 2), max_steps: 2)
  expect not outcome.is_complete and outcome.best is none
}
