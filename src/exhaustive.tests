import random
import ./capacity
import ./office { Office }
import ./samples { office_of, plain_office, planted_plan }

fn search_in(office: Office, max_steps: Int = 10_000) -> Outcome {
  search(Draft(office, capacity.basic_limits(office), office.overlaps), none, max_steps)
}

test "it finds the week with the fewest missed overlaps" {
  // Only two teams fit on a day. A can meet both of the others, who then can't meet each other.
  outcome = search_in(office_of("A,2,Fri,B;C\nB,1,,C\nC,1,Tue,", "a,A,\nb,B,\nc,C,", "x1 y1"))
  best = outcome.best else panic("a week fits")
  expect outcome.is_complete and best.missed == 1
  expect best.week() == [[:tuesday, :friday], [:friday], [:tuesday]]
}

test "it sees at once that desks which no team can fill are wasted" {
  // They ask for 594 of the 600 desk-days, but only 110 people fit on a day.
  outcome = search_in(plain_office(List.filled(18, 11), 3, 120), max_steps: 0)
  expect outcome.is_complete and outcome.best is none
}

test "it says so when it stops early" {
  outcome = search_in(plain_office([2, 2, 2], 1, 2), max_steps: 2)
  expect not outcome.is_complete and outcome.best is none
}

// A search of a large office seldom gets far enough to skip the only week that fits. So this starts
// it with all but a few teams tied to their days in a known week, which it has to finish.
test "it finds its way back to a week that's known to fit a full floor" (seed: u32) {
  set_time_limit(120s)
  planted = planted_plan(seed, 120)
  var office = copy planted.office, rng = random.new(seed)
  loose = rng.sample(List.filled_by(office.teams.size, team => team), min(5, office.teams.size))
  for team, days in planted.week {
    if not loose.has(team) { office.teams[team].required_days = days }
  }

  outcome = search_in(office, max_steps: 200_000)
  expect outcome.is_complete
  expect outcome.best is some(best) and best.missed <= planted.missed_overlaps().size
}
