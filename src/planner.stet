// Makes a plan: first the days, and then each day's desks.
import random
import ./distances { Distances }
import ./growing
import ./office { Office, Weekday }
import ./plan { Plan }
import ./schedule

// `has_most_overlaps` is true if it's certain that no other week has more of them.
pub data Outcome { plan: Plan, has_most_overlaps: Bool }

// The same office and seed always give the same plan.
pub fn make(office: Office, seed: Int) -> Outcome {
  chosen = schedule.choose(office)
  distances = Distances(office.floor)
  seating = Weekday.all.map(day => {
    var rng = random.stream(seed, Int(day))
    growing.seat(office, distances, schedule.teams_in(chosen.week, day), edit rng)
  })

  plan = Plan.of(office, chosen.week, seating) else panic("the searches keep the rules")
  Outcome { plan, has_most_overlaps: chosen.is_best }
}
