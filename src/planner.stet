// Makes a plan: first the days, and then each day's desks. If that splits a team, it tries other
// weeks.
import random { Rng }
import ./distances { Distances }
import ./growing
import ./office { Office, Weekday }
import ./plan { Plan, has_no_plan, no_plan_misses_fewer }
import ./regrouping { Seating }
import ./rescheduling
import ./schedule
import ./shortage { Shortage }

// `has_most_overlaps` is true if it's certain that no other week has more of them.
pub data Outcome { plan: Plan, has_most_overlaps: Bool }

// The same office and seed always give the same plan.
pub fn make(office: Office, seed: Int) -> Outcome {
  claim if fails Shortage(_) { has_no_plan(office) }
  claim if succeeds { result.plan.office == office }
  claim if succeeds and result.has_most_overlaps { no_plan_misses_fewer(office, result.plan.week) }

  var rng = random.new(seed)
  chosen = schedule.choose(office, edit rng)
  distances = Distances(office.floor)
  seating = Weekday.all.map(day => {
    seat_day(office, distances, schedule.teams_in(chosen.week, day), edit rng).seats
  })

  first = Plan.of(office, chosen.week, seating) else panic("the searches keep the rules")
  plan = rescheduling.improve(first, distances, edit rng)
  Outcome { plan, has_most_overlaps: chosen.is_best }
}

const max_attempts = 12

// Starts again with new patches for as long as some team is split.
fn seat_day(office: Office, distances: Distances, teams: [Size], edit rng: Rng) -> Seating {
  var attempts = List<Seating>()
  while attempts.size < max_attempts and attempts.all(seating => seating.scatter.splits > 0) {
    grown = growing.seat(office, distances, teams, edit rng)
    attempts.push(regrouping.improve(office, distances, grown, regrouping.full_effort, edit rng))
  }

  attempts.min_by(seating => seating.scatter) else panic("there's always a first attempt")
}
