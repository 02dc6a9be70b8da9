// Makes a plan: first the days, and then each day's desks. If that splits a team, or there's a
// saved plan to stay close to, it tries other weeks. Last, a small office is searched in full.
import random { Rng }
import ./distances { Distances }
import ./growing
import ./week_keeping
import ./office { Office, Weekday }
import ./plan { Plan, has_no_plan, no_plan_misses_fewer }
import ./desk_annealing
import ./week_search
import ./workday { Seating, Workday }
import ./desk_keeping
import ./routine { Routine }
import ./schedule
import ./shortage { Shortage }

// `has_most_overlaps` is true if it's certain that no other week has more of them.
pub data Outcome { plan: Plan, has_most_overlaps: Bool }

// The same office, seed and routine always give the same plan.
pub fn make(office: Office, seed: Int, routine: Routine = Routine {}) -> Outcome {
  claim if fails Shortage(_) { has_no_plan(office) }
  claim if succeeds { result.plan.office == office }
  claim if succeeds and result.has_most_overlaps { no_plan_misses_fewer(office, result.plan.week) }

  var rng = random.new(seed)
  if not routine.is_blank() {
    return Outcome { plan: keep(office, routine, edit rng), has_most_overlaps: false }
  }

  chosen = schedule.choose(office, edit rng)
  distances = Distances(office.floor)
  seating = Weekday.all.map(day => {
    teams = schedule.teams_in(chosen.week, day)
    seat_day(Workday { office, distances, teams, saved: routine.days[Int(day)] }, edit rng).seats
  })

  first = Plan.of(office, chosen.week, seating) else panic("the searches keep the rules")
  improved = week_search.improve(first, distances, edit rng)
  plan = week_search.search_in_full(improved, distances, Routine {}, edit rng)
  Outcome { plan, has_most_overlaps: chosen.is_best }
}

fn keep(office: Office, routine: Routine, edit rng: Rng) -> Plan {
  claim if fails Shortage(_) { has_no_plan(office) }
  claim if succeeds { result.office == office }

  week = week_keeping.choose(office, routine, edit rng)
  distances = Distances(office.floor)
  seating = Weekday.all.map(day => {
    (saved, teams) = (routine.days[Int(day)], schedule.teams_in(week, day))
    workday = Workday { office, distances, teams, saved }
    desk_keeping.seat(workday, hoped_splits: 0, desk_keeping.full_effort, edit rng).seating.seats
  })

  // The week and its seats have taken longer than usual, which leaves less time for other weeks.
  first = Plan.of(office, week, seating) else panic("the searches keep the rules")
  improved = week_search.improve(first, distances, edit rng, week_search.full_effort / 3, routine)
  week_search.search_in_full(improved, distances, routine, edit rng)
}

const max_attempts = 12

// Starts again with new patches for as long as some team is split.
fn seat_day(day: Workday, edit rng: Rng) -> Seating {
  var attempts = List<Seating>()
  while attempts.size < max_attempts and attempts.all(seating => seating.scatter.splits > 0) {
    grown = growing.seat(day, edit rng)
    attempts.push(desk_annealing.improve(day, grown, desk_annealing.full_effort, edit rng))
  }

  attempts.min_by(seating => seating.scatter) else panic("there's always a first attempt")
}
