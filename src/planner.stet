// Makes a plan, in four steps:
//
// 1. `schedule` chooses each team's days, or `week_keeping` does if there's a saved plan.
// 2. `seating` chooses each day's desks.
// 3. If that splits a team, or there's a saved plan to stay close to, `nearby_weeks` tries others.
// 4. If the office is small, `every_week` searches it in full.
import random { Rng }
import ./distances { Distances }
import ./every_week
import ./nearby_weeks
import ./office { Office, Weekday }
import ./plan { Plan, has_no_plan, no_plan_misses_fewer }
import ./routine { Routine }
import ./schedule { Schedule }
import ./seating { Seater }
import ./shortage { Shortage }
import ./week_keeping

// `has_most_overlaps` is true if it's certain that no other week has more of them.
pub data Outcome { plan: Plan, has_most_overlaps: Bool }

// The same office, seed and routine always give the same plan.
pub fn make(office: Office, seed: Int, routine: Routine = Routine {}) -> Outcome {
  claim if fails Shortage(_) { has_no_plan(office) }
  claim if succeeds { result.plan.office == office }
  claim if succeeds and result.has_most_overlaps { no_plan_misses_fewer(office, result.plan.week) }

  var rng = random.new(seed)
  chosen = choose_week(office, routine, edit rng)
  distances = Distances(office.floor)
  seater = Seater { office, distances, routine }
  seating = Weekday.all.map(day => {
    crowd = seater.crowd_on(chosen.week, day)
    seater.seat(crowd, :first_plan, hoped_splits: 0, edit rng).seating.seats
  })

  first = Plan.of(office, chosen.week, seating) else panic("the searches keep the rules")

  // With a saved plan, the first one has taken longer, which leaves less time for other weeks.
  max_effort = if routine.is_blank() {
    nearby_weeks.full_effort
  } else {
    nearby_weeks.full_effort / 3
  }

  improved = nearby_weeks.improve(first, distances, edit rng, max_effort, routine)
  plan = every_week.improve(improved, distances, routine, edit rng)
  Outcome { plan, has_most_overlaps: chosen.is_best }
}

// Only the search that ignores saved days can tell that no week has more overlaps.
fn choose_week(office: Office, routine: Routine, edit rng: Rng) -> Schedule {
  claim if fails Shortage(_) { has_no_plan(office) }
  claim if succeeds and result.is_best {
    routine.is_blank() and no_plan_misses_fewer(office, result.week)
  }

  if routine.is_blank() { return schedule.choose(office, edit rng) }
  Schedule { week: week_keeping.choose(office, routine, edit rng), is_best: false }
}
