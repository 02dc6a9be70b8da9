// Chooses each team's weekdays.
import random { Rng }
import ./capacity { Limit }
import ./draft { Days, Draft, accepts }
import ./exhaustive
import ./office { Office, Overlap, Weekday }
import ./plan { Plan, has_no_plan, missed_count, no_plan_misses_fewer }
import ./proofs/problem {
  Problem, Week, bound_applies, choices_of, days_of, is_at_most, load_of, missed_of,
}
import ./shortage { Shortage }
import ./week_annealing

part proofs/schedule

// `is_best` is true if it's certain that no other week has more of the overlaps.
pub data Schedule { week: List<List<Weekday>>, is_best: Bool }

// The search found no week that fits, and couldn't show that there's none.
pub data GaveUp {}

// How many steps each of the two searches may take.
pub data Effort { annealing_steps_per_team: Int = 100_000, exhaustive_steps: Int = 4_000_000 }

// Every day of the result can be seated. Fails with a Shortage only if no such week exists.
pub fn choose(office: Office, edit rng: Rng, effort: Effort = Effort {}) -> Schedule {
  claim if fails Shortage(_) { has_no_plan(office) }
  claim if succeeds and result.is_best { no_plan_misses_fewer(office, result.week) }

  var limits = capacity.basic_limits(office)

  // Each round adds a limit that the last week broke, so no week comes up twice.
  loop {
    invariant every limit in limits { limit.describes(office) }

    if shortage.find(office, limits) is some(found) {
      prove every plan: Plan { plan.office != office } by {
        shortage.rules_out_every_plan(found, plan)
      }

      fail found
    }

    schedule = best_within(office, limits, effort, edit rng)
    broken =
      Weekday.all.filter_map(day => { capacity.broken_limit(office, teams_in(schedule.week, day)) })

    if broken.is_empty() { return schedule }
    for limit in broken { _ = limits.push_unique(limit) }
  }
}

pub fn teams_in(week: [List<Weekday>], day: Weekday) -> List<Size> {
  List.filled_by(week.size, team => Size(team)).filter(team => week[team].has(day))
}

fn best_within(office: Office, limits: [Limit], effort: Effort, edit rng: Rng) -> Schedule {
  proved require every limit in limits { limit.describes(office) }
  claim if fails Shortage(_) { has_no_plan(office) }
  claim if succeeds and result.is_best { no_plan_misses_fewer(office, result.week) }

  blank = Draft(office, limits, hopeful_overlaps(office, limits))
  steps = effort.annealing_steps_per_team * office.teams.size
  known = week_annealing.improve(blank, steps, edit rng)
  outcome = exhaustive.search(blank, known, effort.exhaustive_steps)
  prove every plan: Plan {
    if outcome.is_complete and plan.office == office {
      is_at_most(outcome.best?.missed, missed_count(blank.overlaps, plan.week))
    }
  } by {
    bound_applies_to_plan(blank, outcome.best?.missed, plan)
  }

  if outcome.is_complete and outcome.best is none { fail Shortage.no_week_fits }
  var best = outcome.best else any_week_that_fits(office, blank, steps, edit rng)

  // A week that was found another way may be lopsided, or miss overlaps for no reason.
  if known?.missed != best.missed {
    best =
      week_annealing.improve(best, steps, edit rng) else panic("it starts from a week that fits")
  }

  week = best.week()
  proof misses_agree(blank.overlaps, week)
  Schedule { week, is_best: outcome.is_complete or best.missed == 0 }
}

// Where few weeks fit, the pull of the overlaps can keep a search away from all of them. Overlaps
// are only hoped for, so this looks without them. Then there's nothing for a high penalty to
// outweigh, and it would just keep the search from leaving a week that nearly fits.
fn any_week_that_fits(office: Office, blank: Draft, steps: Int, edit rng: Rng) -> Draft {
  found = week_annealing.improve(Draft(office, blank.limits, []), steps, edit rng, max_penalty: 1.0)
    else fail GaveUp {}
  var week = copy blank
  for team, choice in found.choices { week.place(team, choice) }
  week
}

// Leaving out the hopeless overlaps lets the search stop as soon as it has all the others.
fn hopeful_overlaps(office: Office, limits: [Limit]) -> List<Overlap> {
  proved require every limit in limits { limit.describes(office) }
  claim stand_in_for(result, office.overlaps, office)

  var hopeful = List<Overlap>()
  for overlap in office.overlaps {
    if not shortage.is_hopeless(office, limits, overlap) { hopeful.push(overlap) }
  }

  hopeful
}
