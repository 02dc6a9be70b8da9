// Chooses each team's weekdays so that the fewest saved days are lost, and then so that the fewest
// overlaps are missed.
import random { Rng }
import ./capacity { Limit }
import ./draft { Draft }
import ./office { Office, Overlap, Weekday }
import ./plan { has_no_plan }
import ./reshuffling { Pull }
import ./routine { Routine }
import ./schedule
import ./shortage { Shortage }

const fewest_steps_per_team = 200
const most_steps_per_team = 100_000

// Every day of the result can be seated. The default `max_effort` comes to about two seconds.
pub fn choose(
  office: Office,
  routine: Routine,
  edit rng: Rng,
  max_effort: Int = 200_000_000,
) -> List<List<Weekday>> {
  claim if fails Shortage(_) { has_no_plan(office) }

  var search = Search { office, routine, limits: capacity.basic_limits(office), rng: copy rng }
  options = List.filled_by(office.teams.size, team => routine.nearest_options(office, team))
  nearest = options.map(choices => Weekday.all.filter(day => choices[0][Int(day)]))
  if options.all(choices => choices.size == 1) and search.can_seat(nearest) { return nearest }
  if search.improve(nearest, max_effort) is some(week) { return week }

  // Since `rng` is still unused, this finds a week whenever a run with no saved plan does.
  usual = schedule.choose(office, edit rng).week
  search.improve(usual, max_effort / 2) else usual
}

type Search { office: read Office, routine: read Routine, limits: List<Limit>, rng: Rng }

// Returns the best week that it finds from `start` on, or none if it finds none that can be seated.
// Walks are short until one ends in such a week, since each that doesn't only adds some limits.
fn Search.improve(edit self, start: List<List<Weekday>>, max_effort: Int) -> List<List<Weekday>>? {
  var best: List<List<Weekday>>? = none, steps_per_team = fewest_steps_per_team, effort = 0
  if @can_seat(start) { best = start }
  loop {
    effort_of_a_step = 20 + 2 * @limits.size + 8 * @office.overlaps.size / @office.teams.size
    steps = min(steps_per_team * @office.teams.size, (max_effort - effort) / effort_of_a_step)
    if steps <= 0 { return best }
    effort += steps * effort_of_a_step

    found = @walk(best else start, steps)
    if found is some(week) {
      effort += 20 * @office.people.size * @office.floor.desks.size
      if not @can_seat(week) { continue }
      best = week
    }

    if steps_per_team >= most_steps_per_team { return best }
    steps_per_team *= 8
  }
}

// If some day can't be seated, this adds a limit that says why.
fn Search.can_seat(edit self, week: [List<Weekday>]) -> Bool {
  broken =
    Weekday.all.filter_map(day => capacity.broken_limit(@office, schedule.teams_in(week, day)))
  for limit in broken { _ = @limits.push_unique(limit) }
  broken.is_empty()
}

// It looks for few lost days first, without the overlaps, whose pull would be worth a few days to
// it. Then it looks for overlaps among the weeks that lose no more.
fn Search.walk(edit self, start: [List<Weekday>], steps: Int) -> List<List<Weekday>>? {
  var near = @draft_of(start, [])
  fewest = @routine.fewest_lost(@office)
  if near.excess > 0 or @routine.lost_in(near) > fewest {
    // A day of an average team's costs as much as two missed overlaps usually do.
    price = 2.0 * F64(@office.teams.size) / F64(@office.people.size)
    pull = Pull { routine: @routine, allowance: fewest, price }
    near = try reshuffling.improve(near, steps, edit @rng, pull: pull)
  }

  pull = Pull { routine: @routine, allowance: @routine.lost_in(near), price: 10.0 }
  reshuffling.improve(@draft_of(near.week(), @office.overlaps), steps, edit @rng, pull: pull)
    ?.week()
}

fn Search.draft_of(self, week: [List<Weekday>], overlaps: [Overlap]) -> Draft {
  var result = Draft(@office, @limits, overlaps)
  for team, days in week { result.place(team, draft.days_from(days)) }
  result
}
