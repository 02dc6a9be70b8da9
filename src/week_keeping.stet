// Chooses each team's weekdays so that the fewest saved days are lost, and then so that the fewest
// overlaps are missed.
import random { Rng }
import ./capacity { Limit }
import ./draft { Draft }
import ./office { Office, Overlap, Weekday }
import ./plan { has_no_plan }
import ./routine { Routine }
import ./schedule
import ./shortage { Shortage }
import ./week_annealing { Pull }

const fewest_steps_per_team = 200
const most_steps_per_team = 100_000

// This search seats nobody, and counts its effort in units of its own, of which some 100 million
// take a second. As in charges.stet, these are rough weights, and changing one changes some plans.
const effort_per_step = 40    // A step of a walk draws two teams and their days.
const effort_per_limit = 4    // Then it updates the loads of each limit,
const effort_per_partner = 6  // and checks each of an average team's hoped-for overlaps.
const effort_per_match = 20   // Checking a week weighs each person against each desk.

// Every day of the result can be seated. The default `max_effort` comes to about two seconds.
pub fn choose(
  office: Office,
  routine: Routine,
  edit rng: Rng,
  max_effort: Int = 200_000_000,
) -> List<List<Weekday>> {
  claim if fails Shortage(_) { has_no_plan(office) }

  // It fails only if the search with no saved plan does, on the same office and random numbers.
  claim if fails { schedule.choose called }
  claim after schedule.choose(_, _, _) returned _ { succeeds }
  claim before schedule.choose(asked, numbers, _) {
    asked == office and identical(numbers, old rng)
  }

  var search = Search { office, routine, limits: capacity.basic_limits(office), rng: copy rng }
  options = List.filled_by(office.teams.size, team => routine.nearest_options(office, team))
  nearest = options.map(choices => Weekday.all.filter(day => choices[0][Int(day)]))
  if options.all(choices => choices.size == 1) and search.adopt(nearest) { return nearest }
  if search.improve(nearest, max_effort) is some(week) { return week }

  // Since `rng` is still unused, this finds a week whenever a run with no saved plan does.
  usual = schedule.choose(office, edit rng).week
  search.improve(usual, search.effort + max_effort / 2) else usual
}

type Search {
  office: read Office,
  routine: read Routine,
  limits: List<Limit>,
  rng: Rng,
  best: List<List<Weekday>>? = none,  // Every day of it can be seated.
  effort: Int = 0,
}

// Returns the best week that it finds from `start` on, or none if it finds none that can be seated.
// Walks stay short while they end in weeks that can't be, since each of those only adds some
// limits.
fn Search.improve(edit self, start: List<List<Weekday>>, max_effort: Int) -> List<List<Weekday>>? {
  _ = @adopt(start)
  var steps_per_team = fewest_steps_per_team
  loop {
    partners = 2 * @office.overlaps.size / @office.teams.size
    effort_of_a_step =
      effort_per_step + effort_per_limit * @limits.size + effort_per_partner * partners
    steps = min(steps_per_team * @office.teams.size, (max_effort - @effort) / effort_of_a_step)
    if steps <= 0 { return @best }
    @effort += steps * effort_of_a_step

    if @walk_for_days(start, steps) and @walk_for_overlaps(steps) {
      if steps_per_team >= most_steps_per_team { return @best }
      steps_per_team *= 8
    }
  }
}

// Looks for fewer lost days. It leaves out the overlaps, or it would give up days for them. Like
// the next walk, it returns false if it ended in a week that can't be seated.
fn Search.walk_for_days(edit self, start: List<List<Weekday>>, steps: Int) -> Bool {
  from = @draft_of(@best else start, [])
  fewest = @routine.fewest_lost(@office)
  lost = @routine.lost_in(from)
  if @best is not none and lost == fewest { return true }

  // One day of an average team's costs as much as two missed overlaps usually do.
  price = 2.0 * F64(@office.teams.size) / F64(@office.people.size)
  pull = Pull { routine: @routine, allowance: fewest, price }
  found = week_annealing.improve(from, steps, edit @rng, pull: pull) else return true
  if @best is not none and @routine.lost_in(found) >= lost { return true }
  @adopt(found.week())
}

// Looks for more overlaps, among the weeks that lose no more days than the best does.
fn Search.walk_for_overlaps(edit self, steps: Int) -> Bool {
  from = @draft_of(@best else return true, @office.overlaps)
  pull = Pull { routine: @routine, allowance: @routine.lost_in(from), price: 10.0 }
  found = week_annealing.improve(from, steps, edit @rng, pull: pull)
    else panic("it starts from a week that fits")
  @adopt(found.week())
}

// Makes `week` the best. If some day can't be seated, it adds limits that say why, and returns
// false.
fn Search.adopt(edit self, week: List<List<Weekday>>) -> Bool {
  @effort += effort_per_match * @office.people.size * @office.floor.desks.size
  broken =
    Weekday.all.filter_map(day => capacity.broken_limit(@office, schedule.teams_in(week, day)))
  for limit in broken { _ = @limits.push_unique(limit) }
  if broken.is_empty() { @best = week }
  broken.is_empty()
}

fn Search.draft_of(self, week: [List<Weekday>], overlaps: [Overlap]) -> Draft {
  var result = Draft(@office, @limits, overlaps)
  for team, days in week { result.place(team, draft.days_from(days)) }
  result
}
