// Seats the days of the weeks that are being tried, and remembers how each set of teams fared.
import random { Rng }
import ./capacity
import ./distances { Distances }
import ./growing
import ./office { Office, Weekday }
import ./plan { Plan, Seat }
import ./regrouping { Seating }
import ./schedule

// There are many days to try, so each gets far less than a day of the first plan did.
const max_attempts = 6
const effort_per_attempt = 2_000_000

type Trial { seats: List<Seat>, splits: Int }

pub type Trials {
  office: read Office,
  distances: read Distances,
  by_teams: Map<List<Size>, Trial?> = Map(),  // It's none if those teams can't all be seated.
  always_split: Set<Size> = Set(),            // These are split even with the floor to themselves.
  pub readonly unavoidable_splits: Int = 0,   // How many splits those teams add to every week.
  pub readonly effort: Int = 0,               // The work that has been done so far.
}

// Starts with the days of `plan`.
pub fn Trials.new(plan: Plan, distances: Distances, edit rng: Rng) -> Trials {
  var trials = Trials { office: plan.office, distances }, split_teams = Set<Size>()
  for day in Weekday.all {
    splits = plan.splits_on(day)
    split_teams.extend(splits.map(split => split.team))
    teams = schedule.teams_in(plan.week, day)
    if trials.by_teams.get(teams) is some(some(known)) and known.splits <= splits.size { continue }
    trials.by_teams[teams] = Trial { seats: plan.seating[Int(day)], splits: splits.size }
  }

  for team in split_teams {
    _ = trials.seat([team], edit rng)
    if trials.hoped_splits([team]) == 0 { continue }
    _ = trials.always_split.add(team)
    trials.unavoidable_splits += plan.office.teams[team].day_count
  }

  trials
}

// The splits that these teams got, or the fewest that they might if they haven't been tried yet.
// Returns none if they turned out not to fit.
pub fn Trials.hoped_splits(self, teams: List<Size>) -> Int? {
  known = @by_teams.get(teams) else return teams.count(team => @always_split.has(team))
  known?.splits
}

// Returns none if the teams can't all be seated.
pub fn Trials.seat(edit self, teams: List<Size>, edit rng: Rng) -> List<Seat>? {
  if @by_teams.get(teams) is some(known) { return known?.seats }
  trial = @run(teams, edit rng)
  @by_teams[teams] = trial
  trial?.seats
}

fn Trials.run(edit self, teams: List<Size>, edit rng: Rng) -> Trial? {
  matching_effort = 50 * teams.sum(team => @office.headcount(team)) * @office.floor.desks.size
  @effort += matching_effort
  if capacity.broken_limit(@office, teams) is not none { return none }

  hoped = try @hoped_splits(teams)
  var attempts = List<Seating>()
  while attempts.size < max_attempts and attempts.all(seating => seating.scatter.splits > hoped) {
    @effort += matching_effort + effort_per_attempt
    grown = growing.seat(@office, @distances, teams, edit rng)
    attempts.push(regrouping.improve(@office, @distances, grown, effort_per_attempt, edit rng))
  }

  best = attempts.min_by(seating => seating.scatter) else panic("there's always a first attempt")
  Trial { seats: best.seats, splits: best.scatter.splits }
}
