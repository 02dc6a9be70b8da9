// Seats the days of the weeks that are being tried, and remembers how each set of teams fared.
import random { Rng }
import ./capacity
import ./charges
import ./distances { Distances }
import ./growing
import ./office { Office, Weekday }
import ./plan { Plan, Seat }
import ./desk_annealing
import ./desk_keeping
import ./routine { Routine, SavedDay }
import ./schedule
import ./small_floor
import ./workday { Seating, Workday }

// There are many days to try, so each gets far less than a day of the first plan did.
const max_attempts = 6
const effort_per_attempt = 2_000_000
const reseating_effort = 30_000_000

type Trial { seats: List<Seat>, splits: Int, moves: Int }

// All that a day's seats depend on. Days that nobody has saved are alike, so `day` is none for
// them.
pub data Crowd { teams: List<Size>, day: Weekday? = none }

pub type Trials {
  office: read Office,
  distances: read Distances,
  routine: read Routine,
  is_exact: Bool = false,
  by_crowd: Map<Crowd, Trial?> = Map(),      // It's none if those teams can't all be seated.
  always_split: Set<Size> = Set(),           // These are split even with the floor to themselves.
  pub readonly unavoidable_splits: Int = 0,  // How many splits those teams add to every week.
  pub readonly effort: Int = 0,              // The work that has been done so far.
}

// Starts with the days of `plan`.
pub fn Trials.new(plan: Plan, distances: Distances, routine: Routine, edit rng: Rng) -> Trials {
  var trials = Trials { office: plan.office, distances, routine }, split_teams = Set<Size>()
  for day in Weekday.all {
    splits = plan.splits_on(day)
    split_teams.extend(splits.map(split => split.team))
    crowd = trials.crowd_on(plan.week, day)
    if trials.by_crowd.get(crowd) is some(some(known)) and known.splits <= splits.size { continue }
    seats = plan.seating[Int(day)]
    moves = routine.days[Int(day)].moves_in(seats)
    trials.by_crowd[crowd] = Trial { seats, splits: splits.size, moves }
  }

  for team in split_teams {
    alone = Crowd { teams: [team] }
    _ = trials.seat(alone, edit rng)
    if trials.hoped_for(alone) is some((0, _)) { continue }
    _ = trials.always_split.add(team)
    trials.unavoidable_splits += plan.office.teams[team].day_count
  }

  trials
}

// For a small floor. Every day gets its very best seats, and no hope rests on a search that may
// miss.
pub fn Trials.exact(office: Office, distances: Distances, routine: Routine) -> Trials {
  require small_floor.is_small(office.floor)

  Trials { office, distances, routine, is_exact: true }
}

pub fn Trials.crowd_on(self, week: [List<Weekday>], day: Weekday) -> Crowd {
  is_saved = not @routine.days[Int(day)].desks.is_empty()
  Crowd { teams: schedule.teams_in(week, day), day: if is_saved { day } else { none } }
}

// The splits and moves that this crowd got, or the fewest that it might if it hasn't been tried
// yet. Returns none if it turned out not to fit.
pub fn Trials.hoped_for(self, crowd: Crowd) -> (Int, Int)? {
  if @by_crowd.get(crowd) is some(known) { return known.map(trial => (trial.splits, trial.moves)) }
  moves = if crowd.day is some(day) { @routine.days[Int(day)].forced_moves(crowd.teams) } else { 0 }
  (crowd.teams.count(team => @always_split.has(team)), moves)
}

// Returns none if the teams can't all be seated.
pub fn Trials.seat(edit self, crowd: Crowd, edit rng: Rng) -> List<Seat>? {
  if @by_crowd.get(crowd) is some(known) { return known?.seats }
  trial = @run(crowd, edit rng).map(best => {
    Trial { seats: best.seats, splits: best.scatter.splits, moves: best.scatter.moves }
  })

  @by_crowd[crowd] = trial
  trial?.seats
}

fn Trials.run(edit self, crowd: Crowd, edit rng: Rng) -> Seating? {
  teams = crowd.teams
  matching_effort =
    charges.matching(teams.sum(team => @office.headcount(team)), @office.floor.desks.size)
  @effort += matching_effort
  if capacity.broken_limit(@office, teams) is not none { return none }

  (hoped, _) = try @hoped_for(crowd)
  saved = if crowd.day is some(day) { @routine.days[Int(day)] } else { SavedDay {} }
  day = Workday { office: @office, distances: @distances, teams, saved }
  if @is_exact or not @routine.is_blank() {
    outcome = desk_keeping.seat(day, hoped, reseating_effort, edit rng)
    @effort += outcome.effort
    return outcome.seating
  }

  var attempts = List<Seating>()
  while attempts.size < max_attempts and attempts.all(seating => seating.scatter.splits > hoped) {
    @effort += matching_effort + effort_per_attempt
    grown = growing.seat(day, edit rng)
    attempts.push(desk_annealing.improve(day, grown, effort_per_attempt, edit rng))
  }

  attempts.min_by(seating => seating.scatter) else panic("there's always a first attempt")
}
