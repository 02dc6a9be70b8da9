// Seats the days of the weeks that are being tried, and remembers how each set of teams fared.
import random { Rng }
import ./capacity
import ./charges
import ./office { Weekday }
import ./plan { Plan, Seat }
import ./seating { Crowd, Seater, Stage }
import ./small_floor
import ./workday { Seating }

type Trial { seats: List<Seat>, splits: Int, moves: Int }

pub type Trials {
  pub readonly seater: Seater,
  stage: Stage,
  by_crowd: Map<Crowd, Trial?> = Map(),      // It's none if those teams can't all be seated.
  always_split: Set<Size> = Set(),           // These are split even with the floor to themselves.
  pub readonly unavoidable_splits: Int = 0,  // How many splits those teams add to every week.
  pub readonly effort: Int = 0,              // The work that has been done so far.
}

// Starts with the days of `plan`.
pub fn Trials.new(plan: Plan, seater: Seater, edit rng: Rng) -> Trials {
  var trials = Trials { seater, stage: :trial }, split_teams = Set<Size>()
  for day in Weekday.all {
    splits = plan.splits_on(day)
    split_teams.extend(splits.map(split => split.team))
    crowd = seater.crowd_on(plan.week, day)
    if trials.by_crowd.get(crowd) is some(some(known)) and known.splits <= splits.size { continue }
    seats = plan.seating[Int(day)]
    moves = seater.routine.days[Int(day)].moves_in(seats)
    trials.by_crowd[crowd] = Trial { seats, splits: splits.size, moves }
  }

  for team in split_teams {
    alone = Crowd { teams: [team] }
    _ = trials.seat(alone, edit rng)
    if trials.hoped_for(alone) is some((0, _)) { continue }
    _ = trials.always_split.add(team)
    trials.unavoidable_splits += plan.office.teams[team].day_count
  }

  trials
}

// For a small floor. Every day gets its very best seats, and no hope rests on a search that may
// miss.
pub fn Trials.exact(seater: Seater) -> Trials {
  require small_floor.is_small(seater.office.floor)

  Trials { seater, stage: :full_search }
}

// The splits and moves that this crowd got, or the fewest that it might if it hasn't been tried
// yet. Returns none if it turned out not to fit.
pub fn Trials.hoped_for(self, crowd: Crowd) -> (Int, Int)? {
  if @by_crowd.get(crowd) is some(known) { return known.map(trial => (trial.splits, trial.moves)) }
  (crowd.teams.count(team => @always_split.has(team)), @seater.workday(crowd).forced_moves())
}

// Returns none if the teams can't all be seated.
pub fn Trials.seat(edit self, crowd: Crowd, edit rng: Rng) -> List<Seat>? {
  if @by_crowd.get(crowd) is some(known) { return known?.seats }
  trial = @run(crowd, edit rng).map(best => {
    Trial { seats: best.seats, splits: best.scatter.splits, moves: best.scatter.moves }
  })

  @by_crowd[crowd] = trial
  trial?.seats
}

fn Trials.run(edit self, crowd: Crowd, edit rng: Rng) -> Seating? {
  office = @seater.office
  headcount = crowd.teams.sum(team => office.headcount(team))
  @effort += charges.matching(headcount, office.floor.desks.size)
  if capacity.broken_limit(office, crowd.teams) is not none { return none }

  (hoped_splits, _) = try @hoped_for(crowd)
  outcome = @seater.seat(crowd, @stage, hoped_splits, edit rng)
  @effort += outcome.effort
  outcome.seating
}
