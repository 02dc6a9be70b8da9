// Tries other weeks for a plan that splits a team, or that starts from a saved one. Seating a day
// takes far longer than choosing a week, so this looks near the best week so far, and only seats
// the weeks that could beat it.
import random { Rng }
import ./capacity
import ./charges
import ./distances { Distances }
import ./draft { Days, Draft }
import ./office { Weekday }
import ./plan { Plan, Seat, missed_count }
import ./routine { Routine }
import ./seating { Seater }
import ./small_floor
import ./trials { Trials }

const short_round = 2_000
const long_round = 120_000  // These steps are enough to try every week for five teams.

// The weeks grow up to tenfold with each team.
const max_teams_in_full = 5

// How good a plan is. Less is better, and the earlier fields matter most.
data Rank { lost: Int, missed: Int, splits: Int, moves: Int, crowding: Int }

Rank is Ordered

fn rank_of(plan: Plan, routine: Routine) -> Rank {
  claim result.describes(plan, routine)

  Rank {
    lost: routine.lost_days(plan),
    missed: plan.missed_overlaps().size,
    splits: Weekday.all.sum(day => plan.splits_on(day).size),
    moves: routine.moves(plan),
    crowding: plan.seating.sum(seats => seats.size * seats.size),
  }
}

spec fn Rank.describes(self, plan: Plan, routine: Routine) -> Bool {
  (@lost, @missed, @splits, @moves, @crowding) == faults_of(plan, routine)
}

// Lost days come first, then missed overlaps, the splits that the report lists, moves, and last
// uneven attendance. With no saved plan, there are no lost days or moves.
spec fn faults_of(plan: Plan, routine: Routine) -> (Int, Int, Int, Int, Int) {
  splits = Weekday.all.sum(day => plan.splits_on(day).size)
  squares = plan.seating.sum(seats => seats.size * seats.size)
  missed = missed_count(plan.office.overlaps, plan.week)
  (routine.lost_days(plan), missed, splits, routine.moves(plan), squares)
}

spec fn is_no_worse(plan: Plan, earlier: Plan, routine: Routine) -> Bool {
  identical(plan.office, earlier.office) and faults_of(plan, routine) <= faults_of(earlier, routine)
}

// This is in the units of charges.stet, and comes to about five seconds.
pub const full_effort = 3_000_000_000

// Returns the best plan that it finds.
pub fn improve(
  first: Plan,
  distances: Distances,
  edit rng: Rng,
  max_effort: Int = full_effort,
  routine: Routine = Routine {},
) -> Plan {
  claim is_no_worse(result, first, routine)
  claim if routine.is_blank() and Weekday.all.all(day => first.splits_on(day).is_empty()) {
    result == first
  }

  rank = rank_of(first, routine)
  if routine.is_blank() and rank.splits == 0 { return first }

  office = first.office
  blank = Draft(office, capacity.basic_limits(office), office.overlaps)
  trials = Trials(first, Seater { office, distances, routine }, edit rng)
  fewest_lost = List.filled_by(office.teams.size, team => routine.fewest_lost_by(office, team))
  var search = Search { routine, fewest_lost, best: first, rank, trials }
  while search.effort + search.trials.effort < max_effort and not search.is_satisfied(rank) {
    // Most rounds are short, since one that starts badly spends all of its steps at a dead end.
    steps_left = if rng.chance(0.05) { long_round } else { short_round }
    var round = Round { draft: blank, turns: draw_turns(search.best, blank, edit rng), steps_left }
    if search.find_promising(edit round, 0, fewest_lost.sum()) {
      search.try_week(round.draft, edit rng)
    } else if round.steps_left > 0 {
      break  // It has looked at every week.
    }
  }

  if search.rank < rank or not routine.is_blank() { search.round_off_and_trade_rooms(edit rng) }
  search.best
}

// Returns the very best plan if the office is small, however much effort that takes. It leaves
// `first` as it is unless another is better.
pub fn search_in_full(first: Plan, distances: Distances, routine: Routine, edit rng: Rng) -> Plan {
  claim is_no_worse(result, first, routine)
  claim result == first or faults_of(result, routine) < faults_of(first, routine)
  claim if first.office.teams.size > 5 or first.office.floor.desks.size > 12 { result == first }

  office = first.office
  if office.teams.size > max_teams_in_full or not small_floor.is_small(office.floor) {
    return first
  }

  rank = rank_of(first, routine)
  trials = Trials.exact(Seater { office, distances, routine })
  fewest_lost = List.filled_by(office.teams.size, team => routine.fewest_lost_by(office, team))
  var search = Search { routine, fewest_lost, best: first, rank, trials }
  var draft = Draft(office, capacity.basic_limits(office), office.overlaps)
  search.try_every_week(edit draft, 0, fewest_lost.sum(), edit rng)
  if search.rank >= rank { return first }
  search.round_off_and_trade_rooms(edit rng)
  search.best
}

type Search {
  routine: read Routine,
  fewest_lost: List<Int>,  // by team
  best: Plan,
  rank: Rank,
  trials: Trials,
  effort: Int = 0,
}
  claim @rank.describes(@best, @routine)

spec fn Search.follows(self, earlier: Search) -> Bool {
  identical(@routine, earlier.routine) and is_no_worse(@best, earlier.best, @routine)
}

// No week avoids the splits that are left, and none was found that's more even than the first. With
// a saved plan, there may always be more to gain.
fn Search.is_satisfied(self, first: Rank) -> Bool {
  @routine.is_blank()
    and @rank.splits <= @trials.unavoidable_splits
    and @rank.crowding <= first.crowding
}

// One look for a week that's worth seating. It places the teams in the order of `turns`.
type Round { draft: Draft, turns: List<Turn>, steps_left: Int }
type Turn { team: Size, options: List<Days> }

// One team, often a split one, goes first and takes any days. The rest try the days that they have
// before any others, so they move to make way for it, or to keep an overlap with it.
fn draw_turns(plan: Plan, blank: Draft, edit rng: Rng) -> List<Turn> {
  var turns = List<Turn>()
  for team, current in plan.week {
    var options = copy blank.options[team]
    rng.shuffle(edit options)
    options.sort_by(days => current.count(day => not days[Int(day)]))
    turns.push(Turn { team, options })
  }

  rng.shuffle(edit turns)
  splits = plan.splits_on(Weekday.all[rng.below(5)])
  leader = turns.find_where(turn => splits.any(split => split.team == turn.team)) else 0
  turns.swap(0, leader)
  rng.shuffle(edit turns[0].options)

  // Teams that have no choice go before all of those, so that a clash with one shows at once.
  turns.sorted_by(turn => turn.options.size > 1)
}

// Places the teams from `depth` on. Returns true as soon as the draft is a promising week. `lost`
// is the fewest days that a week can lose, with the teams that are placed already.
fn Search.find_promising(edit self, edit round: Round, depth: Size, lost: Int) -> Bool {
  claim identical(@best, old @best) and identical(@routine, old @routine)

  if @is_dead_end(round.draft, lost) { return false }
  if depth == round.turns.size { return @is_promising(round.draft, lost) }

  team = round.turns[depth].team
  for at in 0..round.turns[depth].options.size {
    if round.steps_left == 0 { break }
    round.steps_left -= 1
    @effort += charges.placing_a_team(round.draft.limits.size, round.draft.partners[team].size)
    days = round.turns[depth].options[at]
    round.draft.place(team, days)
    more_lost = @routine.lost_by(team, days) - @fewest_lost[team]
    if @find_promising(edit round, depth + 1, lost + more_lost) { return true }
  }

  round.draft.place(team, none)
  false
}

// Like `find_promising`, but it places the teams from `team` on, and tries each promising week.
fn Search.try_every_week(edit self, edit draft: Draft, team: Size, lost: Int, edit rng: Rng) {
  claim @follows(old self)

  if @is_dead_end(draft, lost) { return }
  if team == draft.choices.size {
    if @is_promising(draft, lost) { @try_week(draft, edit rng) }
    return
  }

  for days in copy draft.options[team] {
    draft.place(team, days)
    more_lost = @routine.lost_by(team, days) - @fewest_lost[team]
    @try_every_week(edit draft, team + 1, lost + more_lost, edit rng)
  }

  draft.place(team, none)
}

// Placing more teams never frees a desk, or wins back a day or an overlap.
fn Search.is_dead_end(self, draft: Draft, lost: Int) -> Bool {
  draft.excess > 0 or (lost, draft.missed) > (@rank.lost, @rank.missed)
}

// Whether the week would beat the best, if those of its days that haven't been seated yet go well.
fn Search.is_promising(edit self, draft: Draft, lost: Int) -> Bool {
  hope = Rank {
    lost,
    missed: draft.missed,
    splits: @trials.unavoidable_splits,
    moves: 0,
    crowding: draft.crowding(),
  }

  if hope >= @rank { return false }

  @effort += charges.looking_up_a_week(draft.choices.size)
  week = draft.week()
  var splits = 0, moves = 0
  for day in Weekday.all {
    hoped = @trials.hoped_for(@trials.seater.crowd_on(week, day)) else return false
    splits += hoped.0
    moves += hoped.1
  }

  Rank { ..hope, splits, moves } < @rank
}

fn Search.try_week(edit self, draft: Draft, edit rng: Rng) {
  claim @follows(old self)

  week = draft.week()
  var seating = List<List<Seat>>()
  for day in Weekday.all {
    seats = @trials.seat(@trials.seater.crowd_on(week, day), edit rng) else return
    if not @is_promising(draft, @routine.lost_in(draft)) { return }
    seating.push(seats)
  }

  @keep_unless_worse(week, seating)
}

fn Search.round_off_and_trade_rooms(edit self, edit rng: Rng) {
  claim @follows(old self)

  seater = @trials.seater
  seating = Weekday.all.map(day => {
    crowd = seater.crowd_on(@best.week, day)
    seater.round_off_and_trade_rooms(crowd, @best.seating[Int(day)], edit rng)
  })

  @keep_unless_worse(@best.week, seating)
}

fn Search.keep_unless_worse(
  edit self,
  take week: List<List<Weekday>>,
  take seating: List<List<Seat>>,
) {
  claim @follows(old self)

  found = Plan.of(@best.office, week, seating) else panic("the searches keep the rules")
  rank = rank_of(found, @routine)
  if rank <= @rank { (@best, @rank) = (found, rank) }
}
