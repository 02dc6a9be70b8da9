// Tries other weeks for a plan that splits a team. Seating a day takes far longer than choosing a
// week, so this looks near the best week so far, and only seats the weeks that could beat it.
import random { Rng }
import ./capacity
import ./distances { Distances }
import ./draft { Days, Draft }
import ./office { Weekday }
import ./plan { Plan, Seat, missed_count }
import ./regrouping
import ./schedule
import ./trials { Trials }

const short_round = 2_000
const long_round = 120_000  // These steps are enough to try every week for five teams.

// How good a plan is. Less is better, and the earlier fields matter most.
data Rank { missed: Int, splits: Int, crowding: Int }

Rank is Ordered

fn rank_of(plan: Plan) -> Rank {
  claim (result.missed, result.splits, result.crowding) == faults_of(plan)

  Rank {
    missed: plan.missed_overlaps().size,
    splits: Weekday.all.sum(day => plan.splits_on(day).size),
    crowding: plan.seating.sum(seats => seats.size * seats.size),
  }
}

// Missed overlaps come first, then the splits that the report lists, and then uneven attendance.
spec fn faults_of(plan: Plan) -> (Int, Int, Int) {
  splits = Weekday.all.sum(day => plan.splits_on(day).size)
  squares = plan.seating.sum(seats => seats.size * seats.size)
  (missed_count(plan.office.overlaps, plan.week), splits, squares)
}

spec fn is_no_worse(plan: Plan, earlier: Plan) -> Bool {
  identical(plan.office, earlier.office) and faults_of(plan) <= faults_of(earlier)
}

// Returns the best plan that it finds. `max_effort` is in the units of `regrouping.improve`, and
// the default comes to about five seconds.
pub fn improve(
  first: Plan,
  distances: Distances,
  edit rng: Rng,
  max_effort: Int = 3_000_000_000,
) -> Plan {
  claim is_no_worse(result, first)
  claim if Weekday.all.all(day => first.splits_on(day).is_empty()) { result == first }

  rank = rank_of(first)
  if rank.splits == 0 { return first }

  office = first.office
  blank = Draft(office, capacity.basic_limits(office), office.overlaps)
  var search = Search { best: first, rank, trials: Trials(first, distances, edit rng) }
  while search.effort + search.trials.effort < max_effort and not search.is_satisfied(rank) {
    // Most rounds are short, since one that starts badly spends all of its steps at a dead end.
    steps_left = if rng.chance(0.05) { long_round } else { short_round }
    var round = Round { draft: blank, turns: draw_turns(search.best, blank, edit rng), steps_left }
    if search.find_promising(edit round, 0) {
      search.try_week(round.draft, edit rng)
    } else if round.steps_left > 0 {
      break  // It has looked at every week.
    }
  }

  if search.rank < rank { search.round_off_patches(distances, edit rng) }
  search.best
}

type Search { best: Plan, rank: Rank, trials: Trials, effort: Int = 0 }
  claim (@rank.missed, @rank.splits, @rank.crowding) == faults_of(@best)

// No week avoids the splits that are left, and none was found that's more even than the first.
fn Search.is_satisfied(self, first: Rank) -> Bool {
  @rank.splits <= @trials.unavoidable_splits and @rank.crowding <= first.crowding
}

// One look for a week that's worth seating. It places the teams in the order of `turns`.
type Round { draft: Draft, turns: List<Turn>, steps_left: Int }
type Turn { team: Size, options: List<Days> }

// One team, often a split one, goes first and takes any days. The rest try the days that they have
// before any others, so they move to make room for it, or to keep an overlap with it.
fn draw_turns(plan: Plan, blank: Draft, edit rng: Rng) -> List<Turn> {
  var turns = List<Turn>()
  for team, current in plan.week {
    var options = copy blank.options[team]
    rng.shuffle(edit options)
    options.sort_by(days => current.count(day => not days[Int(day)]))
    turns.push(Turn { team, options })
  }

  rng.shuffle(edit turns)
  splits = plan.splits_on(Weekday.all[rng.below(5)])
  leader = turns.find_where(turn => splits.any(split => split.team == turn.team)) else 0
  turns.swap(0, leader)
  rng.shuffle(edit turns[0].options)

  // Teams that have no choice go before all of those, so that a clash with one shows at once.
  turns.sorted_by(turn => turn.options.size > 1)
}

// Places the teams from `depth` on. Returns true as soon as the draft is a promising week.
fn Search.find_promising(edit self, edit round: Round, depth: Size) -> Bool {
  claim identical(@best, old @best)

  if round.draft.excess > 0 or round.draft.missed > @rank.missed { return false }
  if depth == round.turns.size { return @is_promising(round.draft) }

  team = round.turns[depth].team
  for at in 0..round.turns[depth].options.size {
    if round.steps_left == 0 { break }
    round.steps_left -= 1
    @effort += 20 * (round.draft.limits.size + round.draft.partners[team].size)
    round.draft.place(team, round.turns[depth].options[at])
    if @find_promising(edit round, depth + 1) { return true }
  }

  round.draft.place(team, none)
  false
}

// Whether the week would beat the best, if those of its days that haven't been seated yet go well.
fn Search.is_promising(edit self, draft: Draft) -> Bool {
  hope = Rank {
    missed: draft.missed,
    splits: @trials.unavoidable_splits,
    crowding: draft.crowding(),
  }

  if hope >= @rank { return false }

  @effort += 60 * draft.choices.size
  week = draft.week()
  var splits = 0
  for day in Weekday.all {
    splits += @trials.hoped_splits(schedule.teams_in(week, day)) else return false
  }

  Rank { ..hope, splits } < @rank
}

fn Search.try_week(edit self, draft: Draft, edit rng: Rng) {
  claim is_no_worse(@best, old @best)

  week = draft.week()
  var seating = List<List<Seat>>()
  for day in Weekday.all {
    seats = @trials.seat(schedule.teams_in(week, day), edit rng) else return
    if not @is_promising(draft) { return }
    seating.push(seats)
  }

  @keep_unless_worse(week, seating)
}

// A trial is hasty, and may leave a team in one patch that straggles.
fn Search.round_off_patches(edit self, distances: Distances, edit rng: Rng) {
  claim is_no_worse(@best, old @best)

  seating = @best.seating.map(seats => {
    regrouping.improve(@best.office, distances, seats, regrouping.full_effort, edit rng).seats
  })

  @keep_unless_worse(@best.week, seating)
}

fn Search.keep_unless_worse(
  edit self,
  take week: List<List<Weekday>>,
  take seating: List<List<Seat>>,
) {
  claim is_no_worse(@best, old @best)

  found = Plan.of(@best.office, week, seating) else panic("the searches keep the rules")
  rank = rank_of(found)
  if rank <= @rank { (@best, @rank) = (found, rank) }
}
