// Looks through weeks for a plan that beats the best so far, for nearby_weeks and every_week.
// Seating a day takes far longer than choosing a week, so it only seats the weeks that could beat
// it.
import random { Rng }
import ./capacity
import ./charges
import ./draft { Days, Draft }
import ./office { Weekday }
import ./plan { Plan, Seat }
import ./ranking { Rank, is_no_worse, rank_of }
import ./routine { Routine }
import ./trials { Trials }

pub type Search {
  pub readonly routine: read Routine,
  pub readonly best: Plan,
  pub readonly rank: Rank,
  pub readonly blank: Draft,  // It has no team placed.
  pub readonly trials: Trials,
  fewest_lost: List<Int>,  // by team
  effort: Int = 0,         // The work on weeks. The trials count the work on days.
}
  claim @rank.describes(@best, @routine)

pub fn Search.new(first: Plan, routine: Routine, take trials: Trials) -> Search {
  claim identical(result.best, first) and identical(result.routine, routine)

  office = first.office
  Search {
    routine,
    best: first,
    rank: rank_of(first, routine),
    blank: Draft(office, capacity.basic_limits(office), office.overlaps),
    trials,
    fewest_lost: List.filled_by(office.teams.size, team => routine.fewest_lost_by(office, team)),
  }
}

pub fn Search.total_effort(self) -> Int { @effort + @trials.effort }

pub spec fn Search.follows(self, earlier: Search) -> Bool {
  identical(@routine, earlier.routine) and is_no_worse(@best, earlier.best, @routine)
}

// A team's turn to be placed, and its choices of days in the order that they're tried.
pub data Turn { team: Size, options: List<Days> }

// Places the teams in the order of `turns`, and seats each promising week. It stops early once it
// has placed a team `max_steps` times, or seated `max_weeks`. Returns true if it reached neither
// limit, and so has looked at every week.
pub fn Search.try_weeks(
  edit self,
  turns: [Turn],
  edit rng: Rng,
  max_steps: Int = Int.max_value(),
  max_weeks: Int = Int.max_value(),
) -> Bool {
  claim @follows(old self)

  var round = Round { draft: @blank, steps_left: max_steps, weeks_left: max_weeks }
  @explore(edit round, turns, @fewest_lost.sum(), edit rng)
  not round.is_over()
}

type Round { draft: Draft, steps_left: Int, weeks_left: Int }

fn Round.is_over(self) -> Bool { @steps_left == 0 or @weeks_left == 0 }

// Places the teams of the `turns` that are left. `lost` is the fewest days that a week can lose,
// with the teams that are placed already.
fn Search.explore(edit self, edit round: Round, turns: [Turn], lost: Int, edit rng: Rng) {
  claim @follows(old self)

  if @is_dead_end(round.draft, lost) { return }
  turn = turns.first() else {
    if not @is_promising(round.draft, lost) { return }
    round.weeks_left -= 1
    return @try_week(round.draft, edit rng)
  }

  team = turn.team
  for days in turn.options {
    if round.is_over() { break }
    round.steps_left -= 1
    @effort += charges.placing_a_team(round.draft.limits.size, round.draft.partners[team].size)
    round.draft.place(team, days)
    more_lost = @routine.lost_by(team, days) - @fewest_lost[team]
    @explore(edit round, turns[1..], lost + more_lost, edit rng)
  }

  round.draft.place(team, none)
}

// Placing more teams never frees a desk, or wins back a day or an overlap.
fn Search.is_dead_end(self, draft: Draft, lost: Int) -> Bool {
  draft.excess > 0 or (lost, draft.missed) > (@rank.lost, @rank.missed)
}

// Whether the week would beat the best, if those of its days that haven't been seated yet go well.
fn Search.is_promising(edit self, draft: Draft, lost: Int) -> Bool {
  hope = Rank {
    lost,
    missed: draft.missed,
    splits: @trials.unavoidable_splits,
    moves: 0,
    crowding: draft.crowding(),
  }

  if hope >= @rank { return false }

  @effort += charges.looking_up_a_week(draft.choices.size)
  week = draft.week()
  var splits = 0, moves = 0
  for day in Weekday.all {
    hoped = @trials.hoped_for(@trials.seater.crowd_on(week, day)) else return false
    splits += hoped.0
    moves += hoped.1
  }

  Rank { ..hope, splits, moves } < @rank
}

fn Search.try_week(edit self, draft: Draft, edit rng: Rng) {
  claim @follows(old self)

  week = draft.week()
  var seating = List<List<Seat>>()
  for day in Weekday.all {
    seats = @trials.seat(@trials.seater.crowd_on(week, day), edit rng) else return
    if not @is_promising(draft, @routine.lost_in(draft)) { return }
    seating.push(seats)
  }

  @keep_unless_worse(week, seating)
}

pub fn Search.round_off_and_trade_rooms(edit self, edit rng: Rng) {
  claim @follows(old self)

  seater = @trials.seater
  seating = Weekday.all.map(day => {
    crowd = seater.crowd_on(@best.week, day)
    seater.round_off_and_trade_rooms(crowd, @best.seating[Int(day)], edit rng)
  })

  @keep_unless_worse(@best.week, seating)
}

fn Search.keep_unless_worse(
  edit self,
  take week: List<List<Weekday>>,
  take seating: List<List<Seat>>,
) {
  claim @follows(old self)

  found = Plan.of(@best.office, week, seating) else panic("the searches keep the rules")
  rank = rank_of(found, @routine)
  if rank <= @rank { (@best, @rank) = (found, rank) }
}
