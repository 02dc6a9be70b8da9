// Tries other weeks for a plan that splits a team, or that starts from a saved one. Its effort is
// bounded, so it looks near the best week so far.
import random { Rng }
import ./distances { Distances }
import ./draft { Draft }
import ./office { Weekday }
import ./plan { Plan }
import ./ranking { Rank, is_no_worse, rank_of }
import ./routine { Routine }
import ./seating { Seater }
import ./trials { Trials }
import ./week_search { Search, Turn }

const short_round = 2_000
const long_round = 120_000  // These steps are enough to try every week for five teams.

// This is in the units of charges.stet, and comes to about five seconds.
pub const full_effort = 3_000_000_000

// Returns the best plan that it finds.
pub fn improve(
  first: Plan,
  distances: Distances,
  edit rng: Rng,
  max_effort: Int = full_effort,
  routine: Routine = Routine {},
) -> Plan {
  claim is_no_worse(result, first, routine)
  claim if routine.is_blank() and Weekday.all.all(day => first.splits_on(day).is_empty()) {
    result == first
  }

  rank = rank_of(first, routine)
  if routine.is_blank() and rank.splits == 0 { return first }

  seater = Seater { office: first.office, distances, routine }
  var search = Search(first, routine, Trials(first, seater, edit rng))
  while search.total_effort() < max_effort and not is_satisfied(search, rank) {
    // Most rounds are short, since one that starts badly spends all of its steps at a dead end.
    max_steps = if rng.chance(0.05) { long_round } else { short_round }
    turns = draw_turns(search.best, search.blank, edit rng)
    has_seen_all = search.try_weeks(turns, edit rng, max_steps, max_weeks: 1)
    if has_seen_all { break }
  }

  if search.rank < rank or not routine.is_blank() { search.round_off_and_trade_rooms(edit rng) }
  search.best
}

// No week avoids the splits that are left, and none was found that's more even than the first. With
// a saved plan, there may always be more to gain.
fn is_satisfied(search: Search, first: Rank) -> Bool {
  search.routine.is_blank()
    and search.rank.splits <= search.trials.unavoidable_splits
    and search.rank.crowding <= first.crowding
}

// One team, often a split one, goes first and takes any days. The rest try the days that they have
// before any others, so they move to make way for it, or to keep an overlap with it.
fn draw_turns(plan: Plan, blank: Draft, edit rng: Rng) -> List<Turn> {
  var turns = List<Turn>()
  for team, current in plan.week {
    var options = copy blank.options[team]
    rng.shuffle(edit options)
    options.sort_by(days => current.count(day => not days[Int(day)]))
    turns.push(Turn { team, options })
  }

  rng.shuffle(edit turns)
  splits = plan.splits_on(Weekday.all[rng.below(5)])
  leader = turns.find_where(turn => splits.any(split => split.team == turn.team)) else 0
  turns.swap(0, leader)
  rng.shuffle(edit turns[0].options)

  // Teams that have no choice go before all of those, so that a clash with one shows at once.
  turns.sorted_by(turn => turn.options.size > 1)
}
