// Tries every week, skipping those that can't fit or can't beat the best so far. Only this search
// can show that no week fits, or that none has more overlaps.
import ./capacity { Limit }
import ./draft { Days, Draft, excess_means_overfull, load_after_change, no_days, swapped }
import ./proofs/problem {
  Problem, Week, are_apart, bound_applies, bound_can_drop, counterpart, days_at, is_at_most,
  load_of, mirrored, missed_of, misses_stay, share_of,
}
import ./proofs/sums

part proofs/spare_desks, proofs/twins

// If `is_complete`, nothing is better than `best`, and if that's none, no week fits.
pub data Outcome { best: Draft?, is_complete: Bool }

// `blank` has no team placed, and `known` is a week that fits. The effort is counted in steps and
// not in time, so that the same input gives the same plan on any machine.
pub fn search(blank: Draft, take known: Draft?, max_steps: Int) -> Outcome {
  proved require keeps_day_counts(blank.problem())
    and every choice in blank.choices { choice is none }
  proved require if known is some(week) { week.solves(blank.problem()) }
  claim if result.best is some(best) { best.solves(blank.problem()) }
  claim if result.is_complete {
    blank.problem().none_beats(blank.choices, result.best?.missed)
  }

  order = hardest_first(blank)
  var state = Search {
    draft: blank,
    outlooks: blank.limits.map(limit => outlooks_for(blank, limit, order)),
    order,
    best: known,
    steps_left: max_steps,
  }

  is_complete = state.explore(0, interchangeable_days(blank))
  Outcome { best: state.best, is_complete }
}

type Search {
  draft: Draft,
  order: List<Size>,
  outlooks: List<List<Outlook>>,  // By limit, and then by how many teams have been placed.
  best: Draft?,
  steps_left: Int,
}

// What the teams that aren't placed yet will ask of one limit. `usable[n]` is the most of n free
// desks that some of them could fill, which is often less than n, since a team comes in whole.
type Outlook { weekly_demand: Int, usable: List<Int> }

// Two days that nothing has told apart so far. Swapping them would give an equally good week.
type Twins { earlier: Size, later: Size }

// Places the teams from `depth` on in every way. Returns false if it ran out of steps.
fn Search.explore(edit self, depth: Size, twins: [Twins]) -> Bool {
  spec problem = (old @draft).problem()
  spec choices = old @draft.choices
  proved require @is_at(depth) and every pair in twins { pair.are_alike_in(problem, choices) }
  proved require if @best is some(best) { best.solves(problem) }
  claim identical(@draft.problem(), problem) and @order == old @order and @outlooks == old @outlooks
  claim if @best is some(best) { best.solves(problem) }
  claim is_at_most(@best?.missed, (old @best)?.missed)
  claim if result {
    @draft.choices == choices and problem.none_beats(choices, @best?.missed)
  }

  if not @could_improve() { return true }
  if not @has_spare_desks(depth) {
    proof bound_can_drop(problem, choices, none, @best?.missed)
    return true
  }

  if depth == @order.size {
    proof excess_means_overfull(@draft)
    @best = @draft
    return true
  }

  team = @order[depth]
  options = @draft.options[team].sorted_by(days => @draft.misses(team, days))
  for at, days in options {
    invariant identical(@draft.problem(), problem)
      and @order == old @order
      and @outlooks == old @outlooks
    invariant @draft.choices == choices and is_at_most(@best?.missed, (old @best)?.missed)
    invariant if @best is some(best) { best.solves(problem) }
    invariant has_tried(problem, choices, team, twins, options[..at], @best?.missed)

    if twins.any(pair => days[pair.later] and not days[pair.earlier]) { continue }
    if @steps_left == 0 { return false }
    @steps_left -= 1
    @draft.place(team, days)
    if not @explore(depth + 1, twins.filter(pair => days[pair.earlier] == days[pair.later])) {
      return false
    }

    @draft.place(team, none)
    if not @could_improve() { return true }
  }

  proof skipping_loses_nothing(problem, choices, team, twins, options, @best?.missed)
  true
}

fn Search.could_improve(self) -> Bool {
  claim if result { is_at_most(@draft.missed, @best?.missed) }
  claim if not result { @draft.problem().none_beats(@draft.choices, @best?.missed) } by {
    // Placing more teams never wins back an overlap.
    misses_stay(@draft.problem(), @draft.choices, @best?.missed)
  }

  if @best is some(best) { @draft.missed < best.missed } else { true }
}

fn Search.has_spare_desks(self, depth: Size) -> Bool {
  claim if result { @draft.excess <= 0 }
  claim if @is_at(depth) and not result { @draft.problem().none_beats(@draft.choices, none) } by {
    too_few_desks_means_no_week(self, depth)
  }

  if @draft.excess > 0 { return false }
  for index, limit in @draft.limits {
    outlook = @outlooks[index][depth]
    spare = @draft.loads[index].sum(load => outlook.usable[limit.desk_count - load])
    if spare < outlook.weekly_demand { return false }
  }

  true
}

fn hardest_first(blank: Draft) -> List<Size> {
  claim sums.are_among(result, blank.options.size)
  claim every team in 0..blank.options.size { result.any(other => other == team) }

  List.filled_by(blank.options.size, team => Size(team)).sorted_by(team => {
    (blank.options[team].size > 1, -blank.limits.sum(limit => limit.demand[team]))
  })
}

fn outlooks_for(blank: Draft, limit: Limit, order: [Size]) -> List<Outlook> {
  claim are_outlooks(result, blank.problem(), limit, order)

  var outlook = Outlook { weekly_demand: 0, usable: List.filled(limit.desk_count + 1, 0) }
  var outlooks: List<Outlook> = [outlook]
  for depth, team in reverse order {
    invariant outlook.is_for(blank.problem(), limit, order, depth)
    invariant outlooks.size == order.size - depth + 1
    invariant every at, earlier in outlooks {
      earlier.is_for(blank.problem(), limit, order, order.size - at)
    }

    demand = limit.demand[team]
    outlook.weekly_demand += demand * blank.options[team][0].count(is_in => is_in)
    for free in reverse demand..limit.desk_count + 1 {
      // Going downward, each count is built from one that doesn't include this team yet.
      invariant every at, count in outlook.usable {
        count == most_usable(limit, order, if at < free { depth + 1 } else { depth }, at)
      }

      outlook.usable[free] = max(outlook.usable[free], outlook.usable[free - demand] + demand)
    }

    outlooks.push(outlook)
  }

  outlooks.reversed()
}

fn interchangeable_days(blank: Draft) -> List<Twins> {
  claim every pair in result { pair.are_alike_in(blank.problem(), []) }

  var twins = List<Twins>()
  for later in 0..5 {
    for earlier in 0..later {
      if blank.options.all(
        options => options.all(days => options.has(swapped(days, earlier, later)))
      ) {
        twins.push(Twins { earlier, later })
      }
    }
  }

  twins
}
