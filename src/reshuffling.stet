// Moves teams from day to day in search of a good week, by simulated annealing. With more than a
// dozen teams, this gets much further than trying the weeks in order does.
import random { Rng }
import ./draft { Days, Draft, excess_means_overfull, swapped }
import ./proofs/problem { is_at_most, missed_of }

const rounds = 8
const hottest = 1.0  // Costs and temperatures are measured in missed overlaps.
const coldest = 0.08

// Returns the best week that it finds within the limits: the one with the fewest missed overlaps,
// and then the most even attendance. That's never worse than `start`, if `start` fits.
// `max_penalty` is the most that it charges for each desk that a day is short of along the way.
pub fn improve(take start: Draft, steps: Int, edit rng: Rng, max_penalty: F64 = 5.0) -> Draft? {
  spec problem = (old start).problem()
  claim if result is some(best) { best.solves(problem) }
  claim if (old start).solves(problem) {
    result is some(best) and best.missed <= (old start).missed
  }

  for team in 0..start.choices.size {
    invariant every done in 0..team { start.choices[done] is not none }
    invariant if (old start).solves(problem) { start.choices == (old start).choices }

    if start.choices[team] is none { start.place(team, any_days_for(start, team, edit rng)) }
  }

  proof excess_means_overfull(start)
  var walk = Walk { draft: start, max_penalty }
  walk.keep_if_best()
  spec at_first = walk.fewest_missed()
  for _ in 0..rounds {
    invariant identical(walk.draft.problem(), problem)
      and is_at_most(walk.fewest_missed(), at_first)

    walk.cool(steps / rounds, edit rng)
  }

  best = try walk.best
  var draft = take walk.draft
  for team, choice in best.choices { draft.place(team, choice) }

  prove draft.choices == best.choices
  draft
}

fn any_days_for(draft: Draft, team: Size, edit rng: Rng) -> Days {
  rng.choice(draft.options[team]) else panic("every team has some choice of days")
}

type Best { rank: (Int, Int), choices: List<Days?> }

// The walk may overfill a day on its way to a better week, at a cost of `penalty` for each desk.
type Walk { draft: Draft, max_penalty: F64, penalty: F64 = 0.3, best: Best? = none }
  claim every choice in @draft.choices { choice is not none }
  claim if @best is some(best) {
    @draft.problem().fits(best.choices) and best.rank.0 == missed_of(@draft.overlaps, best.choices)
  }

spec fn Walk.fewest_missed(self) -> Int? {
  if @best is some(best) { best.rank.0 } else { none }
}

// It's still on the same problem, and its best week is no worse.
spec fn Walk.follows(self, earlier: Walk) -> Bool {
  identical(@draft.problem(), earlier.draft.problem())
    and is_at_most(@fewest_missed(), earlier.fewest_missed())
}

fn Walk.cool(edit self, steps: Int, edit rng: Rng) {
  claim @follows(old self)

  cooling = (coldest / hottest).pow(1.0 / F64(max(steps, 1)))
  var temperature = hottest
  for _ in 0..steps {
    temperature *= cooling
    @step(tolerance: -temperature * (1.0 - rng.float()).ln(), edit rng)
    @keep_if_best()

    // A fixed penalty would be too low to ever fit a full floor, or too high to roam a roomy one.
    // This settles where the walk fits about a fifth of the time.
    @penalty =
      (@penalty * if @draft.excess > 0 { 1.0001 } else { 0.9996 }).clamp(0.02, @max_penalty)
  }
}

// Gives one team other days, and sometimes has a second team make room by moving the opposite way.
fn Walk.step(edit self, tolerance: F64, edit rng: Rng) {
  claim @follows(old self)

  cost = @cost()
  team = rng.below(@draft.choices.size)
  other = rng.below(@draft.choices.size)
  (ours, theirs) = (@days_of(team), @days_of(other))
  days = any_days_for(@draft, team, edit rng)
  if days == ours { return }

  @draft.place(team, days)
  if other != team and rng.chance(0.7) { @make_room(other, before: ours, after: days) }
  if @cost() - cost > tolerance {
    @draft.place(other, theirs)
    @draft.place(team, ours)
  }
}

// Moves `team` from a day that another team has just joined to one that it has just left.
fn Walk.make_room(edit self, team: Size, before: Days, after: Days) {
  claim @follows(old self)

  days = @days_of(team)
  for joined in 0..5 {
    if before[joined] or not after[joined] or not days[joined] { continue }
    for left in 0..5 {
      if not before[left] or after[left] or days[left] { continue }
      moved = swapped(days, joined, left)
      if @draft.options[team].has(moved) { return @draft.place(team, moved) }
    }
  }
}

fn Walk.days_of(self, team: Size) -> Days {
  @draft.choices[team] else panic("every team is placed before the walk starts")
}

fn Walk.cost(self) -> F64 {
  desks = F64(@draft.limits[0].desk_count)
  F64(@draft.missed)
    + @penalty * F64(@draft.excess)
    + 4.0 * F64(@draft.crowding()) / (desks * desks)
}

fn Walk.keep_if_best(edit self) {
  claim @follows(old self)
  claim if @draft.excess <= 0 { is_at_most(@fewest_missed(), @draft.missed) }

  if @draft.excess > 0 { return }
  proof excess_means_overfull(@draft)
  rank = (@draft.missed, @draft.crowding())
  if @best is some(best) and best.rank <= rank { return }
  @best = Best { rank, choices: @draft.choices }
}
