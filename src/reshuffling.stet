// Moves teams from day to day in search of a good week, by simulated annealing. With more than a
// dozen teams, this gets much further than trying the weeks in order does.
import random { Rng }
import ./draft { Days, Draft, swapped }

const rounds = 8
const hottest = 1.0  // Costs and temperatures are measured in missed overlaps.
const coldest = 0.08

// Returns the best week that it finds within the limits: the one with the fewest missed overlaps,
// and then the most even attendance. That's never worse than `start`, if `start` fits.
pub fn improve(take start: Draft, steps: Int, edit rng: Rng) -> Draft? {
  for team in 0..start.choices.size {
    if start.choices[team] is none { start.place(team, rng.choice(start.options[team])) }
  }

  var walk = Walk { draft: start }
  walk.keep_if_best()
  for _ in 0..rounds { walk.cool(steps / rounds, edit rng) }

  best = try walk.best
  for team, choice in best.choices { walk.draft.place(team, choice) }
  walk.draft
}

type Best { rank: (Int, Int), choices: List<Days?> }

// The walk may overfill a day on its way to a better week, at a cost of `penalty` for each desk.
type Walk { draft: Draft, penalty: F64 = 0.3, best: Best? = none }

fn Walk.cool(edit self, steps: Int, edit rng: Rng) {
  cooling = (coldest / hottest).pow(1.0 / F64(max(steps, 1)))
  var temperature = hottest
  for _ in 0..steps {
    temperature *= cooling
    @step(tolerance: -temperature * (1.0 - rng.float()).ln(), edit rng)
    @keep_if_best()

    // A fixed penalty would be too low to ever fit a full floor, or too high to roam a roomy one.
    // This settles where the walk fits about a fifth of the time.
    @penalty = (@penalty * if @draft.excess > 0 { 1.0001 } else { 0.9996 }).clamp(0.02, 5.0)
  }
}

// Gives one team other days, and sometimes has a second team make room by moving the opposite way.
fn Walk.step(edit self, tolerance: F64, edit rng: Rng) {
  cost = @cost()
  team = rng.below(@draft.choices.size)
  other = rng.below(@draft.choices.size)
  (ours, theirs) = (@days_of(team), @days_of(other))
  days = rng.choice(@draft.options[team]) else panic("every team has some choice of days")
  if days == ours { return }

  @draft.place(team, days)
  if other != team and rng.chance(0.7) { @make_room(other, before: ours, after: days) }
  if @cost() - cost > tolerance {
    @draft.place(other, theirs)
    @draft.place(team, ours)
  }
}

// Moves `team` from a day that another team has just joined to one that it has just left.
fn Walk.make_room(edit self, team: Size, before: Days, after: Days) {
  days = @days_of(team)
  for joined in 0..5 {
    if before[joined] or not after[joined] or not days[joined] { continue }
    for left in 0..5 {
      if not before[left] or after[left] or days[left] { continue }
      moved = swapped(days, joined, left)
      if @draft.options[team].has(moved) { return @draft.place(team, moved) }
    }
  }
}

fn Walk.days_of(self, team: Size) -> Days {
  @draft.choices[team] else panic("every team is placed before the walk starts")
}

fn Walk.cost(self) -> F64 {
  desks = F64(@draft.limits[0].desk_count)
  F64(@draft.missed) + @penalty * F64(@draft.excess) + 4.0 * F64(@crowding()) / (desks * desks)
}

// This is least when the days are equally busy, which leaves each some room to keep teams together.
// The first limit is the whole floor's.
fn Walk.crowding(self) -> Int { @draft.loads[0].sum(load => load * load) }

fn Walk.keep_if_best(edit self) {
  if @draft.excess > 0 { return }
  rank = (@draft.missed, @crowding())
  if @best is some(best) and best.rank <= rank { return }
  @best = Best { rank, choices: @draft.choices }
}
