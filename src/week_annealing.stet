// Moves teams from day to day in search of a good week, by simulated annealing. With more than a
// dozen teams, this gets much further than trying the weeks in order does.
import random { Rng }
import ./draft { Days, Draft, excess_means_overfull, swapped }
import ./proofs/problem { is_at_most, missed_of }
import ./routine { Routine }

const rounds = 8
const hottest = 1.0  // Costs and temperatures are measured in missed overlaps.
const coldest = 0.08

// Draws the walk toward a saved plan. Each lost day beyond the `allowance` costs `price`.
pub data Pull { routine: Routine = Routine {}, allowance: Int = 0, price: F64 = 0.0 }

// Returns the best week that it finds within the limits: the one with the fewest lost days, then
// the fewest missed overlaps, and then the most even attendance. That's never worse than `start`,
// if `start` fits.
// `max_penalty` is the most that it charges for each desk that a day is short of along the way.
pub fn improve(
  take start: Draft,
  steps: Int,
  edit rng: Rng,
  max_penalty: F64 = 5.0,
  pull: Pull = Pull {},
) -> Draft? {
  spec problem = (old start).problem()
  claim if result is some(best) { best.solves(problem) }
  claim if (old start).solves(problem) and pull.routine.is_blank() {
    result is some(best) and best.missed <= (old start).missed
  }

  for team in 0..start.choices.size {
    invariant if (old start).solves(problem) { start.choices == (old start).choices }

    if start.choices[team] is none { start.place(team, any_days_for(start, team, edit rng)) }
  }

  proof excess_means_overfull(start)
  var walk = Walk { lost: pull.routine.lost_in(start), draft: start, max_penalty, pull }
  walk.keep_if_best()
  spec at_first = walk.fewest_missed()
  for _ in 0..rounds {
    invariant identical(walk.draft.problem(), problem) and identical(walk.pull, pull)
    invariant if pull.routine.is_blank() { is_at_most(walk.fewest_missed(), at_first) }

    walk.cool(steps / rounds, edit rng)
  }

  best = try walk.best
  var draft = take walk.draft
  for team, choice in best.choices { draft.place(team, choice) }

  prove draft.choices == best.choices
  draft
}

fn any_days_for(draft: Draft, team: Size, edit rng: Rng) -> Days {
  rng.choice(draft.options[team]) else panic("every team has some choice of days")
}

type Best { rank: (Int, Int, Int), choices: List<Days?> }

// The walk may overfill a day on its way to a better week, at a cost of `penalty` for each desk.
type Walk {
  draft: Draft,
  pull: read Pull,
  lost: Int,
  max_penalty: F64,
  penalty: F64 = 0.3,
  best: Best? = none,
}
  claim every choice in @draft.choices { choice is not none }
  claim if @best is some(best) {
    @draft.problem().fits(best.choices) and best.rank.1 == missed_of(@draft.overlaps, best.choices)
  }
  claim if @pull.routine.is_blank() { @lost == 0 and (@best?.rank.0 else 0) == 0 }

spec fn Walk.fewest_missed(self) -> Int? {
  if @best is some(best) { best.rank.1 } else { none }
}

// It's still on the same problem, and with no days to lose, its best week misses no more.
spec fn Walk.follows(self, earlier: Walk) -> Bool {
  identical(@draft.problem(), earlier.draft.problem())
    and identical(@pull, earlier.pull)
    and (not @pull.routine.is_blank() or is_at_most(@fewest_missed(), earlier.fewest_missed()))
}

fn Walk.cool(edit self, steps: Int, edit rng: Rng) {
  claim @follows(old self)

  cooling = (coldest / hottest).pow(1.0 / F64(max(steps, 1)))
  var temperature = hottest
  for _ in 0..steps {
    temperature *= cooling
    @step(tolerance: -temperature * (1.0 - rng.float()).ln(), edit rng)
    @keep_if_best()

    // A fixed penalty would be too low to ever fit a full floor, or too high to roam a roomy one.
    // This settles where the walk fits about a fifth of the time.
    @penalty =
      (@penalty * if @draft.excess > 0 { 1.0001 } else { 0.9996 }).clamp(0.02, @max_penalty)
  }
}

// Gives one team other days, and sometimes has a second team make way by moving the opposite way.
fn Walk.step(edit self, tolerance: F64, edit rng: Rng) {
  claim @follows(old self)

  cost = @cost()
  team = rng.below(@draft.choices.size)
  other = rng.below(@draft.choices.size)
  (ours, theirs) = (@days_of(team), @days_of(other))
  days = any_days_for(@draft, team, edit rng)
  if days == ours { return }

  @place(team, days)
  if other != team and rng.chance(0.7) { @make_way(other, before: ours, after: days) }
  if @cost() - cost > tolerance {
    @place(other, theirs)
    @place(team, ours)
  }
}

// Moves `team` from a day that another team has just joined to one that it has just left.
fn Walk.make_way(edit self, team: Size, before: Days, after: Days) {
  claim @follows(old self)

  days = @days_of(team)
  for joined in 0..5 {
    if before[joined] or not after[joined] or not days[joined] { continue }
    for left in 0..5 {
      if not before[left] or after[left] or days[left] { continue }
      moved = swapped(days, joined, left)
      if @draft.options[team].has(moved) { return @place(team, moved) }
    }
  }
}

fn Walk.place(edit self, team: Size, days: Days) {
  claim @follows(old self)

  @lost += @pull.routine.lost_by(team, days) - @pull.routine.lost_by(team, @days_of(team))
  @draft.place(team, days)
}

fn Walk.days_of(self, team: Size) -> Days {
  @draft.choices[team] else panic("every team is placed before the walk starts")
}

fn Walk.cost(self) -> F64 {
  desks = F64(@draft.limits[0].desk_count)
  F64(@draft.missed)
    + @penalty * F64(@draft.excess)
    + 4.0 * F64(@draft.crowding()) / (desks * desks)
    + @pull.price * F64(max(@lost - @pull.allowance, 0))
}

fn Walk.keep_if_best(edit self) {
  claim @follows(old self)
  claim if @draft.excess <= 0 and @pull.routine.is_blank() {
    is_at_most(@fewest_missed(), @draft.missed)
  }

  if @draft.excess > 0 { return }
  proof excess_means_overfull(@draft)
  rank = (@lost, @draft.missed, @draft.crowding())
  if @best is some(best) and best.rank <= rank { return }
  @best = Best { rank, choices: @draft.choices }
}
