// The order of plans, as README.md gives it.
import ./office { Weekday }
import ./plan { Plan, missed_count }
import ./routine { Routine }

// How good a plan is. Less is better, and the earlier fields matter most.
pub data Rank { lost: Int, missed: Int, splits: Int, moves: Int, crowding: Int }

pub Rank is Ordered

pub fn rank_of(plan: Plan, routine: Routine) -> Rank {
  claim result.describes(plan, routine)

  Rank {
    lost: routine.lost_days(plan),
    missed: plan.missed_overlaps().size,
    splits: Weekday.all.sum(day => plan.splits_on(day).size),
    moves: routine.moves(plan),
    crowding: plan.seating.sum(seats => seats.size * seats.size),
  }
}

pub spec fn Rank.describes(self, plan: Plan, routine: Routine) -> Bool {
  (@lost, @missed, @splits, @moves, @crowding) == faults_of(plan, routine)
}

// Lost days come first, then missed overlaps, the splits that the report lists, moves, and last
// uneven attendance. With no saved plan, there are no lost days or moves.
pub spec fn faults_of(plan: Plan, routine: Routine) -> (Int, Int, Int, Int, Int) {
  splits = Weekday.all.sum(day => plan.splits_on(day).size)
  squares = plan.seating.sum(seats => seats.size * seats.size)
  missed = missed_count(plan.office.overlaps, plan.week)
  (routine.lost_days(plan), missed, splits, routine.moves(plan), squares)
}

pub spec fn is_no_worse(plan: Plan, earlier: Plan, routine: Routine) -> Bool {
  identical(plan.office, earlier.office) and faults_of(plan, routine) <= faults_of(earlier, routine)
}
