// The choice of days as the searches see it, in words that their claims can use.
import ../capacity { Limit }
import ../draft { Days }
import ../office { Overlap, Weekday }

// What the searches have to solve. It stays the same as teams are placed.
pub spec data Problem { limits: List<Limit>, options: List<List<Days>>, overlaps: List<Overlap> }

pub spec fn load_of(limit: Limit, choices: [Days?], day: Int) -> Int {
  range_list(0, choices.size).sum(team => share_of(limit, choices, day, team))
}

pub spec fn share_of(limit: Limit, choices: [Days?], day: Int, team: Int) -> Int {
  if days_at(choices, team) is some(days) and (days.get(day) else false) {
    limit.demand.get(team) else 0
  } else {
    0
  }
}

pub spec fn missed_of(overlaps: [Overlap], choices: [Days?]) -> Int {
  overlaps.count(
    overlap => are_apart(days_at(choices, overlap.first), days_at(choices, overlap.second))
  )
}

pub spec fn days_at(choices: [Days?], team: Int) -> Days? {
  if 0 <= team < choices.size { choices[team] } else { none }
}

// Both teams are placed, and they share no day.
pub spec fn are_apart(ours: Days?, theirs: Days?) -> Bool {
  ours is some(a) and theirs is some(b) and every day in 0..5 { not (a[day] and b[day]) }
}

// Every team is placed, and no day is over a limit.
pub spec fn Problem.fits(self, week: [Days?]) -> Bool {
  week.size == @options.size
    and (every choice in week { choice is not none })
    and every limit in @limits {
      every day in 0..5 { load_of(limit, week, day) <= limit.desk_count }
    }
}

// `week` fits, gives each team days that it accepts, and keeps those that `choices` has given.
pub spec fn Problem.is_solved_by(self, week: [Days?], choices: [Days?]) -> Bool {
  @fits(week)
    and choices.size == week.size
    and (every team, choice in week { choice is some(days) and @options[team].has(days) })
    and every team, choice in choices { choice is none or choice == week[team] }
}

pub spec data Week { choices: List<Days?> }

// However `choices` is completed, at least `bound` overlaps are missed. A bound of none means that
// it can't be completed at all.
pub spec fn Problem.none_beats(self, choices: [Days?], bound: Int?) -> Bool {
  opaque

  every week: Week {
    if @is_solved_by(week.choices, choices) {
      is_at_most(bound, missed_of(@overlaps, week.choices))
    }
  }
}

pub proof fn bound_applies(problem: Problem, choices: [Days?], bound: Int?, week: Week) {
  require problem.none_beats(choices, bound) and problem.is_solved_by(week.choices, choices)
  claim is_at_most(bound, missed_of(problem.overlaps, week.choices))
}

pub proof fn bound_can_drop(problem: Problem, choices: [Days?], bound: Int?, lower: Int?) {
  require problem.none_beats(choices, bound) and is_at_most(lower, bound)
  claim problem.none_beats(choices, lower)
}

// Placing more teams never wins back an overlap.
pub proof fn misses_stay(problem: Problem, choices: [Days?], bound: Int?) {
  require is_at_most(bound, missed_of(problem.overlaps, choices))
  claim problem.none_beats(choices, bound)
}

// Here none stands for infinity.
pub spec fn is_at_most(bound: Int?, other: Int?) -> Bool {
  high = other else return true
  bound is some(low) and low <= high
}

// The days with `a` and `b` swapped.
pub spec fn mirrored(days: Days, a: Int, b: Int) -> Days {
  claim if 0 <= a < 5 and 0 <= b < 5 {
    every day in 0..5 { result[day] == days[counterpart(day, a, b)] }
  }

  if not (0 <= a < 5 and 0 <= b < 5) { return days }
  var swapped = days
  swapped[a] = days[b]
  swapped[b] = days[a]
  swapped
}

pub spec fn counterpart(day: Int, a: Int, b: Int) -> Int {
  if day == a { b } else if day == b { a } else { day }
}

// A plan's week, in the form that a draft has it.
pub spec fn choices_of(week: [List<Weekday>]) -> [Days?] { week.map(days => some(days_of(days))) }

pub spec fn days_of(days: [Weekday]) -> Days {
  claim every day in Weekday.all { result[Int(day)] == days.has(day) }

  [
    days.has(:monday),
    days.has(:tuesday),
    days.has(:wednesday),
    days.has(:thursday),
    days.has(:friday),
  ]
}
