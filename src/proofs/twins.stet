// Why skipping one of two interchangeable days loses no week: its mirror image is as good.
part of exhaustive

spec fn Twins.are_alike_in(self, problem: Problem, choices: [Days?]) -> Bool {
  @earlier < @later < 5
    and (every options in problem.options {
      every days in options { options.has(mirrored(days, @earlier, @later)) }
    })
    and every choice in choices {
      if choice is some(days) { days[@earlier] == days[@later] }
    }
}

spec fn Twins.rule_out(self, days: Days) -> Bool {
  days.get(@later) == true and days.get(@earlier) == false
}

// No week that gives `team` one of the `tried` choices beats `bound`, apart from those that are
// skipped.
spec fn has_tried(
  problem: Problem,
  choices: [Days?],
  team: Int,
  twins: [Twins],
  tried: [Days],
  bound: Int?,
) -> Bool {
  0 <= team < choices.size and every days in tried {
    twins.any(pair => pair.rule_out(days))
      or problem.none_beats(choices.with_item_at(team, days), bound)
  }
}

proof fn skipping_loses_nothing(
  problem: Problem,
  choices: [Days?],
  team: Int,
  twins: [Twins],
  tried: [Days],
  bound: Int?,
) {
  require has_tried(problem, choices, team, twins, tried, bound)
  require team < problem.options.size and every days in problem.options[team] { tried.has(days) }
  require every pair in twins { pair.are_alike_in(problem, choices) }
  claim problem.none_beats(choices, bound)

  prove every week: Week {
    if problem.is_solved_by(week.choices, choices) {
      is_at_most(bound, missed_of(problem.overlaps, week.choices))
    }
  } by {
    week_is_covered(problem, choices, team, twins, tried, bound, week.choices)
  }
}

// Each mirroring moves one of the team's days earlier, so it ends at a week that wasn't skipped.
proof fn week_is_covered(
  problem: Problem,
  choices: [Days?],
  team: Int,
  twins: [Twins],
  tried: [Days],
  bound: Int?,
  week: [Days?],
) {
  require has_tried(problem, choices, team, twins, tried, bound)
  require team < problem.options.size and every days in problem.options[team] { tried.has(days) }
  require every pair in twins { pair.are_alike_in(problem, choices) }
  require problem.is_solved_by(week, choices)
  decreases lateness(week[team] else no_days)
  claim is_at_most(bound, missed_of(problem.overlaps, week))

  days = week[team] else no_days
  if twins.find_where(pair => pair.rule_out(days)) is some(at) {
    mirror_is_as_good(problem, choices, twins[at], week)
    week_is_covered(problem, choices, team, twins, tried, bound, twins[at].mirror(week))
  } else {
    // These days weren't skipped, so the search has been through every week that has them.
    bound_applies(problem, choices.with_item_at(team, days), bound, Week { choices: week })
  }
}

spec fn lateness(days: Days) -> Int {
  Int(days[1]) + 2 * Int(days[2]) + 3 * Int(days[3]) + 4 * Int(days[4])
}

spec fn Twins.mirror(self, week: [Days?]) -> [Days?] {
  week.map(choice => if choice is some(days) {
    some(mirrored(days, @earlier, @later))
  } else {
    none
  })
}

proof fn mirror_is_as_good(problem: Problem, choices: [Days?], pair: Twins, week: [Days?]) {
  require pair.are_alike_in(problem, choices) and problem.is_solved_by(week, choices)

  spec mirror = pair.mirror(week)
  claim problem.is_solved_by(mirror, choices)
  claim missed_of(problem.overlaps, mirror) == missed_of(problem.overlaps, week)

  prove every limit in problem.limits {
    every day in 0..5 {
      load_of(limit, mirror, day)
        == load_of(limit, week, counterpart(day, pair.earlier, pair.later))
    }
  }
}
