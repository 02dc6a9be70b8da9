// Every plan is one of the weeks that the searches consider, so what they rule out has no plan.
part of schedule

// Its options are all that the office's teams accept, and its limits are the office's own.
spec fn is_posed_by(problem: Problem, office: Office) -> Bool {
  problem.options.size == office.teams.size
    and (every index, team in office.teams {
      every days: Days { problem.options[index].has(days) == accepts(team, days) }
    })
    and every limit in problem.limits { limit.describes(office) }
}

proof fn bound_applies_to_plan(blank: Draft, bound: Int?, plan: Plan) {
  spec problem = blank.problem()

  require is_posed_by(problem, plan.office) and problem.none_beats(blank.choices, bound)
  require every choice in blank.choices { choice is none }

  claim is_at_most(bound, missed_count(blank.overlaps, plan.week))

  week = choices_of(plan.week)
  prove every index, team in plan.office.teams { accepts(team, days_of(plan.week[index])) } by {
    shortage.its_days_are_accepted(plan, index)
  }

  prove every limit in problem.limits {
    every day in 0..5 { load_of(limit, week, day) <= limit.desk_count }
  } by {
    loads_agree(limit, plan.week, Weekday.all[day])
    capacity.no_plan_breaks(limit, plan, Weekday.all[day])
  }

  bound_applies(problem, blank.choices, bound, Week { choices: week })
}

proof fn loads_agree(limit: Limit, week: [List<Weekday>], day: Weekday) {
  claim load_of(limit, choices_of(week), Int(day)) == limit.load(week, day)
}

proof fn misses_agree(overlaps: [Overlap], week: [List<Weekday>]) {
  claim missed_of(overlaps, choices_of(week)) == missed_count(overlaps, week)
}

// Every plan misses all of the overlaps that were left out, and no week can miss more of them.
spec fn stand_in_for(hopeful: [Overlap], all: [Overlap], office: Office) -> Bool {
  left_out = all.size - hopeful.size
  (every plan: Plan {
    if plan.office == office {
      missed_count(all, plan.week) == missed_count(hopeful, plan.week) + left_out
    }
  })
    and every week: List<List<Weekday>> {
      missed_count(all, week) <= missed_count(hopeful, week) + left_out
    }
}
