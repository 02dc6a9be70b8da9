// Why `has_spare_desks` never turns away a draft that could have been completed.
part of exhaustive

// The outlook is right for the teams from `depth` on.
spec fn Outlook.is_for(self, problem: Problem, limit: Limit, order: [Size], depth: Int) -> Bool {
  @weekly_demand == weekly_demand_from(problem, limit, order, depth)
    and @usable.size == limit.desk_count + 1
    and every free, count in @usable { count == most_usable(limit, order, depth, free) }
}

spec fn weekly_demand_from(problem: Problem, limit: Limit, order: [Size], depth: Int) -> Int {
  decreases order.size - depth

  team = order.get(depth) else return 0
  (limit.demand.get(team) else 0) * day_count_of(problem, team)
    + weekly_demand_from(problem, limit, order, depth + 1)
}

spec fn day_count_of(problem: Problem, team: Int) -> Int {
  options = problem.options.get(team) else return 0
  days = options.first() else return 0
  days.count(is_in => is_in)
}

spec fn most_usable(limit: Limit, order: [Size], depth: Int, free: Int) -> Int {
  decreases order.size - depth

  team = order.get(depth) else return 0
  demand = limit.demand.get(team) else 0
  without = most_usable(limit, order, depth + 1, free)
  if demand > free {
    without
  } else {
    max(without, most_usable(limit, order, depth + 1, free - demand) + demand)
  }
}

// What the teams from `depth` on ask of a limit on one day of `week`.
spec fn load_from(limit: Limit, week: [Days?], day: Int, order: [Size], depth: Int) -> Int {
  decreases order.size - depth
  claim result >= 0

  team = order.get(depth) else return 0
  share_of(limit, week, day, team) + load_from(limit, week, day, order, depth + 1)
}

proof fn load_is_usable(
  limit: Limit,
  week: [Days?],
  day: Int,
  order: [Size],
  depth: Int,
  free: Int,
) {
  require load_from(limit, week, day, order, depth) <= free
  decreases order.size - depth
  claim load_from(limit, week, day, order, depth) <= most_usable(limit, order, depth, free)

  if order.get(depth) is some(team) {
    load_is_usable(limit, week, day, order, depth + 1, free - share_of(limit, week, day, team))
  }
}

proof fn loads_add_up(problem: Problem, limit: Limit, week: [Days?], order: [Size], depth: Int) {
  require every team in order {
    days_at(week, team) is some(days) and days.count(is_in => is_in) == day_count_of(problem, team)
  }

  decreases order.size - depth
  claim weekly_demand_from(problem, limit, order, depth)
    == [0, 1, 2, 3, 4].sum(day => load_from(limit, week, day, order, depth))

  if order.get(depth) is some(team) {
    loads_add_up(problem, limit, week, order, depth + 1)
    prove (limit.demand.get(team) else 0) * day_count_of(problem, team)
      == [0, 1, 2, 3, 4].sum(day => share_of(limit, week, day, team))
  }
}

// The teams that aren't placed yet come on top of those that are.
proof fn load_is_added(
  limit: Limit,
  week: [Days?],
  choices: [Days?],
  day: Int,
  order: [Size],
  depth: Int,
) {
  require week.size == choices.size
    and sums.are_among(order, week.size)
    and 0 <= depth <= order.size
  require every at in depth..order.size { choices[order[at]] is none }
  require every team, choice in choices { choice is none or choice == week[team] }
  decreases order.size - depth
  claim load_of(limit, choices, day) + load_from(limit, week, day, order, depth)
    <= load_of(limit, week, day)

  if order.get(depth) is some(team) {
    load_is_added(limit, week, choices.with_item_at(team, week[team]), day, order, depth + 1)
    load_after_change(limit, choices, team, week[team], day)
  }
}

proof fn too_few_desks_means_no_week(search: Search, depth: Size) {
  spec current = search.draft

  require search.is_at(depth)
  require current.excess > 0
    or any index in 0..current.limits.size { not search.has_spare_desks_in(index, depth) }

  claim current.problem().none_beats(current.choices, none)

  prove every week: Week {
    not current.problem().is_solved_by(week.choices, current.choices)
  } by {
    prove every index in 0..current.limits.size { search.has_spare_desks_in(index, depth) } by {
      leaves_spare_desks(search, depth, index, week.choices)
    }

    excess_means_overfull(current)
  }
}

proof fn leaves_spare_desks(search: Search, depth: Size, index: Int, week: [Days?]) {
  require search.is_at(depth) and search.draft.problem().is_solved_by(week, search.draft.choices)
  require 0 <= index < search.draft.limits.size
  claim search.has_spare_desks_in(index, depth)

  limit = search.draft.limits[index]
  loads_add_up(search.draft.problem(), limit, week, search.order, depth)
  prove every day in 0..5 {
    0 <= search.draft.loads[index][day] <= limit.desk_count
      and load_from(limit, week, day, search.order, depth) <= most_usable(
        limit,
        search.order,
        depth,
        limit.desk_count - search.draft.loads[index][day],
      )
  } by {
    load_is_added(limit, week, search.draft.choices, day, search.order, depth)
    load_is_usable(
      limit,
      week,
      day,
      search.order,
      depth,
      limit.desk_count - search.draft.loads[index][day],
    )
  }
}

spec fn Search.has_spare_desks_in(self, index: Int, depth: Int) -> Bool {
  (some(limit), some(loads), some(outlooks)) =
    (@draft.limits.get(index), @draft.loads.get(index), @outlooks.get(index)) else return false
  outlook = outlooks.get(depth) else return false
  (every load in loads { 0 <= load <= limit.desk_count })
    and loads.sum(load => outlook.usable.get(limit.desk_count - load) else 0)
      >= outlook.weekly_demand
}

// The search is set up for its problem, and has placed just the first `depth` teams of its order.
spec fn Search.is_at(self, depth: Int) -> Bool {
  is_set_up(@draft.problem(), @order, @outlooks)
    and 0 <= depth <= @order.size
    and every at, team in @order {
      team < @draft.choices.size and (@draft.choices[team] is none) == (at >= depth)
    }
}

spec fn is_set_up(problem: Problem, order: [Size], outlooks: [List<Outlook>]) -> Bool {
  sums.are_among(order, problem.options.size)
    and (every team in 0..problem.options.size { order.any(other => other == team) })
    and keeps_day_counts(problem)
    and outlooks.size == problem.limits.size
    and every index, limit in problem.limits {
      are_outlooks(outlooks[index], problem, limit, order)
    }
}

spec fn are_outlooks(outlooks: [Outlook], problem: Problem, limit: Limit, order: [Size]) -> Bool {
  outlooks.size == order.size + 1
    and every depth, outlook in outlooks { outlook.is_for(problem, limit, order, depth) }
}

// All of a team's options have the same number of days.
pub spec fn keeps_day_counts(problem: Problem) -> Bool {
  every team, options in problem.options {
    every days in options { days.count(is_in => is_in) == day_count_of(problem, team) }
  }
}
