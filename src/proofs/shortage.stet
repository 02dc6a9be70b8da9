part of shortage

// If `find` returns a shortage, no plan exists.
pub proof fn rules_out_every_plan(found: Shortage, plan: Plan) {
  claim not found.is_evident_in(plan.office)

  if found.is_evident_in(plan.office) {
    if found is :no_desk_suits(person) {
      day = a_day_of(plan.week[plan.office.people[person].team])
      seats = plan.seating[Int(day)]
      prove seats.count(seat => seat.person == person) == 1
      count_range(seats, seat => seat.person == person)
    }

    if found is :team_too_large(team, limit) {
      capacity.admits_teams_that_are_in(limit, plan, a_day_of(plan.week[team]), [team])
    }

    if found is :day_overbooked(day, teams, limit) {
      prove every team in teams { plan.week[team].has(day) } by { tied_team_is_in(plan, team, day) }
      capacity.admits_teams_that_are_in(limit, plan, day, teams)
    }

    if found is :week_overbooked(_, limit) {
      desk_days_add_up(limit, plan, plan.week.size)
      prove every day in Weekday.all { limit.load(plan.week, day) <= limit.desk_count } by {
        capacity.no_plan_breaks(limit, plan, day)
      }
    }
  }
}

spec fn a_day_of(days: [Weekday]) -> Weekday {
  claim if Weekday.all.count(day => days.has(day)) > 0 { days.has(result) }

  days.first() else :monday
}

pub proof fn tied_team_is_in(plan: Plan, team: Size, day: Weekday) {
  require plan.office.teams.get(team) is some(found) and is_tied_to(found, day)
  claim plan.week[team].has(day)
}

proof fn desk_days_add_up(limit: Limit, plan: Plan, count: Int) {
  require limit.demand.size == plan.week.size and 0 <= count <= plan.week.size
  claim range_list(0, count).sum(team => desk_days_of(plan.office, limit, team))
    == Weekday.all.sum(day => range_list(0, count).sum(team => limit.share(plan.week, day, team)))

  if count > 0 {
    desk_days_add_up(limit, plan, count - 1)
    prove desk_days_of(plan.office, limit, count - 1)
      == Weekday.all.sum(day => limit.share(plan.week, day, count - 1))
  }
}
