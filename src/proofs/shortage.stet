part of shortage

// If `find` returns a shortage, no plan exists.
pub proof fn rules_out_every_plan(found: Shortage, plan: Plan) {
  claim not found.is_evident_in(plan.office)

  if found.is_evident_in(plan.office) {
    if found is :no_desk_suits(person) {
      day = a_day_of(plan.week[plan.office.people[person].team])
      seats = plan.seating[Int(day)]
      prove seats.count(seat => seat.person == person) == 1
      count_range(seats, seat => seat.person == person)
    }

    if found is :team_too_large(team, limit) {
      capacity.admits_teams_that_are_in(limit, plan, a_day_of(plan.week[team]), [team])
    }

    if found is :day_overbooked(day, teams, limit) {
      capacity.admits_teams_that_are_in(limit, plan, day, teams)
    }

    if found is :week_overbooked(_, limit) {
      desk_days_add_up(limit, plan, plan.week.size)
      prove every day in Weekday.all { limit.load(plan.week, day) <= limit.desk_count } by {
        capacity.no_plan_breaks(limit, plan, day)
      }
    }
  }
}

spec fn a_day_of(days: [Weekday]) -> Weekday {
  claim if Weekday.all.count(day => days.has(day)) > 0 { days.has(result) }

  days.first() else :monday
}

pub proof fn tied_team_is_in(plan: Plan, team: Size, day: Weekday) {
  require plan.office.teams.get(team) is some(found) and is_tied_to(found, day)
  claim plan.week[team].has(day)
}

proof fn desk_days_add_up(limit: Limit, plan: Plan, count: Int) {
  require limit.demand.size == plan.week.size and 0 <= count <= plan.week.size
  claim range_list(0, count).sum(team => desk_days_of(plan.office, limit, team))
    == Weekday.all.sum(day => range_list(0, count).sum(team => limit.share(plan.week, day, team)))

  if count > 0 {
    desk_days_add_up(limit, plan, count - 1)
    prove desk_days_of(plan.office, limit, count - 1)
      == Weekday.all.sum(day => limit.share(plan.week, day, count - 1))
  }
}

pub proof fn its_days_are_accepted(plan: Plan, team: Int) {
  require 0 <= team < plan.office.teams.size
  claim draft.accepts(plan.office.teams[team], days_of(plan.week[team]))
}

spec fn could_meet_on(office: Office, overlap: Overlap, day: Weekday) -> Bool {
  could_come_on(office, overlap.first, day) and could_come_on(office, overlap.second, day)
}

spec fn could_come_on(office: Office, team: Int, day: Weekday) -> Bool {
  office.teams.get(team) is some(found)
    and any days: draft.Days { draft.accepts(found, days) and days[Int(day)] }
}

spec fn come_if_they_meet(office: Office, overlap: Overlap, day: Weekday, teams: [Size]) -> Bool {
  sums.are_among(teams, office.teams.size) and every team in teams {
    team == overlap.first or team == overlap.second or is_tied_to(office.teams[team], day)
  }
}

// If a plan has the overlap on `day`, then `obstacle` finds nothing against that day.
proof fn meeting_is_possible(plan: Plan, limits: [Limit], overlap: Overlap, day: Weekday) {
  require plan.office.overlaps.has(overlap)
    and every limit in limits { limit.describes(plan.office) }
  require plan.week[overlap.first].has(day) and plan.week[overlap.second].has(day)
  claim could_meet_on(plan.office, overlap, day)
  claim every teams: List<Size> {
    if come_if_they_meet(plan.office, overlap, day, teams) {
      every limit in limits {
        teams.sum(team => limit.demand.get(team) else 0) <= limit.desk_count
      }
    }
  } by {
    prove every team in teams {
      if is_tied_to(plan.office.teams[team], day) { plan.week[team].has(day) }
    } by {
      tied_team_is_in(plan, team, day)
    }

    prove every limit in limits {
      teams.sum(team => limit.demand.get(team) else 0) <= limit.desk_count
    } by {
      capacity.admits_teams_that_are_in(limit, plan, day, teams)
    }
  }

  its_days_are_accepted(plan, overlap.first)
  its_days_are_accepted(plan, overlap.second)
}
