part of capacity

// No plan breaks a limit: each person who counts toward it has a desk of their own in its group.
pub proof fn no_plan_breaks(limit: Limit, plan: Plan, day: Weekday) {
  require limit.describes(plan.office)
  claim limit.load(plan.week, day) <= limit.desk_count

  people = plan.office.people
  seats = plan.seating[Int(day)]
  load_counts_people(limit, plan, day, plan.week.size)

  confined = sums.positions(people.map(person => is_confined(limit, plan, day, person)))
  group =
    sums.positions(plan.office.floor.desks.map(desk => covers_any(desk.equipment, limit.kinds)))
  prove every person in confined {
    group.has(desk_of(seats, person))
      and seats.any(seat => seat.person == person and seat.desk == desk_of(seats, person))
  } by {
    sits_in_group(limit, plan, day, person)
  }

  pigeonhole(confined, person => desk_of(seats, person), group)
}

// So it admits any teams that some plan has in together.
pub proof fn admits_teams_that_are_in(limit: Limit, plan: Plan, day: Weekday, teams: [Size]) {
  require limit.describes(plan.office) and sums.are_among(teams, plan.week.size)
  require every team in teams { plan.week[team].has(day) }
  claim teams.sum(team => limit.demand.get(team) else 0) <= limit.desk_count

  no_plan_breaks(limit, plan, day)
  shares = range_list(0, plan.week.size).map(team => limit.share(plan.week, day, team))
  sums.some_are_at_most_all(teams, shares)
  sum_same(teams, team => shares.get(team) else 0, team => limit.demand.get(team) else 0)
}

spec fn is_confined(limit: Limit, plan: Plan, day: Weekday, person: Person) -> Bool {
  plan.week.get(person.team) is some(days)
    and days.has(day)
    and covers_any(person.needs, limit.kinds)
}

spec fn desk_of(seats: [Seat], person: Int) -> Int {
  at = seats.find_where(seat => seat.person == person) else return -1
  seats[at].desk
}

proof fn sits_in_group(limit: Limit, plan: Plan, day: Weekday, person: Int) {
  require 0 <= person < plan.office.people.size
    and is_confined(limit, plan, day, plan.office.people[person])

  spec seats = plan.seating[Int(day)]
  spec desk = desk_of(seats, person)
  claim seats.any(seat => seat.person == person and seat.desk == desk)
  claim plan.office.floor.desks.get(desk) is some(found)
    and covers_any(found.equipment, limit.kinds)

  prove seats.count(seat => seat.person == person) == 1
}

proof fn load_counts_people(limit: Limit, plan: Plan, day: Weekday, count: Int) {
  require limit.describes(plan.office) and 0 <= count <= plan.week.size
  claim range_list(0, count).sum(team => limit.share(plan.week, day, team))
    == plan.office.people.count(
      person => person.team < count and is_confined(limit, plan, day, person)
    )

  if count > 0 { load_counts_people(limit, plan, day, count - 1) }
}
