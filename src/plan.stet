// A finished plan. The searches that propose one are free to be clever, because nothing becomes a
// Plan, and so nothing is printed, without passing the checks here.
import ./office { Office, Overlap, Team, Weekday }
import ./patches

pub data Seat { person: Size, desk: Size }

// `week` has each team's days, and `seating` has each weekday's seats.
pub type Plan {
  pub readonly office: Office,
  pub readonly week: List<List<Weekday>>,
  pub readonly seating: List<List<Seat>>,
}
  claim keeps_the_rules(@office, @week, @seating)

// Returns none if the proposal breaks a rule.
pub fn Plan.of(
  take office: Office,
  take week: List<List<Weekday>>,
  take seating: List<List<Seat>>,
) -> Plan? {
  claim (result is not none) == keeps_the_rules(old office, old week, old seating)
  claim if result is some(plan) {
    plan.office == old office and plan.week == old week and plan.seating == old seating
  }

  if week.size != office.teams.size or seating.size != 5 { return none }
  for index, team in office.teams {
    if not check_days(team, week[index]) { return none }
  }

  for day in Weekday.all {
    if not check_seats(office, week, day, seating[Int(day)]) { return none }
  }

  Plan { office, week, seating }
}

pub fn Plan.missed_overlaps(self) -> List<Overlap> {
  claim result.size == missed_count(@office.overlaps, @week)
  claim every overlap in result { @office.overlaps.has(overlap) }
  claim every overlap in @office.overlaps {
    result.has(overlap) == every day in @week[overlap.first] { not @week[overlap.second].has(day) }
  }

  @office.overlaps.filter(overlap => {
    not @week[overlap.first].any(day => @week[overlap.second].has(day))
  })
}

pub fn Plan.missed_overlaps_of(self, team: Size) -> List<Overlap> {
  claim every overlap in result { @office.overlaps.has(overlap) }
  claim every overlap in @office.overlaps {
    result.has(overlap)
      == ((overlap.first == team or overlap.second == team) and is_missed(overlap, @week))
  }

  @missed_overlaps().filter(overlap => overlap.involves(team))
}

pub spec fn missed_count(overlaps: [Overlap], week: [List<Weekday>]) -> Int {
  overlaps.count(overlap => is_missed(overlap, week))
}

pub spec fn is_missed(overlap: Overlap, week: [List<Weekday>]) -> Bool {
  week.get(overlap.first) is some(ours)
    and week.get(overlap.second) is some(theirs)
    and every day in ours { not theirs.has(day) }
}

// These two speak of every plan that keeps the rules, whether or not a search would find it.
pub spec fn has_no_plan(office: Office) -> Bool {
  every plan: Plan { plan.office != office }
}

pub spec fn no_plan_misses_fewer(office: Office, week: [List<Weekday>]) -> Bool {
  every plan: Plan {
    if plan.office == office {
      missed_count(office.overlaps, week) <= missed_count(office.overlaps, plan.week)
    }
  }
}

// In weekday order.
pub fn Plan.days_of(self, team: Size) -> List<Weekday> {
  claim every day in Weekday.all { result.has(day) == @week[team].has(day) }
  claim every at in 1..result.size { Int(result[at - 1]) < Int(result[at]) }

  // Nobody in the team has a desk on a day that's left out, or lacks one on a day that's listed.
  claim every index, person in @office.people {
    if person.team == team {
      every day in Weekday.all {
        result.has(day) == @seating[Int(day)].any(seat => seat.person == index)
      }
    }
  }

  Weekday.all.filter(day => @week[team].has(day))
}

// Returns none if that's a day at home.
pub fn Plan.desk_name(self, person: Size, day: Weekday) -> Text? {
  claim @puts_at(person, day, result)

  seats = @seating[Int(day)].filter(seat => seat.person == person)
  prove seats.size <= 1
  seat = try seats.first()
  @office.floor.desks[seat.desk].name
}

// The person's only desk on that day has this name. With none, they have no desk.
pub spec fn Plan.puts_at(self, person: Int, day: Weekday, name: Text?) -> Bool {
  seats = @seating[Int(day)]
  (name is not none) == seats.any(seat => seat.person == person) and every seat in seats {
    if seat.person == person { name == @office.floor.desks[seat.desk].name }
  }
}

// The desks that a team's people have on a day.
pub fn Plan.desks_of(self, team: Size, day: Weekday) -> List<Size> {
  claim every seat in @seating[Int(day)] {
    if @office.people[seat.person].team == team { result.has(seat.desk) }
  }

  claim result.all_distinct(desk => desk)
  claim every desk in result {
    any seat in @seating[Int(day)] {
      seat.desk == desk and @office.people[seat.person].team == team
    }
  }

  @seating[Int(day)].filter(seat => @office.people[seat.person].team == team).map(seat => seat.desk)
}

pub data Split { day: Weekday, team: Size, patches: List<List<Size>> }

pub fn Plan.splits_on(self, day: Weekday) -> List<Split> {
  // Every team that sits in more than one patch is listed, and no other.
  claim every team in 0..@office.teams.size {
    result.any(split => split.day == day and split.team == team)
      == (patches.find(@office.floor, @desks_of(team, day)).size > 1)
  }

  // Each is listed once, with the patches that its people really sit in.
  claim result.all_distinct(split => split.team)
  claim every split in result {
    split.day == day
      and split.team < @office.teams.size
      and patches.are_the_patches(@office.floor, @desks_of(split.team, day), split.patches)
  }

  var splits = List<Split>()
  for team in 0..@office.teams.size {
    invariant every split in splits { split.day == day and split.team < team }

    found = patches.find(@office.floor, @desks_of(team, day))
    if found.size > 1 { splits.push(Split { day, team, patches: found }) }
  }

  splits
}

pub fn Plan.splits(self) -> List<Split> { Weekday.all.flat_map(day => @splits_on(day)) }

pub fn Plan.splits_of(self, team: Size) -> List<Split> {
  // A lead is told of every day on which their team is split, and of nobody else's desks.
  claim every day in Weekday.all {
    every split in @splits_on(day) {
      if split.team == team { result.has(split) }
    }
  }

  claim every split in result { split.team == team and @splits_on(split.day).has(split) }

  @splits().filter(split => split.team == team)
}

// Take any part of the floor, `here`, that has some of a team's people and not all. If none of
// those inside it is next to one of those outside, the team is listed as split.
pub proof fn a_split_team_is_listed(plan: Plan, day: Weekday, team: Size, here: [Size]) {
  require any seat in plan.seating[Int(day)] { plan.is_in_team(seat, team) and here.has(seat.desk) }
  require any seat in plan.seating[Int(day)] {
    plan.is_in_team(seat, team) and not here.has(seat.desk)
  }

  require every inside in plan.seating[Int(day)] {
    every outside in plan.seating[Int(day)] {
      if plan.is_in_team(inside, team)
          and plan.is_in_team(outside, team)
          and here.has(inside.desk)
          and not here.has(outside.desk) {
        not plan.office.floor.are_neighbors(inside.desk, outside.desk)
      }
    }
  }

  claim plan.splits_on(day).any(split => split.day == day and split.team == team)

  patches.no_split_is_missed(plan.office.floor, here, plan.desks_of(team, day))
}

// A team isn't listed if its desks have an order, `route`, in which each is next to an earlier one.
pub proof fn a_whole_team_is_not_listed(plan: Plan, day: Weekday, team: Size, route: [Size]) {
  require patches.is_connected(plan.office.floor, route)
  require every seat in plan.seating[Int(day)] {
    if plan.is_in_team(seat, team) { route.has(seat.desk) }
  }

  require every desk in route {
    any seat in plan.seating[Int(day)] { plan.is_in_team(seat, team) and seat.desk == desk }
  }

  claim every split in plan.splits_on(day) { split.team != team }

  patches.no_split_is_made_up(plan.office.floor, route, plan.desks_of(team, day))
}

spec fn Plan.is_in_team(self, seat: Seat, team: Int) -> Bool {
  @office.people.get(seat.person) is some(person) and person.team == team
}

spec fn keeps_the_rules(office: Office, week: [List<Weekday>], seating: [List<Seat>]) -> Bool {
  week.size == office.teams.size
    and seating.size == 5
    and (every index, team in office.teams { has_its_days(team, week[index]) })
    and every day in Weekday.all { is_well_seated(office, week, day, seating[Int(day)]) }
}

// The team is in on every weekday that it requires, and for exactly as many days as it asked.
spec fn has_its_days(team: Team, days: [Weekday]) -> Bool {
  (every day in team.required_days { days.has(day) })
    and Weekday.all.count(day => days.has(day)) == team.day_count
}

spec fn is_well_seated(office: Office, week: [List<Weekday>], day: Weekday, seats: [Seat]) -> Bool {
  has_one_desk_each(office, week, day, seats)
    and shares_no_desk(seats)
    and meets_needs(office, seats)
}

// Everyone who is due in has exactly one desk, and nobody else has any.
spec fn has_one_desk_each(
  office: Office,
  week: [List<Weekday>],
  day: Weekday,
  seats: [Seat],
) -> Bool {
  every index, person in office.people {
    person.team < week.size
      and seats.count(seat => seat.person == index)
        == if week[person.team].has(day) { 1 } else { 0 }
  }
}

spec fn shares_no_desk(seats: [Seat]) -> Bool {
  every i in 0..seats.size {
    every j in 0..i { seats[i].desk != seats[j].desk }
  }
}

// Each seat is a real desk, with all that its person needs.
spec fn meets_needs(office: Office, seats: [Seat]) -> Bool {
  every seat in seats {
    seat.person < office.people.size
      and seat.desk < office.floor.desks.size
      and every item in office.people[seat.person].needs {
        office.floor.desks[seat.desk].equipment.has(item)
      }
  }
}

fn check_days(team: Team, days: [Weekday]) -> Bool {
  claim result == has_its_days(team, days)

  team.required_days.all(day => days.has(day))
    and Weekday.all.count(day => days.has(day)) == team.day_count
}

fn check_seats(office: Office, week: [List<Weekday>], day: Weekday, seats: [Seat]) -> Bool {
  claim result == is_well_seated(office, week, day, seats)

  for index, person in office.people {
    days = week.get(person.team) else return false
    if seats.count(seat => seat.person == index) != if days.has(day) { 1 } else { 0 } {
      return false
    }
  }

  for index, seat in seats {
    if seats[..index].any(earlier => earlier.desk == seat.desk) { return false }
  }

  seats.all(seat => {
    person = office.people.get(seat.person) else return false
    desk = office.floor.desks.get(seat.desk) else return false
    person.is_suited_by(desk)
  })
}
