// Reasons why a plan or an overlap is impossible, of the kinds that are easy to put into words.
import ./capacity { Limit }
import ./draft
import ./office { Office, Overlap, Team, Weekday }
import ./plan { Plan, is_missed }
import ./proofs/problem { days_of }
import ./proofs/sums

part proofs/shortage

pub type Shortage =
  | no_desk_suits(person: Size)
  | team_too_large(team: Size, Limit)
  | day_overbooked(Weekday, teams: List<Size>, Limit)
  | week_overbooked(desk_days: Int, Limit)
  | no_week_fits  // Only a search can tell this one.

// The shortage's numbers are the office's own, and ask for more than the floor has.
pub spec fn Shortage.is_evident_in(self, office: Office) -> Bool {
  match self {
    :no_desk_suits(index) => office.people.get(index) is some(person)
      and comes_in(office, person.team)
      and not office.floor.desks.any(desk => person.is_suited_by(desk))
    :team_too_large(team, limit) =>
      limit.describes(office) and comes_in(office, team) and limit.demand[team] > limit.desk_count
    :day_overbooked(day, teams, limit) => limit.describes(office)
      and are_tied_to(office, teams, day)
      and teams.sum(team => limit.demand.get(team) else 0) > limit.desk_count
    :week_overbooked(desk_days, limit) => limit.describes(office)
      and desk_days
        == range_list(0, office.teams.size).sum(team => desk_days_of(office, limit, team))
      and desk_days > 5 * limit.desk_count
    :no_week_fits => false  // Counting can't show this one.
  }
}

spec fn comes_in(office: Office, team: Int) -> Bool {
  office.teams.get(team) is some(found) and found.day_count > 0
}

spec fn is_tied_to(team: Team, day: Weekday) -> Bool {
  team.day_count == 5 or team.required_days.has(day)
}

spec fn are_tied_to(office: Office, teams: [Size], day: Weekday) -> Bool {
  sums.are_among(teams, office.teams.size)
    and every team in teams { is_tied_to(office.teams[team], day) }
}

spec fn desk_days_of(office: Office, limit: Limit, team: Int) -> Int {
  (limit.demand.get(team) else 0) * (office.teams.get(team)?.day_count else 0)
}

// Returns the most specific reason why no plan can exist, if there's a simple one.
pub fn find(office: Office, limits: [Limit]) -> Shortage? {
  proved require every limit in limits { limit.describes(office) }
  claim if result is some(found) { found.is_evident_in(office) }

  for index, person in office.people {
    is_due_in = office.teams[person.team].day_count > 0
    if is_due_in and not office.floor.desks.any(desk => person.is_suited_by(desk)) {
      return :no_desk_suits(index)
    }
  }

  for index, team in office.teams {
    if team.day_count > 0
        and limits.first_where(limit => not limit.admits([index])) is some(limit) {
      return :team_too_large(index, limit)
    }
  }

  for day in Weekday.all {
    teams = teams_tied_to(office, day)
    if limits.first_where(limit => not limit.admits(teams)) is some(limit) {
      return :day_overbooked(day, teams.filter(team => limit.demand[team] > 0), limit)
    }
  }

  for limit in limits {
    var desk_days = 0
    for index, team in office.teams {
      invariant desk_days == range_list(0, index).sum(done => desk_days_of(office, limit, done))

      desk_days += limit.demand[index] * team.day_count
    }

    if desk_days > 5 * limit.desk_count { return :week_overbooked(desk_days, limit) }
  }

  none
}

pub type Obstacle = no_common_day | too_few_desks

// Returns what rules an overlap out, whichever days the other teams are given. `can_seat` says
// whether some teams can all be in together.
pub fn obstacle(office: Office, overlap: Overlap, can_seat: fn([Size]) -> Bool) -> Obstacle? {
  common_days = Weekday.all.filter(day => could_both_come(office, overlap, day))
  if common_days.is_empty() { return :no_common_day }
  for day in common_days {
    if can_seat(teams_if_they_meet(office, overlap, day)) { return none }
  }

  :too_few_desks
}

// Returns true only if every plan misses the overlap.
pub fn is_hopeless(office: Office, limits: [Limit], overlap: Overlap) -> Bool {
  proved require office.overlaps.has(overlap) and every limit in limits { limit.describes(office) }
  claim if result {
    every plan: Plan {
      if plan.office == office { is_missed(overlap, plan.week) }
    }
  } by {
    prove every plan: Plan, day: Weekday {
      if plan.office == office {
        not (plan.week[overlap.first].has(day) and plan.week[overlap.second].has(day))
      }
    } by {
      meeting_is_possible(plan, limits, overlap, day)
    }
  }

  obstacle(office, overlap, teams => limits.all(limit => limit.admits(teams))) is not none
}

fn could_both_come(office: Office, overlap: Overlap, day: Weekday) -> Bool {
  claim result == could_meet_on(office, overlap, day)

  [overlap.first, overlap.second].all(
    team => draft.options_for(office.teams[team]).any(days => days[Int(day)])
  )
}

// The teams that would have to be in on `day`, for the overlap to be then.
fn teams_if_they_meet(office: Office, overlap: Overlap, day: Weekday) -> List<Size> {
  claim if office.overlaps.has(overlap) { come_if_they_meet(office, overlap, day, result) }

  pair = [overlap.first, overlap.second]
  teams_tied_to(office, day).filter(team => not pair.has(team)) + pair
}

// The teams that have no choice but to be in on `day`.
fn teams_tied_to(office: Office, day: Weekday) -> List<Size> {
  claim are_tied_to(office, result, day)

  var teams = List<Size>()
  for index, team in office.teams {
    if team.day_count == 5 or team.required_days.has(day) { teams.push(index) }
  }

  teams
}
