// Reasons why a plan or an overlap is impossible, of the kinds that are easy to put into words.
import ./capacity { Limit }
import ./draft
import ./office { Office, Overlap, Weekday }

pub type Shortage =
  | no_desk_suits(person: Size)
  | team_too_large(team: Size, Limit)
  | day_overbooked(Weekday, teams: List<Size>, Limit)
  | week_overbooked(desk_days: Int, Limit)
  | no_week_fits  // Only a search can tell this one.

// Returns the most specific reason why no plan can exist, if there's a simple one.
pub fn find(office: Office, limits: [Limit]) -> Shortage? {
  for index, person in office.people {
    is_due_in = office.teams[person.team].day_count > 0
    if is_due_in and not office.floor.desks.any(desk => person.is_suited_by(desk)) {
      return :no_desk_suits(index)
    }
  }

  for index, team in office.teams {
    if team.day_count > 0
        and limits.first_where(limit => not limit.admits([index])) is some(limit) {
      return :team_too_large(index, limit)
    }
  }

  for day in Weekday.all {
    teams = teams_tied_to(office, day)
    if limits.first_where(limit => not limit.admits(teams)) is some(limit) {
      return :day_overbooked(day, teams.filter(team => limit.demand[team] > 0), limit)
    }
  }

  for limit in limits {
    var desk_days = 0
    for index, team in office.teams { desk_days += limit.demand[index] * team.day_count }
    if desk_days > 5 * limit.desk_count { return :week_overbooked(desk_days, limit) }
  }

  none
}

pub type Obstacle = no_common_day | too_few_desks

// Returns what rules an overlap out, whichever days the other teams are given. `can_seat` says
// whether some teams can all be in together.
pub fn obstacle(office: Office, overlap: Overlap, can_seat: fn([Size]) -> Bool) -> Obstacle? {
  pair = [overlap.first, overlap.second]
  common_days = Weekday.all.filter(day => {
    pair.all(team => draft.options_for(office.teams[team]).any(days => days[Int(day)]))
  })

  if common_days.is_empty() { return :no_common_day }
  for day in common_days {
    teams = teams_tied_to(office, day).filter(team => not pair.has(team)) + pair
    if can_seat(teams) { return none }
  }

  :too_few_desks
}

// The teams that have no choice but to be in on `day`.
fn teams_tied_to(office: Office, day: Weekday) -> List<Size> {
  var teams = List<Size>()
  for index, team in office.teams {
    if team.day_count == 5 or team.required_days.has(day) { teams.push(index) }
  }

  teams
}
