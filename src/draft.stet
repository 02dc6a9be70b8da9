// A week that's being worked on, with the running totals that the searches need.
import ./capacity { Limit }
import ./office { Office, Overlap, Team, Weekday }

// Whether a team is in on each weekday.
pub type Days = [Bool; 5]

pub const no_days: Days = [false; 5]

// Every choice of days that a team would accept.
pub fn options_for(team: Team) -> List<Days> {
  var options = List<Days>()
  for bits in 0..32 {
    var days = no_days
    for day in 0..5 { days[day] = ((bits >> day) & 1) == 1 }
    has_required = team.required_days.all(day => days[Int(day)])
    if has_required and days.count(is_in => is_in) == team.day_count { options.push(days) }
  }

  options
}

pub fn share_a_day(a: Days, b: Days) -> Bool {
  for day in 0..5 {
    if a[day] and b[day] { return true }
  }

  false
}

pub fn swapped(take days: Days, a: Size, b: Size) -> Days {
  days.swap(a, b)
  days
}

pub type Draft {
  pub readonly limits: List<Limit>,
  pub readonly options: List<List<Days>>,
  pub readonly partners: List<List<Size>>,  // For each team, those that it hopes to overlap with.
  pub readonly choices: List<Days?>,        // For each team, its days once it has been placed.
  pub readonly loads: List<[Int; 5]>,       // For each limit, each day's demand.
  pub readonly excess: Int = 0,             // How far the loads are above their limits, in all.
  pub readonly missed: Int = 0,             // The overlaps that two placed teams don't have.
}

// Starts with no team placed.
pub fn Draft.new(office: Office, limits: [Limit], overlaps: [Overlap]) -> Draft {
  var partners = List.filled(office.teams.size, List<Size>())
  for overlap in overlaps {
    partners[overlap.first].push(overlap.second)
    partners[overlap.second].push(overlap.first)
  }

  Draft {
    limits: copy limits,
    options: office.teams.map(team => options_for(team)),
    partners,
    choices: List.filled(office.teams.size, none),
    loads: List.filled(limits.size, [0; 5]),
  }
}

// Gives a team these days in place of any that it had. With none, it's no longer placed.
pub fn Draft.place(edit self, team: Size, choice: Days?) {
  before = @choices[team] else no_days
  after = choice else no_days
  for index, limit in @limits {
    demand = limit.demand[team]
    if demand == 0 { continue }
    for day in 0..5 {
      if before[day] == after[day] { continue }
      edit load = @loads[index][day]
      @excess -= max(load - limit.desk_count, 0)
      load += if after[day] { demand } else { -demand }
      @excess += max(load - limit.desk_count, 0)
    }
  }

  @missed += @misses(team, choice) - @misses(team, @choices[team])
  @choices[team] = choice
}

// How many overlaps with placed teams this choice would miss.
pub fn Draft.misses(self, team: Size, choice: Days?) -> Int {
  days = choice else return 0
  @partners[team].count(other => @choices[other] is some(theirs) and not share_a_day(days, theirs))
}

pub fn Draft.week(self) -> List<List<Weekday>> {
  @choices.map(choice => {
    days = choice else panic("a finished draft has days for every team")
    Weekday.all.filter(day => days[Int(day)])
  })
}
