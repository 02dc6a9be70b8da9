// A week that's being worked on, with the running totals that the searches need.
import ./capacity { Limit }
import ./office { Office, Overlap, Team, Weekday }
import ./proofs/problem {
  Problem, are_apart, choices_of, days_at, days_of, load_of, mirrored, missed_of, share_of,
}

part proofs/draft

// Whether a team is in on each weekday.
pub type Days = [Bool; 5]

pub const no_days: Days = [false; 5]

pub fn days_from(weekdays: [Weekday]) -> Days {
  var days = no_days
  for day in weekdays { days[Int(day)] = true }
  days
}

// Every choice of days that a team would accept.
pub fn options_for(team: Team) -> List<Days> {
  claim every days: Days { result.has(days) == accepts(team, days) }

  var options = List<Days>()
  for bits in 0..32 {
    invariant every days: Days {
      options.has(days) == (accepts(team, days) and bits_of(days) < bits)
    }

    var days = no_days
    for day in 0..5 { days[day] = ((bits >> day) & 1) == 1 }
    prove bits_of(days) == bits
    has_required = team.required_days.all(day => days[Int(day)])
    if has_required and days.count(is_in => is_in) == team.day_count { options.push(days) }
  }

  options
}

pub spec fn accepts(team: Team, days: Days) -> Bool {
  days.count(is_in => is_in) == team.day_count
    and every day in team.required_days { days[Int(day)] }
}

pub fn share_a_day(a: Days, b: Days) -> Bool {
  claim result != are_apart(a, b)

  for day in 0..5 {
    if a[day] and b[day] { return true }
  }

  false
}

pub fn swapped(take days: Days, a: Size, b: Size) -> Days {
  claim result == mirrored(old days, a, b)

  days.swap(a, b)
  days
}

pub type Draft {
  pub readonly limits: List<Limit>,
  pub readonly options: List<List<Days>>,
  pub readonly partners: List<List<Size>>,  // For each team, those that it hopes to overlap with.
  pub readonly choices: List<Days?>,        // For each team, its days once it has been placed.
  pub readonly loads: List<[Int; 5]>,       // For each limit, each day's demand.
  pub readonly excess: Int = 0,             // How far the loads are above their limits, in all.
  pub readonly missed: Int = 0,             // The overlaps that two placed teams don't have.
  pub readonly overlaps: ProofOnly<List<Overlap>>,
}
  // The running totals always match a recount.
  claim @choices.size == @options.size == @partners.size and @loads.size == @limits.size
  claim every index, limit in @limits {
    every day in 0..5 { @loads[index][day] == load_of(limit, @choices, day) }
  }
  claim @excess == excess_of(@limits, @loads)
  claim @missed == missed_of(@overlaps, @choices)
  claim every team, partners in @partners { partners == partners_in(@overlaps, team) }

// The draft is a finished week for `problem`, within its limits.
pub spec fn Draft.solves(self, problem: Problem) -> Bool {
  identical(@problem(), problem) and problem.fits(@choices)
}

pub spec fn Draft.problem(self) -> Problem {
  Problem { limits: @limits, options: @options, overlaps: @overlaps }
}

// Starts with no team placed.
pub fn Draft.new(office: Office, limits: [Limit], overlaps: [Overlap]) -> Draft {
  claim result.limits == limits and result.overlaps == overlaps
  claim result.choices.size == office.teams.size
    and every choice in result.choices { choice is none }
  claim every index, team in office.teams {
    every days: Days { result.options[index].has(days) == accepts(team, days) }
  }

  var partners = List.filled(office.teams.size, List<Size>())
  for overlap in overlaps {
    partners[overlap.first].push(overlap.second)
    partners[overlap.second].push(overlap.first)
  }

  Draft {
    limits: copy limits,
    options: office.teams.map(team => options_for(team)),
    partners,
    choices: List.filled(office.teams.size, none),
    loads: List.filled(limits.size, [0; 5]),
    overlaps: proof_only(overlaps),
  }
}

// Gives a team these days in place of any that it had. With none, it's no longer placed.
pub fn Draft.place(edit self, team: Size, choice: Days?) {
  claim identical(@problem(), (old self).problem())
  claim @choices == (old @choices).with_item_at(team, choice)

  newly_missed = @misses(team, choice) - @misses(team, @choices[team])
  proof missed_after_change(@overlaps, @choices, team, choice)
  before = @choices[team] else no_days
  after = choice else no_days
  for index, limit in @limits {
    invariant every done in 0..index {
      every day in 0..5 {
        @loads[done][day]
          == (old @loads)[done][day]
            + (@limits[done].demand.get(team) else 0) * (Int(after[day]) - Int(before[day]))
      }
    }

    spec loads = @loads
    move_demand(edit @loads[index], edit @excess, limit, limit.demand[team], before, after)
    proof excess_after_change(@limits, loads, @loads, index)
  }

  prove every index, limit in @limits {
    every day in 0..5 {
      @loads[index][day] == load_of(limit, @choices.with_item_at(team, choice), day)
    }
  } by {
    load_after_change(limit, @choices, team, choice, day)
  }

  @missed += newly_missed
  @choices[team] = choice
}

inline fn move_demand(
  edit loads: [Int; 5],
  edit excess: Int,
  limit: Limit,
  demand: Size,
  before: Days,
  after: Days,
) {
  claim every day in 0..5 {
    loads[day] == (old loads)[day] + demand * (Int(after[day]) - Int(before[day]))
  }

  claim excess - overflow(limit, loads) == old excess - overflow(limit, old loads)

  if demand == 0 { return }
  for day in 0..5 {
    if before[day] == after[day] { continue }
    edit load = loads[day]
    excess -= max(load - limit.desk_count, 0)
    load += if after[day] { demand } else { -demand }
    excess += max(load - limit.desk_count, 0)
  }
}

// How many overlaps with placed teams this choice would miss.
pub fn Draft.misses(self, team: Size, choice: Days?) -> Int {
  claim if team < @partners.size {
    result == @partners[team].count(other => are_apart(choice, days_at(@choices, other)))
  }

  days = choice else return 0
  @partners[team].count(other => @choices[other] is some(theirs) and not share_a_day(days, theirs))
}

// This is least when the days are equally busy, which leaves each some room to keep teams together.
// The first limit is the whole floor's.
pub fn Draft.crowding(self) -> Int { @loads[0].sum(load => load * load) }

pub fn Draft.week(self) -> List<List<Weekday>> {
  claim choices_of(result) == @choices

  @choices.map(choice => {
    days = choice else panic("a finished draft has days for every team")
    Weekday.all.filter(day => days[Int(day)])
  })
}
