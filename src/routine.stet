// What a saved plan means for today's office: who is used to which days and desks.
import ./draft { Days, Draft }
import ./input
import ./office { Office, Weekday }
import ./plan { Plan, Seat }
import ./saved { Saved }

// One weekday of the saved plan. `SavedDay {}` is one on which nobody was in.
pub data SavedDay {
  // Everyone on the roster who was in, with their desk. It's none if that's gone or doesn't suit.
  desks: Map<Size, Size?> = Map(),
  stranded: Map<Size, Int> = Map(),  // How many in each team can't have their desks back.
  is_intact: Bool = false,           // Nobody has left, changed teams or lost their desk.
}

// `Routine {}` is for a run with no saved plan.
pub data Routine {
  days: List<SavedDay> = List.filled(5, SavedDay {}),
  headcounts: Map<Size, [Int; 5]> = Map(),  // How many of a team's people were in on each day.
} where days.size == 5

pub fn Routine.of(office: Office, saved: Saved) -> Routine {
  var routine = Routine { days: Weekday.all.map(day => saved_day(office, saved, day)) }
  for day in 0..5 {
    for person, _ in routine.days[day].desks {
      routine.headcounts.get_or_insert(office.people[person].team, [0; 5])[day] += 1
    }
  }

  routine
}

fn saved_day(office: Office, saved: Saved, day: Weekday) -> SavedDay {
  desks = office.floor.desks
  keys = desks.map(desk => input.key(desk.name))
  var found = SavedDay {}, unaffected = 0
  for index, person in office.people {
    entry = saved.entries.get(input.key(person.name)) else continue
    name = entry.desks[Int(day)] else continue
    var desk: Size? = keys.find(input.key(name))
    if desk is some(at) and not person.is_suited_by(desks[at]) { desk = none }

    found.desks[index] = desk
    if desk is none {
      found.stranded.increment(person.team)
    } else if input.key(entry.team) == input.key(office.teams[person.team].name) {
      unaffected += 1
    }
  }

  found.is_intact =
    unaffected == saved.entries.count((_, entry) => entry.desks[Int(day)] is not none)
  found
}

// Nobody has a day or a desk to lose.
pub fn Routine.is_blank(self) -> Bool { @headcounts.is_empty() }

// The saved days that a team's people lose if it's in on `days`.
pub fn Routine.lost_by(self, team: Size, days: Days) -> Int {
  claim if @is_blank() { result == 0 }

  headcounts = @headcounts.get(team) else return 0
  var lost = 0
  for day in 0..5 {
    if not days[day] { lost += headcounts[day] }
  }

  lost
}

// The same, for all of the teams that have been placed.
pub fn Routine.lost_in(self, week: Draft) -> Int {
  claim if @is_blank() { result == 0 }

  var lost = 0
  for team, choice in week.choices {
    if choice is some(days) { lost += @lost_by(team, days) }
  }

  lost
}

// The saved days on which their people are no longer in.
pub fn Routine.lost_days(self, plan: Plan) -> Int {
  claim if @is_blank() { result == 0 }

  var lost = 0
  for team, days in plan.week { lost += @lost_by(team, draft.days_from(days)) }
  lost
}

// The saved days on which their people have other desks.
pub fn Routine.moves(self, plan: Plan) -> Int {
  Weekday.all.sum(day => @days[Int(day)].moves_in(plan.seating[Int(day)]))
}

// The choices of days that lose the fewest, of those that a team would accept.
pub fn Routine.nearest_options(self, office: Office, team: Size) -> List<Days> {
  options = draft.options_for(office.teams[team])
  fewest = options.map(days => @lost_by(team, days)).min()
  options.filter(days => @lost_by(team, days) == fewest)
}

// The days that a team loses however many desks there are.
pub fn Routine.fewest_lost_by(self, office: Office, team: Size) -> Int {
  @lost_by(team, @nearest_options(office, team)[0])
}

pub fn Routine.fewest_lost(self, office: Office) -> Int {
  List.filled_by(office.teams.size, team => @fewest_lost_by(office, team)).sum()
}

// Returns none unless the person has a saved desk that they could still use.
pub fn SavedDay.desk_of(self, person: Size) -> Size? { try @desks.get(person) }

pub fn SavedDay.is_move(self, seat: Seat) -> Bool {
  @desks.get(seat.person) is some(desk) and desk != seat.desk
}

pub fn SavedDay.moves_in(self, seats: [Seat]) -> Int { seats.count(seat => @is_move(seat)) }

// The moves that any seating of these teams has.
pub fn SavedDay.forced_moves(self, teams: [Size]) -> Int {
  teams.sum(team => @stranded.get(team) else 0)
}

// The same day on `Floor.only` these desks. Whoever had another can't have it back.
pub fn SavedDay.within(self, office: Office, desks: [Size]) -> SavedDay {
  var inside = SavedDay {}
  for person, saved_desk in @desks {
    desk = if saved_desk is some(outside) { desks.find(outside) } else { none }
    inside.desks[person] = desk
    if desk is none { inside.stranded.increment(office.people[person].team) }
  }

  inside
}

// The people in `teams` who could have their desks back, at those desks.
pub fn SavedDay.seats_for(self, office: Office, teams: [Size]) -> List<Seat> {
  @desks.filter_map((person, desk) => {
    if teams.has(office.people[person].team) { Seat { person, desk: try desk } } else { none }
  })
}

// If these teams make it just the day that was saved, it has to be seated as it was.
pub fn SavedDay.is_repeated_by(self, office: Office, teams: [Size]) -> Bool {
  if not @is_intact { return false }
  for index, person in office.people {
    if @desks.has(index) != teams.has(person.team) { return false }
  }

  true
}
