// How a plan differs from the saved one, so that the office manager knows whom to tell.
import ./input
import ./office { Office, Weekday }
import ./plan { Plan }
import ./saved { Entry, Saved }

// One day that differs. Each side is a desk's name, or none for home.
pub data Shift { day: Weekday, before: Text?, after: Text? }

pub type Change = joined | shifted(List<Shift>)

pub data Notice { person: Size, change: Change }

// For those on the roster, or just those who are now in `team`, in the order of WHO SITS WHERE.
pub fn notices(plan: Plan, saved: Saved, team: Size? = none) -> List<Notice> {
  // Everyone who is new or whose week differs is listed once, and nobody else is.
  claim every person in 0..plan.office.people.size {
    result.any(notice => notice.person == person)
      == (is_affected(plan, saved, person)
        and if team is some(chosen) { plan.office.people[person].team == chosen })
  }

  claim result.all_distinct(notice => notice.person)
  claim every notice in result { is_exact(notice.change, plan, saved, notice.person) }

  var found = List<Notice>()
  office = plan.office
  people = if team is some(chosen) { office.members_of(chosen) } else { office.people_by_team() }
  prove every index, person in office.people {
    people.any(other => other == index) == if team is some(chosen) { person.team == chosen }
  }

  for at, person in people {
    invariant every notice in found {
      any done in 0..at { people[done] == notice.person }
    }

    invariant every done in 0..at {
      if is_affected(plan, saved, people[done]) {
        found.any(notice => notice.person == people[done])
      }
    }

    if change_for(plan, saved, person) is some(change) { found.push(Notice { person, change }) }
  }

  found
}

// The names of those who are no longer on the roster, in the file's order. With a `team`, it's just
// those who were saved in it.
pub fn leavers(office: Office, saved: Saved, team: Size? = none) -> List<Text> {
  claim every key, entry in saved.entries {
    if has_left(office, key, entry, team) { result.has(entry.name) }
  }

  claim every name in result {
    any key, entry in saved.entries { entry.name == name and has_left(office, key, entry, team) }
  }

  keys = office.people.map(person => input.key(person.name))
  var names = List<Text>()
  for key, entry in saved.entries {
    if team is some(chosen) and not office.teams[chosen].is_called(entry.team) { continue }
    if not keys.has(key) { names.push(entry.name) }
  }

  names
}

fn change_for(plan: Plan, saved: Saved, person: Size) -> Change? {
  claim (result is not none) == is_affected(plan, saved, person)
  claim if result is some(change) { is_exact(change, plan, saved, person) }

  entry = saved.entries.get(input.key(plan.office.people[person].name)) else return :joined
  shifts = shifts_of(plan, person, entry)
  if shifts.is_empty() { none } else { :shifted(shifts) }
}

fn shifts_of(plan: Plan, person: Size, entry: Entry) -> List<Shift> {
  claim are_the_shifts(result, plan, person, entry)

  var shifts = List<Shift>()
  for day in Weekday.all {
    before = entry.desks[Int(day)]
    after = plan.desk_name(person, day)
    if before.map(name => input.key(name)) != after.map(name => input.key(name)) {
      shifts.push(Shift { day, before, after })
    }
  }

  shifts
}

spec fn has_left(office: Office, key: Text, entry: Entry, team: Size?) -> Bool {
  not is_on_roster(office, key)
    and if team is some(chosen) {
      office.teams.get(chosen) is some(theirs) and input.key(theirs.name) == input.key(entry.team)
    }
}

spec fn is_on_roster(office: Office, key: Text) -> Bool {
  any person in office.people { input.key(person.name) == key }
}

spec fn entry_of(office: Office, saved: Saved, person: Int) -> Entry? {
  saved.entries.get(input.key((try office.people.get(person)).name))
}

spec fn is_affected(plan: Plan, saved: Saved, person: Int) -> Bool {
  entry = entry_of(plan.office, saved, person) else return true
  any day in Weekday.all { not is_as_saved(plan, person, entry, day) }
}

// They're at home as they were, or at a desk of the same name.
spec fn is_as_saved(plan: Plan, person: Int, entry: Entry, day: Weekday) -> Bool {
  seats = plan.seating[Int(day)]
  name = entry.desks[Int(day)] else return every seat in seats { seat.person != person }
  any seat in seats {
    seat.person == person and input.key(plan.office.floor.desks[seat.desk].name) == input.key(name)
  }
}

spec fn is_exact(change: Change, plan: Plan, saved: Saved, person: Int) -> Bool {
  entry = entry_of(plan.office, saved, person) else return change is :joined
  change is :shifted(shifts) and are_the_shifts(shifts, plan, person, entry)
}

// There's one for just the days that differ, in order, from what was saved to what's planned.
spec fn are_the_shifts(shifts: [Shift], plan: Plan, person: Int, entry: Entry) -> Bool {
  (every day in Weekday.all {
    shifts.any(shift => shift.day == day) != is_as_saved(plan, person, entry, day)
  })
    and (every at in 1..shifts.size { Int(shifts[at - 1].day) < Int(shifts[at].day) })
    and every shift in shifts {
      shift.before == entry.desks[Int(shift.day)] and plan.puts_at(person, shift.day, shift.after)
    }
}
