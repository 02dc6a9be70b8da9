import ./distances { Distances }
import ./office { Weekday }
import ./routine { Routine }
import ./samples { best_seating, seating_score, small_office, stale_plan }

test "no seating has fewer splits, or else fewer moves" (seed: u32) {
  office = small_office(seed)
  saved = stale_plan(office, seed)
  day = Weekday.all[seed % 5]
  teams = List.filled_by(min(office.teams.size, each(1..=4)), team => Size(team))
  people = office.people_by_team().filter(person => teams.has(office.people[person].team))
  if people.size > office.floor.desks.size { return }
  best = best_seating(office, saved, day, people, []) else return

  distances = Distances(office.floor)
  routine = Routine.of(office, saved)
  seats = seat(Workday { office, distances, teams, saved: routine.days[Int(day)] }).seating.seats
  expect seats.map(seat => seat.person) == people
    and Set.of(seats.map(seat => seat.desk)).size == seats.size
  expect seats.all(seat => office.people[seat.person].is_suited_by(office.floor.desks[seat.desk]))
  expect seating_score(office, saved, day, seats) == best
}
