// Grows a patch of desks for each team that's in on a day, and gives its people their desks.
import graph
import random { Rng }
import ./floor { Floor }
import ./office { Person }
import ./plan { Seat }
import ./workday { Workday }

// Everyone gets a desk that suits them, even if that's outside their team's patch. The patches grow
// out from the `kept` seats, whose people stay in them unless someone else needs their desks.
pub fn seat(day: Workday, edit rng: Rng, kept: [Seat] = []) -> List<Seat> {
  office = day.office
  var is_free = List.filled(office.floor.desks.size, true)
  var patches = List.filled(office.teams.size, List<Size>()), order = copy day.teams
  var kept_desks = List<Size?>.filled(office.people.size, none)
  for seat in kept {
    is_free[seat.desk] = false
    patches[office.people[seat.person].team].push(seat.desk)
    kept_desks[seat.person] = seat.desk
  }

  rng.shuffle(edit order)
  for team in order {
    var members = List<Person>()
    for index, person in office.people {
      if person.team == team and kept_desks[index] is none { members.push(person) }
    }

    grow(day, members, edit patches[team], edit is_free, edit rng)
  }

  assign(day, patches, kept_desks)
}

// Adds a free desk to the patch for each member, starting with those who need equipment.
fn grow(
  day: Workday,
  members: [Person],
  edit patch: List<Size>,
  edit is_free: List<Bool>,
  edit rng: Rng,
) {
  desks = day.office.floor.desks
  var unserved = members.filter(person => not person.needs.is_empty())
  var candidates = List.filled_by(desks.size, desk => Size(desk)).filter(desk => is_free[desk])
  rng.shuffle(edit candidates)  // This breaks ties differently in each attempt.
  if patch.is_empty() and area_for(day.office.floor, members, candidates) is some(area) {
    candidates.retain(desk => area.has(desk))
  }

  for _ in members {
    at = candidates.find_min_by(desk => {
      is_apart = not desks[desk].neighbors.any(other => patch.has(other))
      is_wanted = unserved.any(person => person.is_suited_by(desks[desk]))

      // Hugging walls and other teams leaves the free desks in one piece for the teams to come.
      openness = desks[desk].neighbors.count(other => is_free[other])
      remoteness = patch.sum(other => day.distances.between(desk, other))
      (is_apart, not is_wanted, remoteness + openness * (patch.size + 1))
    }) else panic("there are enough desks for the teams that are in")

    desk = candidates.remove(at)
    is_free[desk] = false
    patch.push(desk)
    if unserved.find_where(person => person.is_suited_by(desks[desk])) is some(served) {
      _ = unserved.remove(served)
    }
  }
}

// Of the connected areas of `free` desks that could hold the whole team, returns the one that
// lacks equipment for the fewest, and then the smallest, which keeps large rooms for large teams.
fn area_for(floor: Floor, members: [Person], free: [Size]) -> Set<Size>? {
  var areas = List<Set<Size>>(), unvisited = Set.of(free)
  for start in free {
    if not unvisited.has(start) { continue }
    area = graph.reachable(
      [start],
      desk => floor.desks[desk].neighbors.filter(next => unvisited.has(next)),
    )
    unvisited = unvisited.difference(area)
    if area.size >= members.size { areas.push(area) }
  }

  areas.min_by(area => {
    unserved = members.count(person => not area.any(desk => person.is_suited_by(floor.desks[desk])))
    (unserved, area.size)
  })
}

// Matches people with desks that suit them, as near to their teams' patches as can be.
fn assign(day: Workday, patches: [List<Size>], kept_desks: [Size?]) -> List<Seat> {
  desks = day.office.floor.desks
  var people = List<Size>(), costs = List<u32>()
  for index, person in day.office.people {
    if not day.teams.has(person.team) { continue }
    people.push(index)
    for at, desk in desks {
      distance = patches[person.team].map(other => day.distances.between(at, other)).min()
        else panic("a team's patch has a desk for each of its people")
      cost = distance + if kept_desks[index] is some(kept) and kept != at { desks.size } else { 0 }

      // No number of long walks adds up to the cost of one unsuitable desk.
      costs.push(if person.is_suited_by(desk) { u32(cost) } else { u32.max_value() })
    }
  }

  var seats = List<Seat>()
  for row, column in graph.min_cost_assignment(people.size, desks.size, costs) {
    desk = column else panic("there are enough desks for the teams that are in")
    seats.push(Seat { person: people[row], desk })
  }

  seats
}
