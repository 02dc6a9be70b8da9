// Seats a day that has a saved plan room by room, if nobody needs equipment and each team could
// have a room of its own. No team is split then. That may take whole teams trading rooms, which a
// search that moves people one at a time seldom finds.
import graph
import random { Rng }
import ./distances { Distances }
import ./growing
import ./office { Office }
import ./patches
import ./plan { Seat }
import ./regrouping { Seating }
import ./reseating { Outcome }
import ./routine { SavedDay }

const effort_per_room = 10_000_000

// Returns `known` unless it finds fewer splits, or else fewer moves. It draws from a copy of `rng`,
// so it changes nothing else in a plan.
pub fn improve(
  office: Office,
  distances: Distances,
  saved: SavedDay,
  teams: [Size],
  known: Seating,
  rng: Rng,
) -> Outcome {
  score = (known.scatter.splits, known.scatter.moves)
  has_needs = office.people.any(person => teams.has(person.team) and not person.needs.is_empty())
  if has_needs or score == (0, saved.forced_moves(teams)) {
    return Outcome { seating: known, effort: 0 }
  }

  rooms = rooms_of(office, saved)
  tenants = own_rooms(office, rooms, teams) else return Outcome { seating: known, effort: 0 }
  var effort = 0, seats = List<Seat>(), numbers = copy rng
  for at, room in rooms {
    if tenants[at].is_empty() { continue }
    seats.append(
      room.seat(office, tenants[at], edit effort, edit numbers)
        else panic("a team that's alone fits")
    )
  }

  found = regrouping.assess(office, distances, seats, saved)
  is_better = (found.scatter.splits, found.scatter.moves) < score
  Outcome { seating: if is_better { found } else { known }, effort }
}

// Desks that are connected to each other, and to no others. `saved` has just these desks.
type Room { desks: List<Size>, saved: SavedDay }

fn rooms_of(office: Office, saved: SavedDay) -> List<Room> {
  neighbors = office.floor.desks.map(desk => desk.neighbors.map(other => Int(other)))
  graph.Graph.of_lists(neighbors).connected_components().to_lists().map(members => {
    desks = members.map(desk => Size(desk)).sorted()
    Room { desks, saved: saved.within(office, desks) }
  })
}

// Returns the teams in each room, which are one at most. As few people as can be leave their rooms.
fn own_rooms(office: Office, rooms: [Room], teams: [Size]) -> List<List<Size>>? {
  var costs = List<u32>()
  for team in teams {
    headcount = office.headcount(team)
    for room in rooms {
      fits = headcount <= room.desks.size
      costs.push(if fits { u32(room.saved.forced_moves([team])) } else { u32.max_value() })
    }
  }

  var tenants = List.filled(rooms.size, List<Size>())
  for row, column in graph.min_cost_assignment(teams.size, rooms.size, costs) {
    at = try column
    if office.headcount(teams[row]) > rooms[at].desks.size { return none }
    tenants[at].push(teams[row])
  }

  tenants
}

// Returns none if it splits one of the teams. It never does that to a team that's alone.
fn Room.seat(self, office: Office, teams: [Size], edit effort: Int, edit rng: Rng) -> List<Seat>? {
  inside = Office { ..office, floor: office.floor.only(@desks) }
  distances = Distances(inside.floor)
  outcome = reseating.seat_anew(inside, distances, @saved, teams, 0, effort_per_room, edit rng)
  effort += outcome.effort

  var seats = outcome.seating.seats
  if outcome.seating.scatter.splits > 0 {
    if teams.size > 1 { return none }

    // A team that grows from one patch stays in one.
    largest = patches.find(inside.floor, seats.map(seat => seat.desk)).max_by(patch => patch.size)
      else panic("a split team has patches")
    kept = seats.filter(seat => largest.has(seat.desk))
    grown = growing.seat(inside, distances, teams, edit rng, kept)
    seats = regrouping.improve(inside, distances, grown, effort_per_room, edit rng, @saved).seats
    effort += effort_per_room
  }

  seats.map(seat => Seat { ..seat, desk: @desks[seat.desk] })
}
