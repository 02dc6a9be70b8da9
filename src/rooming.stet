// Seats a day room by room, if nobody needs equipment and each team could have a room of its own.
// No team is split then. That may take whole teams trading rooms, which a search that moves people
// one at a time seldom finds.
import graph
import random { Rng }
import ./charges
import ./desk_annealing
import ./desk_keeping
import ./distances { Distances }
import ./growing
import ./office { Office }
import ./patches
import ./plan { Seat }
import ./routine { SavedDay }
import ./small_floor
import ./workday { Outcome, Seating, Workday }

// These are in the units of charges.stet. Every team gets a room, whatever that takes.
const max_effort = 100_000_000
const effort_per_room = 10_000_000

const rooms_at_once = 8
const rounds_per_room = 4

// Returns `known` unless it finds fewer splits, or else fewer moves. It draws from a copy of `rng`,
// so it changes nothing else in a plan.
pub fn improve(day: Workday, known: Seating, rng: Rng) -> Outcome {
  (office, teams) = (day.office, day.teams)
  score = (known.scatter.splits, known.scatter.moves)
  has_needs = office.people.any(person => teams.has(person.team) and not person.needs.is_empty())
  if has_needs or score == (0, day.forced_moves()) { return Outcome { seating: known, effort: 0 } }

  rooms = rooms_of(day)
  best = own_rooms(day, rooms) else return Outcome { seating: known, effort: 0 }
  headcounts = List.filled_by(office.teams.size, team => office.headcount(team))
  var search = Search { office, rooms, headcounts, best, rng: copy rng }
  found = desk_annealing.assess(day, search.run())
  is_better = (found.scatter.splits, found.scatter.moves) < score
  Outcome { seating: if is_better { found } else { known }, effort: search.effort }
}

// Desks that are connected to each other, and to no others.
type Room {
  desks: List<Size>,
  saved: SavedDay,      // It has just these desks.
  regulars: Set<Size>,  // The teams that have saved desks here.
}

fn rooms_of(day: Workday) -> List<Room> {
  (office, teams) = (day.office, day.teams)
  neighbors = office.floor.desks.map(desk => desk.neighbors.map(other => Int(other)))
  graph.Graph.of_lists(neighbors).connected_components().to_lists().map(members => {
    desks = members.map(desk => Size(desk)).sorted()
    inside = day.saved.within(office, desks)
    regulars = Set.of(inside.seats_for(office, teams).map(seat => office.people[seat.person].team))
    Room { desks, saved: inside, regulars }
  })
}

// Returns the teams in each room, which are one at most. As few people as can be leave their rooms.
fn own_rooms(day: Workday, rooms: [Room]) -> List<List<Size>>? {
  (office, teams) = (day.office, day.teams)
  var costs = List<u32>()
  for team in teams {
    headcount = office.headcount(team)
    for room in rooms {
      fits = headcount <= room.desks.size
      costs.push(if fits { u32(room.saved.forced_moves([team])) } else { u32.max_value() })
    }
  }

  var tenants = List.filled(rooms.size, List<Size>())
  for row, column in graph.min_cost_assignment(teams.size, rooms.size, costs) {
    at = try column
    if office.headcount(teams[row]) > rooms[at].desks.size { return none }
    tenants[at].push(teams[row])
  }

  tenants
}

type Fit { seats: List<Seat>, moves: Int }

// Returns none if it splits one of the teams. It never does that to a team that's alone.
fn Room.seat(self, office: Office, teams: [Size], edit effort: Int, edit rng: Rng) -> Fit? {
  if teams.is_empty() { return Fit { seats: [], moves: 0 } }
  inside = Office { ..office, floor: office.floor.only(@desks) }
  distances = Distances(inside.floor)
  day = Workday { office: inside, distances, teams, saved: @saved }
  outcome = if small_floor.is_small(inside.floor) {
    small_floor.seat(day)
  } else {
    desk_keeping.seat(day, hoped_splits: 0, effort_per_room, edit rng)
  }

  effort += outcome.effort

  var seats = outcome.seating.seats
  if outcome.seating.scatter.splits > 0 {
    if teams.size > 1 { return none }

    // A team that grows from one patch stays in one.
    largest = patches.find(inside.floor, seats.map(seat => seat.desk)).max_by(patch => patch.size)
      else panic("a split team has patches")
    kept = seats.filter(seat => largest.has(seat.desk))
    grown = growing.seat(day, edit rng, kept)
    seats = desk_annealing.improve(day, grown, effort_per_room, edit rng).seats
    effort += effort_per_room
  }

  Fit {
    seats: seats.map(seat => Seat { ..seat, desk: @desks[seat.desk] }),
    moves: @saved.moves_in(seats),
  }
}

// Teams needn't leave a room that they can share. So this starts from a room for each, and then
// deals out the teams of a few rooms at a time in every other way.
type Search {
  office: read Office,
  rooms: List<Room>,
  headcounts: List<Int>,   // by team
  best: List<List<Size>>,  // The teams in each room, which can all sit there with no split.
  fits: Map<Tenancy, Fit?> = Map(),
  rng: Rng,
  effort: Int = 0,
}

data Tenancy { room: Size, teams: List<Size> = [] }

fn Search.run(edit self) -> List<Seat> {
  all_rooms = List.filled_by(@rooms.size, room => Size(room))
  rounds = if @rooms.size > rooms_at_once { rounds_per_room * @rooms.size } else { 1 }
  for _ in 0..rounds {
    if @effort >= max_effort { break }
    rooms = @draw_rooms(all_rooms)
    teams = rooms.flat_map(room => @best[room]).sorted_by(team => (-@headcounts[team], team))
    var tenancies = rooms.map(room => Tenancy { room })
    var fewest_moves = rooms.sum(room => @best_fit(room).moves)
    @deal(teams, edit tenancies, edit fewest_moves)
  }

  all_rooms.flat_map(room => @best_fit(room).seats)
}

// It prefers the rooms that the teams of those drawn so far might go back to.
fn Search.draw_rooms(edit self, all_rooms: [Size]) -> List<Size> {
  var rest = @rng.sample(all_rooms, all_rooms.size), drawn = List<Size>()
  while drawn.size < rooms_at_once and not rest.is_empty() {
    teams = Set.of(drawn.flat_map(room => @best[room]))
    drawn.push(rest.remove(rest.find_where(room => @rooms[room].regulars.has_any(teams)) else 0))
  }

  drawn
}

// Adds `teams` to the tenancies in every way that might beat `fewest_moves`, and keeps the best.
fn Search.deal(edit self, teams: [Size], edit tenancies: List<Tenancy>, edit fewest_moves: Int) {
  @effort += charges.dealing_a_team
  hoped = @hoped_for(tenancies, teams) else return
  if hoped >= fewest_moves or @effort >= max_effort { return }
  team = teams.first() else {
    var moves = 0
    for tenancy in tenancies { moves += @fit(tenancy)?.moves else return }
    if moves >= fewest_moves { return }
    fewest_moves = moves
    for tenancy in tenancies { @best[tenancy.room] = tenancy.teams }
    return
  }

  choices = List
    .filled_by(tenancies.size, at => Size(at))
    .filter(at => @has_space(tenancies[at], team))
    .sorted_by(at => @rooms[tenancies[at].room].saved.forced_moves([team]))
  for at in choices {
    tenancies[at].teams.push(team)
    @deal(teams[1..], edit tenancies, edit fewest_moves)
    _ = tenancies[at].teams.pop()
  }
}

// The fewest moves that there might be once `waiting` are added. It's none if that can't be done.
fn Search.hoped_for(self, tenancies: [Tenancy], waiting: [Size]) -> Int? {
  var moves = 0
  for tenancy in tenancies {
    moves += match @fits.get(tenancy) {
      some(fit) => try fit?.moves
      none => @rooms[tenancy.room].saved.forced_moves(tenancy.teams)
    }
  }

  for team in waiting {
    moves += try tenancies
      .filter(tenancy => @has_space(tenancy, team))
      .map(tenancy => @rooms[tenancy.room].saved.forced_moves([team]))
      .min()
  }

  moves
}

fn Search.has_space(self, tenancy: Tenancy, team: Size) -> Bool {
  @headcounts[team] + tenancy.teams.sum(other => @headcounts[other])
    <= @rooms[tenancy.room].desks.size
}

fn Search.fit(edit self, tenancy: Tenancy) -> Fit? {
  @fits.get_or_insert_by(
    tenancy,
    () => @rooms[tenancy.room].seat(@office, tenancy.teams, edit @effort, edit @rng),
  )
}

fn Search.best_fit(edit self, room: Size) -> Fit {
  @fit(Tenancy { room, teams: @best[room] }) else panic("no team that's alone in a room is split")
}
