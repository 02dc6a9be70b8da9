// Swaps people between desks to join up split teams and round off their patches, by simulated
// annealing. Growing alone often leaves the last teams with scraps, or a member beside some distant
// equipment.
import random { Rng }
import ./distances { Distances }
import ./office { Office }
import ./plan { Seat }

// How well teams sit together. Less is better, and the earlier fields matter most.
pub data Scatter {
  splits: Int = 0,
  extra_patches: Int = 0,
  gaps: Int = 0,    // How many more desks it would take to join each team's patches.
  spread: Int = 0,  // The distances between teammates, in tenths of a step for each person.
}

pub Scatter is Ordered

pub data Seating { seats: List<Seat>, scatter: Scatter }

pub const full_effort = 40_000_000

const hottest = 60.0
const coldest = 4.0

// Returns the best seating that it comes across, which is never worse than `seats`. `effort` is
// roughly how many pairs of desks it may compare.
pub fn improve(
  office: Office,
  distances: Distances,
  seats: [Seat],
  effort: Int,
  edit rng: Rng,
) -> Seating {
  var room = Room(office, distances, seats)
  var best = Seating { seats: copy seats, scatter: room.total }
  if seats.is_empty() { return best }

  // Even a tiny floor needs many steps, since its way out of a split may be to split more teams.
  enough_steps = 20_000 + 20 * seats.size * office.floor.desks.size
  steps = min(effort / room.effort_of_a_step(), enough_steps)
  cooling = (coldest / hottest).pow(1.0 / F64(max(steps, 1)))
  var temperature = hottest
  for _ in 0..steps {
    temperature *= cooling
    seat = rng.below(seats.size)
    desk = room.propose(seat, edit rng) else continue
    room.try_move(seat, desk, tolerance: -temperature * (1.0 - rng.float()).ln())
    if room.total < best.scatter { best = Seating { seats: room.seats, scatter: room.total } }
  }

  best
}

// Unlike the order of Scatters, this rewards each step that brings two patches closer.
fn Scatter.cost(self) -> Int { 100 * @splits + 30 * @extra_patches + 60 * @gaps + @spread }

fn Scatter.plus(self, other: Scatter, times: Int = 1) -> Scatter {
  Scatter {
    splits: @splits + times * other.splits,
    extra_patches: @extra_patches + times * other.extra_patches,
    gaps: @gaps + times * other.gaps,
    spread: @spread + times * other.spread,
  }
}

// Here a person is known by the position of their seat in `seats`.
type Room {
  office: read Office,
  distances: read Distances,
  seats: List<Seat>,
  occupants: List<Size?>,      // by desk
  suitable: List<List<Size>>,  // by seat
  members: List<List<Size>>,   // by team
  scatters: List<Scatter>,     // by team
  total: Scatter = Scatter {},
  unjoined: List<(Size, Int)> = [],  // `measure` keeps its list here, to avoid allocating.
}

fn Room.new(office: Office, distances: Distances, seats: [Seat]) -> Room {
  desks = office.floor.desks
  all_desks = List.filled_by(desks.size, desk => Size(desk))
  var room = Room {
    office,
    distances,
    seats: copy seats,
    occupants: List.filled(desks.size, none),
    suitable: seats.map(seat => {
      all_desks.filter(desk => office.people[seat.person].is_suited_by(desks[desk]))
    }),
    members: List.filled(office.teams.size, List<Size>()),
    scatters: [],
  }

  for index, seat in seats {
    room.occupants[seat.desk] = index
    room.members[office.people[seat.person].team].push(index)
  }

  for team in 0..office.teams.size {
    scatter = room.measure(team)
    room.scatters.push(scatter)
    room.total = room.total.plus(scatter)
  }

  room
}

fn Room.effort_of_a_step(self) -> Int {
  50 + @members.sum(members => members.size.pow(3)) / @seats.size
}

fn Room.team_of(self, seat: Size) -> Size { @office.people[@seats[seat].person].team }

fn Room.suits(self, seat: Size, desk: Size) -> Bool {
  @office.people[@seats[seat].person].is_suited_by(@office.floor.desks[desk])
}

// Usually a desk beside a teammate. Otherwise any that suits, which is how someone gets from one
// piece of equipment to another.
fn Room.propose(self, seat: Size, edit rng: Rng) -> Size? {
  choices = @suitable[seat]
  is_choosy = choices.size < @occupants.size
  if rng.below(if is_choosy { 2 } else { 20 }) == 0 { return rng.choice(choices) }
  teammate = try rng.choice(@members[@team_of(seat)])
  rng.choice(@office.floor.desks[@seats[teammate].desk].neighbors)
}

// Moves someone to `desk`, and its occupant to theirs, unless that would cost either of them their
// equipment, or raise the cost by more than `tolerance`.
fn Room.try_move(edit self, seat: Size, desk: Size, tolerance: F64) {
  origin = @seats[seat].desk
  occupant = @occupants[desk]
  if not @suits(seat, desk) or (occupant is some(other) and not @suits(other, origin)) { return }

  team = @team_of(seat)
  other_team = occupant.map(other => @team_of(other))
  @swap_desks(origin, desk)
  if other_team == team { return }

  ours = @measure(team)
  var total = @total.plus(ours).plus(@scatters[team], times: -1), theirs = Scatter {}
  if other_team is some(other) {
    theirs = @measure(other)
    total = total.plus(theirs).plus(@scatters[other], times: -1)
  }

  if F64(total.cost() - @total.cost()) > tolerance { return @swap_desks(origin, desk) }
  @total = total
  @scatters[team] = ours
  if other_team is some(other) { @scatters[other] = theirs }
}

fn Room.swap_desks(edit self, a: Size, b: Size) {
  @occupants.swap(a, b)
  if @occupants[a] is some(seat) { @seats[seat].desk = a }
  if @occupants[b] is some(seat) { @seats[seat].desk = b }
}

// Joins a team's desks by the shortest links (Prim's algorithm). Each link that's longer than one
// step leads to another patch.
fn Room.measure(edit self, team: Size) -> Scatter {
  @unjoined.clear()
  for seat in @members[team] { @unjoined.push((@seats[seat].desk, Int.max_value())) }
  (first, _) = @unjoined.pop() else return Scatter {}

  var scatter = Scatter {}, latest = first, distance_sum = 0
  while not @unjoined.is_empty() {
    var nearest = 0, shortest = Int.max_value()
    for index in 0..@unjoined.size {
      edit entry = @unjoined[index]
      distance = @distances.between(latest, entry.0)
      distance_sum += distance
      entry.1 = min(entry.1, distance)
      if entry.1 < shortest { (nearest, shortest) = (index, entry.1) }
    }

    latest = @unjoined.swap_remove(nearest).0
    if shortest > 1 { scatter.extra_patches += 1 }
    scatter.gaps += shortest - 1
  }

  scatter.splits = min(scatter.extra_patches, 1)
  scatter.spread = 10 * distance_sum / @members[team].size
  scatter
}
