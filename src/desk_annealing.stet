// Swaps people between desks to join up split teams and round off their patches, by simulated
// annealing. Growing alone often leaves the last teams with scraps, or a member beside some distant
// equipment.
import random { Rng }
import ./charges
import ./distances { Distances }
import ./office { Office }
import ./plan { Seat }
import ./workday { Scatter, Seating, Workday }

// What the search pays for each part of a Scatter. Unlike the order of Scatters, a price rewards
// each step that brings two patches closer.
pub data Prices {
  split: F64 = 100.0,
  move: F64 = 100.0,
  extra_patch: F64 = 30.0,
  gap: F64 = 60.0,
  spread: F64 = 1.0,
}

const hottest = 60.0
const coldest = 4.0

// Returns the best seating that it comes across, which is never worse than `seats`. `effort` is
// roughly how many pairs of desks it may compare.
pub fn improve(
  day: Workday,
  seats: [Seat],
  effort: Int,
  edit rng: Rng,
  prices: Prices = Prices {},
) -> Seating {
  var current = Arrangement(day, seats)
  var best = Seating { seats: copy seats, scatter: current.total }
  if seats.is_empty() { return best }

  // Even a tiny floor needs many steps, since its way out of a split may be to split more teams.
  enough_steps = 20_000 + 20 * seats.size * day.office.floor.desks.size
  steps = min(effort / current.effort_of_a_step(), enough_steps)
  cooling = (coldest / hottest).pow(1.0 / F64(max(steps, 1)))
  var temperature = hottest
  for _ in 0..steps {
    temperature *= cooling
    seat = current.draw_seat(edit rng)
    desk = current.propose(seat, edit rng) else continue
    current.try_move(seat, desk, prices, tolerance: -temperature * (1.0 - rng.float()).ln())
    if current.total < best.scatter {
      best = Seating { seats: current.seats, scatter: current.total }
    }
  }

  best
}

pub fn assess(day: Workday, seats: [Seat]) -> Seating {
  Seating { seats: copy seats, scatter: Arrangement(day, seats).total }
}

fn Prices.cost_of(self, scatter: Scatter) -> F64 {
  @split * F64(scatter.splits)
    + @move * F64(scatter.moves)
    + @extra_patch * F64(scatter.extra_patches)
    + @gap * F64(scatter.gaps)
    + @spread * F64(scatter.spread)
}

// The whole floor as it is seated at each step. Here a person is known by the position of their
// seat in `seats`.
type Arrangement {
  office: read Office,
  distances: read Distances,
  seats: List<Seat>,
  occupants: List<Size?>,      // by desk
  suitable: List<List<Size>>,  // by seat
  saved_desks: List<Size?>,    // by seat
  has_saved_desks: Bool,
  members: List<List<Size>>,  // by team
  scatters: List<Scatter>,    // by team, without the moves
  total: Scatter,
  unjoined: List<(Size, Int)> = [],  // `measure` keeps its list here, to avoid allocating.
}

fn Arrangement.new(day: Workday, seats: [Seat]) -> Arrangement {
  (office, saved) = (day.office, day.saved)
  desks = office.floor.desks
  all_desks = List.filled_by(desks.size, desk => Size(desk))
  var current = Arrangement {
    office,
    distances: day.distances,
    seats: copy seats,
    occupants: List.filled(desks.size, none),
    suitable: seats.map(seat => {
      all_desks.filter(desk => office.people[seat.person].is_suited_by(desks[desk]))
    }),
    saved_desks: seats.map(seat => saved.desk_of(seat.person)),
    has_saved_desks: seats.any(seat => saved.desk_of(seat.person) is not none),
    members: List.filled(office.teams.size, List<Size>()),
    scatters: [],
    total: Scatter { moves: saved.moves_in(seats) },
  }

  for index, seat in seats {
    current.occupants[seat.desk] = index
    current.members[office.people[seat.person].team].push(index)
  }

  for team in 0..office.teams.size {
    scatter = current.measure(team)
    current.scatters.push(scatter)
    current.total = current.total.plus(scatter)
  }

  current
}

fn Arrangement.effort_of_a_step(self) -> Int {
  // `measure` compares each pair in a team, and a team is drawn as often as it has members.
  comparisons = @members.sum(members => members.size.pow(3)) / @seats.size
  charges.proposing_a_swap(@has_saved_desks) + comparisons
}

fn Arrangement.team_of(self, seat: Size) -> Size { @office.people[@seats[seat].person].team }

fn Arrangement.suits(self, seat: Size, desk: Size) -> Bool {
  @office.people[@seats[seat].person].is_suited_by(@office.floor.desks[desk])
}

// Where most people are at their saved desks, it's the few others who have somewhere to go.
fn Arrangement.draw_seat(self, edit rng: Rng) -> Size {
  var seat = rng.below(@seats.size)
  if not @has_saved_desks { return seat }
  for _ in 0..30 {
    if @saved_desks[seat] != @seats[seat].desk { break }
    seat = rng.below(@seats.size)
  }

  seat
}

// Usually a desk beside a teammate. Otherwise any that suits, which is how someone gets from one
// piece of equipment to another. Someone who has moved often tries to go back.
fn Arrangement.propose(self, seat: Size, edit rng: Rng) -> Size? {
  if @has_saved_desks
      and @saved_desks[seat] is some(desk)
      and desk != @seats[seat].desk
      and rng.chance(0.25) {
    return desk
  }

  choices = @suitable[seat]
  is_choosy = choices.size < @occupants.size
  if rng.below(if is_choosy { 2 } else { 20 }) == 0 { return rng.choice(choices) }
  teammate = try rng.choice(@members[@team_of(seat)])
  rng.choice(@office.floor.desks[@seats[teammate].desk].neighbors)
}

// Moves someone to `desk`, and its occupant to theirs, unless that would cost either of them their
// equipment, or raise the cost by more than `tolerance`.
fn Arrangement.try_move(edit self, seat: Size, desk: Size, prices: Prices, tolerance: F64) {
  origin = @seats[seat].desk
  occupant = @occupants[desk]
  if not @suits(seat, desk) or (occupant is some(other) and not @suits(other, origin)) { return }

  team = @team_of(seat)
  other_team = occupant.map(other => @team_of(other))
  var change = Scatter {}
  if @has_saved_desks {
    change.moves = @added_moves(seat, origin, desk)
    if occupant is some(other) { change.moves += @added_moves(other, desk, origin) }
  }

  @swap_desks(origin, desk)
  if other_team == team {
    if change.moves == 0 { return }
    if prices.move * F64(change.moves) > tolerance { return @swap_desks(origin, desk) }
    @total.moves += change.moves
    return
  }

  ours = @measure(team)
  change = change.plus(ours).plus(@scatters[team], times: -1)
  var theirs = Scatter {}
  if other_team is some(other) {
    theirs = @measure(other)
    change = change.plus(theirs).plus(@scatters[other], times: -1)
  }

  if prices.cost_of(change) > tolerance { return @swap_desks(origin, desk) }
  @total = @total.plus(change)
  @scatters[team] = ours
  if other_team is some(other) { @scatters[other] = theirs }
}

fn Arrangement.added_moves(self, seat: Size, from: Size, to: Size) -> Int {
  desk = @saved_desks[seat] else return 0
  Int(desk == from) - Int(desk == to)
}

fn Arrangement.swap_desks(edit self, a: Size, b: Size) {
  @occupants.swap(a, b)
  if @occupants[a] is some(seat) { @seats[seat].desk = a }
  if @occupants[b] is some(seat) { @seats[seat].desk = b }
}

// Joins a team's desks by the shortest links (Prim's algorithm). Each link that's longer than one
// step leads to another patch.
fn Arrangement.measure(edit self, team: Size) -> Scatter {
  @unjoined.clear()
  for seat in @members[team] { @unjoined.push((@seats[seat].desk, Int.max_value())) }
  (first, _) = @unjoined.pop() else return Scatter {}

  var scatter = Scatter {}, latest = first, distance_sum = 0
  while not @unjoined.is_empty() {
    var nearest = 0, shortest = Int.max_value()
    for index in 0..@unjoined.size {
      edit entry = @unjoined[index]
      distance = @distances.between(latest, entry.0)
      distance_sum += distance
      entry.1 = min(entry.1, distance)
      if entry.1 < shortest { (nearest, shortest) = (index, entry.1) }
    }

    latest = @unjoined.swap_remove(nearest).0
    if shortest > 1 { scatter.extra_patches += 1 }
    scatter.gaps += shortest - 1
  }

  scatter.splits = min(scatter.extra_patches, 1)
  scatter.spread = 10 * distance_sum / @members[team].size
  scatter
}
