// Finds the very best seating of a day on a small floor: the fewest splits, and then the fewest
// moves from the saved desks.
import ./charges
import ./desk_annealing
import ./floor { Floor }
import ./patches
import ./plan { Seat }
import ./workday { Outcome, Workday }

// The work grows about threefold with each desk.
pub const max_desks = 12

pub fn is_small(floor: Floor) -> Bool { floor.desks.size <= max_desks }

pub fn seat(day: Workday) -> Outcome {
  require is_small(day.office.floor)

  office = day.office
  people = office.people_by_team().filter(person => day.teams.has(office.people[person].team))
  turns = List.filled_by(people.size, at => {
    next_team = people.get(at + 1).map(next => office.people[next].team)
    Turn {
      choices: choices_for(day, people[at]),
      ends_team: next_team != office.people[people[at]].team,
    }
  })

  var search = Search { floor: office.floor }
  search.explore(turns, Partial {}, Cost {})
  best = search.best else panic("there are suitable desks for the teams that are in")
  Outcome {
    seating: desk_annealing.assess(day, best.seats),
    effort: charges.seating_a_person * search.steps,
  }
}

data Cost { splits: Int = 0, moves: Int = 0 }

Cost is Ordered

// All that matters to those who aren't seated yet. Each field has a bit for each desk, and `patch`
// has the desks of the team that's being seated.
data Partial { taken: Int = 0, patch: Int = 0 }

data Best { seats: List<Seat>, cost: Cost }

// One person's turn to be seated.
type Turn { choices: List<Choice>, ends_team: Bool }
type Choice { seat: Seat, is_move: Bool }

// Their saved desk comes first, since a good seating that's found early rules out most others.
fn choices_for(day: Workday, person: Size) -> List<Choice> {
  desks = day.office.floor.desks
  List
    .filled_by(desks.size, desk => Seat { person, desk: Size(desk) })
    .filter(seat => day.office.people[person].is_suited_by(desks[seat.desk]))
    .sorted_by(seat => day.saved.desk_of(person) != seat.desk)
    .map(seat => Choice { seat, is_move: day.saved.is_move(seat) })
}

type Search {
  floor: read Floor,
  seats: List<Seat> = [],
  least_costs: Map<Partial, Cost> = Map(),
  known_splits: List<Bool?> = List.filled(1 << max_desks, none),  // by patch
  best: Best? = none,
  steps: Int = 0,
}

// Tries every choice for each of the `turns`.
fn Search.explore(edit self, turns: [Turn], partial: Partial, cost: Cost) {
  if @best is some(best) and best.cost <= cost { return }
  if @least_costs.get(partial) is some(least) and least <= cost { return }
  @least_costs[partial] = cost
  @steps += 1
  turn = turns.first() else {
    @best = Best { seats: @seats, cost }
    return
  }

  for choice in turn.choices {
    bit = 1 << choice.seat.desk
    if (partial.taken & bit) != 0 { continue }

    patch = partial.patch | bit
    @seats.push(choice.seat)
    @explore(
      turns[1..],
      Partial { taken: partial.taken | bit, patch: if turn.ends_team { 0 } else { patch } },
      Cost {
        splits: cost.splits + Int(turn.ends_team and @is_split(patch)),
        moves: cost.moves + Int(choice.is_move),
      },
    )

    _ = @seats.pop()
  }
}

fn Search.is_split(edit self, patch: Int) -> Bool {
  if @known_splits[patch] is some(known) { return known }
  desks = List.filled_by(max_desks, desk => Size(desk)).filter(desk => ((patch >> desk) & 1) == 1)
  is_split = patches.find(@floor, desks).size > 1
  @known_splits[patch] = is_split
  is_split
}
