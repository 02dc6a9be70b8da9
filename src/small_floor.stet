// Finds the very best seating of a day on a small floor: the fewest splits, and then the fewest
// moves from the saved desks.
import ./office { Office }
import ./patches
import ./plan { Seat }
import ./routine { SavedDay }

// The work grows about threefold with each desk.
pub const max_desks = 12

// The teams have to be ones that can all be seated. It adds its work to `effort`, in the units of
// `regrouping.improve`.
pub fn seat(office: Office, saved: SavedDay, teams: [Size], edit effort: Int) -> List<Seat> {
  require office.floor.desks.size <= max_desks

  people = office.people_by_team().filter(person => teams.has(office.people[person].team))
  var search = Search { office, saved, people }
  search.explore(Partial {}, Cost {})
  effort += 1_000 * search.steps
  search.best?.seats else panic("there are suitable desks for the teams that are in")
}

data Cost { splits: Int = 0, moves: Int = 0 }

Cost is Ordered

// All that matters to those who aren't seated yet. Each field has a bit for each desk, and `patch`
// has the desks of the team that's being seated.
data Partial { taken: Int = 0, patch: Int = 0 }

data Best { seats: List<Seat>, cost: Cost }

type Search {
  office: read Office,
  saved: read SavedDay,
  people: List<Size>,
  seats: List<Seat> = [],
  least_costs: Map<Partial, Cost> = Map(),
  best: Best? = none,
  steps: Int = 0,
}

// Tries every desk for each of the people who aren't in `seats`.
fn Search.explore(edit self, partial: Partial, cost: Cost) {
  if @best is some(best) and best.cost <= cost { return }
  if @least_costs.get(partial) is some(least) and least <= cost { return }
  @least_costs[partial] = cost
  @steps += 1
  person = @people.get(@seats.size) else {
    @best = Best { seats: @seats, cost }
    return
  }

  team = @office.people[person].team
  ends_team = @people.get(@seats.size + 1).map(next => @office.people[next].team) != team
  for desk in @desks_for(person) {
    bit = 1 << desk
    if (partial.taken & bit) != 0 { continue }

    seat = Seat { person, desk }
    patch = partial.patch | bit
    @seats.push(seat)
    @explore(
      Partial { taken: partial.taken | bit, patch: if ends_team { 0 } else { patch } },
      Cost {
        splits: cost.splits + Int(ends_team and @is_split(patch)),
        moves: cost.moves + Int(@saved.is_move(seat)),
      },
    )

    _ = @seats.pop()
  }
}

// Their saved desk comes first, since a good seating that's found early rules out most others.
fn Search.desks_for(self, person: Size) -> List<Size> {
  desks = @office.floor.desks
  List
    .filled_by(desks.size, desk => Size(desk))
    .filter(desk => @office.people[person].is_suited_by(desks[desk]))
    .sorted_by(desk => @saved.desk_of(person) != desk)
}

fn Search.is_split(self, patch: Int) -> Bool {
  desks = List.filled_by(max_desks, desk => Size(desk)).filter(desk => ((patch >> desk) & 1) == 1)
  patches.find(@office.floor, desks).size > 1
}
