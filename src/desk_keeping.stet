// Seats a day from its saved desks: with the fewest splits that it finds, and then the fewest
// moves.
import random { Rng }
import ./charges
import ./desk_annealing { Prices }
import ./growing
import ./office { Office }
import ./patches
import ./plan { Seat }
import ./routine { SavedDay }
import ./workday { Outcome, Workday }

const least_effort = 1_000_000

// Once teams have been joined up, this brings back whoever needn't have moved for that.
const returning = Prices { split: 1000.0, extra_patch: 0.0, gap: 0.0, spread: 0.05, move: 100.0 }

// It stops after about `max_effort`, or as soon as it has no more than `hoped_splits`, and has
// moved only those who have to move.
//
// Each attempt lets some teams leave their saved desks, joins up the teams that are split, and then
// brings people back. Many brief attempts suit a small change, so the long ones come later.
pub fn seat(day: Workday, hoped_splits: Int, max_effort: Int, edit rng: Rng) -> Outcome {
  office = day.office
  kept = day.saved_seats()
  first = growing.seat(day, edit rng, kept)
  split_teams = day.teams.filter(team => is_split(office, first, team))
  matching_effort = charges.matching(first.size, office.floor.desks.size)
  ideal = (hoped_splits, day.forced_moves())
  var best = desk_annealing.assess(day, first)
  var spent = matching_effort, effort = least_effort
  while (best.scatter.splits, best.scatter.moves) > ideal and spent < max_effort {
    prices = joining(edit rng)
    joined = if rng.chance(0.25) {
      desk_annealing.improve(day, best.seats, effort, edit rng, prices)
    } else {
      // Only a split is worth uprooting more people than the best seating moves.
      most = if best.scatter.splits > hoped_splits { first.size } else { best.scatter.moves }
      uprooted = draw_teams(day, split_teams, rng.between(0, most), edit rng)
      staying = kept.filter(seat => not uprooted.has(office.people[seat.person].team))
      grown = growing.seat(day, edit rng, staying)
      pull = SavedDay { desks: Map.of(staying, seat => (seat.person, some(seat.desk))) }
      desk_annealing.improve(Workday { ..day, saved: pull }, grown, effort, edit rng, prices)
    }

    spent += matching_effort + effort
    if joined.scatter.splits <= best.scatter.splits {
      found = desk_annealing.improve(day, joined.seats, effort, edit rng, returning)
      if found.scatter < best.scatter { best = found }
      spent += effort
    }

    effort += effort / 8
  }

  Outcome { seating: best, effort: spent }
}

fn is_split(office: Office, seats: [Seat], team: Size) -> Bool {
  desks = seats.filter(seat => office.people[seat.person].team == team).map(seat => seat.desk)
  patches.find(office.floor, desks).size > 1
}

// Some of the teams, with no more than `headcount` people. The `likely` ones often come first.
fn draw_teams(day: Workday, likely: [Size], headcount: Int, edit rng: Rng) -> List<Size> {
  var order = rng.sample(day.teams, day.teams.size), drawn = List<Size>(), people_left = headcount
  if rng.chance(0.7) { order.sort_by(team => not likely.has(team)) }
  for team in order {
    if day.office.headcount(team) > people_left { continue }
    people_left -= day.office.headcount(team)
    drawn.push(team)
  }

  drawn
}

// No one price suits every day, since joining a team may take one move or dozens.
fn joining(edit rng: Rng) -> Prices {
  scale = 1.0 + 2.0 * rng.float()
  Prices {
    split: 100.0 * scale,
    extra_patch: 30.0 * scale,
    gap: 60.0 * scale,
    spread: 0.2,
    move: 5.0 * 32.0.pow(rng.float()),
  }
}
