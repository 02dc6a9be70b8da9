// Seats one day. `method_for` says which search it gets and why, and the other modules only search.
import random { Rng }
import ./charges
import ./desk_annealing
import ./desk_keeping
import ./distances { Distances }
import ./growing
import ./office { Office, Weekday }
import ./plan { Seat }
import ./rooming
import ./routine { Routine, SavedDay }
import ./schedule
import ./small_floor
import ./workday { Outcome, Seating, Workday }

// What a day is being seated for: the first plan, a trial of a week near it, or the full search of
// a small office.
pub type Stage = first_plan | trial | full_search

// Efforts are in the units of charges.stet.
type Method =
  | as_saved
  | every_seating
  | from_scratch(max_attempts: Int, effort_each: Int)
  | from_saved_desks(max_effort: Int)

const polishing_effort = 40_000_000

// There are many weeks to try, so a trial gets far less effort than a day of the first plan.
table method_for(is_repeated: Bool, has_saved_plan: Bool, is_small: Bool, stage: Stage) -> Method {
  // A day that's just as it was saved keeps its seats, even with a split.
  true | _     | _     | _            => :as_saved

  // The full search promises the best plan, so it can't rest on a search that may miss.
  _    | _     | _     | :full_search => :every_seating

  // With no saved plan there are no moves to count, and the aim is whole, round patches.
  _    | false | _     | :first_plan  => :from_scratch(max_attempts: 12, effort_each: 40_000_000)
  _    | false | _     | :trial       => :from_scratch(max_attempts: 6, effort_each: 2_000_000)

  // With one, the aim is the fewest splits and then moves, even on a day when nobody was saved.
  // Only a small floor has few enough seatings to try them all.
  _    | true  | true  | _            => :every_seating
  _    | true  | false | :first_plan  => :from_saved_desks(max_effort: 300_000_000)
  _    | true  | false | :trial       => :from_saved_desks(max_effort: 30_000_000)
}

// All that a day's seats depend on. Days that nobody has saved are alike, so `day` is none for
// them.
pub data Crowd { teams: List<Size>, day: Weekday? = none }

const unsaved = SavedDay {}

// Seats any day of any week for one office.
pub data Seater { office: read Office, distances: read Distances, routine: read Routine }

pub fn Seater.crowd_on(self, week: [List<Weekday>], day: Weekday) -> Crowd {
  is_saved = not @routine.days[Int(day)].desks.is_empty()
  Crowd { teams: schedule.teams_in(week, day), day: if is_saved { day } else { none } }
}

pub fn Seater.workday(self, crowd: Crowd) -> Workday {
  saved: read SavedDay = if crowd.day is some(day) { @routine.days[Int(day)] } else { unsaved }
  Workday { office: @office, distances: @distances, teams: crowd.teams, saved }
}

// The crowd has to be one that can be seated. A search may stop once it's down to `hoped_splits`.
pub fn Seater.seat(self, crowd: Crowd, stage: Stage, hoped_splits: Int, edit rng: Rng) -> Outcome {
  day = @workday(crowd)
  is_small = small_floor.is_small(@office.floor)
  method = method_for(day.is_repeated(), has_saved_plan: not @routine.is_blank(), is_small, stage)
  method.seat(day, hoped_splits, edit rng)
}

// For a day of a finished plan. A trial is hasty, and may leave a team in one patch that straggles.
// And a day that avoided a split by luck may have moved more teams than it had to.
pub fn Seater.round_off_and_trade_rooms(
  self,
  crowd: Crowd,
  seats: [Seat],
  edit rng: Rng,
) -> List<Seat> {
  day = @workday(crowd)
  if day.is_repeated() { return seats }
  rounded = desk_annealing.improve(day, seats, polishing_effort, edit rng)
  rooming.improve(day, rounded, rng).seating.seats
}

fn Method.seat(self, day: Workday, hoped_splits: Int, edit rng: Rng) -> Outcome {
  match self {
    :as_saved => Outcome { seating: desk_annealing.assess(day, day.saved_seats()), effort: 0 }
    :every_seating => trade_rooms_if_split(day, small_floor.seat(day), rng)
    :from_scratch(max_attempts, effort_each) => {
      seat_from_scratch(day, hoped_splits, max_attempts, effort_each, edit rng)
    }
    :from_saved_desks(max_effort) => {
      first = desk_keeping.seat(day, hoped_splits, max_effort, edit rng)
      trade_rooms_if_split(day, first, rng)
    }
  }
}

// Starts again with new patches for as long as too many teams are split.
fn seat_from_scratch(
  day: Workday,
  hoped_splits: Int,
  max_attempts: Int,
  effort_each: Int,
  edit rng: Rng,
) -> Outcome {
  var attempts = List<Seating>(), effort = 0
  while attempts.size < max_attempts
      and attempts.all(found => found.scatter.splits > hoped_splits) {
    grown = growing.seat(day, edit rng)
    attempts.push(desk_annealing.improve(day, grown, effort_each, edit rng))
    effort += charges.matching(grown.size, day.office.floor.desks.size) + effort_each
  }

  best = attempts.min_by(found => found.scatter) else panic("there's always a first attempt")
  Outcome { seating: best, effort }
}

// No team may stay split if each could have a room of its own. This can't beat trying every
// seating, but its effort counts there too, and so affects which weeks are tried.
fn trade_rooms_if_split(day: Workday, take first: Outcome, rng: Rng) -> Outcome {
  if first.seating.scatter.splits == 0 { return first }
  by_room = rooming.improve(day, first.seating, rng)
  Outcome { seating: by_room.seating, effort: first.effort + by_room.effort }
}
