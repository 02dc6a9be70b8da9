// What every search for a day's desks is given, and what it returns.
import ./distances { Distances }
import ./office { Office }
import ./plan { Seat }
import ./routine { SavedDay }

// A day that's to be seated. The `teams` that are in have to be ones that can all be seated.
pub data Workday {
  office: read Office,
  distances: read Distances,
  teams: [Size],
  saved: read SavedDay,
}

// It's just the day that was saved, so it has to be seated as it was.
pub fn Workday.is_repeated(self) -> Bool { @saved.is_repeated_by(@office, @teams) }

// Those who are in and could have their saved desks back, at those desks.
pub fn Workday.saved_seats(self) -> List<Seat> { @saved.seats_for(@office, @teams) }

// The moves that any seating has.
pub fn Workday.forced_moves(self) -> Int { @saved.forced_moves(@teams) }

// How well teams sit together, and how many people have left their saved desks. Less is better, and
// the earlier fields matter most.
pub data Scatter {
  splits: Int = 0,
  moves: Int = 0,
  extra_patches: Int = 0,
  gaps: Int = 0,    // How many more desks it would take to join each team's patches.
  spread: Int = 0,  // The distances between teammates, in tenths of a step for each person.
}

pub Scatter is Ordered

pub fn Scatter.plus(self, other: Scatter, times: Int = 1) -> Scatter {
  Scatter {
    splits: @splits + times * other.splits,
    moves: @moves + times * other.moves,
    extra_patches: @extra_patches + times * other.extra_patches,
    gaps: @gaps + times * other.gaps,
    spread: @spread + times * other.spread,
  }
}

pub data Seating { seats: List<Seat>, scatter: Scatter }

// `effort` is the work that it took, in the units of charges.stet.
pub data Outcome { seating: Seating, effort: Int }
