// What each piece of work costs the searches that seat days. They stop after a fixed effort, and
// not a fixed time, so that the same files and seed give the same plan on any machine.
//
// A unit is the work of comparing one pair of desks, and some 600 million take a second. Each
// charge is a rough weight, which only has to grow as its work does. But it decides where a search
// stops, so changing one changes the plans of large offices.

// Giving people desks that suit them, or finding out that it can't be done. Either matches them
// over a table that has an entry for each person and desk.
pub fn matching(people: Int, desks: Int) -> Int { 50 * people * desks }

// Proposing one swap, apart from comparing the desks of its teams. With saved desks, it takes many
// draws to find someone who has left theirs.
pub fn proposing_a_swap(has_saved_desks: Bool) -> Int {
  if has_saved_desks { 170 } else { 50 }
}

// Placing a team in a draft, which updates five days' loads for each limit, and checks each
// hoped-for overlap.
pub fn placing_a_team(limits: Int, partners: Int) -> Int { 20 * (limits + partners) }

// Listing the teams that are in on each day of a week, to look up how those days have fared.
pub fn looking_up_a_week(teams: Int) -> Int { 60 * teams }

// One step of trying every seating on a small floor, which looks up where each free desk leads.
pub const seating_a_person = 1_000

// One step of dealing teams out among rooms, which weighs each team that's left against each room.
pub const dealing_a_team = 1_000
