// Searches a small office in full: every week, with the best seats for each of its days.
import random { Rng }
import ./distances { Distances }
import ./plan { Plan }
import ./ranking { faults_of, is_no_worse }
import ./routine { Routine }
import ./seating { Seater }
import ./small_floor
import ./trials { Trials }
import ./week_search { Search, Turn }

// The weeks grow up to tenfold with each team.
const max_teams = 5

// Returns the very best plan if the office is small, however much effort that takes. It leaves
// `first` as it is unless another is better.
pub fn improve(first: Plan, distances: Distances, routine: Routine, edit rng: Rng) -> Plan {
  claim is_no_worse(result, first, routine)
  claim result == first or faults_of(result, routine) < faults_of(first, routine)
  claim if first.office.teams.size > 5 or first.office.floor.desks.size > 12 { result == first }

  office = first.office
  if office.teams.size > max_teams or not small_floor.is_small(office.floor) { return first }

  var search = Search(first, routine, Trials.exact(Seater { office, distances, routine }))
  rank = search.rank
  turns =
    List.filled_by(office.teams.size, team => Turn { team, options: search.blank.options[team] })
  _ = search.try_weeks(turns, edit rng)
  if search.rank >= rank { return first }
  search.round_off_and_trade_rooms(edit rng)
  search.best
}
