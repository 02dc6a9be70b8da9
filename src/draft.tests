import ./capacity
import ./samples { small_office }

expect options_for(Team { name: "A", day_count: 3 }).size == 10
expect options_for(Team { name: "A", day_count: 0 }) == [no_days]

expect options_for(Team { name: "A", day_count: 1, required_days: [:tuesday] })
  == [[false, true, false, false, false]]

test "the running totals match a recount" (seed: u32, steps: List<(u8, Days?)>) {
  office = small_office(seed)
  var draft = Draft(office, capacity.basic_limits(office), office.overlaps)
  for (number, choice) in steps { draft.place(Int(number) % office.teams.size, choice) }

  var excess = 0, missed = 0
  for limit in draft.limits {
    for day in 0..5 {
      var load = 0
      for team, choice in draft.choices {
        if choice is some(days) and days[day] { load += limit.demand[team] }
      }

      excess += max(load - limit.desk_count, 0)
    }
  }

  for overlap in office.overlaps {
    (some(a), some(b)) = (draft.choices[overlap.first], draft.choices[overlap.second]) else continue
    if not [0, 1, 2, 3, 4].any(day => a[day] and b[day]) { missed += 1 }
  }

  expect (draft.excess, draft.missed) == (excess, missed)
}
