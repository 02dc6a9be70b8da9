part of draft

spec fn bits_of(days: Days) -> Int {
  Int(days[0]) + 2 * Int(days[1]) + 4 * Int(days[2]) + 8 * Int(days[3]) + 16 * Int(days[4])
}

spec fn partners_in(overlaps: [Overlap], team: Int) -> [Size] {
  last = overlaps.last() else return []
  before = partners_in(overlaps[..overlaps.size - 1], team)
  if last.first == team {
    before + [last.second]
  } else if last.second == team {
    before + [last.first]
  } else {
    before
  }
}

spec fn excess_of(limits: [Limit], loads: [[Int; 5]]) -> Int {
  range_list(0, limits.size).sum(index => excess_at(limits, loads, index))
}

spec fn excess_at(limits: [Limit], loads: [[Int; 5]], index: Int) -> Int {
  (some(limit), some(load)) = (limits.get(index), loads.get(index)) else return 0
  overflow(limit, load)
}

spec fn overflow(limit: Limit, loads: [Int; 5]) -> Int {
  loads.sum(load => max(load - limit.desk_count, 0))
}

pub proof fn excess_means_overfull(draft: Draft) {
  claim (draft.excess <= 0) == every index, limit in draft.limits {
    every load in draft.loads[index] { load <= limit.desk_count }
  }
}

proof fn excess_after_change(limits: [Limit], before: [[Int; 5]], after: [[Int; 5]], index: Int) {
  require 0 <= index < limits.size and limits.size == before.size == after.size
  require every other in 0..limits.size { other == index or before[other] == after[other] }
  claim excess_of(limits, after) - excess_at(limits, after, index)
    == excess_of(limits, before) - excess_at(limits, before, index)

  sum_differs_at(
    range_list(0, limits.size),
    index,
    at => excess_at(limits, after, at),
    at => excess_at(limits, before, at),
  )
}

pub proof fn load_after_change(limit: Limit, choices: [Days?], team: Int, choice: Days?, day: Int) {
  require 0 <= team < choices.size

  spec after = choices.with_item_at(team, choice)
  claim load_of(limit, after, day) - share_of(limit, after, day, team)
    == load_of(limit, choices, day) - share_of(limit, choices, day, team)

  sum_differs_at(
    range_list(0, choices.size),
    team,
    at => share_of(limit, after, day, at),
    at => share_of(limit, choices, day, at),
  )
}

proof fn missed_after_change(overlaps: [Overlap], choices: [Days?], team: Int, choice: Days?) {
  require 0 <= team < choices.size and every overlap in overlaps { overlap.first != overlap.second }

  spec partners = partners_in(overlaps, team)
  claim missed_of(overlaps, choices.with_item_at(team, choice)) - missed_of(overlaps, choices)
    == partners.count(other => are_apart(choice, days_at(choices, other)))
      - partners.count(other => are_apart(choices[team], days_at(choices, other)))

  if overlaps.size > 0 {
    missed_after_change(overlaps[..overlaps.size - 1], choices, team, choice)
  }
}
