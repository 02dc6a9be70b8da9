// The choice of days as the searches see it, in words that their claims can use.
import ../capacity { Limit }
import ../draft { Days }
import ../office { Overlap }

// What the searches have to solve. It stays the same as teams are placed.
pub spec data Problem { limits: List<Limit>, options: List<List<Days>>, overlaps: List<Overlap> }

pub spec fn load_of(limit: Limit, choices: [Days?], day: Int) -> Int {
  range_list(0, choices.size).sum(team => share_of(limit, choices, day, team))
}

pub spec fn share_of(limit: Limit, choices: [Days?], day: Int, team: Int) -> Int {
  if days_at(choices, team) is some(days) and (days.get(day) else false) {
    limit.demand.get(team) else 0
  } else {
    0
  }
}

pub spec fn missed_of(overlaps: [Overlap], choices: [Days?]) -> Int {
  overlaps.count(
    overlap => are_apart(days_at(choices, overlap.first), days_at(choices, overlap.second))
  )
}

pub spec fn days_at(choices: [Days?], team: Int) -> Days? {
  if 0 <= team < choices.size { choices[team] } else { none }
}

// Both teams are placed, and they share no day.
pub spec fn are_apart(ours: Days?, theirs: Days?) -> Bool {
  ours is some(a) and theirs is some(b) and every day in 0..5 { not (a[day] and b[day]) }
}
