// Facts about sums and counts, for the proofs that the searches overlook no week.

// `teams` are some of the first `count` teams, with none repeated.
pub spec fn are_among(teams: [Size], count: Int) -> Bool {
  teams.all_distinct(team => team) and every team in teams { team < count }
}

// Some of the teams can't add up to more than all of them do.
pub proof fn some_are_at_most_all(teams: [Size], amounts: [Int]) {
  require are_among(teams, amounts.size) and every amount in amounts { amount >= 0 }
  claim teams.sum(team => amounts.get(team) else 0) <= amounts.sum()
  decreases teams.size

  if teams.last() is some(last) {
    rest = teams[..teams.size - 1]
    others = amounts.with_item_at(last, 0)
    some_are_at_most_all(rest, others)
  }
}

// Where the flags are true.
pub spec fn positions(flags: [Bool]) -> [Int] {
  opaque

  claim result.size == flags.count(flag => flag) and result.all_distinct(at => at)
  claim every at in result { 0 <= at < flags.size and flags[at] }
  claim every at, flag in flags {
    if flag { result.has(at) }
  }

  last = flags.last() else return []
  positions(flags[..flags.size - 1]) + if last { [flags.size - 1] } else { [] }
}
