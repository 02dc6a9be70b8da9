// Which teams can be in on the same day. Counting heads isn't enough, since people with different
// needs can be competing for the same few desks.
import graph
import ./office { Office, Person, Weekday }
import ./plan { Plan, Seat }
import ./proofs/sums

part proofs/capacity

// A group of desks that some people can't do without. The teams that are in on a day can all be
// seated exactly when they fit within every such limit (Hall's theorem).
pub data Limit {
  kinds: List<List<Text>>,  // A desk is in the group if it has all the items of one of these.
  desk_count: Size,
  demand: List<Size>,  // For each team, how many of its people can only sit in the group.
}

pub fn Limit.demand_of(self, teams: [Size]) -> Int {
  claim result == teams.sum(team => @demand.get(team) else 0)

  teams.sum(team => @demand[team])
}

pub fn Limit.admits(self, teams: [Size]) -> Bool { @demand_of(teams) <= @desk_count }

// Its numbers are the true ones for its group of desks.
pub spec fn Limit.describes(self, office: Office) -> Bool {
  @desk_count == office.floor.desks.count(desk => covers_any(desk.equipment, @kinds))
    and @demand.size == office.teams.size
    and every team, demand in @demand {
      demand
        == office.people.count(person => person.team == team and covers_any(person.needs, @kinds))
    }
}

// How many of the group's desks `week` asks for on `day`.
pub spec fn Limit.load(self, week: [List<Weekday>], day: Weekday) -> Int {
  range_list(0, week.size).sum(team => @share(week, day, team))
}

pub spec fn Limit.share(self, week: [List<Weekday>], day: Weekday, team: Int) -> Int {
  if week.get(team) is some(days) and days.has(day) { @demand.get(team) else 0 } else { 0 }
}

// The limit for the whole floor, and then one for each kind of need that could run short. There are
// too many combinations of needs to list, so `broken_limit` finds those as they come up.
pub fn basic_limits(office: Office) -> List<Limit> {
  claim every limit in result { limit.describes(office) }

  var limits: List<Limit> = [limit_for(office, [[]])]
  for kind in Set.of(office.people.map(person => person.needs)) {
    if kind.is_empty() { continue }
    limit = limit_for(office, [kind])
    if limit.demand.sum() > limit.desk_count { limits.push(limit) }
  }

  limits
}

// Returns a limit that `teams` would break by being in together, or none if they can all be seated.
pub fn broken_limit(office: Office, teams: [Size]) -> Limit? {
  claim if result is some(limit) { limit.describes(office) }

  people = office.people.filter(person => teams.has(person.team))
  desks = office.floor.desks
  source = people.size + desks.size
  sink = source + 1
  var edges = List<(Int, Int)>()
  for index, person in people {
    edges.push((source, index))
    for at, desk in desks {
      if person.is_suited_by(desk) { edges.push((index, people.size + at)) }
    }
  }

  for at in 0..desks.size { edges.push((people.size + at, sink)) }
  network = graph.Network.from_edges(sink + 1, edges) else panic("the edges join its own nodes")
  flow = network.max_flow(source, sink, List.filled(edges.size, u32(1)))
  if flow.total == people.size { return none }

  // The source still reaches those who have no desk, and all who hold a desk that they could use.
  var kinds = Set<List<Text>>()
  for index, person in people {
    if flow.is_source_side[index] { _ = kinds.add(person.needs) }
  }

  limit_for(office, broadest(kinds.keys()))
}

// Drops each kind whose desks are already covered by a less demanding one.
fn broadest(kinds: [List<Text>]) -> List<List<Text>> {
  kinds.filter(kind => not kinds.any(other => other != kind and other.all(item => kind.has(item))))
}

fn limit_for(office: Office, kinds: [List<Text>]) -> Limit {
  claim result.describes(office)

  var demand = List<Size>.filled(office.teams.size, 0)
  for at, person in office.people {
    invariant every team, count in demand {
      count
        == office.people[..at].count(done => done.team == team and covers_any(done.needs, kinds))
    }

    if covers_any(person.needs, kinds) { demand[person.team] += 1 }
  }

  desk_count = office.floor.desks.count(desk => covers_any(desk.equipment, kinds))
  Limit { kinds: copy kinds, desk_count, demand }
}

fn covers_any(items: [Text], kinds: [List<Text>]) -> Bool {
  kinds.any(kind => kind.all(item => items.has(item)))
}
