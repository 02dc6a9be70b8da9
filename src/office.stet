// Everything that the office manager supplies. Teams, people and desks are known by their positions
// in these lists.
import ./floor { Desk, Floor }
import ./input

pub table Weekday | title: Str  | short: Str {
  monday          | "Monday"    | "Mon"
  tuesday         | "Tuesday"   | "Tue"
  wednesday       | "Wednesday" | "Wed"
  thursday        | "Thursday"  | "Thu"
  friday          | "Friday"    | "Fri"
}

pub type DayCount = Int where 0 <= it <= 5

// A team is in on `day_count` days a week, which include all of `required_days`.
pub data Team { name: Text, day_count: DayCount, required_days: List<Weekday> = [] }

pub fn Team.is_called(self, name: Str) -> Bool { input.key(@name) == input.key(name) }

// Each of the `needs` is an `input.key`, like a desk's equipment.
pub data Person { name: Text, team: Size, needs: List<Text> = [] }

// Two teams that hope to be in on the same day at least once a week.
pub data Overlap { first: Size, second: Size } where first != second

pub fn Overlap.involves(self, team: Size) -> Bool { @first == team or @second == team }

pub data Office { floor: Floor, teams: List<Team>, people: List<Person>, overlaps: List<Overlap> }
  where overlaps.all(overlap => overlap.first < teams.size and overlap.second < teams.size)

pub fn Office.headcount(self, team: Int) -> Int { @people.count(person => person.team == team) }

pub fn Office.find_team(self, name: Str) -> Size? {
  claim (result is none) == every team in @teams { input.key(team.name) != input.key(name) }
  claim if result is some(team) { input.key(@teams[team].name) == input.key(name) }

  @teams.find_where(team => team.is_called(name))
}

// In the roster's order.
pub fn Office.members_of(self, team: Size) -> List<Size> {
  claim every person in result { person < @people.size and @people[person].team == team }
  claim every index, person in @people {
    if person.team == team { result.any(member => member == index) }
  }

  claim result.all_distinct(person => person)
  claim every at in 1..result.size { result[at - 1] < result[at] }

  List
    .filled_by(@people.size, person => Size(person))
    .filter(person => @people[person].team == team)
}

// Everyone, team by team, and in the roster's order within each.
pub fn Office.people_by_team(self) -> List<Size> {
  claim result.all_distinct(person => person) and every person in result { person < @people.size }
  claim every person in 0..@people.size { result.any(other => other == person) }

  List.filled_by(@people.size, person => Size(person)).sorted_by(person => @people[person].team)
}

pub fn Person.is_suited_by(self, desk: Desk) -> Bool {
  claim result == every item in @needs { desk.equipment.has(item) }

  @needs.all(item => desk.equipment.has(item))
}
