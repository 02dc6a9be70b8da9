// A plan as a CSV file, which the office manager may edit.
import csv
import ./office { Weekday }
import ./plan { Plan }

// One person's row. `desks` has each weekday's desk as it's spelled there, or none for home.
pub data Entry { name: Text, team: Text, desks: List<Text?> } where desks.size == 5

// The rows are in the file's order, and each is under the `input.key` of its name.
pub data Saved { entries: Map<Text, Entry> }

pub fn text_of(plan: Plan) -> Text {
  var writer = csv.Writer.for_programs(',', line_ending: :lf)
  writer.write_row(["name", "team"] + Weekday.all.map(day => "{day.short}"))
  for index in plan.office.people_by_team() {
    person = plan.office.people[index]
    desks = Weekday.all.map(day => plan.desk_name(index, day) else "")
    writer.write_row([person.name, plan.office.teams[person.team].name] + desks)
  }

  writer.take_text()
}
