// Draws the floor: once with the desks' names, and once for each day with the teams that sit there.
import unicode
import ./floor { Floor }
import ./office { Team, Weekday }
import ./plan { Plan }

const free_desk = "___"

pub fn of_desks(floor: Floor) -> Text { draw(floor, floor.desks.map(desk => desk.name)) }

pub fn of_day(plan: Plan, day: Weekday, tags: [Text]) -> Text {
  var labels = List<Text>.filled(plan.office.floor.desks.size, free_desk)
  for seat in plan.seating[Int(day)] {
    labels[seat.desk] = tags[plan.office.people[seat.person].team]
  }

  draw(plan.office.floor, labels)
}

// A short label for each team, with no two alike.
pub fn tags_for(teams: [Team]) -> List<Text> {
  claim result.size == teams.size
  claim every i in 0..result.size {
    every j in 0..i { result[i] != result[j] }
  }

  var tags = List<Text>()
  for team in teams {
    stem = abbreviate(team.name)
    var tag = stem, number = 1
    while tags.has(tag) {
      number += 1
      tag = "{stem}{number}"
    }

    tags.push(tag)
  }

  tags
}

// The initials of a name that has several words, or else its first three letters.
fn abbreviate(name: Str) -> Text {
  words = unicode.words(name)
    .map(word => word.char_list().filter(c => unicode.is_letter(c) or unicode.is_digit(c)))
    .filter(word => not word.is_empty())
  letters: List<Char> = match words {
    [] => ['T']
    [only] => only
    else => words.map(word => word[0])
  }

  unicode.upper(letters.first_items(3).map(c => "{c}").join(""))
}

// A desk takes the same width on every map, as long as names and tags are short, so that it's easy
// to find one map's desk on another.
fn draw(floor: Floor, labels: [Text]) -> Text {
  rows = floor.rows.map(row => row.map(cell => match cell {
    :desk(desk) => unicode.pad_end(labels[desk], free_desk.size)
    :aisle => "~"
    :gap => "."
  }))

  unicode.format_table(rows, []).lines().map(line => "{line.trim_end()}\n").join("")
}

test "tags are short, and tell similar teams apart" {
  names = ["Design", "Desktop", "DES", "Sales - East", "Été", "&"]
  expect tags_for(names.map(name => Team { name, day_count: 1 }))
    == ["DES", "DES2", "DES3", "SE", "ÉTÉ", "T"]
}
