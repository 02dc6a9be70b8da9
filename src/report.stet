// Puts a plan, or the reason why there's none, into words.
import unicode
import ./capacity { Limit }
import ./changes { Change }
import ./maps
import ./office { Office, Overlap, Weekday }
import ./plan { Plan, Split }
import ./saved { Saved }
import ./shortage { Shortage }

// What couldn't be arranged comes straight after the week, where it won't be overlooked.
pub fn of_plan(plan: Plan, has_most_overlaps: Bool, kept: Saved? = none) -> Text {
  tags = maps.tags_for(plan.office.teams)
  var sections: List<Text> = [
    week_section(plan, tags),
    overlap_section(plan, overlap_verdict(has_most_overlaps, is_kept: kept is not none)),
    split_section(plan.office, plan.splits()),
  ]

  if kept is some(saved) { sections.push(change_section(plan, saved)) }
  sections.push("THE DESKS\n{maps.of_desks(plan.office.floor)}")
  for day in Weekday.all { sections.push(day_section(plan, day, tags)) }
  sections.push(seat_section(plan))
  sections.join("\n")
}

// The short report, for a team's lead to paste into a message. It may be all that they see, so if
// the team misses an overlap or is split, it says so too.
pub fn of_team(plan: Plan, team: Size, kept: Saved? = none) -> Text {
  var sections: List<Text> = [team_section(plan, team)]

  // There's no verdict, since another week might miss fewer of just this team's.
  missed = plan.missed_overlaps_of(team)
  hoped_count = plan.office.overlaps.count(overlap => overlap.involves(team))
  if not missed.is_empty() {
    sections.push(overlap_list(plan.office, missed, hoped_count))
  }

  splits = plan.splits_of(team)
  if not splits.is_empty() { sections.push(split_section(plan.office, splits)) }
  if kept is some(saved) { sections.push(change_section(plan, saved, team)) }
  sections.join("\n")
}

fn team_section(plan: Plan, team: Size) -> Text {
  days = plan.days_of(team)
  var text = day_line("TEAM {plan.office.teams[team].name}", days, day => "{day.short}")
  for person in plan.office.members_of(team) {
    text.add(day_line(plan.office.people[person].name, days, day => {
      desk = plan.desk_name(person, day) else panic("everyone who is due in has a desk")
      "{day.short} {desk}"
    }))
  }

  text
}

fn day_line(label: Str, days: [Weekday], item: fn(Weekday) -> Text) -> Text {
  if days.is_empty() { return "{label}: no days\n" }
  "{label}: {days.map(day => item(day)).join(", ")}\n"
}

fn week_section(plan: Plan, tags: [Text]) -> Text {
  var rows: List<List<Text>> = [row_of(["Team", "Tag", "People"], day => "{day.short}")]
  for index, team in plan.office.teams {
    labels = [team.name, tags[index], "{plan.office.headcount(index)}"]
    rows.push(row_of(labels, day => if plan.week[index].has(day) { "in" } else { "-" }))
  }

  rows.push(row_of(["Desks in use", "", ""], day => "{plan.seating[Int(day)].size}"))
  alignments = List.filled(2, unicode.Align.left) + List.filled(6, unicode.Align.right)
  "THE WEEK\n{unicode.format_table(rows, alignments)}"
}

fn overlap_section(plan: Plan, verdict: Str) -> Text {
  missed = plan.missed_overlaps()
  text = overlap_list(plan.office, missed, plan.office.overlaps.size)
  if missed.is_empty() { text } else { "{text}{verdict}\n" }
}

fn overlap_list(office: Office, missed: [Overlap], hoped_count: Int) -> Text {
  var text = "MISSED OVERLAPS: {missed.size} of {hoped_count}\n"
  teams = office.teams
  for overlap in missed {
    reason = why_missed(office, overlap)
    text.add("{teams[overlap.first].name} and {teams[overlap.second].name}: {reason}\n")
  }

  text
}

table overlap_verdict(has_most_overlaps: Bool, is_kept: Bool) -> Str {
  _     | true  => "Saved days came first, so a run without --keep might miss fewer."
  true  | false => "No other week misses fewer."
  false | false => "There were too many weeks to try them all, so another --seed might miss fewer."
}

fn why_missed(office: Office, overlap: Overlap) -> Str {
  match shortage.obstacle(office, overlap, teams => capacity.broken_limit(office, teams) is none) {
    some(:no_common_day) => "the days that they asked for have none in common"
    some(:too_few_desks) => "no day that they could share has the desks for both"
    none => "it didn't fit in with the rest of the week"
  }
}

fn split_section(office: Office, splits: [Split]) -> Text {
  var text = "SPLIT TEAMS: {splits.size}\n"
  for split in splits {
    patches = split.patches.map(patch => {
      patch.sorted().map(desk => office.floor.desks[desk].name).join(" ")
    })

    team = office.teams[split.team].name
    text.add("{split.day.title}: {team} sits in {patches.size} patches: {patches.join(" | ")}\n")
  }

  text
}

fn change_section(plan: Plan, saved: Saved, team: Size? = none) -> Text {
  var lines = changes.notices(plan, saved, team).map(notice => {
    "{plan.office.people[notice.person].name}: {of_change(notice.change)}\n"
  })

  for name in changes.leavers(plan.office, saved, team) { lines.push("{name}: left\n") }
  "CHANGES: {lines.size}\n{lines.join("")}"
}

fn of_change(change: Change) -> Text {
  :shifted(shifts) = change else return "new"
  shifts
    .map(shift => "{shift.day.short} {shift.before else "home"} to {shift.after else "home"}")
    .join(", ")
}

fn day_section(plan: Plan, day: Weekday, tags: [Text]) -> Text {
  title = day.title.upper_ascii()
  in_use = plan.seating[Int(day)].size
  if in_use == 0 { return "{title}: nobody is in\n" }
  desks = plan.office.floor.desks.size.with_noun("desk", "desks")
  "{title}: {in_use} of {desks} in use\n{maps.of_day(plan, day, tags)}"
}

fn seat_section(plan: Plan) -> Text {
  var rows: List<List<Text>> = [row_of(["Name", "Team"], day => "{day.short}") + ["Needs"]]
  for index in plan.office.people_by_team() {
    person = plan.office.people[index]
    team = plan.office.teams[person.team]
    row = row_of([person.name, team.name], day => plan.desk_name(index, day) else "-")
    rows.push(row + [person.needs.join("; ")])
  }

  "WHO SITS WHERE\n{unicode.format_table(rows, [])}"
}

fn row_of(labels: [Text], cell: fn(Weekday) -> Text) -> List<Text> {
  labels + Weekday.all.map(day => cell(day))
}

pub fn of_shortage(office: Office, found: Shortage) -> Text {
  match found {
    :no_desk_suits(index) => {
      person = office.people[index]
      "{person.name} needs a desk with {person.needs.join(" and ")}, and the floor has none"
    }
    :team_too_large(team, limit) => {
      "{office.teams[team].name} needs {demand_against(limit.demand[team], limit)}"
    }
    :day_overbooked(day, teams, limit) => {
      names = teams.map(team => office.teams[team].name).join(", ")
      demand = demand_against(limit.demand_of(teams), limit)
      "the teams that have to be in on {day.title} ({names}) need {demand}"
    }
    :week_overbooked(desk_days, limit) => {
      desks = limit.desk_count.with_noun("desk", "desks")
      supply = "{desks}{equipment_of(limit)}, which makes {5 * limit.desk_count}"
      "the teams need {desk_days} desk-days a week, and the floor has {supply}"
    }
    :no_week_fits => {
      desk_days = office.people.sum(person => Int(office.teams[person.team].day_count))
      totals = "{desk_days} of the week's {5 * office.floor.desks.size} desk-days"
      "the teams need {totals}, but every choice of days leaves someone without a suitable desk"
    }
  }
}

fn demand_against(demand: Int, limit: Limit) -> Text {
  desks = demand.with_noun("desk", "desks")
  "{desks}{equipment_of(limit)}, and the floor has {limit.desk_count}"
}

fn equipment_of(limit: Limit) -> Text {
  if limit.kinds.any(kind => kind.is_empty()) { return "" }
  limit.kinds.map(kind => " with {kind.join(" and ")}").join(" or")
}
