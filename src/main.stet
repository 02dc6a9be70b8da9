// desks TEAMS ROSTER FLOOR [--keep FILE] [--save FILE] [--team NAME]
//
// Reads the three files, makes a plan for the week and prints it.
import cli
import io
import system
import ./floor_file
import ./input
import ./office { Office }
import ./plan { Plan, has_no_plan }
import ./planner { Outcome }
import ./report
import ./routine { Routine }
import ./saved { Saved }
import ./schedule
import ./sheets
import ./shortage

// Picks each team's office days, and seats each team together.
data Options {
  teams: cli.File,   // a CSV file with the columns team, days, required and meets
  roster: cli.File,  // a CSV file with the columns name, team and needs
  floor: cli.File,   // a map of the desks, with lines such as "lamp: A1 B2" for equipment
  seed: Int = 1,     // another number gives another plan
  save: cli.File?,   // also write the plan to this CSV file
  keep: cli.File?,   // start from a plan that was saved, and change as little as possible
  team: Text?,       // print a short report for this team, in place of the long one
}

Options is cli.Cli {
  teams as "TEAMS", roster as "ROSTER", floor as "FLOOR", team as "--team NAME"
}

table Trouble | exit_code: u8 {
  no_plan     | 1
  bad_input   | 2
  output_lost | 3
  gave_up     | 4
}

data Failure { trouble: Trouble, message: Text }

fn read_text(file: cli.File) -> Text {
  io.read_text(file.path()) catch e {
    fail Failure { trouble: :bad_input, message: "{e.unquoted()}" }
  }
}

fn mistake_in(file: cli.File, mistake: input.Mistake) -> Failure {
  Failure { trouble: :bad_input, message: "{file.text()}, line {mistake.line}: {mistake.message}" }
}

fn read_office(options: Options) -> Office {
  claim if fails { fails Failure { trouble: :bad_input, .. } }

  team_text = read_text(options.teams)
  roster_text = read_text(options.roster)
  floor_text = read_text(options.floor)

  sheet = sheets.read_teams(team_text) catch e { fail mistake_in(options.teams, e) }
  people = sheets.read_roster(roster_text, sheet.teams) catch e {
    fail mistake_in(options.roster, e)
  }

  sheet.check_staffed(people) catch e { fail mistake_in(options.teams, e) }
  map = floor_file.read(floor_text) catch e { fail mistake_in(options.floor, e) }
  Office { floor: map, teams: sheet.teams, people, overlaps: sheet.overlaps }
}

fn read_kept(options: Options) -> Saved? {
  claim if fails { fails Failure { trouble: :bad_input, .. } }

  file = try options.keep
  text = read_text(file)
  sheets.read_saved(text) catch e { fail mistake_in(file, e) }
}

// Returns none without --team.
fn chosen_team(options: Options, office: Office) -> Size? {
  claim if fails { fails Failure { trouble: :bad_input, .. } }
  claim if succeeds { (result is none) == (options.team is none) }
  claim if options.team is some(wanted) {
    fails == (office.find_team(wanted) is none)
      and if succeeds { result == office.find_team(wanted) }
  }

  name = try options.team
  office.find_team(name) else fail Failure {
    trouble: :bad_input,
    message: "{options.teams.text()} has no team called \"{name}\"",
  }
}

fn routine_for(office: Office, kept: Saved?) -> Routine {
  if kept is some(earlier) { Routine.of(office, earlier) } else { Routine {} }
}

fn report_for(outcome: Outcome, kept: Saved?, team: Size?) -> Text {
  // It's the long report unless a team was asked for.
  claim result == match team {
    some(chosen) => report.of_team(outcome.plan, chosen, kept)
    none => report.of_plan(outcome.plan, outcome.has_most_overlaps, kept)
  }

  if team is some(chosen) { return report.of_team(outcome.plan, chosen, kept) }
  report.of_plan(outcome.plan, outcome.has_most_overlaps, kept)
}

// Saving over one of the three files would lose it.
fn check_is_no_input(target: cli.File, options: Options) {
  for file in [options.teams, options.roster, options.floor] {
    // If the target can't be looked at, it isn't a file that was just read. Saving will say why.
    if (io.is_same_file(target.path(), file.path()) catch _ { false }) {
      fail Failure { trouble: :bad_input, message: "--save would overwrite {file.text()}" }
    }
  }
}

fn save(plan: Plan, target: cli.File) {
  replace_file(target.path(), saved.text_of(plan)) catch e {
    fail Failure { trouble: :output_lost, message: "the plan couldn't be saved: {e.unquoted()}" }
  }
}

// The last step of a save, which syncs the folder, can fail once the new file is in place. This
// puts the old one back then.
fn replace_file(path: Path, text: Str) {
  before = contents_of(path)
  io.save(path, text) catch e {
    after = contents_of(path)
    if after != before and after == text.bytes {
      if before is some(bytes) { io.save(path, bytes) } else { io.remove(path) }
    }

    fail e
  }
}

// Returns none for anything but a file, since reading a pipe could wait forever.
fn contents_of(path: Path) -> List<u8>? {
  if io.stat(path)?.kind == :file { io.read(path) } else { none }
}

fn run(options: Options) {
  claim if fails Failure { trouble: :no_plan, .. } {
    any read_office returned office { has_no_plan(office) }
  }

  // What's printed is the report of a checked plan, for the office that was read.
  claim if succeeds {
    any read_office returned office {
      any read_kept returned kept {
        any chosen_team returned team {
          any planner.make returned outcome {
            outcome.plan.office == office and io.printed() == report_for(outcome, kept, team).bytes
          }
        }
      }
    }
  }

  // The plan is made from the files and the seed alone, so --team can't change it.
  claim before planner.make(planned, seed, habits) {
    seed == options.seed and any read_office returned office {
      planned == office and any read_kept returned kept { habits == routine_for(office, kept) }
    }
  }

  // Nothing is printed, and so nothing is saved, for a team that doesn't exist.
  claim before io.with_stdout(_) { chosen_team returned _ }

  // What's saved is the whole plan that was reported on, and only once the report is all printed.
  claim before save(plan, _) {
    io.with_stdout returned _ and any planner.make returned outcome { outcome.plan == plan }
  }

  claim never uses files except [files.read, save]

  office = read_office(options)
  kept = read_kept(options)
  team = chosen_team(options, office)
  if options.save is some(target) { check_is_no_input(target, options) }
  routine = routine_for(office, kept)
  outcome = planner.make(office, options.seed, routine) catch e {
    fail match e {
      shortage.Shortage(found) => {
        Failure {
          trouble: :no_plan,
          message: "no plan exists: {report.of_shortage(office, found)}",
        }
      }
      schedule.GaveUp(_) => Failure {
        trouble: :gave_up,
        message: "no plan was found, though one may exist: try another --seed, or fewer days",
      }
    }
  }

  text = report_for(outcome, kept, team)
  io.with_stdout(add => add(text)) catch e {
    fail Failure { trouble: :output_lost, message: "the output is incomplete: {e.text()}" }
  }

  // This comes last, so that a run that fails in any other way leaves the file alone.
  if options.save is some(target) { save(outcome.plan, target) }
}

fn main() -> u8 {
  claim if result == 1 {
    any read_office returned office { has_no_plan(office) }
  }

  // With a command line that asks for a plan, 0 means that the whole report was printed.
  claim if result == 0 {
    after cli.read(_, _, _, _, _) returned _ { run returned _ }
  }

  options = cli.read<Options>("desks") catch e { return cli.report(e) }
  run(options) catch failure {
    return io.report(failure.trouble.exit_code, "desks: {system.unquoted_line(failure.message)}")
  }

  0
}
