// These tests run the real main on a simulated machine. This file has the helpers, and the tests of
// the command line. Each main_*.tests file has one other subject.
import server/scenarios { CommandResult, run_command, start_command, write_file }

pub const arguments = "teams.csv roster.csv floor.txt"
pub const plan_header = "name,team,Mon,Tue,Wed,Thu,Fri\n"

// Takes the rows of the two CSV files, without their headers.
pub fn with_files(teams: Str, roster: Str, map: Str, scene: fn()) {
  team_file = "team,days,required,meets\n{teams}"
  roster_file = "name,team,needs\n{roster}"
  scenarios.run(
    main,
    autostart: false,
    files: [("teams.csv", team_file), ("roster.csv", roster_file), ("floor.txt", map)],
    scene,
  )
}

// How a run ends when it prints no report.
pub fn refusal(exit_code: u8, message: Str) -> CommandResult {
  CommandResult { exit_code, stderr: "desks: {message}\n" }
}

// Writes these rows to plan.csv, and keeps it.
pub fn run_keeping(rows: Str, options: Str = "") -> CommandResult {
  write_file("plan.csv", "{plan_header}{rows}")
  run_command("{arguments} --keep plan.csv {options}")
}

// The same, for a run that has to succeed.
pub fn report_keeping(rows: Str, options: Str = "") -> Text {
  ran = run_keeping(rows, options)
  expect (ran.exit_code, ran.stderr[..]) == (0, "")
  ran.stdout
}

// Rows for people called `prefix` and a number, such as D1, each ending with `rest` of that number.
pub fn numbered(prefix: Str, count: Size, rest: fn(Int) -> Text) -> Text {
  List.filled_by(count, at => "{prefix}{at + 1},{rest(at + 1)}\n").join("")
}

test "a bad map, a missing file and a bad command line all exit with 2" with scenarios {
  with_files("A,1,,", "a,A,", "x1 x1", () => {
    expect run_command(arguments) == refusal(2, "floor.txt, line 1: desk x1 is on the map twice")

    expect run_command("teams.csv roster.csv gone") == refusal(2, "gone: no such file or folder")
    expect run_command("teams.csv").exit_code == 2
    expect run_command("--help").stdout.contains("usage")
  })
}

test "a reader that goes away ends the tool with 141" with scenarios {
  with_files("A,1,,", "a,A,", "x1", () => {
    process = start_command(arguments)
    process.close_output()
    expect process.wait_for_exit(1m) == 141
  })
}
