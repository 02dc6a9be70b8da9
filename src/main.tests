// These tests run the real main on a simulated machine.
import server/scenarios {
  CommandResult, check_all_or_nothing, main_host, read_file, run_command, start_command, write_file,
}

const arguments = "teams.csv roster.csv floor.txt"
const plan_header = "name,team,Mon,Tue,Wed,Thu,Fri\n"

// Takes the rows of the two CSV files, without their headers.
fn with_files(teams: Str, roster: Str, map: Str, scene: fn()) {
  team_file = "team,days,required,meets\n{teams}"
  roster_file = "name,team,needs\n{roster}"
  scenarios.run(
    main,
    autostart: false,
    files: [("teams.csv", team_file), ("roster.csv", roster_file), ("floor.txt", map)],
    scene,
  )
}

// How a run ends when it prints no report.
fn refusal(exit_code: u8, message: Str) -> CommandResult {
  CommandResult { exit_code, stderr: "desks: {message}\n" }
}

// Writes these rows to plan.csv, and keeps it.
fn run_keeping(rows: Str, options: Str = "") -> CommandResult {
  write_file("plan.csv", "{plan_header}{rows}")
  run_command("{arguments} --keep plan.csv {options}")
}

// The same, for a run that has to succeed.
fn report_keeping(rows: Str, options: Str = "") -> Text {
  ran = run_keeping(rows, options)
  expect (ran.exit_code, ran.stderr[..]) == (0, "")
  ran.stdout
}

// Rows for people called `prefix` and a number, such as D1, each ending with `rest` of that number.
fn numbered(prefix: Str, count: Size, rest: fn(Int) -> Text) -> Text {
  List.filled_by(count, at => "{prefix}{at + 1},{rest(at + 1)}\n").join("")
}

// The three lists, and then the rows of WHO SITS WHERE.
fn outcome_of(report: Str) -> Text {
  sections = report.split_text("\n\n").list()
  seats = sections[10].lines()[2..].map(line => "{line}\n").join("")
  "{sections[1]}\n{sections[2]}\n{sections[3]}\n{seats}"
}

test "the report has the week, what couldn't be arranged, the maps and the seats" with scenarios {
  teams = "Design,1,Mon,Sales;Legal\nSales,2,Mon Tue,Legal\nLegal,1,Tue,"
  roster = "Ann,Design,lamp\nCy,Sales,dock\nBo,Design,arm\nDi,Legal,phone"
  with_files(teams, roster, "A1 A2 ~ A3 .\nlamp: A1\narm: A3\nphone: A3\ndock: A2", () => {
    stdout = """
      THE WEEK
      Team          Tag  People  Mon  Tue  Wed  Thu  Fri
      Design        DES       2   in    -    -    -    -
      Sales         SAL       1   in   in    -    -    -
      Legal         LEG       1    -   in    -    -    -
      Desks in use                 3    2    0    0    0

      MISSED OVERLAPS: 1 of 3
      Design and Legal: the days that they asked for have none in common
      No other week misses fewer.

      SPLIT TEAMS: 1
      Monday: Design sits in 2 patches: A1 | A3

      THE DESKS
      A1   A2   ~  A3   .

      MONDAY: 3 of 3 desks in use
      DES  SAL  ~  DES  .

      TUESDAY: 2 of 3 desks in use
      ___  SAL  ~  LEG  .

      WEDNESDAY: nobody is in

      THURSDAY: nobody is in

      FRIDAY: nobody is in

      WHO SITS WHERE
      Name  Team    Mon  Tue  Wed  Thu  Fri  Needs
      Ann   Design  A1   -    -    -    -    lamp
      Bo    Design  A3   -    -    -    -    arm
      Cy    Sales   A2   A2   -    -    -    dock
      Di    Legal   -    A3   -    -    -    phone

      """
    expect run_command(arguments) == CommandResult { stdout }
  })
}

test "an overlap that's missed says why" with scenarios {
  (teams, roster, line) = each(
    (
      "A,1,,B\nB,1,,",
      "a,A,lamp\nb,B,arm",
      "A and B: no day that they could share has the desks for both",
    ),
    (
      "A,1,Mon,B\nB,1,,C\nC,2,Tue Wed,",
      "a,A,\nb,B,\nc,C,",
      ": it didn't fit in with the rest of the week",
    ),
  )

  with_files(teams, roster, "x1 y1 z1\nlamp: x1\narm: x1", () => {
    expect run_command(arguments).stdout.contains("{line}\nNo other week misses fewer.\n")
  })
}

test "when no plan exists, it says what is short" with scenarios {
  (teams, roster, reason) = each(
    ("A,1,,", "Ann,A,phone;lamp", "Ann needs a desk with lamp and phone, and the floor has none"),
    ("A,1,,", "a,A,\nb,A,\nc,A,\nd,A,", "A needs 4 desks, and the floor has 3"),
    ("A,1,,", "a,A,lamp\nb,A,arm", "A needs 2 desks with lamp or with arm, and the floor has 1"),
    (
      "A,1,Fri,\nB,1,Fri,",
      "a,A,lamp\nb,B,lamp",
      "the teams that have to be in on Friday (A, B) need 2 desks with lamp, and the floor has 1",
    ),
    (
      "A,3,,\nB,3,,",
      "a,A,arm\nb,B,arm",
      "the teams need 6 desk-days a week, and the floor has 1 desk with arm, which makes 5",
    ),
    (
      "A,3,,\nB,3,,",
      "a,A,\nb,A,\nc,B,\nd,B,",
      "the teams need 12 of the week's 15 desk-days, but every choice of days leaves someone "
        + "without a suitable desk",
    ),
  )

  with_files(teams, roster, "x1 y1 z1\nlamp: x1\narm: x1", () => {
    expect run_command(arguments) == refusal(1, "no plan exists: {reason}")
  })
}

test "a mistake is reported with its file and line" with scenarios {
  (teams, roster, message) = each(
    ("A,9,,", "a,A,", "teams.csv, line 2: days has to be a number from 0 to 5"),
    ("A,1,,", "a,B,", "roster.csv, line 2: there's no team called B"),
    ("A,1,,\nB,1,,", "a,A,", "teams.csv, line 3: nobody on the roster is in B"),
  )

  with_files(teams, roster, "x1 y1 z1\nlamp: x1\narm: x1", () => {
    expect run_command(arguments) == refusal(2, message)
  })
}

test "nobody is seated in the kitchen" with scenarios {
  hint = "write . for a space that isn't a desk"
  with_files("Design,,Mon,", "Ann,Design,\nBo,Design,", "A1 Kitchen A2", () => {
    expect run_command(arguments)
      == refusal(2, "floor.txt, line 1: \"Kitchen\" needs a digit to be a desk's name ({hint})")
  })
}

test "a wall that's drawn as # doesn't hide half the floor" with scenarios {
  roster = "Ann,Design,\nBo,Design,\nCy,Sales,\nDi,Sales,"
  with_files("Design,,Mon,\nSales,,Mon,", roster, "A1 A2 # A3 A4", () => {
    problem = "a # starts a comment, which needs a line to itself (write . for a wall)"
    expect run_command(arguments) == refusal(2, "floor.txt, line 1: {problem}")
  })
}

test "a comment may be indented, and a desk's name may be just a number" with scenarios {
  map = "# Floor #3: east side\n3.14 . 7\n  # by the window\nnorth-3 . .\n"
  equipment = "lamp: 3.14\narm: north-3\n"
  with_files("Design,1,Mon,", "Ann,Design,lamp\nBo,Design,arm", map + equipment, () => {
    sections = """
      SPLIT TEAMS: 1
      Monday: Design sits in 2 patches: 3.14 | north-3

      THE DESKS
      3.14     .  7
      .        .  .
      north-3  .  .

      MONDAY: 2 of 3 desks in use
      DES  .  ___
      .    .  .
      DES  .  .

      """
    expect run_command(arguments).stdout.contains(sections)
  })
}

test "a team on two floors is split, if a comment or equipment is all that's between them"
    with scenarios {
  (roster, map, patches) = each(
    (
      "Ann,Design,lamp\nBo,Design,arm\nCy,Design,phone\nDi,Design,",
      "# Floor 1\nA1 A2\n# Floor 2\nB1 B2\nlamp: A1\narm: A2\nphone: B1",
      "A1 A2 | B1 B2",
    ),
    (
      "Ann,Design,lamp\nBo,Design,arm",
      "Floor 1:\nA1 A2\nlamp: A1\nphone: A2\nB1 B2\narm: B1",
      "A1 | B1",
    ),
  )

  with_files("Design,1,Mon,", roster, map, () => {
    sections = """
      SPLIT TEAMS: 1
      Monday: Design sits in 2 patches: {patches}

      THE DESKS
      A1   A2
      .    .
      B1   B2

      """
    expect run_command(arguments).stdout.contains(sections)
  })
}

test "a stray colon doesn't lose a row" with scenarios {
  (map, line) = each(("A1 A2\nB1 B2:", 2), ("A1 . A2 ~ A3 :\nB1 B2 B3 B4 B5", 1))
  hint = "drop the colon from a row, or put # before a heading"
  with_files("Design,1,Mon,", "D1,Design,\nD2,Design,\nD3,Design,", map, () => {
    expect run_command(arguments)
      == refusal(2, "floor.txt, line {line}: this looks like a row that ends with a colon ({hint})")
  })
}

test "a comma between two items doesn't lose them" with scenarios {
  problem = "line 2: the equipment's name can't have a comma in it"
  (needs, map, message) = each(
    ("\"lamp, arm\"", "A1\nlamp: A1\narm: A1", "roster.csv, {problem} (put ; between two items)"),
    ("lamp", "A1\nlamp, arm: A1", "floor.txt, {problem} (give each item a line of its own)"),
  )

  with_files("Design,,Mon,", "Ann,Design,{needs}", map, () => {
    expect run_command(arguments) == refusal(2, message)
  })
}

test "an invisible character doesn't make a second person or a new need" with scenarios {
  (roster, exit_code, stderr) = each(
    ("Ann,A,lamp\u{200b}", 0, ""),
    (
      "Ann,A,\n\u{feff}Ann,A,",
      2,
      "desks: roster.csv, line 3: \u{feff}Ann is also on line 2 "
        + "(tell two people apart by an initial)\n",
    ),
  )

  with_files("A,1,,", roster, "x1 y1\nlamp: x1", () => {
    ran = run_command(arguments)
    expect ran.stderr == stderr and ran.exit_code == exit_code
  })
}

test "a bad map, a missing file and a bad command line all exit with 2" with scenarios {
  with_files("A,1,,", "a,A,", "x1 x1", () => {
    expect run_command(arguments) == refusal(2, "floor.txt, line 1: desk x1 is on the map twice")

    expect run_command("teams.csv roster.csv gone") == refusal(2, "gone: no such file or folder")
    expect run_command("teams.csv").exit_code == 2
    expect run_command("--help").stdout.contains("usage")
  })
}

test "a reader that goes away ends the tool with 141" with scenarios {
  with_files("A,1,,", "a,A,", "x1", () => {
    process = start_command(arguments)
    process.close_output()
    expect process.wait_for_exit(1m) == 141
  })
}

test "--save prints the usual report, and writes its rows as CSV" with scenarios {
  roster = "\"Park, Zoe\",Design,lamp\nCy,Sales,arm\nBo,Design,"
  with_files("Design,1,Tue,\nSales,1,Tue,", roster, "A1 A2 A3 A4\nlamp: A1\narm: A4", () => {
    stdout = run_command(arguments).stdout
    expect run_command("{arguments} --save plan.csv") == CommandResult { stdout }
    expect read_file("plan.csv")
      == "{plan_header}\"Park, Zoe\",Design,,A1,,,\nBo,Design,,A2,,,\nCy,Sales,,A4,,,\n"
  })
}

test "a run with no plan, or with a mistake, leaves the saved plan alone" with scenarios {
  (roster, exit_code) = each(("a,A,\nb,A,", 1), ("a,B,", 2))
  with_files("A,1,,", roster, "x1", () => {
    write_file("plan.csv", "before")
    expect run_command("{arguments} --save plan.csv").exit_code == exit_code
    expect read_file("plan.csv") == "before"
  })
}

test "so does a run whose reader goes away" with scenarios {
  with_files("A,1,,", "a,A,", "x1", () => {
    write_file("plan.csv", "before")
    process = start_command("{arguments} --save plan.csv")
    process.close_output()
    expect process.wait_for_exit(1m) == 141
    expect read_file("plan.csv") == "before"
  })
}

test "whichever step of a save fails, it exits with 3 and leaves the file alone" with scenarios {
  step = each(0..10)
  before: Text? = each(some("before"), none)
  with_files("A,1,Mon,", "a,A,", "x1", () => {
    if before is some(text) { write_file("plan.csv", text) }
    main_host().edit_disk(disk => disk.failing_changes = [step])
    exit_code = run_command("{arguments} --save plan.csv").exit_code
    if exit_code == 0 {
      expect step > 0 and read_file("plan.csv") == "{plan_header}a,A,x1,,,,\n"
    } else {
      expect exit_code == 3 and read_file("plan.csv") == before
    }
  })
}

test "a crash leaves the old saved plan or the new one" with scenarios {
  with_files("A,1,Mon,", "a,A,", "x1", () => {
    write_file("plan.csv", "before")
    check_all_or_nothing("{arguments} --save plan.csv")
  })
}

test "--save doesn't overwrite one of the three files" with scenarios {
  file = each("teams.csv", "roster.csv", "floor.txt")
  with_files("A,1,,", "a,A,", "x1", () => {
    before = read_file(file)
    expect run_command("{arguments} --save ./{file}") == refusal(2, "--save would overwrite {file}")
    expect read_file(file) == before
  })
}

test "--keep lists the changes after the splits, and doesn't promise the overlaps" with scenarios {
  with_files("A,,Mon Wed,B\nB,,Tue,", "Cy,B,lamp\nBo,A,arm", "A2 A3\nlamp: A2\narm: A3", () => {
    sections = """
      MISSED OVERLAPS: 1 of 1
      A and B: the days that they asked for have none in common
      Saved days came first, so a run without --keep might miss fewer.

      SPLIT TEAMS: 0

      CHANGES: 3
      Bo: Mon a2 to A3, Tue A2 to home, Wed home to A3
      Cy: new
      Di: left

      THE DESKS
      """
    expect report_keeping("Di,A,A3,,,,\nBO,A,a2,A2,,,").contains(sections)
  })
}

test "a mistake in the kept plan is reported with its file and line" with scenarios {
  with_files("Design,1,,", "Ann,Design,\nBo,Design,", "A1 A2", () => {
    expect run_command("{arguments} --keep plan.csv")
      == refusal(2, "plan.csv: no such file or folder")

    expect run_keeping("Ann,Design,A1,,,,\nBo,Design,a1,,,,\n")
      == refusal(2, "plan.csv, line 3: desk a1 is also taken on Monday by line 2")
  })
}

test "a plan that's saved and kept is the same on another seed" with scenarios {
  roster = "\"Park, Zoe\",Design,lamp\nBo,Design,\nCy,Sales,arm"
  with_files("Design,1,Tue,\nSales,1,Tue,", roster, "A1 A2 A3 A4\nlamp: A1\narm: A4", () => {
    first = run_command("{arguments} --save plan.csv").stdout
    csv = read_file("plan.csv")

    // Now nothing but the saved plan calls for that day, or for those desks.
    write_file("teams.csv", "team,days,required,meets\nDesign,1,,\nSales,1,,")
    write_file("roster.csv", "name,team,needs\n\"Park, Zoe\",Design,\nBo,Design,\nCy,Sales,")
    stdout = first
      .replace("THE DESKS", "CHANGES: 0\n\nTHE DESKS")
      .replace("    lamp\n", "\n")
      .replace("    arm\n", "\n")
    expect run_command("{arguments} --keep plan.csv --save plan.csv --seed 5")
      == CommandResult { stdout }
    expect read_file("plan.csv") == csv
  })
}

test "a day that's just as it was saved keeps its split, and its days cost an overlap"
    with scenarios {
  rows = """
    ANN,design,a1,,,,
    Bo,Design,A3,,,,
    Cy,Legal,,,,A2,
    """
  roster = "Ann,Design,\nBo,Design,\nCy,Legal,"
  with_files("Design,1,,Legal\nLegal,1,,", roster, "A1 A2 A3", () => {
    expect outcome_of(report_keeping(rows)) == """
      MISSED OVERLAPS: 1 of 1
      Design and Legal: it didn't fit in with the rest of the week
      Saved days came first, so a run without --keep might miss fewer.
      SPLIT TEAMS: 1
      Monday: Design sits in 2 patches: A1 | A3
      CHANGES: 0
      Ann   Design  A1   -    -    -    -
      Bo    Design  A3   -    -    -    -
      Cy    Legal   -    -    -    A2   -

      """
  })
}

test "a new hire sits with their team, and one person moves to make room" with scenarios {
  rows = """
    Ann,Design,A1,,,,
    Bo,Design,A2,,,,
    Ed,Legal,,A1,,,
    Cy,Sales,A3,,A3,,
    Di,Sales,A4,,A4,,
    """
  roster = "Ann,Design,\nBo,Design,\nCy,Sales,\nDi,Sales,\nFlo,Design,"
  with_files("Design,1,,\nSales,2,,", roster, "A1 A2 A3 A4 A5", () => {
    expect outcome_of(report_keeping(rows)) == """
      MISSED OVERLAPS: 0 of 0
      SPLIT TEAMS: 0
      CHANGES: 3
      Flo: new
      Cy: Mon A3 to A5
      Ed: left
      Ann   Design  A1   -    -    -    -
      Bo    Design  A2   -    -    -    -
      Flo   Design  A3   -    -    -    -
      Cy    Sales   A5   -    A3   -    -
      Di    Sales   A4   -    A4   -    -

      """
  })
}

test "teams trade rooms after a hire, so that none is split" with scenarios {
  roster = numbered("D", 10, _ => "Design,") + numbered("S", 8, _ => "Sales,") + "Flo,Legal,"
  rows = numbered("D", 8, n => "Design,A{n},,,,") + numbered("S", 8, n => "Sales,B{n},,,,")
  map = "A1 A2 A3 A4 . B1 B2 B3 B4 B5 . C1\nA5 A6 A7 A8 . B6 B7 B8 B9 B10 . ."
  with_files("Design,1,Mon,\nSales,1,Mon,\nLegal,1,Mon,", roster, map, () => {
    expect report_keeping("{rows}Flo,Legal,B10,,,,", "--team Legal")
      == "TEAM Legal: Mon\nFlo: Mon C1\n\nCHANGES: 1\nFlo: Mon B10 to C1\n"
  })
}

test "the smaller team gives up its day, and takes one that gains an overlap" with scenarios {
  rows = """
    Ann,Design,A1,,,,
    Bo,Design,A2,,,,
    Cy,Legal,A3,,,,
    Di,Sales,,,,A2,
    Ed,Sales,,,,A3,
    """
  roster = "Ann,Design,\nBo,Design,\nFlo,Design,\nCy,Legal,\nDi,Sales,\nEd,Sales,"
  with_files("Design,1,,\nLegal,1,,Sales\nSales,1,,", roster, "A1 A2 A3", () => {
    expect outcome_of(report_keeping(rows)) == """
      MISSED OVERLAPS: 0 of 1
      SPLIT TEAMS: 0
      CHANGES: 2
      Flo: new
      Cy: Mon A3 to home, Thu home to A1
      Ann   Design  A1   -    -    -    -
      Bo    Design  A2   -    -    -    -
      Flo   Design  A3   -    -    -    -
      Cy    Legal   -    -    -    A1   -
      Di    Sales   -    -    -    A2   -
      Ed    Sales   -    -    -    A3   -

      """
  })
}

test "today's needs, desks and required days outrank the saved ones" with scenarios {
  rows = """
    Ann,Design,,A2,,,
    Bo,Design,,A1,,,
    Cy,Legal,,B9,,,
    """
  roster = "Ann,Design,lamp\nBo,Design,\nCy,Legal,"
  with_files("Design,2,Fri,\nLegal,1,,", roster, "A1 A2 . B1\nlamp: A1", () => {
    expect outcome_of(report_keeping(rows)) == """
      MISSED OVERLAPS: 0 of 0
      SPLIT TEAMS: 0
      CHANGES: 3
      Ann: Tue A2 to A1, Fri home to A1
      Bo: Tue A1 to A2, Fri home to A2
      Cy: Tue B9 to B1
      Ann   Design  -    A1   -    -    A1   lamp
      Bo    Design  -    A2   -    -    A2
      Cy    Legal   -    B1   -    -    -

      """
  })
}

test "someone who changes teams trades desks" with scenarios {
  rows = """
    Ann,Design,,,A1,,
    Bo,Design,,,A2,,
    Cy,Design,,,A3,,
    Di,Sales,,,A4,,
    Ed,Sales,,,A5,,
    """
  roster = "Ann,Design,\nBo,Sales,\nCy,Design,\nDi,Sales,\nEd,Sales,"
  with_files("Design,1,,\nSales,1,,", roster, "A1 A2 A3 A4 A5", () => {
    expect outcome_of(report_keeping(rows)) == """
      MISSED OVERLAPS: 0 of 0
      SPLIT TEAMS: 0
      CHANGES: 2
      Cy: Wed A3 to A2
      Bo: Wed A2 to A3
      Ann   Design  -    -    A1   -    -
      Cy    Design  -    -    A2   -    -
      Bo    Sales   -    -    A3   -    -
      Di    Sales   -    -    A4   -    -
      Ed    Sales   -    -    A5   -    -

      """
  })
}

test "a small office gets no more splits than its equipment forces" with scenarios {
  (teams, roster, map, stdout) = each(
    (
      "Design,1,Mon,\nLegal,1,Mon,",
      "D1,Design,tablet\nD2,Design,\nD3,Design,\nD4,Design,tablet\nD5,Design,\nD6,Design,lamp\n"
        + "D7,Design,\n",
      "A1 . A3 A4 A5 . A7\nB1 B2 B3 B4 . B6 B7\nlamp: B2\ntablet: B1 B7\nphone: A5 A7",
      "TEAM Legal: Mon\nL1: Mon A5\nL2: Mon A4\n",
    ),
    (
      "Sales,1,Mon,\nDesign,1,Mon,\nLegal,1,Mon,",
      numbered("S", 4, _ => "Sales,")
        + "D1,Design,arm\nD2,Design,lamp\nD3,Design,\nD4,Design,lamp\n",
      "A1 A2 A3 A4 A5 A6 A7 A8 . B1 B2\nlamp: A3 A8 B2\narm: A5 A6\nphone: A1 A7 B1",
      "TEAM Legal: Mon\nL1: Mon A7\nL2: Mon A6\n",
    ),
  )

  with_files(teams, "{roster}L1,Legal,phone\nL2,Legal,", map, () => {
    expect run_command("{arguments} --team Legal --seed {each(1..=3)}") == CommandResult { stdout }
  })
}

test "a small office gets the days that move nobody" with scenarios {
  set_time_limit(120s)
  teams = "Design,3,,\nSales,3,,\nLegal,2,,\nWeb,2,,\nFinance,3,Mon,"
  roster = numbered("D", 3, _ => "Design,")
    + numbered("S", 4, _ => "Sales,")
    + numbered("L", 2, _ => "Legal,")
    + numbered("W", 5, _ => "Web,")
    + "Ann,Finance,\nBo,Finance,\nCy,Finance,"
  map = "A1 . A3 . . .\nB1 B2 . B4 . .\nC1 . C3 . C5 C6\nD1 . . D4 . D6"
  rows = """
    Ann,Finance,C1,B2,D4,A3,C6
    Bo,Finance,B1,B1,B4,B4,C5
    Cy,Finance,D1,A1,C3,C3,D6
    """
  stdout = """
    TEAM Finance: Mon, Tue, Fri
    Ann: Mon C1, Tue B2, Fri C6
    Bo: Mon B1, Tue B1, Fri C5
    Cy: Mon D1, Tue A1, Fri D6

    CHANGES: 3
    Ann: Wed D4 to home, Thu A3 to home
    Bo: Wed B4 to home, Thu B4 to home
    Cy: Wed C3 to home, Thu C3 to home

    """
  with_files(teams, roster, map, () => { expect report_keeping(rows, "--team Finance") == stdout })
}

test "--team prints one team's desks, and still saves everyone's" with scenarios {
  teams = "Design,2,Tue Thu,Sales\nSales,1,Tue,"
  roster = "Zoe,Design,lamp\nCy,Sales,arm\nBo,Design,\nDi,Sales,"
  with_files(teams, roster, "A1 A2 A3 A4\nlamp: A1\narm: A4", () => {
    stdout = "TEAM Design: Tue, Thu\nZoe: Tue A1, Thu A1\nBo: Tue A2, Thu A2\n"
    expect run_command("{arguments} --team Design --save plan.csv") == CommandResult { stdout }
    rows = "Zoe,Design,,A1,,A1,\nBo,Design,,A2,,A2,\nCy,Sales,,A4,,,\nDi,Sales,,A3,,,\n"
    expect read_file("plan.csv") == "{plan_header}{rows}"
    expect run_command("{arguments} --keep plan.csv --team Sales --seed 7")
      == CommandResult { stdout: "TEAM Sales: Tue\nCy: Tue A4\nDi: Tue A3\n\nCHANGES: 0\n" }
  })
}

test "--team matches a name whatever its case and spacing" with scenarios {
  name = each("customer  CARE", " Customer\tCare ", "Custo\u{200b}mer Care")
  teams = "Design,1,Mon,\nCustomer Care,2,Mon Fri,\nLegal,1,Fri,"
  roster = "Ann,Design,lamp\nCy,Customer Care,\nFlo,Legal,arm"
  with_files(teams, roster, "A1 A2\nlamp: A1\narm: A2", () => {
    expect run_command("{arguments} --team '{name}'")
      == CommandResult { stdout: "TEAM Customer Care: Mon, Fri\nCy: Mon A2, Fri A1\n" }
  })
}

test "a team that never comes in has no days" with scenarios {
  with_files("Design,1,Wed,\nField,0,,", "Gus,Field,\nAnn,Design,\nEd,Field,", "A1", () => {
    expect run_command("{arguments} --team Field")
      == CommandResult { stdout: "TEAM Field: no days\nGus: no days\nEd: no days\n" }
  })
}

test "an unknown team is refused, and nothing is printed or saved" with scenarios {
  name = each("Desgin", "Des", "Ann", "")
  with_files("Design,1,Wed,\nField,0,,", "Gus,Field,\nAnn,Design,\nEd,Field,", "A1", () => {
    expect run_command("{arguments} --team '{name}' --save plan.csv")
      == refusal(2, "teams.csv has no team called \"{name}\"")
    expect read_file("plan.csv") is none
  })
}

test "a team gets no report if another can't be seated, but its name is checked first"
    with scenarios {
  with_files("Design,1,,\nSales,1,,", "Ann,Design,\nCy,Sales,\nDi,Sales,", "A1", () => {
    expect run_command("{arguments} --team Design")
      == refusal(1, "no plan exists: Sales needs 2 desks, and the floor has 1")
    expect run_command("{arguments} --team Desgin")
      == refusal(2, "teams.csv has no team called \"Desgin\"")
  })
}

test "a short report owns up to its team's missed overlaps and splits, and no other's"
    with scenarios {
  missed = """
    MISSED OVERLAPS: 1 of 2
    Design and Legal: the days that they asked for have none in common

    """
  split = "SPLIT TEAMS: 1\nMonday: Design sits in 2 patches: A1 | A3\n"
  (team, stdout) = each(
    ("Design", "TEAM Design: Mon\nAnn: Mon A1\nBo: Mon A3\n\n{missed}\n{split}"),
    ("Legal", "TEAM Legal: Tue\nDi: Tue A3\n\n{missed}"),
    ("Sales", "TEAM Sales: Mon, Tue\nCy: Mon A2, Tue A2\n"),
  )

  teams = "Design,1,Mon,Sales;Legal\nSales,2,Mon Tue,Legal\nLegal,1,Tue,"
  roster = "Ann,Design,lamp\nCy,Sales,dock\nBo,Design,arm\nDi,Legal,phone"
  with_files(teams, roster, "A1 A2 ~ A3 .\nlamp: A1\narm: A3\nphone: A3\ndock: A2", () => {
    expect run_command("{arguments} --team {team}") == CommandResult { stdout }
  })
}

test "a short report's changes are for those who are in the team now, and its leavers"
    with scenarios {
  (team, stdout) = each(
    (
      "Design",
      "TEAM Design: Mon\nAnn: Mon A1\nBo: Mon A2\nFlo: Mon A3\n\nCHANGES: 2\nFlo: new\nEd: left\n",
    ),
    (
      "Sales",
      "TEAM Sales: Mon\nCy: Mon B1\nDi: Mon B2\n\nCHANGES: 2\nDi: Mon A3 to B2\nGus: left\n",
    ),
  )

  rows = """
    Ann,Design,A1,,,,
    Bo,Design,A2,,,,
    Di,Design,A3,,,,
    Ed,Design,B2,,,,
    Cy,Sales,B1,,,,
    Gus,Sales,,B1,,,
    """
  roster = "Ann,Design,\nBo,Design,\nCy,Sales,lamp\nDi,Sales,\nFlo,Design,"
  with_files("Design,1,,\nSales,1,,", roster, "A1 A2 A3 . B1 B2\nlamp: B1", () => {
    expect report_keeping(rows, "--team {team}") == stdout
  })
}

test "a split that was saved is in the short report, and the changes still come last"
    with scenarios {
  with_files("Design,1,,", "Ann,Design,\nBo,Design,", "A1 A2 A3", () => {
    stdout = """
      TEAM Design: Mon
      Ann: Mon A1
      Bo: Mon A3

      SPLIT TEAMS: 1
      Monday: Design sits in 2 patches: A1 | A3

      CHANGES: 0

      """
    expect report_keeping("Ann,Design,A1,,,,\nBo,Design,A3,,,,", "--team Design") == stdout
  })
}
