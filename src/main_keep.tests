// How --keep stays close to a saved plan, and the changes that it lists.
import server/scenarios { CommandResult, read_file, run_command, write_file }
import ./main { arguments, numbered, refusal, report_keeping, run_keeping, with_files }

// The three lists, and then the rows of WHO SITS WHERE.
fn outcome_of(report: Str) -> Text {
  sections = report.split_text("\n\n").list()
  seats = sections[10].lines()[2..].map(line => "{line}\n").join("")
  "{sections[1]}\n{sections[2]}\n{sections[3]}\n{seats}"
}

test "--keep lists the changes after the splits, and doesn't promise the overlaps" with scenarios {
  with_files("A,,Mon Wed,B\nB,,Tue,", "Cy,B,lamp\nBo,A,arm", "A2 A3\nlamp: A2\narm: A3", () => {
    sections = """
      MISSED OVERLAPS: 1 of 1
      A and B: the days that they asked for have none in common
      Saved days came first, so a run without --keep might miss fewer.

      SPLIT TEAMS: 0

      CHANGES: 3
      Bo: Mon a2 to A3, Tue A2 to home, Wed home to A3
      Cy: new
      Di: left

      THE DESKS
      """
    expect report_keeping("Di,A,A3,,,,\nBO,A,a2,A2,,,").contains(sections)
  })
}

test "a mistake in the kept plan is reported with its file and line" with scenarios {
  with_files("Design,1,,", "Ann,Design,\nBo,Design,", "A1 A2", () => {
    expect run_command("{arguments} --keep plan.csv")
      == refusal(2, "plan.csv: no such file or folder")

    expect run_keeping("Ann,Design,A1,,,,\nBo,Design,a1,,,,\n")
      == refusal(2, "plan.csv, line 3: desk a1 is also taken on Monday by line 2")
  })
}

test "a plan that's saved and kept is the same on another seed" with scenarios {
  roster = "\"Park, Zoe\",Design,lamp\nBo,Design,\nCy,Sales,arm"
  with_files("Design,1,Tue,\nSales,1,Tue,", roster, "A1 A2 A3 A4\nlamp: A1\narm: A4", () => {
    first = run_command("{arguments} --save plan.csv").stdout
    csv = read_file("plan.csv")

    // Now nothing but the saved plan calls for that day, or for those desks.
    write_file("teams.csv", "team,days,required,meets\nDesign,1,,\nSales,1,,")
    write_file("roster.csv", "name,team,needs\n\"Park, Zoe\",Design,\nBo,Design,\nCy,Sales,")
    stdout = first
      .replace("THE DESKS", "CHANGES: 0\n\nTHE DESKS")
      .replace("    lamp\n", "\n")
      .replace("    arm\n", "\n")
    expect run_command("{arguments} --keep plan.csv --save plan.csv --seed 5")
      == CommandResult { stdout }
    expect read_file("plan.csv") == csv
  })
}

test "a day that's just as it was saved keeps its split, and its days cost an overlap"
    with scenarios {
  rows = """
    ANN,design,a1,,,,
    Bo,Design,A3,,,,
    Cy,Legal,,,,A2,
    """
  roster = "Ann,Design,\nBo,Design,\nCy,Legal,"
  with_files("Design,1,,Legal\nLegal,1,,", roster, "A1 A2 A3", () => {
    expect outcome_of(report_keeping(rows)) == """
      MISSED OVERLAPS: 1 of 1
      Design and Legal: it didn't fit in with the rest of the week
      Saved days came first, so a run without --keep might miss fewer.
      SPLIT TEAMS: 1
      Monday: Design sits in 2 patches: A1 | A3
      CHANGES: 0
      Ann   Design  A1   -    -    -    -
      Bo    Design  A3   -    -    -    -
      Cy    Legal   -    -    -    A2   -

      """
  })
}

test "a split is mended on the day that a leaver was in, and stays on the other" with scenarios {
  rows = "Ann,Design,A1,A1,,,\nBo,Design,A3,A3,,,\nCy,Legal,A2,,,,"
  with_files("Design,2,,", "Ann,Design,lamp\nBo,Design,", "A1 A2 A3\nlamp: A1", () => {
    expect report_keeping(rows) == """
      THE WEEK
      Team          Tag  People  Mon  Tue  Wed  Thu  Fri
      Design        DES       2   in   in    -    -    -
      Desks in use                 2    2    0    0    0

      MISSED OVERLAPS: 0 of 0

      SPLIT TEAMS: 1
      Tuesday: Design sits in 2 patches: A1 | A3

      CHANGES: 2
      Bo: Mon A3 to A2
      Cy: left

      THE DESKS
      A1   A2   A3

      MONDAY: 2 of 3 desks in use
      DES  DES  ___

      TUESDAY: 2 of 3 desks in use
      DES  ___  DES

      WEDNESDAY: nobody is in

      THURSDAY: nobody is in

      FRIDAY: nobody is in

      WHO SITS WHERE
      Name  Team    Mon  Tue  Wed  Thu  Fri  Needs
      Ann   Design  A1   A1   -    -    -    lamp
      Bo    Design  A2   A3   -    -    -

      """
  })
}

test "a new hire sits with their team, and one person moves to make room" with scenarios {
  rows = """
    Ann,Design,A1,,,,
    Bo,Design,A2,,,,
    Ed,Legal,,A1,,,
    Cy,Sales,A3,,A3,,
    Di,Sales,A4,,A4,,
    """
  roster = "Ann,Design,\nBo,Design,\nCy,Sales,\nDi,Sales,\nFlo,Design,"
  with_files("Design,1,,\nSales,2,,", roster, "A1 A2 A3 A4 A5", () => {
    expect outcome_of(report_keeping(rows)) == """
      MISSED OVERLAPS: 0 of 0
      SPLIT TEAMS: 0
      CHANGES: 3
      Flo: new
      Cy: Mon A3 to A5
      Ed: left
      Ann   Design  A1   -    -    -    -
      Bo    Design  A2   -    -    -    -
      Flo   Design  A3   -    -    -    -
      Cy    Sales   A5   -    A3   -    -
      Di    Sales   A4   -    A4   -    -

      """
  })
}

test "teams trade rooms after a hire, so that none is split" with scenarios {
  roster = numbered("D", 10, _ => "Design,") + numbered("S", 8, _ => "Sales,") + "Flo,Legal,"
  rows = numbered("D", 8, n => "Design,A{n},,,,") + numbered("S", 8, n => "Sales,B{n},,,,")
  map = "A1 A2 A3 A4 . B1 B2 B3 B4 B5 . C1\nA5 A6 A7 A8 . B6 B7 B8 B9 B10 . ."
  with_files("Design,1,Mon,\nSales,1,Mon,\nLegal,1,Mon,", roster, map, () => {
    expect report_keeping("{rows}Flo,Legal,B10,,,,", "--team Legal")
      == "TEAM Legal: Mon\nFlo: Mon C1\n\nCHANGES: 1\nFlo: Mon B10 to C1\n"
  })
}

test "a team goes on sharing its room, while two others trade theirs" with scenarios {
  teams = "Design,1,Mon,\nSales,1,Mon,\nWeb,1,Mon,\nLegal,1,Mon,"
  roster = numbered("D", 7, _ => "Design,")
    + numbered("S", 6, _ => "Sales,")
    + numbered("W", 3, _ => "Web,")
    + "Ann,Legal,\nBo,Legal,"
  rows = numbered("D", 6, n => "Design,A{n},,,,")
    + numbered("S", 6, n => "Sales,B{n},,,,")
    + numbered("W", 3, n => "Web,C{n},,,,")
    + "Ann,Legal,C4,,,,\nBo,Legal,C5,,,,"
  map = "A1 A2 A3 A4 A5 A6 . B1 B2 B3 B4 B5 B6 B7 . C1 C2 C3 C4 C5 . E1 E2"
  with_files(teams, roster, map, () => {
    expect report_keeping(rows, "--team Legal")
      == "TEAM Legal: Mon\nAnn: Mon C4\nBo: Mon C5\n\nCHANGES: 0\n"
  })
}

test "the smaller team gives up its day, and takes one that gains an overlap" with scenarios {
  rows = """
    Ann,Design,A1,,,,
    Bo,Design,A2,,,,
    Cy,Legal,A3,,,,
    Di,Sales,,,,A2,
    Ed,Sales,,,,A3,
    """
  roster = "Ann,Design,\nBo,Design,\nFlo,Design,\nCy,Legal,\nDi,Sales,\nEd,Sales,"
  with_files("Design,1,,\nLegal,1,,Sales\nSales,1,,", roster, "A1 A2 A3", () => {
    expect outcome_of(report_keeping(rows)) == """
      MISSED OVERLAPS: 0 of 1
      SPLIT TEAMS: 0
      CHANGES: 2
      Flo: new
      Cy: Mon A3 to home, Thu home to A1
      Ann   Design  A1   -    -    -    -
      Bo    Design  A2   -    -    -    -
      Flo   Design  A3   -    -    -    -
      Cy    Legal   -    -    -    A1   -
      Di    Sales   -    -    -    A2   -
      Ed    Sales   -    -    -    A3   -

      """
  })
}

test "today's needs, desks and required days outrank the saved ones" with scenarios {
  rows = """
    Ann,Design,,A2,,,
    Bo,Design,,A1,,,
    Cy,Legal,,B9,,,
    """
  roster = "Ann,Design,lamp\nBo,Design,\nCy,Legal,"
  with_files("Design,2,Fri,\nLegal,1,,", roster, "A1 A2 . B1\nlamp: A1", () => {
    expect outcome_of(report_keeping(rows)) == """
      MISSED OVERLAPS: 0 of 0
      SPLIT TEAMS: 0
      CHANGES: 3
      Ann: Tue A2 to A1, Fri home to A1
      Bo: Tue A1 to A2, Fri home to A2
      Cy: Tue B9 to B1
      Ann   Design  -    A1   -    -    A1   lamp
      Bo    Design  -    A2   -    -    A2
      Cy    Legal   -    B1   -    -    -

      """
  })
}

test "someone who changes teams trades desks" with scenarios {
  rows = """
    Ann,Design,,,A1,,
    Bo,Design,,,A2,,
    Cy,Design,,,A3,,
    Di,Sales,,,A4,,
    Ed,Sales,,,A5,,
    """
  roster = "Ann,Design,\nBo,Sales,\nCy,Design,\nDi,Sales,\nEd,Sales,"
  with_files("Design,1,,\nSales,1,,", roster, "A1 A2 A3 A4 A5", () => {
    expect outcome_of(report_keeping(rows)) == """
      MISSED OVERLAPS: 0 of 0
      SPLIT TEAMS: 0
      CHANGES: 2
      Cy: Wed A3 to A2
      Bo: Wed A2 to A3
      Ann   Design  -    -    A1   -    -
      Cy    Design  -    -    A2   -    -
      Bo    Sales   -    -    A3   -    -
      Di    Sales   -    -    A4   -    -
      Ed    Sales   -    -    A5   -    -

      """
  })
}

test "a small office gets the days that move nobody" with scenarios {
  set_time_limit(120s)
  teams = "Design,3,,\nSales,3,,\nLegal,2,,\nWeb,2,,\nFinance,3,Mon,"
  roster = numbered("D", 3, _ => "Design,")
    + numbered("S", 4, _ => "Sales,")
    + numbered("L", 2, _ => "Legal,")
    + numbered("W", 5, _ => "Web,")
    + "Ann,Finance,\nBo,Finance,\nCy,Finance,"
  map = "A1 . A3 . . .\nB1 B2 . B4 . .\nC1 . C3 . C5 C6\nD1 . . D4 . D6"
  rows = """
    Ann,Finance,C1,B2,D4,A3,C6
    Bo,Finance,B1,B1,B4,B4,C5
    Cy,Finance,D1,A1,C3,C3,D6
    """
  stdout = """
    TEAM Finance: Mon, Tue, Fri
    Ann: Mon C1, Tue B2, Fri C6
    Bo: Mon B1, Tue B1, Fri C5
    Cy: Mon D1, Tue A1, Fri D6

    CHANGES: 3
    Ann: Wed D4 to home, Thu A3 to home
    Bo: Wed B4 to home, Thu B4 to home
    Cy: Wed C3 to home, Thu C3 to home

    """
  with_files(teams, roster, map, () => { expect report_keeping(rows, "--team Finance") == stdout })
}
