// The short report that --team prints.
import server/scenarios { CommandResult, read_file, run_command }
import ./main { arguments, plan_header, refusal, report_keeping, with_files }

test "--team prints one team's desks, and still saves everyone's" with scenarios {
  teams = "Design,2,Tue Thu,Sales\nSales,1,Tue,"
  roster = "Zoe,Design,lamp\nCy,Sales,arm\nBo,Design,\nDi,Sales,"
  with_files(teams, roster, "A1 A2 A3 A4\nlamp: A1\narm: A4", () => {
    stdout = "TEAM Design: Tue, Thu\nZoe: Tue A1, Thu A1\nBo: Tue A2, Thu A2\n"
    expect run_command("{arguments} --team Design --save plan.csv") == CommandResult { stdout }
    rows = "Zoe,Design,,A1,,A1,\nBo,Design,,A2,,A2,\nCy,Sales,,A4,,,\nDi,Sales,,A3,,,\n"
    expect read_file("plan.csv") == "{plan_header}{rows}"
    expect run_command("{arguments} --keep plan.csv --team Sales --seed 7")
      == CommandResult { stdout: "TEAM Sales: Tue\nCy: Tue A4\nDi: Tue A3\n\nCHANGES: 0\n" }
  })
}

test "--team matches a name whatever its case and spacing" with scenarios {
  name = each("customer  CARE", " Customer\tCare ", "Custo\u{200b}mer Care")
  teams = "Design,1,Mon,\nCustomer Care,2,Mon Fri,\nLegal,1,Fri,"
  roster = "Ann,Design,lamp\nCy,Customer Care,\nFlo,Legal,arm"
  with_files(teams, roster, "A1 A2\nlamp: A1\narm: A2", () => {
    expect run_command("{arguments} --team '{name}'")
      == CommandResult { stdout: "TEAM Customer Care: Mon, Fri\nCy: Mon A2, Fri A1\n" }
  })
}

test "a team that never comes in has no days" with scenarios {
  with_files("Design,1,Wed,\nField,0,,", "Gus,Field,\nAnn,Design,\nEd,Field,", "A1", () => {
    expect run_command("{arguments} --team Field")
      == CommandResult { stdout: "TEAM Field: no days\nGus: no days\nEd: no days\n" }
  })
}

test "an unknown team is refused, and nothing is printed or saved" with scenarios {
  name = each("Desgin", "Des", "Ann", "")
  with_files("Design,1,Wed,\nField,0,,", "Gus,Field,\nAnn,Design,\nEd,Field,", "A1", () => {
    expect run_command("{arguments} --team '{name}' --save plan.csv")
      == refusal(2, "teams.csv has no team called \"{name}\"")
    expect read_file("plan.csv") is none
  })
}

test "a team gets no report if another can't be seated, but its name is checked first"
    with scenarios {
  with_files("Design,1,,\nSales,1,,", "Ann,Design,\nCy,Sales,\nDi,Sales,", "A1", () => {
    expect run_command("{arguments} --team Design")
      == refusal(1, "no plan exists: Sales needs 2 desks, and the floor has 1")
    expect run_command("{arguments} --team Desgin")
      == refusal(2, "teams.csv has no team called \"Desgin\"")
  })
}

test "a short report owns up to its team's missed overlaps and splits, and no other's"
    with scenarios {
  missed = """
    MISSED OVERLAPS: 1 of 2
    Design and Legal: the days that they asked for have none in common

    """
  split = "SPLIT TEAMS: 1\nMonday: Design sits in 2 patches: A1 | A3\n"
  (team, stdout) = each(
    ("Design", "TEAM Design: Mon\nAnn: Mon A1\nBo: Mon A3\n\n{missed}\n{split}"),
    ("Legal", "TEAM Legal: Tue\nDi: Tue A3\n\n{missed}"),
    ("Sales", "TEAM Sales: Mon, Tue\nCy: Mon A2, Tue A2\n"),
  )

  teams = "Design,1,Mon,Sales;Legal\nSales,2,Mon Tue,Legal\nLegal,1,Tue,"
  roster = "Ann,Design,lamp\nCy,Sales,dock\nBo,Design,arm\nDi,Legal,phone"
  with_files(teams, roster, "A1 A2 ~ A3 .\nlamp: A1\narm: A3\nphone: A3\ndock: A2", () => {
    expect run_command("{arguments} --team {team}") == CommandResult { stdout }
  })
}

test "a comment beside a row of aisles splits a team, and its short report says so" with scenarios {
  roster = "Ann,Design,lamp\nBo,Design,arm\nCy,Legal,lamp"
  map = "A1 A2\n~ ~\n# stairs\nB1 B2\nlamp: A1\narm: B1\n"
  with_files("Design,1,Mon,Legal\nLegal,1,Tue,", roster, map, () => {
    stdout = """
      TEAM Design: Mon
      Ann: Mon A1
      Bo: Mon B1

      MISSED OVERLAPS: 1 of 1
      Design and Legal: the days that they asked for have none in common

      SPLIT TEAMS: 1
      Monday: Design sits in 2 patches: A1 | B1

      """
    expect run_command("{arguments} --team Design") == CommandResult { stdout }
  })
}

test "a short report's changes are for those who are in the team now, and its leavers"
    with scenarios {
  (team, stdout) = each(
    (
      "Design",
      "TEAM Design: Mon\nAnn: Mon A1\nBo: Mon A2\nFlo: Mon A3\n\nCHANGES: 2\nFlo: new\nEd: left\n",
    ),
    (
      "Sales",
      "TEAM Sales: Mon\nCy: Mon B1\nDi: Mon B2\n\nCHANGES: 2\nDi: Mon A3 to B2\nGus: left\n",
    ),
  )

  rows = """
    Ann,Design,A1,,,,
    Bo,Design,A2,,,,
    Di,Design,A3,,,,
    Ed,Design,B2,,,,
    Cy,Sales,B1,,,,
    Gus,Sales,,B1,,,
    """
  roster = "Ann,Design,\nBo,Design,\nCy,Sales,lamp\nDi,Sales,\nFlo,Design,"
  with_files("Design,1,,\nSales,1,,", roster, "A1 A2 A3 . B1 B2\nlamp: B1", () => {
    expect report_keeping(rows, "--team {team}") == stdout
  })
}

test "a split that was saved is in the short report, and the changes still come last"
    with scenarios {
  with_files("Design,1,,", "Ann,Design,\nBo,Design,", "A1 A2 A3", () => {
    stdout = """
      TEAM Design: Mon
      Ann: Mon A1
      Bo: Mon A3

      SPLIT TEAMS: 1
      Monday: Design sits in 2 patches: A1 | A3

      CHANGES: 0

      """
    expect report_keeping("Ann,Design,A1,,,,\nBo,Design,A3,,,,", "--team Design") == stdout
  })
}
