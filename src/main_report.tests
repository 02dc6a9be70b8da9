// What the long report says, and what is said when no plan exists.
import server/scenarios { CommandResult, run_command, write_file }
import ./main { arguments, numbered, refusal, with_files }

test "the report has the week, what couldn't be arranged, the maps and the seats" with scenarios {
  teams = "Design,1,Mon,Sales;Legal\nSales,2,Mon Tue,Legal\nLegal,1,Tue,"
  roster = "Ann,Design,lamp\nCy,Sales,dock\nBo,Design,arm\nDi,Legal,phone"
  with_files(teams, roster, "A1 A2 ~ A3 .\nlamp: A1\narm: A3\nphone: A3\ndock: A2", () => {
    stdout = """
      THE WEEK
      Team          Tag  People  Mon  Tue  Wed  Thu  Fri
      Design        DES       2   in    -    -    -    -
      Sales         SAL       1   in   in    -    -    -
      Legal         LEG       1    -   in    -    -    -
      Desks in use                 3    2    0    0    0

      MISSED OVERLAPS: 1 of 3
      Design and Legal: the days that they asked for have none in common
      No other week misses fewer.

      SPLIT TEAMS: 1
      Monday: Design sits in 2 patches: A1 | A3

      THE DESKS
      A1   A2   ~  A3   .

      MONDAY: 3 of 3 desks in use
      DES  SAL  ~  DES  .

      TUESDAY: 2 of 3 desks in use
      ___  SAL  ~  LEG  .

      WEDNESDAY: nobody is in

      THURSDAY: nobody is in

      FRIDAY: nobody is in

      WHO SITS WHERE
      Name  Team    Mon  Tue  Wed  Thu  Fri  Needs
      Ann   Design  A1   -    -    -    -    lamp
      Bo    Design  A3   -    -    -    -    arm
      Cy    Sales   A2   A2   -    -    -    dock
      Di    Legal   -    A3   -    -    -    phone

      """
    expect run_command(arguments) == CommandResult { stdout }
  })
}

test "the files may have their columns in any order, and their names in any case" with scenarios {
  teams = "Meets,Team,Required,Days\r\ndesktop; sales east,Design,Monday,\r\n,Desktop,tue,1\r\n"
    + ",Sales East,,3\r\n"
  roster = "Team,Phone,Name,Needs\r\ndesign,12,Ann,Lamp\r\n,,,\r\nDesktop,13,Bo,lamp\r\n"
    + "Sales East,14,Cy,lamp\r\n"
  with_files("", "", "A1 A2\nlamp: A1\n", () => {
    write_file("teams.csv", teams)
    write_file("roster.csv", roster)
    stdout = """
      THE WEEK
      Team          Tag   People  Mon  Tue  Wed  Thu  Fri
      Design        DES        1   in    -    -    -    -
      Desktop       DES2       1    -   in    -    -    -
      Sales East    SE         1    -    -   in   in   in
      Desks in use                  1    1    1    1    1

      MISSED OVERLAPS: 2 of 2
      Design and Desktop: the days that they asked for have none in common
      Design and Sales East: no day that they could share has the desks for both
      No other week misses fewer.

      SPLIT TEAMS: 0

      THE DESKS
      A1   A2

      MONDAY: 1 of 2 desks in use
      DES  ___

      TUESDAY: 1 of 2 desks in use
      DES2  ___

      WEDNESDAY: 1 of 2 desks in use
      SE   ___

      THURSDAY: 1 of 2 desks in use
      SE   ___

      FRIDAY: 1 of 2 desks in use
      SE   ___

      WHO SITS WHERE
      Name  Team        Mon  Tue  Wed  Thu  Fri  Needs
      Ann   Design      A1   -    -    -    -    lamp
      Bo    Desktop     -    A1   -    -    -    lamp
      Cy    Sales East  -    -    A1   A1   A1   lamp

      """
    expect run_command(arguments) == CommandResult { stdout }
  })
}

test "an overlap that's missed says why" with scenarios {
  (teams, roster, line) = each(
    (
      "A,1,,B\nB,1,,",
      "a,A,lamp\nb,B,arm",
      "A and B: no day that they could share has the desks for both",
    ),
    (
      "A,1,Mon,B\nB,1,,C\nC,2,Tue Wed,",
      "a,A,\nb,B,\nc,C,",
      ": it didn't fit in with the rest of the week",
    ),
  )

  with_files(teams, roster, "x1 y1 z1\nlamp: x1\narm: x1", () => {
    expect run_command(arguments).stdout.contains("{line}\nNo other week misses fewer.\n")
  })
}

test "when no plan exists, it says what is short" with scenarios {
  (teams, roster, reason) = each(
    ("A,1,,", "Ann,A,phone;lamp", "Ann needs a desk with lamp and phone, and the floor has none"),
    ("A,1,,", "a,A,\nb,A,\nc,A,\nd,A,", "A needs 4 desks, and the floor has 3"),
    ("A,1,,", "a,A,lamp\nb,A,arm", "A needs 2 desks with lamp or with arm, and the floor has 1"),
    (
      "A,1,Fri,\nB,1,Fri,",
      "a,A,lamp\nb,B,lamp",
      "the teams that have to be in on Friday (A, B) need 2 desks with lamp, and the floor has 1",
    ),
    (
      "A,3,,\nB,3,,",
      "a,A,arm\nb,B,arm",
      "the teams need 6 desk-days a week, and the floor has 1 desk with arm, which makes 5",
    ),
    (
      "A,3,,\nB,3,,",
      "a,A,\nb,A,\nc,B,\nd,B,",
      "the teams need 12 of the week's 15 desk-days, but every choice of days leaves someone "
        + "without a suitable desk",
    ),
  )

  with_files(teams, roster, "x1 y1 z1\nlamp: x1\narm: x1", () => {
    expect run_command(arguments) == refusal(1, "no plan exists: {reason}")
  })
}

test "two teams that must be in on one day can't share its only lamp" with scenarios {
  reason = "the teams that have to be in on Friday (Design, Sales) need 2 desks with lamp, "
    + "and the floor has 1"
  roster = "Ann,Design,lamp\nCy,Sales,lamp"
  with_files("Design,1,Fri,\nSales,1,Fri,", roster, "A1 A2 A3\nlamp: A1", () => {
    expect run_command(arguments) == refusal(1, "no plan exists: {reason}")
  })
}

test "a comment may be indented, and a desk's name may be just a number" with scenarios {
  map = "# Floor #3: east side\n3.14 . 7\n  # by the window\nnorth-3 . .\n"
  equipment = "lamp: 3.14\narm: north-3\n"
  with_files("Design,1,Mon,", "Ann,Design,lamp\nBo,Design,arm", map + equipment, () => {
    sections = """
      SPLIT TEAMS: 1
      Monday: Design sits in 2 patches: 3.14 | north-3

      THE DESKS
      3.14     .  7
      .        .  .
      north-3  .  .

      MONDAY: 2 of 3 desks in use
      DES  .  ___
      .    .  .
      DES  .  .

      """
    expect run_command(arguments).stdout.contains(sections)
  })
}

test "a team sits together across a row of aisles" with scenarios {
  map = "A1 ~ A2\n~ ~ ~\nB1 . B2\nlamp: A1\narm: A2\nphone: B1\n"
  with_files("Design,1,Mon,", "Ann,Design,lamp\nBo,Design,arm\nCy,Design,phone", map, () => {
    stdout = """
      THE WEEK
      Team          Tag  People  Mon  Tue  Wed  Thu  Fri
      Design        DES       3   in    -    -    -    -
      Desks in use                 3    0    0    0    0

      MISSED OVERLAPS: 0 of 0

      SPLIT TEAMS: 0

      THE DESKS
      A1   ~  A2
      ~    ~  ~
      B1   .  B2

      MONDAY: 3 of 4 desks in use
      DES  ~  DES
      ~    ~  ~
      DES  .  ___

      TUESDAY: nobody is in

      WEDNESDAY: nobody is in

      THURSDAY: nobody is in

      FRIDAY: nobody is in

      WHO SITS WHERE
      Name  Team    Mon  Tue  Wed  Thu  Fri  Needs
      Ann   Design  A1   -    -    -    -    lamp
      Bo    Design  A2   -    -    -    -    arm
      Cy    Design  B1   -    -    -    -    phone

      """
    expect run_command(arguments) == CommandResult { stdout }
  })
}

test "a team on two floors is split, if a comment or equipment is all that's between them"
    with scenarios {
  (roster, map, patches) = each(
    (
      "Ann,Design,lamp\nBo,Design,arm\nCy,Design,phone\nDi,Design,",
      "# Floor 1\nA1 A2\n# Floor 2\nB1 B2\nlamp: A1\narm: A2\nphone: B1",
      "A1 A2 | B1 B2",
    ),
    (
      "Ann,Design,lamp\nBo,Design,arm",
      "Floor 1:\nA1 A2\nlamp: A1\nphone: A2\nB1 B2\narm: B1",
      "A1 | B1",
    ),
  )

  with_files("Design,1,Mon,", roster, map, () => {
    sections = """
      SPLIT TEAMS: 1
      Monday: Design sits in 2 patches: {patches}

      THE DESKS
      A1   A2
      .    .
      B1   B2

      """
    expect run_command(arguments).stdout.contains(sections)
  })
}

test "a small office gets no more splits than its equipment forces" with scenarios {
  (teams, roster, map, stdout) = each(
    (
      "Design,1,Mon,\nLegal,1,Mon,",
      "D1,Design,tablet\nD2,Design,\nD3,Design,\nD4,Design,tablet\nD5,Design,\nD6,Design,lamp\n"
        + "D7,Design,\n",
      "A1 . A3 A4 A5 . A7\nB1 B2 B3 B4 . B6 B7\nlamp: B2\ntablet: B1 B7\nphone: A5 A7",
      "TEAM Legal: Mon\nL1: Mon A5\nL2: Mon A4\n",
    ),
    (
      "Sales,1,Mon,\nDesign,1,Mon,\nLegal,1,Mon,",
      numbered("S", 4, _ => "Sales,")
        + "D1,Design,arm\nD2,Design,lamp\nD3,Design,\nD4,Design,lamp\n",
      "A1 A2 A3 A4 A5 A6 A7 A8 . B1 B2\nlamp: A3 A8 B2\narm: A5 A6\nphone: A1 A7 B1",
      "TEAM Legal: Mon\nL1: Mon A7\nL2: Mon A6\n",
    ),
  )

  with_files(teams, "{roster}L1,Legal,phone\nL2,Legal,", map, () => {
    expect run_command("{arguments} --team Legal --seed {each(1..=3)}") == CommandResult { stdout }
  })
}
