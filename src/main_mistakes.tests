// Mistakes in the three files.
import server/scenarios { run_command }
import ./main { arguments, refusal, with_files }

test "a mistake is reported with its file and line" with scenarios {
  (teams, roster, message) = each(
    ("A,9,,", "a,A,", "teams.csv, line 2: days has to be a number from 0 to 5"),
    ("A,1,,", "a,B,", "roster.csv, line 2: there's no team called B"),
    ("A,1,,\nB,1,,", "a,A,", "teams.csv, line 3: nobody on the roster is in B"),
  )

  with_files(teams, roster, "x1 y1 z1\nlamp: x1\narm: x1", () => {
    expect run_command(arguments) == refusal(2, message)
  })
}

test "nobody is seated in the kitchen" with scenarios {
  hint = "write . for a space that isn't a desk"
  with_files("Design,,Mon,", "Ann,Design,\nBo,Design,", "A1 Kitchen A2", () => {
    expect run_command(arguments)
      == refusal(2, "floor.txt, line 1: \"Kitchen\" needs a digit to be a desk's name ({hint})")
  })
}

test "a wall that's drawn as # doesn't hide half the floor" with scenarios {
  roster = "Ann,Design,\nBo,Design,\nCy,Sales,\nDi,Sales,"
  with_files("Design,,Mon,\nSales,,Mon,", roster, "A1 A2 # A3 A4", () => {
    problem = "a # starts a comment, which needs a line to itself (write . for a wall)"
    expect run_command(arguments) == refusal(2, "floor.txt, line 1: {problem}")
  })
}

test "a stray colon doesn't lose a row" with scenarios {
  (map, line) = each(("A1 A2\nB1 B2:", 2), ("A1 . A2 ~ A3 :\nB1 B2 B3 B4 B5", 1), ("L2:\nA1\n", 1))
  hint = "drop the colon from a row, or put # before a heading"
  with_files("Design,1,Mon,", "D1,Design,\nD2,Design,\nD3,Design,", map, () => {
    expect run_command(arguments)
      == refusal(2, "floor.txt, line {line}: this looks like a row that ends with a colon ({hint})")
  })
}

test "a comma between two items doesn't lose them" with scenarios {
  problem = "line 2: the equipment's name can't have a comma in it"
  (needs, map, message) = each(
    ("\"lamp, arm\"", "A1\nlamp: A1\narm: A1", "roster.csv, {problem} (put ; between two items)"),
    ("lamp", "A1\nlamp, arm: A1", "floor.txt, {problem} (give each item a line of its own)"),
  )

  with_files("Design,,Mon,", "Ann,Design,{needs}", map, () => {
    expect run_command(arguments) == refusal(2, message)
  })
}

test "an invisible character doesn't make a second person or a new need" with scenarios {
  (roster, exit_code, stderr) = each(
    ("Ann,A,lamp\u{200b}", 0, ""),
    (
      "Ann,A,\n\u{feff}Ann,A,",
      2,
      "desks: roster.csv, line 3: \u{feff}Ann is also on line 2 "
        + "(tell two people apart by an initial)\n",
    ),
  )

  with_files("A,1,,", roster, "x1 y1\nlamp: x1", () => {
    ran = run_command(arguments)
    expect ran.stderr == stderr and ran.exit_code == exit_code
  })
}
