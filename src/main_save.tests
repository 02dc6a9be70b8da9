// What --save writes, and when it leaves the file alone.
import server/scenarios {
  CommandResult, check_all_or_nothing, main_host, read_file, run_command, start_command, write_file,
}
import ./main { arguments, plan_header, refusal, with_files }

test "--save prints the usual report, and writes its rows as CSV" with scenarios {
  roster = "\"Park, Zoe\",Design,lamp\nCy,Sales,arm\nBo,Design,"
  with_files("Design,1,Tue,\nSales,1,Tue,", roster, "A1 A2 A3 A4\nlamp: A1\narm: A4", () => {
    stdout = run_command(arguments).stdout
    expect run_command("{arguments} --save plan.csv") == CommandResult { stdout }
    expect read_file("plan.csv")
      == "{plan_header}\"Park, Zoe\",Design,,A1,,,\nBo,Design,,A2,,,\nCy,Sales,,A4,,,\n"
  })
}

test "a run with no plan, or with a mistake, leaves the saved plan alone" with scenarios {
  (roster, exit_code) = each(("a,A,\nb,A,", 1), ("a,B,", 2))
  with_files("A,1,,", roster, "x1", () => {
    write_file("plan.csv", "before")
    expect run_command("{arguments} --save plan.csv").exit_code == exit_code
    expect read_file("plan.csv") == "before"
  })
}

test "so does a run whose reader goes away" with scenarios {
  with_files("A,1,,", "a,A,", "x1", () => {
    write_file("plan.csv", "before")
    process = start_command("{arguments} --save plan.csv")
    process.close_output()
    expect process.wait_for_exit(1m) == 141
    expect read_file("plan.csv") == "before"
  })
}

test "whichever step of a save fails, it exits with 3 and leaves the file alone" with scenarios {
  step = each(0..10)
  before: Text? = each(some("before"), none)
  with_files("A,1,Mon,", "a,A,", "x1", () => {
    if before is some(text) { write_file("plan.csv", text) }
    main_host().edit_disk(disk => disk.failing_changes = [step])
    exit_code = run_command("{arguments} --save plan.csv").exit_code
    if exit_code == 0 {
      expect step > 0 and read_file("plan.csv") == "{plan_header}a,A,x1,,,,\n"
    } else {
      expect exit_code == 3 and read_file("plan.csv") == before
    }
  })
}

test "a crash leaves the old saved plan or the new one" with scenarios {
  with_files("A,1,Mon,", "a,A,", "x1", () => {
    write_file("plan.csv", "before")
    check_all_or_nothing("{arguments} --save plan.csv")
  })
}

test "--save doesn't overwrite one of the three files" with scenarios {
  file = each("teams.csv", "roster.csv", "floor.txt")
  path = each(file, "./{file}")
  with_files("A,1,,", "a,A,", "x1", () => {
    before = read_file(file)
    expect run_command("{arguments} --save {path}") == refusal(2, "--save would overwrite {file}")
    expect read_file(file) == before
  })
}
