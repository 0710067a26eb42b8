// These tests run the real main on a simulated machine. Those in scenes/ do too, a file for each
// subject.
import server/scenarios { CommandResult, run_command, start_command, write_file }
import ./scenes/clerk { after_friday, complaint, saved_book }

// Runs a scene on a machine that has the program and these files.
pub fn on_machine(files: [(Str, [u8])], scene: fn()) {
  scenarios.run(main, autostart: false, files: files, scene)
}

test "the line is kept from one run to the next" with scenarios {
  after_friday(() => {
    expect run_command("morning saturday").stdout.contains("A  canceled by the shipper")
    expect run_command("line") == CommandResult {
      stdout: """
        Turn list of 2027-01-09
        Rules: short-km 100, short-trips 2, refusals 3

        Waiting, in order
          1  A    open 16t national
          2  B    open 16t national

        """,
    }
  })
}

test "a dry run prints the same report, and saves nothing" with scenarios {
  after_friday(() => {
    before = saved_book()
    preview = run_command("morning saturday --dry-run").stdout
    expect saved_book() == before
    expect preview == "Dry run: nothing is saved\n" + run_command("morning saturday").stdout
  })
}

test "a command that's refused leaves the book as it was" with scenarios {
  after_friday(() => {
    before = saved_book()
    expect run_command("morning wrong")
      == complaint(1, "line 3: B is waiting, so it can't report back")
    expect run_command("morning friday")
      == complaint(1, "the sheet is dated 2027-01-08, but the book already goes up to 2027-01-08")
    expect run_command("morning lost") == complaint(2, `"lost": no such file or folder`)
    expect run_command("start") == complaint(2, "turns.json already exists")
    expect saved_book() == before
  })
}

test "an entry isn't lost in the comment above it" with scenarios {
  after_friday(() => {
    before = saved_book()
    write_file("sheet", "date 2027-01-09\n# The mill phoned\u{2028}canceled A\n")
    expect run_command("morning sheet")
      == complaint(1, "line 2: the comment has an unusual line break, so type it again")
    expect saved_book() == before
  })
}

test "another book has to be started, and is kept apart" with scenarios {
  after_friday(() => {
    expect run_command("--book other morning friday")
      == complaint(2, `other doesn't exist: "turns start" makes a new book`)
    expect run_command("--book other start").exit_code == 0
    expect run_command("line --book other").stdout.contains("No truck is waiting")
  })
}

test "a report that was lost can be printed again" with scenarios {
  after_friday(() => {
    preview = run_command("morning saturday --dry-run").stdout
    process = start_command("morning saturday")
    process.close_output()
    expect process.wait_for_exit(1m) == 3
    expect "Dry run: nothing is saved\n" + run_command("report").stdout == preview
  })
}
