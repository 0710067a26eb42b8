// Undoing a morning, a later call or a whole day.
import server/scenarios { CommandResult, run_command, write_file }
import ./clerk {
  after_friday, complaint, enter, renamed_at_noon, saved_book, with_two_loads_named_l1,
}

test "the last morning can be undone once, and entered again" with scenarios {
  after_friday(() => {
    before = run_command("line")
    entered = run_command("morning saturday")
    expect run_command("undo 2027-01-08")
      == complaint(1, "only the last morning, 2027-01-09, can be undone")
    expect run_command("undo 2027-01-09")
      == CommandResult { stdout: "Took back the morning of 2027-01-09.\n" }
    expect run_command("line") == before
    for command in ["undo 2027-01-08", "report"] {
      expect run_command(command)
        == complaint(1, "no morning has been entered since the start or the last undo")
    }

    expect run_command("morning saturday") == entered
  })
}

test "calls are undone one by one, and only the last" with scenarios {
  after_friday(() => {
    morning = saved_book()
    expect run_command("later noon").exit_code == 0
    noon = saved_book()
    expect run_command("later evening").exit_code == 0
    for wrong in [
      "2027-01-08",
      "2027-01-08 --call 2",
      "2027-01-08 --call 4",
      "2027-01-07 --call 3",
    ] {
      expect run_command("undo {wrong}")
        == complaint(1, "only the last call, call 3 of 2027-01-08, can be undone")
    }

    expect run_command("undo 2027-01-08 --call 3")
      == CommandResult { stdout: "Took back call 3 of 2027-01-08.\n" }
    expect saved_book() == noon
    expect run_command("undo 2027-01-08 --call 2").exit_code == 0
    expect saved_book() == morning
    for number in [0, 2] {
      expect run_command("undo 2027-01-08 --call {number}")
        == complaint(1, "only the last call, call 1 of 2027-01-08, can be undone")
    }

    expect run_command("undo 2027-01-08 --call 1")
      == CommandResult { stdout: "Took back the morning of 2027-01-08.\n" }
  })
}

test "undoing a morning brings back the day before's last line, but takes no more calls"
    with scenarios {
  after_friday(() => {
    expect run_command("later noon").exit_code == 0
    before = run_command("line")
    expect run_command("morning saturday").exit_code == 0
    expect run_command("undo 2027-01-09").exit_code == 0
    expect run_command("line") == before
    for command in ["later evening", "undo 2027-01-08 --call 2", "report --call 2"] {
      expect run_command(command)
        == complaint(1, "no morning has been entered since the start or the last undo")
    }
  })
}

test "the clerk is told when a day of just two calls is taken back whole" with scenarios {
  after_friday(() => {
    expect run_command("later noon").exit_code == 0

    // The morning's sheet no longer applies, so call 2 can't be undone alone.
    saved = saved_book()
    write_file("turns.json", saved.replace("join B", "back B"))
    expect run_command("undo 2027-01-08")
      == CommandResult { stdout: "Took back all 2 calls of 2027-01-08.\n" }
    expect run_command("line").stdout.starts_with("Turn list, with no morning yet\n")
  })
}

test "a day is taken back whole if one of its earlier sheets would now be refused" with scenarios {
  with_two_loads_named_l1(() => {
    expect enter("{renamed_at_noon}\naccepts PB11AB1001 L1B").exit_code == 0
    expect enter("date 2027-01-09 call 3").exit_code == 0

    // Version bfc0274, the last without rule 9, gave PB11AB1001 the load without asking.
    saved = saved_book()
    write_file("turns.json", saved.replace("accepts PB11AB1001 L1B", ""))
    expect run_command("undo 2027-01-09 --call 3")
      == complaint(2, "turns.json has a line that doesn't follow from its last sheet")
    expect run_command("undo 2027-01-09")
      == CommandResult { stdout: "Took back all 3 calls of 2027-01-09.\n" }
    expect run_command("line").stdout.starts_with("Turn list of 2027-01-08\n")
  })
}
