// The book's file: damage, repairs, failures and two commands at once.
import server/scenarios { check_all_or_nothing, check_concurrent, run_command, write_file }
import ../old_books { day_of_four_calls }
import ./clerk { after_friday, complaint, enter, saved_book, with_book }

test "a damaged book is refused, and isn't overwritten" with scenarios {
  after_friday(() => {
    good = saved_book()
    for damaged in ["", "\{}", good.first_bytes(200), good.replace(`"B"`, `"A"`)] {
      write_file("turns.json", damaged)
      result = run_command("morning sunday")
      expect result.exit_code == 2 and result.stderr.contains("turns.json is damaged")
      expect saved_book() == damaged
    }
  })
}

test "a book that's cut short is refused as damaged" with scenarios {
  with_book(`{"register":{"date":"2027-01-11","rules":`, () => {
    result = enter("date 2027-01-12\n")
    expect result.exit_code == 2 and result.stdout == "" and result.stderr.contains("damaged")
  })
}

test "a report isn't printed again, nor a later call held, if the line has been edited by hand"
    with scenarios {
  after_friday(() => {
    good = saved_book()

    // The second edit reaches only the sheet, which then no longer applies.
    for edited in [good.replace(`"B"`, `"Z"`), good.replace("join B", "back B")] {
      write_file("turns.json", edited)
      for command in ["report", "report --call 1", "later noon"] {
        expect run_command(command)
          == complaint(2, "turns.json has a line that doesn't follow from its last sheet")
      }
    }
  })
}

test "a morning accepts a book that was repaired by hand" with scenarios {
  after_friday(() => {
    good = saved_book()
    write_file("turns.json", good.replace(`"B"`, `"Z"`))
    expect run_command("morning saturday").stdout.contains("2  Z ")
    expect run_command("report").exit_code == 0
  })
}

test "whatever fails, a new book is whole or missing" with scenarios {
  after_friday(() => check_all_or_nothing("--book other start", reads: ["--book other line"]))
}

test "whatever fails, a morning is entered whole or not at all" with scenarios {
  after_friday(() => check_all_or_nothing("morning saturday", reads: ["line", "report"]))
}

test "whatever fails, a later call is entered whole or not at all" with scenarios {
  after_friday(() => check_all_or_nothing("later noon", reads: ["line", "report"]))
}

test "whatever fails, a morning is undone whole or not at all" with scenarios {
  after_friday(() => check_all_or_nothing("undo 2027-01-08", reads: ["line", "report"]))
}

test "whatever fails, a later call is undone whole or not at all" with scenarios {
  after_friday(() => {
    expect run_command("later noon").exit_code == 0
    check_all_or_nothing("undo 2027-01-08 --call 2", reads: ["line", "report"])
  })
}

test "whatever fails, a day is taken back whole or not at all" with scenarios {
  with_book(day_of_four_calls, () => check_all_or_nothing("undo 2027-01-09", reads: ["line"]))
}

table Concurrent | arguments: Str {
  saturday       | "morning saturday"
  sunday         | "morning sunday"
  noon           | "later noon"
  evening        | "later evening"
  start          | "--book other start"
  undo           | "undo 2027-01-08"
  undo_noon      | "undo 2027-01-08 --call 2"
  line           | "line"
}

test "two commands at once act as if one ran after the other" (
  first: Concurrent,
  second: Concurrent,
) with scenarios {
  after_friday(() => check_concurrent(first.arguments, second.arguments))
}
