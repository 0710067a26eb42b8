// The real commands, compared with the token model.
import server/scenarios { CommandResult, run_command, write_file }
import ../token_model { Union, unaligned }
import ./clerk { after_sheets, complaint, saved_book }

fn expect_output(command: Str, expected: Str) {
  result = run_command(command)
  expect CommandResult { ..result, stdout: unaligned(result.stdout) }
    == CommandResult { stdout: unaligned(expected) }
}

// Enters the model's next morning as a careful clerk would, after any false start.
fn enter_next_morning(edit union: Union, date: Str) {
  union.hold_morning(date)
  before = saved_book()
  if union.wrong_sheet() is some((written, mistake)) {
    write_file("sheet", written)
    expect run_command("morning sheet")
      == complaint(1, "line {mistake.line_number}: {mistake.message}")
  }

  write_file("sheet", union.sheet())
  expect_output("morning sheet --dry-run", "Dry run: nothing is saved\n{union.report}")
  expect saved_book() == before

  expect_output("morning sheet", union.report)
  expect run_command("morning sheet")
    == complaint(1, "the sheet is dated {date}, but the book already goes up to {date}")
  expect_output("report", union.report)
  expect_output("line", union.line())
}

// After an undo, the same date gets another sheet, and the first has to leave no trace.
test "mornings, false starts and undos print what the model expects" (
  seed: u64,
  is_undone: [Bool; 6],
) with scenarios {
  after_sheets([], () => {
    var union = Union(seed)
    enter_next_morning(edit union, "2027-02-01")
    for day in 0..is_undone.size {
      date = "2027-02-0{day + 2}"
      earlier = copy union
      enter_next_morning(edit union, date)
      if is_undone[day] {
        expect_output("undo {date}", "Took back the morning of {date}.\n")
        union.undo_to(earlier)
        expect_output("line", union.line())
        enter_next_morning(edit union, date)
      }
    }
  })
}

// A step that's true undoes the last later call, if there is one. Any other holds the next.
test "later calls, undos and reprints print what the model expects" (seed: u64, steps: [Bool; 8])
    with scenarios {
  after_sheets([], () => {
    var union = Union(seed), earlier = List<Union>()
    for date in ["2027-02-01", "2027-02-02"] { enter_next_morning(edit union, date) }
    for is_undo in steps {
      if is_undo and earlier.pop() is some(last) {
        expect_output(
          "undo 2027-02-02 --call {union.call}",
          "Took back call {union.call} of 2027-02-02.\n",
        )
        union.undo_to(last)
      } else {
        earlier.push(union)
        union.hold_later_call()
        write_file("sheet", union.sheet())
        expect_output("later sheet", union.report)
      }

      expect_output("report", union.report)
      expect_output("line", union.line())
    }

    for each in earlier { expect_output("report --call {each.call}", each.report) }
  })
}
