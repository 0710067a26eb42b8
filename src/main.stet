import cli
import io
import system
import time
import ./book { SheetKind }
import ./book_file
import ./checks { NotLater, TooFarAhead, max_days_ahead }
import ./older_days { InDoubt }
import ./report
import ./saved_day { OutOfStep }
import ./sheet { Mistake }

// Any other way to write the book would get around what's claimed of these.
claim never uses files except [
  files.read,
  book_file.create,
  book_file.save_call,
  book_file.undo_call,
]

// Keeps a truck owners' union's turn list from day to day.
data Options {
  book: cli.File?,  // where the line is saved (default: turns.json)
  command: Command,
}

type Command =
  | start  // make a new book, with no trucks in it
  // enter a morning's sheet, and print the allotments and the new line
  | morning(sheet: cli.File, Entering)
  // enter the sheet of a later call on the same day
  | later(sheet: cli.File, Entering)
  | line                            // print the line as it stands
  | report(Reprinting)              // print a call's report again
  | undo(date: time.Date, Undoing)  // take back the last call, so that its sheet can be corrected

data Entering {
  dry_run: Bool,  // print the report, but save nothing
}

data Reprinting {
  call: Int?,  // which call of the book's day (default: the last)
}

data Undoing {
  call: Int = 1,  // the number of that call, where the morning is 1
}

Options is cli.Cli { book as "--book FILE", command as "COMMAND" }
Entering is cli.Cli
Reprinting is cli.Cli { call as "--call N" }
Undoing is cli.Cli { call as "--call N" }

fn enter_sheet(path: Path, kind: SheetKind, written: Str, is_dry_run: Bool) -> Text {
  claim if is_dry_run { io.update never called }
  claim never uses files except [files.read, io.update]

  // No allotment is announced unless it has been saved.
  claim if succeeds and not is_dry_run { io.update returned _ }

  if is_dry_run {
    var unsaved = book_file.read(path)
    return "Dry run: nothing is saved\n" + report.of_call(unsaved.enter(kind, written))
  }

  report.of_call(book_file.save_call(path, kind, written))
}

// Returns what to print. By then any change is saved, so no allotment is announced and then lost.
fn run(path: Path, command: Command) -> Text {
  claim if command is :morning(_, entering) | :later(_, entering) and entering.dry_run {
    io.update never called
  }

  match command {
    :start => {
      book_file.create(path)
      "Started an empty book. Trucks join it on a morning's sheet.\n"
    }
    :morning(file, entering) =>
      enter_sheet(path, :morning, io.read_text(file.path()), entering.dry_run)
    :later(file, entering) => enter_sheet(path, :later, io.read_text(file.path()), entering.dry_run)
    :line => report.of_register(book_file.read(path).register)
    :report(reprinting) => {
      saved = book_file.read(path)
      report.of_call(
        if reprinting.call is some(number) { saved.call(number) } else { saved.last_call() }
      )
    }
    :undo(date, undoing) => {
      what = match book_file.undo_call(path, date, undoing.call) {
        :morning => "the morning"
        :later_call(number) => "call {number}"
        :whole_day(count) => "all {count} calls"
      }

      "Took back {what} of {date}.\n"
    }
  }
}

fn complain(exit_code: u8, message: Str) -> u8 {
  io.report(exit_code, "turns: {system.unquoted_line(message)}")
}

fn main() -> u8 {
  options = cli.read<Options>("turns") catch e { return cli.report(e) }
  path: Path = options.book?.path() else "turns.json"
  text = run(path, options.command) catch failure {
    return match failure {
      Mistake(e) => complain(1, "line {e.line_number}: {e.message}")
      NotLater(e) =>
        complain(1, "the sheet is dated {e.date}, but the book already goes up to {e.last}")
      TooFarAhead(e) => complain(
        1,
        "the sheet is dated {e.date}, more than {max_days_ahead} days after the book's date, "
          + "{e.last}. After a longer break, step forward with sheets that have only a date",
      )
      book.NoCall(:none_kept) =>
        complain(1, "no morning has been entered since the start or the last undo")
      book.NoCall(:no_such_call(date, last)) =>
        complain(1, "there's no such call: the last of {date} is call {last}")
      book.NoCall(:last_call_is(date, last)) =>
        complain(1, "only the last call, call {last} of {date}, can be undone")
      book.NoCall(:last_morning_is(date)) =>
        complain(1, "only the last morning, {date}, can be undone")
      OutOfStep(_) => complain(2, "{path} has a line that doesn't follow from its last sheet")
      InDoubt(e) => complain(
        2,
        "{path} has a day that an earlier version entered, which may have counted refusals against "
          + "both {e.first} and {e.second}. Undo the day with \"turns undo {e.date}\", "
          + "or go on to the next morning",
      )
      book_file.Unusable(e) => complain(2, "{path} {e.message}")
      io.Error(e) => complain(2, "{e}")
    }
  }

  io.write_stdout(text) catch e {
    return complain(3, "the command was carried out, but its output was lost: {e}")
  }

  0
}
