// The day that a book keeps, how it's worked out again from its sheets, and what of it can be
// undone.
import ./calls { Register }
import ./day { Day, counts_once }
import ./older_days { check_older_morning }
import ./promises { has_noes_under_two_spellings }

// A day as the book keeps it: the register that it began with, and its sheets as they were written.
// `sheet` is the morning's.
pub data SavedDay {
  before: Register,
  sheet: Text,
  later_sheets: List<Text> = [],
  // It's false in a day that was saved without it, whose morning may have counted a refusal against
  // each spelling of one truck.
  counts_spellings_once: Bool = false,
}

// The day's sheets would now be refused, or don't lead to the book's line.
pub data OutOfStep {}

pub fn SavedDay.call_count(self) -> Int { 1 + @later_sheets.size }

pub fn SavedDay.up_to_call(self, number: Int) -> SavedDay {
  require 1 <= number <= @call_count()

  SavedDay { ..self, later_sheets: @later_sheets[..number - 1] }
}

// Holds the day's calls again.
pub fn SavedDay.replay(self) -> Day {
  claim if succeeds { counts_once(@before, result) }

  // A morning that another version may have counted differently is never taken for this one's.
  claim if not @counts_spellings_once
      and day.read_morning(@sheet) returns parsed
      and has_noes_under_two_spellings(parsed) {
    fails
  }

  if not @counts_spellings_once {
    morning = day.read_morning(@sheet) catch _ { fail OutOfStep {} }
    check_older_morning(morning)
  }

  {
    var today = day.begin(@before, @sheet)
    for written in @later_sheets { today = today.after_later(written) }

    today
  } catch _ {
    fail OutOfStep {}
  }
}

// True if there's a later call, and the day's other sheets can be held again without the last.
pub fn SavedDay.can_undo_later_call(self) -> Bool {
  claim result == (@call_count() > 1 and @up_to_call(@call_count() - 1).replay() returns _)

  if @call_count() == 1 { return false }
  _ = @up_to_call(@call_count() - 1).replay() catch _ { return false }
  true
}

// What an undo takes back.
pub type Undo = morning | later_call(number: Int) | whole_day(calls: Int)

// Returns none if this call can't be undone. The morning's number also stands for the whole day,
// but only if there's no other way to go back.
pub fn SavedDay.undo_for(self, number: Int) -> Undo? {
  count = @call_count()
  if number == count {
    return if count == 1 { :morning } else { :later_call(number) }
  }

  if number == 1 and not @can_undo_later_call() { return :whole_day(count) }
  none
}
