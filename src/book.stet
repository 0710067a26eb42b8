// The book: the line as it stands, and the last day's sheets, so that their calls can be printed
// again, added to and undone.
import json { Json }
import time
import ./calls { Call, Register }
import ./day { Day }
import ./promises { has_noes_under_two_spellings, refusals_of }
import ./saved_day { OutOfStep, SavedDay, Undo }
import ./trucks { Number }

// `last` is the last day. It's none in a new book, and after a morning is undone.
pub data Book { register: Register, last: SavedDay? = none }

Book is Json { is_saved = true }

pub type SheetKind = morning | later

pub fn Book.enter(edit self, kind: SheetKind, written: Str) -> Call {
  match kind {
    :morning => @enter_morning(written)
    :later => @enter_later(written)
  }
}

pub fn Book.enter_morning(edit self, written: Str) -> Call {
  // The book gets all that `hold` worked out, or nothing. So what's claimed there holds of the
  // book.
  claim if fails { identical(self, old self) }
  claim succeeds
    == (day.read_morning(written) returns parsed and calls.hold(old @register, parsed) returns _)
  claim if succeeds
      and day.read_morning(written) returns parsed
      and calls.hold(old @register, parsed) returns held {
    identical(result, held) and identical(@register, held.register)
  }

  // It can then be undone, and printed again.
  claim if succeeds {
    @last is some(last)
      and identical(last.before, old @register)
      and last.sheet == written
      and last.later_sheets.is_empty()
      and last.counts_spellings_once
  }

  held = calls.hold(@register, day.read_morning(written))
  @last = SavedDay {
    before: replace(edit @register, held.register),
    sheet: written,
    counts_spellings_once: true,
  }

  held
}

pub fn Book.enter_later(edit self, written: Str) -> Call {
  claim if fails { identical(self, old self) }

  // The book gets all that `after_later` worked out, or nothing.
  claim succeeds == ((old self).today() returns earlier and earlier.after_later(written) returns _)
  claim if (old self).today() returns earlier and earlier.after_later(written) returns later {
    succeeds
      and identical(result, later.last_call)
      and identical(@register, later.last_call.register)
  }

  // It's the next call of the same day.
  claim if succeeds {
    @register.date == old @register.date and @register.call_number == old @register.call_number + 1
  }

  // Rule 11, however many calls the day has had.
  claim if succeeds and @last is some(last) {
    every number: Number {
      refusals_of(@register.line.trucks, number) <= refusals_of(last.before.line.trucks, number) + 1
    }
  }

  // It can then be undone, and printed again.
  claim if succeeds {
    old @last is some(was)
      and @last is some(last)
      and identical(last.before, was.before)
      and last.sheet == was.sheet
      and last.later_sheets == was.later_sheets + [written]
      and last.counts_spellings_once == was.counts_spellings_once
      and was.replay() returns earlier
      and earlier.last_call.register == old @register
  }

  held = @today().after_later(written).last_call
  edit last = @last else fail NoCall.none_kept
  last.later_sheets.push(written)
  @register = held.register
  held
}

// Why there's no call to print again, to undo or to follow with another.
pub type NoCall =
  | none_kept
  | no_such_call(date: time.Date, last: Int)
  | last_morning_is(time.Date)
  | last_call_is(date: time.Date, last: Int)

// What a later call has to remember isn't saved, so that it can't disagree with the sheets, and a
// book from before there were later calls has it too.
fn Book.today(self) -> Day {
  last = @last else fail NoCall.none_kept
  today = last.replay()
  if today.last_call.register != @register { fail OutOfStep {} }
  today
}

// A report can be far larger than the book, so it's worked out again and not saved.
pub fn Book.last_call(self) -> Call {
  claim if succeeds { result.register == @register }
  claim if succeeds { @last is some(last) and last.replay() returns _ }
  claim if @last is some(last)
      and last.later_sheets.is_empty()
      and day.read_morning(last.sheet) returns parsed
      and (last.counts_spellings_once or not has_noes_under_two_spellings(parsed))
      and calls.hold(last.before, parsed) returns held
      and held.register == @register {
    succeeds and identical(result, held)
  }

  @today().last_call
}

pub fn Book.call(self, number: Int) -> Call {
  claim if succeeds { @last is some(last) and last.replay() returns _ }

  last = @last else fail NoCall.none_kept
  date = @register.date else fail OutOfStep {}
  if not (1 <= number <= last.call_count()) { fail NoCall.no_such_call(date, last.call_count()) }

  // Only the last call can show that the sheets still come out as they did.
  _ = @today()
  last.up_to_call(number).replay().last_call
}

// The caller names the date and the call, so that an undo can't take back one that they haven't
// seen.
pub fn Book.undo(edit self, date: time.Date, number: Int) -> Undo {
  // Rule 12. Whatever is in the book, either its last call or its whole day can be taken back.
  claim succeeds
    == (old @last is some(last)
      and old @register.date == date
      and number == if last.can_undo_later_call() { last.call_count() } else { 1 })
  claim if succeeds and old @last is some(last) {
    match result {
      :morning => number == 1 and last.call_count() == 1
      :later_call(undone) => undone == number and number > 1 and number == last.call_count()
      :whole_day(count) => number == 1 and count > 1 and count == last.call_count()
    }
  }

  claim if fails { identical(self, old self) }
  claim if succeeds and number == 1 {
    old @last is some(last) and identical(@register, last.before) and @last is none
  }

  // A later call leaves no trace: the book is what the day's other sheets make it.
  claim if succeeds and number > 1 {
    old @last is some(was)
      and @last is some(last)
      and identical(last.before, was.before)
      and last.sheet == was.sheet
      and last.later_sheets == was.later_sheets[..number - 2]
      and last.counts_spellings_once == was.counts_spellings_once
      and last.replay() returns earlier
      and identical(@register, earlier.last_call.register)
  }

  last = @last else fail NoCall.none_kept
  latest = @register.date else fail OutOfStep {}
  if date != latest { fail wrong_undo(last, latest, number) }
  undo = last.undo_for(number) else fail wrong_undo(last, latest, number)
  match undo {
    :morning | :whole_day(_) => self = Book { register: last.before }
    :later_call(_) => {
      kept = last.up_to_call(number - 1)
      self = Book { register: kept.replay().last_call.register, last: kept }
    }
  }

  undo
}

// A clerk who named no call, on a day that has only had its morning, isn't told about calls.
fn wrong_undo(last: SavedDay, date: time.Date, number: Int) -> NoCall {
  count = last.call_count()
  if number == 1 and count == 1 { :last_morning_is(date) } else { :last_call_is(date, count) }
}
