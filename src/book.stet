// The file in which the line is kept from day to day.
import io
import json { Json }
import time
import ./day { Day, counts_once }
import ./calls { Call, Register }
import ./endings { refusers }
import ./promises { has_a_no, has_noes_under_two_spellings, refusals_of }
import ./sheet { Sheet }
import ./trucks { Number, two_spellings }

// A day as the book keeps it: the register that it began with, and its sheets as they were written.
// `sheet` is the morning's.
pub data SavedDay {
  before: Register,
  sheet: Text,
  later_sheets: List<Text> = [],
  // It's false in a day that was saved without it, whose morning may have counted a refusal against
  // each spelling of one truck.
  counts_spellings_once: Bool = false,
}

// `last` is the last day. It's none in a new book, and after a morning is undone.
pub data Book { register: Register, last: SavedDay? = none }

Book is Json { is_saved = true }

// Why the book can't be used, as a message that follows its name.
pub data Unusable { message: Text }

pub fn Book.enter_morning(edit self, written: Str) -> Call {
  // The book gets all that `hold` worked out, or nothing. So what's claimed there holds of the
  // book.
  claim if fails { identical(self, old self) }
  claim succeeds
    == (day.read_morning(written) returns parsed and calls.hold(old @register, parsed) returns _)
  claim if succeeds
      and day.read_morning(written) returns parsed
      and calls.hold(old @register, parsed) returns held {
    identical(result, held) and identical(@register, held.register)
  }

  // It can then be undone, and printed again.
  claim if succeeds {
    @last is some(last)
      and identical(last.before, old @register)
      and last.sheet == written
      and last.later_sheets.is_empty()
      and last.counts_spellings_once
  }

  held = calls.hold(@register, day.read_morning(written))
  @last = SavedDay {
    before: replace(edit @register, held.register),
    sheet: written,
    counts_spellings_once: true,
  }

  held
}

pub fn Book.enter_later(edit self, written: Str) -> Call {
  claim if fails { identical(self, old self) }

  // The book gets all that `after_later` worked out, or nothing.
  claim succeeds == ((old self).today() returns earlier and earlier.after_later(written) returns _)
  claim if (old self).today() returns earlier and earlier.after_later(written) returns later {
    succeeds
      and identical(result, later.last_call)
      and identical(@register, later.last_call.register)
  }

  // It's the next call of the same day.
  claim if succeeds {
    @register.date == old @register.date and @register.call_number == old @register.call_number + 1
  }

  // Rule 11, however many calls the day has had.
  claim if succeeds and @last is some(last) {
    every number: Number {
      refusals_of(@register.line.trucks, number) <= refusals_of(last.before.line.trucks, number) + 1
    }
  }

  // It can then be undone, and printed again.
  claim if succeeds {
    old @last is some(was)
      and @last is some(last)
      and identical(last.before, was.before)
      and last.sheet == was.sheet
      and last.later_sheets == was.later_sheets + [written]
      and last.counts_spellings_once == was.counts_spellings_once
      and was.replay() returns earlier
      and earlier.last_call.register == old @register
  }

  held = @today().after_later(written).last_call
  edit last = @last else fail NoCall.none_kept
  last.later_sheets.push(written)
  @register = held.register
  held
}

// Why there's no call to print again, to undo or to follow with another.
pub type NoCall =
  | none_kept
  | no_such_call(date: time.Date, last: Int)
  | last_morning_is(time.Date)
  | last_call_is(date: time.Date, last: Int)

fn SavedDay.call_count(self) -> Int { 1 + @later_sheets.size }

fn SavedDay.up_to_call(self, number: Int) -> SavedDay {
  require 1 <= number <= @call_count()

  SavedDay { ..self, later_sheets: @later_sheets[..number - 1] }
}

// Holds the day's calls again.
fn SavedDay.replay(self) -> Day {
  claim if succeeds { counts_once(@before, result) }

  // A morning that another version may have counted differently is never taken for this one's.
  claim if not @counts_spellings_once
      and day.read_morning(@sheet) returns parsed
      and has_noes_under_two_spellings(parsed) {
    fails
  }

  if not @counts_spellings_once { check_older_morning(@sheet) }

  {
    var today = day.begin(@before, @sheet)
    for written in @later_sheets { today = today.after_later(written) }

    today
  } catch _ {
    fail out_of_step()
  }
}

// Counted another way, such a morning can change the day's allotments and still end with its line.
fn check_older_morning(written: Str) {
  claim succeeds
    == (day.read_morning(written) returns parsed and not has_noes_under_two_spellings(parsed))

  parsed = day.read_morning(written) catch _ { fail out_of_step() }
  (first, second) = two_spellings(naysayers(parsed)) else return
  fail Unusable {
    message: "has a day that an earlier version entered, which may have counted refusals against "
      + "both {first} and {second}. Undo the day with \"turns undo {parsed.date}\", "
      + "or go on to the next morning",
  }
}

fn naysayers(parsed: Sheet) -> List<Number> {
  claim every number: Number { result.has(number) == has_a_no(number, parsed) }

  var numbers = Set<Number>()
  numbers.extend(refusers(parsed))
  numbers.extend(parsed.declines.map(entry => entry.number))
  numbers.keys()
}

// What a later call has to remember isn't saved, so that it can't disagree with the sheets, and a
// book from before there were later calls has it too.
fn Book.today(self) -> Day {
  last = @last else fail NoCall.none_kept
  today = last.replay()
  if today.last_call.register != @register { fail out_of_step() }
  today
}

// A report can be far larger than the book, so it's worked out again and not saved.
pub fn Book.last_call(self) -> Call {
  claim if succeeds { result.register == @register }
  claim if succeeds { @last is some(last) and last.replay() returns _ }
  claim if @last is some(last)
      and last.later_sheets.is_empty()
      and day.read_morning(last.sheet) returns parsed
      and (last.counts_spellings_once or not has_noes_under_two_spellings(parsed))
      and calls.hold(last.before, parsed) returns held
      and held.register == @register {
    succeeds and identical(result, held)
  }

  @today().last_call
}

pub fn Book.call(self, number: Int) -> Call {
  claim if succeeds { @last is some(last) and last.replay() returns _ }

  last = @last else fail NoCall.none_kept
  date = @register.date else fail out_of_step()
  if not (1 <= number <= last.call_count()) { fail NoCall.no_such_call(date, last.call_count()) }

  // Only the last call can show that the sheets still come out as they did.
  _ = @today()
  last.up_to_call(number).replay().last_call
}

fn out_of_step() -> Unusable {
  Unusable { message: "has a line that doesn't follow from its last sheet" }
}

// True if there's a later call, and the day's other sheets can be held again without the last.
fn SavedDay.can_undo_later_call(self) -> Bool {
  claim result == (@call_count() > 1 and @up_to_call(@call_count() - 1).replay() returns _)

  if @call_count() == 1 { return false }
  _ = @up_to_call(@call_count() - 1).replay() catch _ { return false }
  true
}

// What an undo takes back.
pub type Undo = morning | later_call(number: Int) | whole_day(calls: Int)

// Returns none if this call can't be undone. The morning's number also stands for the whole day,
// but only if there's no other way to go back.
fn SavedDay.undo_for(self, number: Int) -> Undo? {
  count = @call_count()
  if number == count {
    return if count == 1 { :morning } else { :later_call(number) }
  }

  if number == 1 and not @can_undo_later_call() { return :whole_day(count) }
  none
}

// The caller names the date and the call, so that an undo can't take back one that they haven't
// seen.
fn Book.undo(edit self, date: time.Date, number: Int) -> Undo {
  // Rule 12. Whatever is in the book, either its last call or its whole day can be taken back.
  claim succeeds
    == (old @last is some(last)
      and old @register.date == date
      and number == if last.can_undo_later_call() { last.call_count() } else { 1 })
  claim if succeeds and old @last is some(last) {
    match result {
      :morning => number == 1 and last.call_count() == 1
      :later_call(undone) => undone == number and number > 1 and number == last.call_count()
      :whole_day(count) => number == 1 and count > 1 and count == last.call_count()
    }
  }

  claim if fails { identical(self, old self) }
  claim if succeeds and number == 1 {
    old @last is some(last) and identical(@register, last.before) and @last is none
  }

  // A later call leaves no trace: the book is what the day's other sheets make it.
  claim if succeeds and number > 1 {
    old @last is some(was)
      and @last is some(last)
      and identical(last.before, was.before)
      and last.sheet == was.sheet
      and last.later_sheets == was.later_sheets[..number - 2]
      and last.counts_spellings_once == was.counts_spellings_once
      and last.replay() returns earlier
      and identical(@register, earlier.last_call.register)
  }

  last = @last else fail NoCall.none_kept
  latest = @register.date else fail out_of_step()
  if date != latest { fail last.wrong_undo(latest, number) }
  undo = last.undo_for(number) else fail last.wrong_undo(latest, number)
  match undo {
    :morning | :whole_day(_) => self = Book { register: last.before }
    :later_call(_) => {
      kept = last.up_to_call(number - 1)
      self = Book { register: kept.replay().last_call.register, last: kept }
    }
  }

  undo
}

// A clerk who named no call, on a day that has only had its morning, isn't told about calls.
fn SavedDay.wrong_undo(self, date: time.Date, number: Int) -> NoCall {
  count = @call_count()
  if number == 1 and count == 1 { :last_morning_is(date) } else { :last_call_is(date, count) }
}

fn encode(book: Book) -> List<u8> { (json.pretty(json.encode(book)) + "\n").into_bytes() }

// A missing book isn't taken for an empty one, since a mistyped name would then start a second
// line.
fn decode(contents: [u8]?) -> Book {
  saved = contents else fail Unusable { message: "doesn't exist: \"turns start\" makes a new book" }
  json.decode_saved<Book>(saved) catch e {
    fail Unusable { message: "is damaged, or isn't a book: {e}" }
  }
}

pub fn create(path: Path) {
  io.save_new(path, encode(Book { register: Register {} })) catch io.Error { reason: :exists, .. } {
    fail Unusable { message: "already exists" }
  }
}

pub fn read(path: Path) -> Book {
  contents = io.read(path) catch io.Error { reason: :missing, .. } { return decode(none) }
  decode(contents)
}

pub type SheetKind = morning | later

pub fn Book.enter_as(edit self, kind: SheetKind, written: Str) -> Call {
  match kind {
    :morning => @enter_morning(written)
    :later => @enter_later(written)
  }
}

// Saves the whole call, or nothing if the sheet has a mistake. Other runs wait meanwhile.
pub fn save_call(path: Path, kind: SheetKind, written: Str) -> Call {
  var held: Call? = none
  io.update(path, contents => {
    var book = decode(contents)
    held = book.enter_as(kind, written)
    encode(book)
  })

  held else panic("a successful update has called its closure")
}

pub fn undo_call(path: Path, date: time.Date, number: Int) -> Undo {
  var undo: Undo? = none
  io.update(path, contents => {
    var book = decode(contents)
    undo = book.undo(date, number)
    encode(book)
  })

  undo else panic("a successful update has called its closure")
}
