// The sheet that the clerk writes for each call. README.md lists its entries.
import time
import unicode
import ./loads { Load, Vehicle }
import ./rules { RefusalLimit, RuleChange }
import ./trucks { Number }
import ./words { Unexpected, Words }

// What became of a job that was allotted at an earlier call.
pub type Outcome = departed | canceled | refused

// What a member tells the clerk about a truck.
pub type Notice =
  | back
  | on_leave
  | join(owner: Text, vehicle: Vehicle)
  | amend(owner: Text, vehicle: Vehicle)
  | remove

// An outcome or a notice, and the truck that it's about.
pub data Entry<T> { line_number: Int, number: Number, what: T }

// A truck's `declines` or `accepts`, for one of the sheet's loads.
pub data Answer { line_number: Int, number: Number, load_name: Text }

// `is_again` says that it was written as `again`, and not as `load`.
pub data LoadEntry { line_number: Int, load: Load, is_again: Bool = false }

// The morning is a day's call 1.
pub type CallNumber = Int where it >= 1

// Each list is in the order that it was written in.
pub data Sheet {
  date: time.Date,
  call_number: CallNumber = 1,
  rule_changes: List<RuleChange> = [],
  outcomes: List<Entry<Outcome>> = [],
  notices: List<Entry<Notice>> = [],
  loads: List<LoadEntry> = [],
  declines: List<Answer> = [],
  accepts: List<Answer> = [],  // A morning's sheet has none.
}

// Something on a sheet that the clerk has to put right.
pub data Mistake { line_number: Int, message: Text }

// The later call that a sheet has to be for, and the loads that its `again` can name.
pub data LaterCall { date: time.Date, number: CallNumber, offered: List<Load> = [] }

// `later` is none for a morning's sheet. The loads' names are left for `names.check_names`.
pub fn parse(text: Str, later: LaterCall? = none) -> Sheet {
  claim if succeeds { is_headed_for(result, later) }

  var parsed: Sheet? = none
  for index, line in text.trim_prefix("\u{feff}").lines() {
    line_number = index + 1
    if line.is_blank() { continue }
    if line.trim_start().starts_with("#") {
      // An editor would show the rest as another line, which may be an entry.
      if unicode.trim(line).chars.any(is_unusual_line_break) {
        fail Mistake {
          line_number,
          message: "the comment has an unusual line break, so type it again",
        }
      }

      continue
    }

    // Names and places are printed, so they mustn't be able to rearrange a report on the screen.
    if line.chars.any(c => c != '\t' and c.is_unsafe_to_print()) {
      fail Mistake { line_number, message: "the line has an invisible control character" }
    }

    var words = Words(line)
    {
      if edit parsed is some(sheet) {
        sheet.add(edit words, line_number, later)
      } else if later is some(call) {
        parsed = read_later_heading(edit words) catch _ { fail wrong_heading(line_number, call) }
        if parsed != Sheet { date: call.date, call_number: call.number } {
          fail wrong_heading(line_number, call)
        }
      } else {
        parsed = read_morning_heading(edit words, line_number)
      }

      words.end()
    } catch Unexpected(e) {
      fail Mistake { line_number, message: e.message() }
    }
  }

  take parsed else {
    if later is some(call) { fail wrong_heading(1, call) }
    fail Mistake { line_number: 1, message: "the sheet has no date" }
  }
}

spec fn is_headed_for(sheet: Sheet, later: LaterCall?) -> Bool {
  call = later else return sheet.call_number == 1
  sheet.date == call.date and sheet.call_number == call.number
}

fn is_unusual_line_break(c: Char) -> Bool {
  c is '\r' | '\u{b}' | '\u{c}' | '\u{85}' | '\u{2028}' | '\u{2029}'
}

fn read_date(edit words: Words) -> time.Date {
  words.expect_word("date", "the sheet to begin with its date, as in \"date 2027-01-09\"")
  words.next("a date, such as 2027-01-09", word => time.Date.read(word))
}

fn read_morning_heading(edit words: Words, line_number: Int) -> Sheet {
  date = read_date(edit words)
  if words.is_next("call") {
    fail Mistake {
      line_number,
      message: "a morning's sheet has no call number. Enter a later call with \"turns later\"",
    }
  }

  Sheet { date }
}

fn read_later_heading(edit words: Words) -> Sheet {
  date = read_date(edit words)
  words.expect_word("call", "\"call\"")
  call_number = words.next("the call's number", word => CallNumber.of(try word.to_int()))
  words.end()
  Sheet { date, call_number }
}

fn wrong_heading(line_number: Int, call: LaterCall) -> Mistake {
  Mistake {
    line_number,
    message: "expected the sheet to begin with \"date {call.date} call {call.number}\"",
  }
}

type Keyword =
  | departed
  | canceled
  | cancelled
  | refused
  | back
  | on_leave
  | join
  | amend
  | remove
  | load
  | again
  | declines
  | accepts
  | rule

const any_keyword =
  "departed, canceled, refused, back, on-leave, join, amend, remove, load, declines or rule"

const any_later_keyword = "departed, canceled, refused, back, on-leave, join, amend, remove, load, again, declines or accepts"

fn Sheet.add(edit self, edit words: Words, line_number: Int, later: LaterCall?) {
  wanted = if later is none { any_keyword } else { any_later_keyword }
  match words.next(wanted, word => Keyword.from_name(word.replace("-", "_"))) {
    :departed => @outcomes.push(Entry { line_number, number: words.number(), what: :departed })
    :canceled | :cancelled =>
      @outcomes.push(Entry { line_number, number: words.number(), what: :canceled })
    :refused => @outcomes.push(Entry { line_number, number: words.number(), what: :refused })
    :back => @notices.push(Entry { line_number, number: words.number(), what: :back })
    :on_leave => @notices.push(Entry { line_number, number: words.number(), what: :on_leave })
    :remove => @notices.push(Entry { line_number, number: words.number(), what: :remove })
    :join => {
      number = words.number()
      vehicle = read_vehicle(edit words)
      @notices.push(Entry { line_number, number, what: :join(words.rest(), vehicle) })
    }
    :amend => {
      number = words.number()
      vehicle = read_vehicle(edit words)
      @notices.push(Entry { line_number, number, what: :amend(words.rest(), vehicle) })
    }
    :load => @loads.push(LoadEntry { line_number, load: read_load(edit words) })
    :again => {
      call = later
        else fail Mistake { line_number, message: "\"again\" is only for a later call's sheet" }
      name = words.load_name()
      load = call.offered.first_where(other => other.name == name)
        else fail Mistake { line_number, message: "no earlier call offered {name} today" }

      @loads.push(LoadEntry { line_number, load, is_again: true })
    }
    :declines => @declines.append(read_answers(edit words, line_number))
    :accepts if later is none => fail Mistake {
      line_number,
      message: "\"accepts\" is only for a later call's sheet",
    }
    :accepts => @accepts.append(read_answers(edit words, line_number))
    :rule if later is not none => fail Mistake {
      line_number,
      message: "a rule can only be changed on a morning's sheet",
    }
    :rule => @rule_changes.push(read_rule_change(edit words))
  }
}

// Reads a truck and one or more loads' names, and returns an answer for each name.
fn read_answers(edit words: Words, line_number: Int) -> List<Answer> {
  number = words.number()
  var answers = List<Answer>()
  loop {
    answers.push(Answer { line_number, number, load_name: words.load_name() })
    if words.is_empty() { return answers }
  }
}

fn read_vehicle(edit words: Words) -> Vehicle {
  Vehicle { body: words.body(), capacity: words.weight(), permit: words.permit() }
}

fn read_load(edit words: Words) -> Load {
  name = words.load_name()
  bodies = words.bodies()
  weight = words.weight()
  km = words.km()
  permit = words.permit()
  words.expect_word("to", "\"to\" and the destination")
  if words.is_empty() { fail Unexpected { wanted: "the destination", found: none } }
  Load { name, bodies, weight, km, permit, destination: words.rest() }
}

type RuleName = short_km | short_trips | refusals

fn read_rule_change(edit words: Words) -> RuleChange {
  match words.next(
    "short-km, short-trips or refusals",
    word => RuleName.from_name(word.replace("-", "_")),
  ) {
    :short_km => :short_km(words.count())
    :short_trips => :short_trips(words.count())
    :refusals =>
      :refusals(words.next("a whole number, 1 or more", word => RefusalLimit.of(try word.to_int())))
  }
}
