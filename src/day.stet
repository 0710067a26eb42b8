// A day's calls, each held on what the earlier ones left.
import time
import ./calls { Call, Register }
import ./memory { Memory }
import ./names { check_names }
import ./promises { is_next_call, refusals_of, remembers, was_counted }
import ./sheet { LaterCall, Sheet }
import ./trucks { Number, is_one_truck }

// `memory` covers all the calls so far, including the last.
pub type Day { date: time.Date, pub readonly last_call: Call, pub readonly memory: Memory }
  claim @last_call.register.date == @date

// Rule 11. `before` is the register that the day began with.
pub spec fn counts_once(before: Register, today: Day) -> Bool {
  every number: Number {
    refusals_of(today.last_call.register.line.trucks, number)
      <= refusals_of(before.line.trucks, number)
        + if was_counted(today.memory.counted, number) { 1 } else { 0 }
  }
}

// True if the day remembers just what it did before its last call, and what that call adds.
pub spec fn follows(today: Day, earlier: Memory, before: Register, parsed: Sheet) -> Bool {
  remembers(today.memory, earlier, before.line.trucks, parsed) and every number: Number {
    was_counted(today.memory.counted, number)
      == (was_counted(earlier.counted, number) or is_counted_at(number, today.last_call, parsed))
  }
}

spec fn is_counted_at(number: Number, held: Call, parsed: Sheet) -> Bool {
  (any minute in held.penalties { is_one_truck(number, minute.number) })
    or any entry in parsed.outcomes {
      entry.what is :refused and is_one_truck(number, entry.number)
    }
}

pub fn read_morning(written: Str) -> Sheet {
  parsed = sheet.parse(written)
  check_names(parsed)
  parsed
}

pub fn begin(before: Register, written: Str) -> Day {
  claim if read_morning(written) returns parsed and calls.hold(before, parsed) returns held {
    succeeds and identical(result.last_call, held) and follows(result, Memory {}, before, parsed)
  }

  claim if succeeds { counts_once(before, result) }

  after_call(before, read_morning(written), Memory {})
}

// Reads the sheet of the day's next call.
fn Day.read_later(self, written: Str) -> Sheet {
  next = LaterCall {
    date: @date,
    number: @last_call.register.call_number + 1,
    offered: copy @memory.offered,
  }

  parsed = sheet.parse(written, next)
  check_names(parsed, @last_call.register.line.trucks, @memory)
  parsed
}

pub fn Day.after_later(take self, written: Str) -> Day {
  // The call is held on the last call's line and all that the day remembers, so what's claimed of
  // `hold` holds of it.
  spec was = old self
  claim succeeds
    == (was.read_later(written) returns parsed
      and calls.hold(was.last_call.register, parsed, was.memory) returns _)
  claim if was.read_later(written) returns parsed
      and calls.hold(was.last_call.register, parsed, was.memory) returns held {
    succeeds
      and identical(result.last_call, held)
      and follows(result, was.memory, was.last_call.register, parsed)
  }

  claim every before: Register {
    if succeeds and counts_once(before, old self) { counts_once(before, result) }
  }

  parsed = @read_later(written)
  after_call(@last_call.register, parsed, take @memory)
}

fn after_call(before: Register, parsed: Sheet, take earlier: Memory) -> Day {
  proved require parsed.call_number == 1 or is_next_call(before.date, before.call_number, parsed)

  claim succeeds == (calls.hold(before, parsed, old earlier) returns _)
  claim if succeeds and calls.hold(before, parsed, old earlier) returns held {
    identical(result.last_call, held) and follows(result, old earlier, before, parsed)
  }

  held = calls.hold(before, parsed, earlier)
  var remembered = earlier
  remembered.record(before.line.trucks, parsed, held.penalties.map(minute => minute.number))
  Day { date: parsed.date, last_call: held, memory: remembered }
}
