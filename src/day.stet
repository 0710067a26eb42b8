// A day's calls, each held on what the earlier ones left.
import time
import ./memory { Memory }
import ./morning { Morning, Register }
import ./promises { refusals_of, was_counted }
import ./sheet { LaterCall, Sheet }
import ./trucks { Number }

// `memory` covers all the calls so far, including the last.
pub data Day { date: time.Date, last_call: Morning, memory: Memory }

// Rule 11. `before` is the register that the day began with.
pub spec fn counts_once(before: Register, today: Day) -> Bool {
  every number: Number {
    refusals_of(today.last_call.register.line.trucks, number)
      <= refusals_of(before.line.trucks, number)
        + if was_counted(today.memory.counted, number) { 1 } else { 0 }
  }
}

pub fn begin(before: Register, written: Str) -> Day {
  claim if succeeds { counts_once(before, result) }

  after_call(before, sheet.parse(written), Memory {})
}

pub fn Day.next_call(self) -> LaterCall {
  LaterCall {
    date: @date,
    number: @last_call.register.call_number + 1,
    offered: copy @memory.offered,
  }
}

pub fn Day.after_later(take self, written: Str) -> Day {
  claim every before: Register {
    if succeeds and counts_once(before, old self) { counts_once(before, result) }
  }

  parsed = sheet.parse(written, @next_call())
  after_call(@last_call.register, parsed, take @memory)
}

fn after_call(before: Register, parsed: Sheet, take earlier: Memory) -> Day {
  held = morning.hold(before, parsed, earlier)
  var remembered = earlier
  remembered.record(before.line.trucks, parsed, held.penalties.map(minute => minute.number))
  Day { date: parsed.date, last_call: held, memory: remembered }
}
