// A day's calls, each held on what the earlier ones left.
import time
import ./memory { Memory }
import ./morning { Morning, Register }
import ./sheet { LaterCall, Sheet }

// `memory` covers all the calls so far, including the last.
pub data Day { date: time.Date, last_call: Morning, memory: Memory }

pub fn begin(before: Register, written: Str) -> Day {
  after_call(before, sheet.parse(written), Memory {})
}

pub fn Day.next_call(self) -> LaterCall {
  LaterCall {
    date: @date,
    number: @last_call.register.call_number + 1,
    offered: copy @memory.offered,
  }
}

pub fn Day.after_later(take self, written: Str) -> Day {
  parsed = sheet.parse(written, @next_call())
  after_call(@last_call.register, parsed, take @memory)
}

fn after_call(before: Register, parsed: Sheet, take earlier: Memory) -> Day {
  held = morning.hold(before, parsed, earlier)
  var remembered = earlier
  remembered.record(before.line.trucks, parsed)
  Day { date: parsed.date, last_call: held, memory: remembered }
}
