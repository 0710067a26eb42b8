// A small union for tests, whose trucks A, B and C join on 2027-01-01 and can carry the same loads.
import ./calls { Call, Register }
import ./day

const first_sheet = """
  date 2027-01-01
  join A open 16t national
  join B open 16t national
  join C open 16t national
  """

pub const long = "load L1 open 12t 310km national to Delhi"
pub const short = "load L2 open 12t 40km state to Khanna"

// Holds a morning for each text, from 2027-01-02 on, and returns the last.
pub fn after_mornings(mornings: [Str]) -> Call {
  var held = day.begin(Register {}, first_sheet).last_call
  for index, entries in mornings {
    held = day.begin(held.register, "date 2027-01-{(index + 2).zero_pad(2)}\n{entries}").last_call
  }

  held
}

// Holds a call on 2027-01-02 for each text, and returns the last. `eve` has more entries for the
// sheet on which the trucks join.
pub fn after_calls(sheets: [Str], eve: Str = "") -> Call {
  before = day.begin(Register {}, "{first_sheet}\n{eve}").last_call.register
  var today = day.begin(before, "date 2027-01-02\n{sheets[0]}")
  for index, entries in sheets[1..] {
    today = today.after_later("date 2027-01-02 call {index + 2}\n{entries}")
  }

  today.last_call
}

// Lists the waiting trucks in order, each with a ! for every refusal that it has.
pub fn waiting(call: Call) -> Text {
  call.register.line.trucks
    .filter(truck => truck.status is :waiting)
    .map(truck => truck.number + "!".repeat(truck.refusals))
    .join(" ")
}

// Lists each load with the truck that took it, as in "L1:A L2:-".
pub fn takers(call: Call) -> Text {
  call.rounds.map(round => "{round.load.name}:{round.taker?.number else "-"}").join(" ")
}
