// The checks of a sheet's date, answers and loads against the book. Each fails at the first mistake
// that it finds. `before` is the line when the call began.
import time
import ./answers { without_answer }
import ./endings { has_refused }
import ./entries { mistake_at }
import ./holders { holder_of }
import ./line { Line, is_distinct }
import ./loads { Load }
import ./memory { Memory, TruckLoad, old_refusals_on }
import ./promises {
  as_entered, decline_fits, has_its_answers, has_refused_old, lists, load_fits, standing,
  still_refuses, was_delivered,
}
import ./sheet { Answer, Mistake, Sheet }
import ./trucks { Number, Truck, is_same_truck }
import ./unwilling { unwilling_to_carry }

pub const max_days_ahead = 28

pub data NotLater { date: time.Date, last: time.Date }
pub data TooFarAhead { date: time.Date, last: time.Date }

pub fn check_date(date: time.Date, last: time.Date) {
  if date <= last { fail NotLater { date, last } }
  if date.day_number() - last.day_number() > max_days_ahead { fail TooFarAhead { date, last } }
}

// A decline by a truck that isn't waiting is likely to be a mistyped number.
pub fn check_declines(line: Line, before: [Truck], sheet: Sheet) {
  proved require every number: Number {
    standing(line.trucks, number) == as_entered(before, sheet, number)
  }

  claim succeeds == sheet.declines.all(entry => decline_fits(entry, before, sheet))

  for entry in sheet.declines {
    line.check_waiting(entry.number) catch e {
      if not repeats_refusal(entry, before, sheet) { fail mistake_at(entry.line_number, e) }
    }
  }
}

fn repeats_refusal(decline: Answer, before: [Truck], sheet: Sheet) -> Bool {
  before.any(
    truck => truck.number == decline.number
      and has_refused(truck, sheet)
      and sheet.loads.any(
        entry => entry.load.name == decline.load_name and truck.has_load(entry.load)
      )
  )
}

pub fn check_accepts(line: Line, entries: [Answer]) {
  claim succeeds == entries.all(entry => standing(line.trucks, entry.number)?.status == :waiting)

  for entry in entries {
    line.check_waiting(entry.number) catch e { fail mistake_at(entry.line_number, e) }
  }
}

pub fn check_loads(before: [Truck], sheet: Sheet, memory: Memory) {
  claim succeeds == sheet.loads.all(
    entry => load_fits(entry.load, before, sheet.outcomes)
      and not was_delivered(memory.delivered, entry.load)
  )

  for entry in sheet.loads {
    holder = holder_of(entry.load, before, sheet, memory) else continue
    fail Mistake { line_number: entry.line_number, message: holder.message(entry.load) }
  }
}

// Only the clerk knows whether a load is an earlier day's under a new name, so the sheet has to say
// whether each truck that refused that one will take it.
pub fn check_renamed_loads(order: [Truck], before: [Truck], sheet: Sheet, memory: Memory) {
  proved require is_distinct(order)
  proved require every number: Number {
    standing(order, number) == as_entered(before, sheet, number)
  }

  claim succeeds == sheet.loads.all(entry => has_its_answers(entry, before, sheet, memory))

  if sheet.call_number == 1 or sheet.loads.all(entry => entry.is_again) { return }

  refusals = standing_old_refusals(order, before, sheet, memory)
  for entry in sheet.loads {
    if entry.is_again { continue }
    name = entry.load.name
    to_ask = refusals.filter(job => job.load.is_renamed(entry.load)).map(job => job.number)
    if to_ask.is_empty() { continue }
    number = without_answer(to_ask, entry.load, sheet).first() else continue
    fail Mistake {
      line_number: entry.line_number,
      message: "{name} is just like an earlier day's load that {number} refused today. "
        + "Write \"declines {number} {name}\" or \"accepts {number} {name}\"",
    }
  }
}

// Returns the earlier days' loads that the waiting trucks have refused today, and still say no to.
// Each number is as it's now listed.
fn standing_old_refusals(
  order: [Truck],
  before: [Truck],
  sheet: Sheet,
  memory: Memory,
) -> List<TruckLoad> {
  claim every job: TruckLoad {
    result.has(job)
      == ((any truck in order { truck.number == job.number and truck.status is :waiting })
        and still_refuses(job.number, job.load, before, sheet, memory))
  }

  refusals = memory.old_refusals + old_refusals_on(before, sheet)
  prove every number: Number {
    every load: Load {
      lists(refusals, number, load) == has_refused_old(number, load, before, sheet, memory)
    }
  }

  var found = List<TruckLoad>()
  for truck in order {
    if truck.status is not :waiting { continue }
    own = respelled(refusals, truck.number)
    found.append(
      own.filter(job => unwilling_to_carry(job.load, before, sheet, memory).has(truck.number))
    )
  }

  found
}

// Returns one truck's jobs, under this spelling of its number.
fn respelled(jobs: [TruckLoad], number: Number) -> List<TruckLoad> {
  claim every job: TruckLoad {
    result.has(job) == (job.number == number and lists(jobs, number, job.load))
  }

  jobs
    .filter(job => is_same_truck(number, job.number))
    .map(job => TruckLoad { number, load: job.load })
}
