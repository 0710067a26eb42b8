// Applies a sheet's outcomes and notices to the line, one at a time.
import ./line { Line, Problem, adds_no_double, keeps_lead }
import ./memory { Memory }
import ./minutes { Event, Minute }
import ./promises {
  after_notice, after_notices, after_outcome, after_outcomes, counts_each_once, counts_no_second,
  find, gives_up_place, is_on_last_refusal, is_released, job_of, joins_as, notice_fits, notices_fit,
  outcome_fits, outcomes_fit, refusals_of, says, standing, was_counted,
}
import ./rules { Rules }
import ./sheet { Entry, Mistake, Notice, Outcome }
import ./trucks { Number, Truck, is_same_truck }

pub fn settle_all(
  edit line: Line,
  outcomes: [Entry<Outcome>],
  memory: Memory,
  rules: Rules,
) -> List<Minute> {
  claim succeeds == outcomes_fit(old line.trucks, outcomes)
  claim if succeeds {
    is_after_outcomes(line.trucks, old line.trucks, outcomes, memory, rules)
      and counts_no_second(result, memory)
      and counts_each_once(result)
  }

  var minutes = List<Minute>()
  for done, entry in outcomes {
    // The entries so far have fitted, or the loop would have failed at one.
    invariant outcomes_fit(old line.trucks, outcomes[..done])
    invariant is_after_outcomes(line.trucks, old line.trucks, outcomes[..done], memory, rules)
    invariant counts_no_second(minutes, memory)
    invariant counts_each_once(minutes)

    is_excused = entry.what is :refused
      and (memory.has_counted(entry.number) or counts_refusal(minutes, entry.number))
    event = settle(edit line, entry, is_excused, rules) catch e {
      fail mistake_at(entry.line_number, e)
    }

    minutes.push(Minute { number: entry.number, event })
  }

  minutes
}

// True if the minutes count a refusal against the truck. An old book may list it twice, and then
// only the first of its spellings is counted.
fn counts_refusal(minutes: [Minute], number: Number) -> Bool {
  minutes.any(
    minute => minute.event is :refused(_) | :declined(_) and is_same_truck(minute.number, number)
  )
}

// `is_excused` says that a refusal isn't to be counted.
fn settle(edit line: Line, entry: Entry<Outcome>, is_excused: Bool, rules: Rules) -> Event {
  claim succeeds == outcome_fits(standing(old line.trucks, entry.number), entry.what)
  claim leaves_others_alone(entry.number, old line.trucks, line.trucks)
  claim if succeeds {
    standing(line.trucks, entry.number)
      == after_outcome(standing(old line.trucks, entry.number), entry.what)
  }

  claim refusals_of(line.trucks, entry.number)
    <= refusals_of(old line.trucks, entry.number)
      + if entry.what is :refused and not is_excused { 1 } else { 0 }

  claim every truck in old line.trucks {
    keeps_lead(truck.number, old line.trucks, line.trucks)
      or (truck.number == entry.number
        and entry.what is :refused
        and not is_excused
        and is_on_last_refusal(truck, rules))
  }

  match entry.what {
    :departed => {
      line.depart(entry.number)
      :departed
    }
    :canceled => {
      line.cancel(entry.number)
      :canceled
    }
    :refused if is_excused => {
      line.release(entry.number)
      :refused_uncounted
    }
    :refused => :refused(line.refuse(entry.number, rules))
  }
}

pub fn take_notices(edit line: Line, notices: [Entry<Notice>]) -> List<Minute> {
  claim succeeds == notices_fit(old line.trucks, [], notices)
  claim if succeeds { is_after_notices(line.trucks, old line.trucks, notices) }
  claim if succeeds {
    result.all(minute => minute.event is not :refused(_) | :declined(_))
  }

  claim adds_no_double(old line.trucks, line.trucks)

  var minutes = List<Minute>()
  for done, entry in notices {
    invariant notices_fit(old line.trucks, [], notices[..done])
    invariant is_after_notices(line.trucks, old line.trucks, notices[..done])
    invariant adds_no_double(old line.trucks, line.trucks)

    event = take_notice(edit line, entry) catch e { fail mistake_at(entry.line_number, e) }
    minutes.push(Minute { number: entry.number, event })
  }

  minutes
}

fn take_notice(edit line: Line, entry: Entry<Notice>) -> Event {
  claim succeeds
    == (notice_fits(standing(old line.trucks, entry.number), entry.what)
      and not (old line.trucks).any(truck => joins_as(entry, truck.number)))
  claim adds_no_double(old line.trucks, line.trucks)
  claim leaves_others_alone(entry.number, old line.trucks, line.trucks)
  claim if succeeds {
    standing(line.trucks, entry.number)
      == after_notice(standing(old line.trucks, entry.number), entry.what)
  }

  match entry.what {
    :back => :back(line.report_back(entry.number))
    :on_leave => {
      line.start_leave(entry.number)
      :on_leave
    }
    :join(owner, vehicle) => {
      line.join(entry.number, owner, vehicle)
      :joined
    }
    :amend(owner, vehicle) => {
      line.amend(entry.number, owner, vehicle)
      :amended
    }
    :remove => {
      line.remove(entry.number)
      :removed
    }
  }
}

pub fn mistake_at(line_number: Int, problem: Problem) -> Mistake {
  Mistake { line_number, message: problem.message() }
}

// The rest says what the outcomes and notices do to the line, for the proof of `calls.open`.

spec fn leaves_others_alone(number: Number, start: [Truck], now: [Truck]) -> Bool {
  every other: Number {
    if other != number {
      find(now, other) == find(start, other) and keeps_lead(other, start, now)
    }
  }
}

spec fn is_after_outcomes(
  now: [Truck],
  start: [Truck],
  outcomes: [Entry<Outcome>],
  memory: Memory,
  rules: Rules,
) -> Bool {
  every number: Number {
    standing(now, number) == after_outcomes(standing(start, number), number, outcomes)
      and refusals_of(now, number)
        <= refusals_of(start, number) + refusals_entered(number, outcomes, memory)
      and (find(start, number) is none or is_settled(number, now, start, outcomes, memory, rules))
  }
}

pub spec fn refusals_entered(number: Number, outcomes: [Entry<Outcome>], memory: Memory) -> Int {
  if says(outcomes, number, :refused) and not was_counted(memory.counted, number) { 1 } else { 0 }
}

// A job is called off once at most, and only a last refusal moves the truck.
spec fn is_settled(
  number: Number,
  now: [Truck],
  start: [Truck],
  outcomes: [Entry<Outcome>],
  memory: Memory,
  rules: Rules,
) -> Bool {
  was = find(start, number) else return false
  truck = find(now, number) else return false
  is_refused = says(outcomes, number, :refused)
  has_right_status = if is_released(number, outcomes) {
    was.has_job() and truck.status is :waiting
  } else {
    job_of(truck) == job_of(was) and (truck.status is :on_leave) == (was.status is :on_leave)
  }

  has_right_status
    and not (is_refused and says(outcomes, number, :canceled))
    and (keeps_lead(number, start, now)
      or (is_refused
        and not was_counted(memory.counted, number)
        and is_on_last_refusal(was, rules)))
}

spec fn is_after_notices(now: [Truck], start: [Truck], notices: [Entry<Notice>]) -> Bool {
  every number: Number {
    standing(now, number) == after_notices(standing(start, number), number, notices)
      and refusals_of(now, number) <= refusals_of(start, number)
      and holds_place(number, now, start, notices)
  }
}

// No notice touches a truck with a job until it's back, or moves one that doesn't give up its
// place.
spec fn holds_place(
  number: Number,
  now: [Truck],
  start: [Truck],
  notices: [Entry<Notice>],
) -> Bool {
  was = find(start, number) else return true
  if was.has_job() and not says(notices, number, :back) {
    return find(now, number) == was and keeps_lead(number, start, now)
  }

  if gives_up_place(was, [], notices) { return true }
  truck = find(now, number) else return false
  keeps_lead(number, start, now)
    and (truck.status is :waiting
      or truck.status == was.status
      or (truck.status is :on_leave and says(notices, number, :on_leave)))
}
