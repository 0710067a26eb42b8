// What each stage of a call does to the line. The proof of `hold` is put together from these.
part of calls

// Rules 2, 5 and 6, as far as the first load.
spec fn is_after_entries(
  now: [Truck],
  start: [Truck],
  sheet: Sheet,
  memory: Memory,
  rules: Rules,
) -> Bool {
  every number: Number {
    refusals_of(now, number)
        <= refusals_of(start, number) + refusals_entered(number, sheet.outcomes, memory)
      and is_ready(number, now, start, sheet, memory, rules)
  }
}

spec fn is_ready(
  number: Number,
  now: [Truck],
  start: [Truck],
  sheet: Sheet,
  memory: Memory,
  rules: Rules,
) -> Bool {
  was = find(start, number) else return true
  has_place = keeps_lead(number, start, now)
  if is_still_busy(was, sheet) { return has_place and has_same_job(was, now) }
  if returns_to_line(number, sheet) { return has_place and find(now, number)?.status == :waiting }
  has_place
    or gives_up_place(was, sheet.outcomes, sheet.notices)
    or (says(sheet.outcomes, number, :refused)
      and not was_counted(memory.counted, number)
      and is_on_last_refusal(was, rules))
}

// Offering loads moves no truck, and changes only the status of those that took one.
spec fn is_after_rounds(now: [Truck], order: [Truck], rounds: [Round]) -> Bool {
  now.size == order.size and every at, truck in order {
    if took_a_load(rounds, truck.number) {
      now[at].status is :allotted(_) and now[at] == Truck { ..truck, status: now[at].status }
    } else {
      now[at] == truck
    }
  }
}

spec fn is_after_declines(now: [Truck], start: [Truck], due: [Truck], rules: Rules) -> Bool {
  every number: Number {
    if is_listed(due, number) {
      find(start, number) is some(was)
        and standing(now, number) == standing(start, number)
        and refusals_of(now, number) <= was.refusals + 1
        and (keeps_lead(number, start, now) or is_on_last_refusal(was, rules))
    } else {
      find(now, number) == find(start, number) and keeps_lead(number, start, now)
    }
  }
}

// A truck that took no load can only have an old job, which none of the call's loads repeats.
proof fn loads_have_one_truck(
  now: [Truck],
  start: [Truck],
  rounds: [Round],
  sheet: Sheet,
  rules: Rules,
) {
  require is_distinct(now), offers_each_load_once(sheet), rounds.size == sheet.loads.size
  require every k, round in rounds {
    round.load == sheet.loads[k].load
      and is_recorded(round, now, rules)
      and load_fits(round.load, start, sheet.outcomes)
  }

  require every number: Number {
    took_a_load(rounds, number) or standing(now, number) == as_entered(start, sheet, number)
  }

  claim every round in rounds {
    every truck in now {
      if has_load(truck, round.load) { is_taker(round, truck.number) }
    }
  }

  prove every truck in now {
    if not took_a_load(rounds, truck.number) and job_of(truck) is some(job) {
      find(start, truck.number) is some(was)
        and job_of(was) == job
        and not is_released(truck.number, sheet.outcomes)
    }
  }
}
