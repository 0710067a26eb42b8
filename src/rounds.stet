// Offers a sheet's loads down the line, in the order written.
import ./line { Line, Round, is_distinct }
import ./memory { Memory }
import ./promises {
  as_entered, find, gives_true_reasons, has_fit_taker, has_load, is_recorded, is_released, is_taker,
  job_of, load_fits, offers_each_load_once, rounds_are_fair, skips_no_turn, standing, took_a_load,
}
import ./rules { Rules }
import ./sheet { Sheet }
import ./trucks { Number, Offer, Truck }
import ./unwilling { unwilling_to_carry }

// `before` is the line when the call began.
pub fn offer_loads(
  edit line: Line,
  before: [Truck],
  sheet: Sheet,
  memory: Memory,
  rules: Rules,
) -> List<Round> {
  spec order = old line.trucks
  claim rounds_are_fair(result, order, before, sheet, memory)
  claim every round in result { is_recorded(round, line.trucks, rules) }
  claim every number: Number {
    took_a_load(result, number) or find(line.trucks, number) == find(order, number)
  }

  var rounds = List<Round>()
  for k, entry in sheet.loads {
    invariant rounds.size == k
    invariant is_after_rounds(line.trucks, order, rounds)
    invariant every round in rounds { is_recorded(round, line.trucks, rules) }
    invariant every j, round in rounds {
      round.load == sheet.loads[j].load
        and skips_no_turn(round, rounds[..j], order, before, sheet, memory)
        and has_fit_taker(round, rounds[..j], order, before, sheet, memory)
        and gives_true_reasons(round, rounds[..j], order, before, sheet, memory)
    }

    declined_by = unwilling_to_carry(entry.load, before, sheet, memory).as_listed(line.trucks)
    rounds.push(line.offer(Offer { load: entry.load, declined_by }, sheet.date, rules))
  }

  rounds
}

// Offering loads moves no truck, and changes only the status of those that took one.
spec fn is_after_rounds(now: [Truck], order: [Truck], rounds: [Round]) -> Bool {
  now.size == order.size and every at, truck in order {
    if took_a_load(rounds, truck.number) {
      now[at].status is :allotted(_) and now[at] == Truck { ..truck, status: now[at].status }
    } else {
      now[at] == truck
    }
  }
}

// A truck that took no load can only have an old job, which none of the call's loads repeats.
pub proof fn loads_have_one_truck(
  now: [Truck],
  start: [Truck],
  rounds: [Round],
  sheet: Sheet,
  rules: Rules,
) {
  require is_distinct(now), offers_each_load_once(sheet), rounds.size == sheet.loads.size
  require every k, round in rounds {
    round.load == sheet.loads[k].load
      and is_recorded(round, now, rules)
      and load_fits(round.load, start, sheet.outcomes)
  }

  require every number: Number {
    took_a_load(rounds, number) or standing(now, number) == as_entered(start, sheet, number)
  }

  claim every round in rounds {
    every truck in now {
      if has_load(truck, round.load) { is_taker(round, truck.number) }
    }
  }

  prove every truck in now {
    if not took_a_load(rounds, truck.number) and job_of(truck) is some(job) {
      find(start, truck.number) is some(was)
        and job_of(was) == job
        and not is_released(truck.number, sheet.outcomes)
    }
  }
}
