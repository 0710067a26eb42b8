// Holds a call, which is the morning or a later one. It applies the sheet's rules, then its
// outcomes and notices, then offers its loads, and last counts the declines.
import time
import ./checks { check_accepts, check_date, check_declines, check_loads, check_renamed_loads }
import ./entries { refusals_entered, settle_all, take_notices }
import ./line { Line, Round, adds_no_double, is_listed, keeps_lead }
import ./memory { Memory }
import ./minutes { Minute }
import ./penalties { count_declines, due_a_refusal }
import ./promises {
  accepts, as_entered, counts_each_once, counts_no_second, date_fits, declined_in_turn, find,
  gives_up_place, has_answer, has_load, has_no_accepts, has_same_job, is_entered_as_refused,
  is_first_counted, is_like_refused, is_next_call, is_on_last_refusal, is_recorded, is_refuser,
  is_still_busy, is_taker, load_fits, offers_each_load_once, refusals_of, refused_load, refuses,
  returns_to_line, rounds_are_fair, rules_as_entered, said_no, says, sheet_fits, standing,
  took_a_load, was_counted, was_delivered,
}
import ./rounds { loads_have_one_truck, offer_loads }
import ./rules { Rules }
import ./sheet { CallNumber, Sheet }
import ./trucks { Number, Truck, is_one_truck }

// All that one call hands on to the next. `date` is none until the first morning.
pub data Register {
  date: time.Date? = none,
  call_number: CallNumber = 1,  // The last call that was held on that date.
  rules: Rules = Rules {},
  line: Line = Line(),
}

// What a call did, in order, and the register that it left.
pub data Call {
  minutes: List<Minute>,
  rounds: List<Round>,
  penalties: List<Minute>,
  register: Register,
}

// `memory` is what the day's earlier calls left to be remembered. The claims are in the order of
// the rules in NOTES.md.
pub fn hold(before: Register, sheet: Sheet, memory: Memory = Memory {}) -> Call {
  // `sheet.parse` refuses any later sheet but the next.
  proved require sheet.call_number == 1 or is_next_call(before.date, before.call_number, sheet)

  // Rules 1 to 3. Each load goes to the first truck that's able and willing, and those that it
  // passes are told why.
  claim if succeeds and open(before, sheet, memory) returns opened {
    rounds_are_fair(result.rounds, opened.line.trucks, before.line.trucks, sheet, memory)
  }

  // Rule 1. No load goes past a truck as declined on the sheet where the truck accepts it, except
  // by rule 8.
  claim every entry in sheet.accepts {
    if succeeds {
      every round in result.rounds {
        every pass in round.passes {
          if round.load.name == entry.load_name
              and is_one_truck(pass.number, entry.number)
              and pass.reason is :declined {
            refuses(pass.number, round.load, before.line.trucks, sheet)
          }
        }
      }
    }
  }

  // Rule 2. A job from an earlier call is neither lost nor joined by a second.
  claim every truck in before.line.trucks {
    if succeeds and is_still_busy(truck, sheet) {
      has_same_job(truck, result.register.line.trucks)
        and not took_a_load(result.rounds, truck.number)
    }
  }

  // Rule 4. Each truck is on the list just as the entries left it, or with the load that it took.
  claim if succeeds {
    every number: Number {
      took_a_load(result.rounds, number)
        or standing(result.register.line.trucks, number)
          == as_entered(before.line.trucks, sheet, number)
    }
  }

  claim if succeeds {
    every round in result.rounds {
      is_recorded(round, result.register.line.trucks, result.register.rules)
    }
  }

  // Nor does it get a second place under another spelling of its number.
  claim if succeeds {
    adds_no_double(before.line.trucks, result.register.line.trucks)
  }

  // Rule 5. Nobody gets ahead of a truck at the call where it's allotted. Once the loads are
  // being offered, only a truck that declines, and takes none, can lose its place.
  claim if succeeds and open(before, sheet, memory) returns opened {
    every truck in opened.line.trucks {
      keeps_lead(truck.number, opened.line.trucks, result.register.line.trucks)
        or (declined_in_turn(result.rounds, truck.number)
          and not took_a_load(result.rounds, truck.number)
          and is_on_last_refusal(truck, result.register.rules))
    }
  }

  // Nor does anybody get ahead of it at a later call, for as long as its job lasts.
  claim every truck in before.line.trucks {
    if succeeds and is_still_busy(truck, sheet) {
      keeps_lead(truck.number, before.line.trucks, result.register.line.trucks)
    }
  }

  // When the shipper cancels, it waits in that place for the same call's loads, and is still
  // there afterward unless it turns one down.
  claim every truck in before.line.trucks {
    if succeeds
        and returns_to_line(truck.number, sheet)
        and open(before, sheet, memory) returns opened {
      find(opened.line.trucks, truck.number)?.status == :waiting
        and keeps_lead(truck.number, before.line.trucks, opened.line.trucks)
        and (keeps_lead(truck.number, before.line.trucks, result.register.line.trucks)
          or declined_in_turn(result.rounds, truck.number))
    }
  }

  // Rule 6. Nobody gets ahead of a truck, unless it gives up its place or refuses once too often.
  claim every truck in before.line.trucks {
    if succeeds and not gives_up_place(truck, sheet.outcomes, sheet.notices) {
      keeps_lead(truck.number, before.line.trucks, result.register.line.trucks)
        or (is_refuser(truck.number, sheet, result.rounds)
          and is_first_counted(truck.number, sheet, result.penalties, memory)
          and is_on_last_refusal(truck, result.register.rules))
    }
  }

  // The limits that these claims go by are the ones that the union chose.
  claim if succeeds {
    result.register.rules == rules_as_entered(before.rules, sheet.rule_changes)
  }

  // Rule 7. No call is entered twice, or out of order.
  claim if succeeds {
    result.register.date == sheet.date and result.register.call_number == sheet.call_number
  }

  claim if sheet.call_number == 1 and before.date is some(last) and sheet.date <= last { fails }

  // No slip in a date can take the book more than four weeks ahead.
  claim if succeeds and before.date is some(last) and result.register.date is some(date) {
    date.day_number() - last.day_number() <= 28
  }

  // A sheet with a good date is refused exactly when it has an entry that doesn't fit the line.
  claim if sheet.call_number > 1 or date_fits(before.date, sheet.date) {
    succeeds == sheet_fits(before.line.trucks, sheet, memory)
      and succeeds == (open(before, sheet, memory) returns _)
  }

  // Rule 8. No truck is given the load that it has just refused, under any spelling of its number.
  claim if succeeds {
    every truck in before.line.trucks {
      every round in result.rounds {
        if refused_load(truck, round.load, sheet) and round.taker is some(taker) {
          not is_one_truck(taker.number, truck.number)
        }
      }
    }
  }

  // Nor is it given one that it said no to earlier in the day, unless it now accepts it.
  claim if succeeds {
    every round in result.rounds {
      if round.taker is some(taker) and said_no(memory.noes, taker.number, round.load) {
        accepts(taker.number, round.load, sheet)
      }
    }
  }

  // Whoever else accepts it, a load doesn't go to a truck that has said no to it.
  claim if succeeds {
    every round in result.rounds {
      if round.taker is some(taker) and has_no_accepts(taker.number, sheet) {
        not said_no(memory.noes, taker.number, round.load)
          and not has_answer(sheet.declines, taker.number, round.load.name)
      }
    }
  }

  // Rule 9. No later sheet's `load` brings a truck the old load that it refused, under a new name.
  claim if succeeds and sheet.call_number > 1 {
    every k, round in result.rounds {
      if not sheet.loads[k].is_again
          and round.taker is some(taker)
          and is_like_refused(taker.number, round.load, before.line.trucks, sheet, memory) {
        accepts(taker.number, round.load, sheet)
      }
    }
  }

  // Rule 10. No load is offered that a truck still has, or has delivered today.
  claim if succeeds {
    every round in result.rounds {
      load_fits(round.load, before.line.trucks, sheet.outcomes)
        and not was_delivered(memory.delivered, round.load)
    }
  }

  // So the only truck that ends the call with one of its loads is the one that took it.
  claim if succeeds and offers_each_load_once(sheet) {
    every round in result.rounds {
      every truck in result.register.line.trucks {
        if has_load(truck, round.load) { is_taker(round, truck.number) }
      }
    }
  }

  // Rule 11. A call counts one refusal at most against a truck, and only if it refused, and no
  // earlier call has counted one today.
  claim every number: Number {
    if succeeds {
      refusals_of(result.register.line.trucks, number)
        <= refusals_of(before.line.trucks, number)
          + if is_refuser(number, sheet, result.rounds)
              and is_first_counted(number, sheet, result.penalties, memory) {
                1
              } else {
                0
              }
    }
  }

  // Nor is it told of a second, even if its count has been cleared in between.
  claim if succeeds {
    counts_no_second(result.minutes, memory) and every minute in result.penalties {
      not was_counted(memory.counted, minute.number)
        and not says(sheet.outcomes, minute.number, :refused)
    }
  }

  // Nor is it counted under two spellings at one call, if an old book lists it twice.
  claim if succeeds {
    counts_each_once(result.minutes)
      and counts_each_once(result.penalties)
      and every minute in result.penalties {
        not is_entered_as_refused(minute.number, sheet.outcomes)
      }
  }

  if sheet.call_number == 1 and before.date is some(last) { check_date(sheet.date, last) }

  opening = open(before, sheet, memory)
  rules = opening.rules
  var line = take opening.line
  rounds = offer_loads(edit line, before.line.trucks, sheet, memory, rules)

  // This waits until every load has been offered, so that losing a place can't cost a truck a load
  // today.
  due = due_a_refusal(line, rounds, sheet, memory)
  penalties = count_declines(edit line, due, rules)
  prove every truck in due { is_first_counted(truck.number, sheet, penalties, memory) }
  proof if offers_each_load_once(sheet) {
    loads_have_one_truck(line.trucks, before.line.trucks, rounds, sheet, rules)
  }

  register = Register { date: sheet.date, call_number: sheet.call_number, rules, line }
  Call { minutes: opening.minutes, rounds, penalties, register }
}

// How things stand when the first load is offered.
pub data Opening { rules: Rules, line: Line, minutes: List<Minute> }

// Applies all that comes before the loads. Any entry that doesn't fit the line is found here.
pub fn open(before: Register, sheet: Sheet, memory: Memory) -> Opening {
  claim succeeds == sheet_fits(before.line.trucks, sheet, memory)
  claim if succeeds {
    result.rules == rules_as_entered(before.rules, sheet.rule_changes)
  }

  // The trucks that the loads are offered to are the right ones, with the right details.
  claim if succeeds {
    every number: Number {
      standing(result.line.trucks, number) == as_entered(before.line.trucks, sheet, number)
    }
  }

  claim if succeeds {
    is_after_entries(result.line.trucks, before.line.trucks, sheet, memory, result.rules)
  }

  claim if succeeds { adds_no_double(before.line.trucks, result.line.trucks) }
  claim if succeeds { counts_no_second(result.minutes, memory) }
  claim if succeeds { counts_each_once(result.minutes) }

  var rules = before.rules, line = copy before.line
  for done, change in sheet.rule_changes {
    invariant rules == rules_as_entered(before.rules, sheet.rule_changes[..done])

    rules.change(change)
  }

  var minutes = settle_all(edit line, sheet.outcomes, memory, rules)
  prove every truck in line.trucks {
    standing(line.trucks, truck.number) is not none and is_listed(before.line.trucks, truck.number)
  }

  minutes.append(take_notices(edit line, sheet.notices))

  check_declines(line, before.line.trucks, sheet)
  check_accepts(line, sheet.accepts)
  check_loads(before.line.trucks, sheet, memory)
  check_renamed_loads(line.trucks, before.line.trucks, sheet, memory)
  Opening { rules, line, minutes }
}

// Rules 2, 5 and 6, as far as the first load.
spec fn is_after_entries(
  now: [Truck],
  start: [Truck],
  sheet: Sheet,
  memory: Memory,
  rules: Rules,
) -> Bool {
  every number: Number {
    refusals_of(now, number)
        <= refusals_of(start, number) + refusals_entered(number, sheet.outcomes, memory)
      and is_ready(number, now, start, sheet, memory, rules)
  }
}

spec fn is_ready(
  number: Number,
  now: [Truck],
  start: [Truck],
  sheet: Sheet,
  memory: Memory,
  rules: Rules,
) -> Bool {
  was = find(start, number) else return true
  has_place = keeps_lead(number, start, now)
  if is_still_busy(was, sheet) { return has_place and has_same_job(was, now) }
  if returns_to_line(number, sheet) { return has_place and find(now, number)?.status == :waiting }
  has_place
    or gives_up_place(was, sheet.outcomes, sheet.notices)
    or (says(sheet.outcomes, number, :refused)
      and not was_counted(memory.counted, number)
      and is_on_last_refusal(was, rules))
}
