// Counts refusals against the trucks that declined loads at a call.
import ./endings { refusers }
import ./line { Line, Round, is_distinct, is_listed, keeps_lead }
import ./memory { Memory }
import ./minutes { Minute }
import ./promises {
  declined_in_turn, find, is_entered_as_refused, is_on_last_refusal, refusals_of, says, standing,
  was_counted,
}
import ./rules { Rules }
import ./sheet { Sheet }
import ./trucks { Number, Truck, is_among, is_one_truck, is_same_truck }

// Returns the trucks that declined a load in their turn and took no other, unless they've been
// counted today. One that refused its allotment has been, and may well be declining it again.
pub fn due_a_refusal(line: Line, rounds: [Round], sheet: Sheet, memory: Memory) -> List<Truck> {
  claim is_distinct(result)
  claim every truck in result {
    find(line.trucks, truck.number) == truck
      and truck.status is :waiting
      and declined_in_turn(rounds, truck.number)
      and not says(sheet.outcomes, truck.number, :refused)
      and not was_counted(memory.counted, truck.number)
  }

  claim every truck in result { not is_entered_as_refused(truck.number, sheet.outcomes) }
  claim every a in result {
    every b in result {
      if is_one_truck(a.number, b.number) { a.number == b.number }
    }
  }

  var decliners = Set<Number>()
  for round in rounds {
    // Without this invariant, the proof takes a long search that doesn't always succeed.
    invariant every number in decliners { declined_in_turn(rounds, number) }

    for pass in round.passes {
      // The same goes for this one.
      invariant every number in decliners { declined_in_turn(rounds, number) }

      if pass.reason is :declined { decliners.add(pass.number) }
    }
  }

  refused = refusers(sheet)

  // Going by the line keeps the order among trucks that lose their places together.
  due = line.trucks.filter(
    truck => truck.status is :waiting
      and decliners.has(truck.number)
      and not is_among(truck.number, refused)
      and not memory.has_counted(truck.number)
  )

  // An old book may list a truck twice, and only the first of its spellings is counted.
  due.filter(
    truck => due.first_where(other => is_same_truck(other.number, truck.number))?.number
      == truck.number
  )
}

// Counts one refusal against each of the trucks.
pub fn count_declines(edit line: Line, due: [Truck], rules: Rules) -> List<Minute> {
  proved require is_distinct(due)
  claim is_after_declines(line.trucks, old line.trucks, due, rules)
  claim result.map(minute => minute.number) == due.map(truck => truck.number)

  var penalties = List<Minute>()
  for done, truck in due {
    invariant is_after_declines(line.trucks, old line.trucks, due[..done], rules)

    penalty = line.count_refusal(truck.number, rules) catch _ { panic("the truck is waiting") }
    penalties.push(Minute { number: truck.number, event: :declined(penalty) })
  }

  penalties
}

spec fn is_after_declines(now: [Truck], start: [Truck], due: [Truck], rules: Rules) -> Bool {
  every number: Number {
    if is_listed(due, number) {
      find(start, number) is some(was)
        and standing(now, number) == standing(start, number)
        and refusals_of(now, number) <= was.refusals + 1
        and (keeps_lead(number, start, now) or is_on_last_refusal(was, rules))
    } else {
      find(now, number) == find(start, number) and keeps_lead(number, start, now)
    }
  }
}
