// What each stage of a morning does to the line. The proof of `hold` is put together from these.
part of morning

spec fn leaves_others_alone(number: Number, start: [Truck], now: [Truck]) -> Bool {
  every other: Number {
    if other != number {
      find(now, other) == find(start, other) and keeps_lead(other, start, now)
    }
  }
}

spec fn is_after_outcomes(
  now: [Truck],
  start: [Truck],
  outcomes: [Entry<Outcome>],
  rules: Rules,
) -> Bool {
  (every number: Number {
    standing(now, number) == after_outcomes(standing(start, number), number, outcomes)
      and refusals_of(now, number)
        <= refusals_of(start, number) + if says(outcomes, number, :refused) { 1 } else { 0 }
  })
    and every was in start {
      find(now, was.number) is some(truck)
        and (if is_released(was.number, outcomes) {
          was.has_job() and truck.status is :waiting
        } else {
          job_of(truck) == job_of(was)
        })
        and (truck.status is :on_leave) == (was.status is :on_leave)
        and not (says(outcomes, was.number, :canceled) and says(outcomes, was.number, :refused))
        and (keeps_lead(was.number, start, now)
          or (says(outcomes, was.number, :refused) and is_on_last_refusal(was, rules)))
    }
}

spec fn is_after_notices(now: [Truck], start: [Truck], notices: [Entry<Notice>]) -> Bool {
  (every number: Number {
    standing(now, number) == after_notices(standing(start, number), number, notices)
      and refusals_of(now, number) <= refusals_of(start, number)
  })
    and (every was in start {
      if was.has_job() and not says(notices, was.number, :back) {
        find(now, was.number) == was and keeps_lead(was.number, start, now)
      }
    })
    and every was in start {
      if not gives_up_place(was, [], notices) {
        keeps_lead(was.number, start, now)
          and find(now, was.number) is some(truck)
          and (truck.status is :waiting
            or truck.status == was.status
            or (truck.status is :on_leave and says(notices, was.number, :on_leave)))
      }
    }
}

// Calling loads moves no truck, and changes only the status of those that took one.
spec fn is_after_calls(now: [Truck], order: [Truck], calls: [Call]) -> Bool {
  now.size == order.size and every at, truck in order {
    if took_a_load(calls, truck.number) {
      now[at].status is :allotted(_) and now[at] == Truck { ..truck, status: now[at].status }
    } else {
      now[at] == truck
    }
  }
}

spec fn is_distinct(order: [Truck]) -> Bool {
  every i in 0..order.size {
    every j in 0..i { order[j].number != order[i].number }
  }
}

spec fn is_after_declines(now: [Truck], start: [Truck], due: [Truck], rules: Rules) -> Bool {
  every number: Number {
    if is_listed(due, number) {
      find(start, number) is some(was)
        and standing(now, number) == standing(start, number)
        and refusals_of(now, number) <= was.refusals + 1
        and (keeps_lead(number, start, now) or is_on_last_refusal(was, rules))
    } else {
      find(now, number) == find(start, number) and keeps_lead(number, start, now)
    }
  }
}
