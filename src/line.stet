// The turn list.
import json { Json }
import time
import ./loads { Load, Vehicle }
import ./rules { Rules }
import ./trucks {
  Number, Offer, Reason, Truck, is_one_truck, is_same_truck, is_true_reason, would_carry,
}

// Every member's truck, in order of turn. A truck stays where it is in this list while it has a
// job, and the loads go past it. So it returns to its place just by waiting again, and the order
// only changes when a truck is sent to the back.
pub type Line { pub readonly trucks: List<Truck> = [] }
  // allow(slow-guard): a union has some thousands of trucks at most, and the book is its own file.
  claim every i in 0..@trucks.size {
    every j in 0..i { @trucks[j].number != @trucks[i].number }
  },
    "a truck appears twice"
  // No truck gets a second place under another spelling of its number.
  claim every method { adds_no_double(old @trucks, @trucks) }
  // Whatever happens while a truck has a job, nobody who was behind it gets ahead of it.
  claim every method {
    every truck in @trucks {
      if truck.has_job() { keeps_lead(truck.number, old @trucks, @trucks) }
    }
  }
  // No truck drops off the list, unless it's removed.
  claim every method except [remove] {
    every truck in old @trucks { is_listed(@trucks, truck.number) }
  }

pub Line is Json

pub spec fn is_listed(order: [Truck], number: Number) -> Bool {
  any truck in order { truck.number == number }
}

pub spec fn is_distinct(order: [Truck]) -> Bool {
  every i in 0..order.size {
    every j in 0..i { order[j].number != order[i].number }
  }
}

// True if any truck that's listed under two spellings had both of them before. An old book may have
// such a truck, so this can't be a rule about the line alone.
pub spec fn adds_no_double(before: [Truck], after: [Truck]) -> Bool {
  every a in after {
    every b in after {
      if a.number != b.number and is_one_truck(a.number, b.number) { is_listed(before, a.number) }
    }
  }
}

// True unless truck `b` stands ahead of truck `a`.
pub spec fn leads(order: [Truck], a: Number, b: Number) -> Bool {
  every i in 0..order.size {
    every j in 0..i { not (order[i].number == a and order[j].number == b) }
  }
}

// True if no truck that was behind this one, or has joined since, is ahead of it now.
pub spec fn keeps_lead(number: Number, before: [Truck], after: [Truck]) -> Bool {
  every other: Number {
    if leads(before, number, other) { leads(after, number, other) }
  }
}

// So what's claimed of each call adds up over any number of days.
pub proof fn leads_add_up(number: Number, first: [Truck], second: [Truck], third: [Truck]) {
  require keeps_lead(number, first, second), keeps_lead(number, second, third)
  claim keeps_lead(number, first, third)
}

// Why the line can't do what it was asked.
pub type Problem =
  | already_listed(Number)
  | listed_as(written: Number, listed: Number)
  | not_listed(Number)
  | not_waiting(Truck)
  | not_allotted(Truck)
  | has_no_job(Truck)
  | has_job(Truck)
  | not_away(Truck)

pub fn Problem.message(self) -> Text {
  match self {
    :already_listed(number) => "{number} is already on the list"
    :listed_as(written, listed) => "{written} is already on the list as {listed}"
    :not_listed(number) => "{number} isn't on the list"
    :not_waiting(truck) => "{truck.summary()}, and isn't waiting"
    :not_allotted(truck) => "{truck.summary()}, so it has no allotment to take up or refuse"
    :has_no_job(truck) => "{truck.summary()}, so it has no job to cancel"
    :has_job(truck) => "{truck.summary()}, and that job has to end first"
    :not_away(truck) if truck.status is :waiting => "{truck.summary()}, so it can't report back"
    :not_away(truck) => "{truck.summary()}, so enter its outcome: departed, canceled or refused"
  }
}

// What became of a truck's place when it reported back.
pub type Return = kept_place(short_trips: Size) | trip_used_turn | was_on_leave

// What became of a truck's place when a refusal was counted, and how many it had made by then.
pub data Penalty { refusals: Size, lost_place: Bool }

pub fn Line.new() -> Line { Line {} }

fn Line.position(self, number: Number) -> Int {
  @trucks.find_where(truck => truck.number == number) else fail Problem.not_listed(number)
}

pub fn Line.check_waiting(self, number: Number) {
  truck = @trucks[@position(number)]
  if truck.status is not :waiting { fail Problem.not_waiting(truck) }
}

// Returns the order after a truck has gone to the back, where it waits for a fresh turn.
pub spec fn sent_back(before: [Truck], at: Int) -> [Truck] {
  before.without(at) + [Truck { ..before[at], status: :waiting, short_trips: 0, refusals: 0 }]
}

fn Line.send_back(edit self, at: Int) {
  require 0 <= at < @trucks.size
  claim @trucks == sent_back(old @trucks, at)

  truck = @trucks.remove(at)
  @trucks.push(Truck { ..truck, status: :waiting, short_trips: 0, refusals: 0 })
}

pub fn Line.join(edit self, number: Number, owner: Str, vehicle: Vehicle) {
  claim fails == (old @trucks).any(truck => is_one_truck(truck.number, number))
  claim @trucks
    == if fails { old @trucks } else { old @trucks + [Truck { number, owner, vehicle }] }

  if @trucks.first_where(truck => is_same_truck(truck.number, number)) is some(listed) {
    if @trucks.any(truck => truck.number == number) { fail Problem.already_listed(number) }
    fail Problem.listed_as(number, listed.number)
  }

  @trucks.push(Truck { number, owner, vehicle })
}

// Changes a truck's details, and leaves it in its place. A truck with a job has to finish it first,
// since it may no longer be eligible for that load.
pub fn Line.amend(edit self, number: Number, owner: Str, vehicle: Vehicle) {
  claim succeeds == (old @trucks).any(truck => truck.number == number and not truck.has_job())
  claim if fails { @trucks == old @trucks }
  claim every at, truck in old @trucks {
    if succeeds and truck.number == number {
      @trucks == (old @trucks).with_item_at(at, Truck { ..truck, owner, vehicle })
    }
  }

  at = @position(number)
  if @trucks[at].has_job() { fail Problem.has_job(@trucks[at]) }
  @trucks[at].owner = owner
  @trucks[at].vehicle = vehicle
}

pub fn Line.remove(edit self, number: Number) {
  claim succeeds == (old @trucks).any(truck => truck.number == number and not truck.has_job())
  claim if fails { @trucks == old @trucks }
  claim every at, truck in old @trucks {
    if succeeds and truck.number == number {
      not truck.has_job() and @trucks == (old @trucks).without(at)
    }
  }

  at = @position(number)
  if @trucks[at].has_job() { fail Problem.has_job(@trucks[at]) }
  @trucks.remove(at)
}

pub fn Line.start_leave(edit self, number: Number) {
  claim succeeds == (old @trucks).any(truck => truck.number == number and truck.status is :waiting)
  claim if fails { @trucks == old @trucks }
  claim every at, truck in old @trucks {
    if succeeds and truck.number == number {
      @trucks == (old @trucks).with_item_at(at, Truck { ..truck, status: :on_leave })
    }
  }

  @check_waiting(number)
  at = @position(number)
  @trucks[at].status = :on_leave
}

pub data Pass { number: Number, reason: Reason }

// One load's way down the line: the trucks that were passed over, in order, and then the one that
// took it, if any did.
pub data Round { load: Load, passes: List<Pass>, taker: Truck? }

// Returns how many trucks stand ahead of the first that would carry the load.
spec fn reach(before: [Truck], offer: Offer) -> Int {
  before.find_where(truck => would_carry(truck, offer)) else before.size
}

// Offers a load to each waiting truck in turn, and allots it to the first that would carry it.
pub fn Line.offer(edit self, offer: Offer, date: time.Date, rules: Rules) -> Round {
  spec before = old @trucks
  spec turn = reach(before, offer)

  // The load goes to the first truck that would carry it, and nothing else changes.
  claim result.load == offer.load
  claim (result.taker is none) == (turn == before.size)
  claim if result.taker is some(taker) {
    taker == Truck {
      ..before[turn],
      status: :allotted(before[turn].job_for(offer.load, date, rules)),
    } and @trucks == before.with_item_at(turn, taker)
  } else {
    @trucks == before
  }

  // Every waiting truck ahead of it is given a reason, and every reason is true.
  claim every truck in before[..turn] {
    if truck.status is :waiting { result.passes.any(pass => pass.number == truck.number) }
  }

  claim every pass in result.passes {
    any truck in before[..turn] {
      truck.number == pass.number
        and truck.status is :waiting
        and is_true_reason(pass.reason, truck, offer)
    }
  }

  var passes = List<Pass>()
  for at in 0..@trucks.size {
    if @trucks[at].status is not :waiting { continue }
    reason = @trucks[at].reason_to_pass(offer) else {
      @trucks[at].status = :allotted(@trucks[at].job_for(offer.load, date, rules))
      return Round { load: offer.load, passes, taker: @trucks[at] }
    }

    passes.push(Pass { number: @trucks[at].number, reason })
  }

  Round { load: offer.load, passes, taker: none }
}

// The truck has left with the load that it was allotted.
pub fn Line.depart(edit self, number: Number) {
  claim succeeds
    == (old @trucks).any(truck => truck.number == number and truck.status is :allotted(_))
  claim if fails { @trucks == old @trucks }
  claim every at, truck in old @trucks {
    if truck.number == number and truck.status is :allotted(job) {
      @trucks == (old @trucks).with_item_at(at, Truck { ..truck, status: :on_trip(job) })
    }
  }

  at = @position(number)
  :allotted(job) = @trucks[at].status else fail Problem.not_allotted(@trucks[at])
  @trucks[at].status = :on_trip(copy job)
}

// The shipper has canceled the truck's job, before or after it left.
pub fn Line.cancel(edit self, number: Number) {
  // The truck waits again just where it stands, with nothing counted against it.
  claim succeeds == (old @trucks).any(truck => truck.number == number and truck.has_job())
  claim @trucks.size == old @trucks.size
  claim every at, truck in old @trucks {
    @trucks[at]
      == if succeeds and truck.number == number {
        Truck { ..truck, status: :waiting }
      } else {
        truck
      }
  }

  claim keeps_lead(number, old @trucks, @trucks)

  at = @position(number)
  if not @trucks[at].has_job() { fail Problem.has_no_job(@trucks[at]) }
  @trucks[at].status = :waiting
}

pub fn Line.report_back(edit self, number: Number) -> Return {
  claim succeeds == (old @trucks).any(
    truck => truck.number == number and truck.status is :on_trip(_) | :on_leave
  )
  claim if fails { @trucks == old @trucks }
  claim every at, truck in old @trucks {
    if succeeds and truck.number == number {
      if truck.status is :on_trip(job) and job.keeps_place {
        result is :kept_place(short_trips)
          and short_trips == truck.short_trips + 1
          and @trucks == (old @trucks).with_item_at(at, Truck {
            ..truck,
            status: :waiting,
            short_trips,
            refusals: 0,
          })
      } else {
        @trucks == sent_back(old @trucks, at)
          and result == if truck.status is :on_leave { :was_on_leave } else { :trip_used_turn }
      }
    }
  }

  at = @position(number)
  match @trucks[at].status {
    :on_trip(job) if job.keeps_place => {
      edit truck = @trucks[at]
      truck.status = :waiting
      truck.short_trips += 1
      truck.refusals = 0
      :kept_place(truck.short_trips)
    }
    :on_trip(_) => {
      @send_back(at)
      :trip_used_turn
    }
    :on_leave => {
      @send_back(at)
      :was_on_leave
    }
    :waiting | :allotted(_) => fail Problem.not_away(@trucks[at])
  }
}

// True if the truck at `at` has one more refusal and is waiting: in its place if that's under the
// limit, and otherwise at the back. The penalty says which.
pub spec fn is_penalized(
  before: [Truck],
  at: Int,
  after: [Truck],
  penalty: Penalty,
  rules: Rules,
) -> Bool {
  0 <= at < before.size
    and penalty.refusals == before[at].refusals + 1
    and penalty.lost_place == (penalty.refusals >= rules.refusals)
    and after
      == if penalty.lost_place {
        sent_back(before, at)
      } else {
        before.with_item_at(at, Truck {
          ..before[at],
          status: :waiting,
          refusals: penalty.refusals,
        })
      }
}

// Counts a refusal against a waiting truck.
pub fn Line.count_refusal(edit self, number: Number, rules: Rules) -> Penalty {
  claim succeeds == (old @trucks).any(truck => truck.number == number and truck.status is :waiting)
  claim if fails { @trucks == old @trucks }
  claim every at, truck in old @trucks {
    if succeeds and truck.number == number { is_penalized(old @trucks, at, @trucks, result, rules) }
  }

  @check_waiting(number)
  at = @position(number)
  @trucks[at].refusals += 1
  refusals = @trucks[at].refusals
  lost_place = refusals >= rules.refusals
  if lost_place { @send_back(at) }
  Penalty { refusals, lost_place }
}

// The truck has refused the load that it was allotted, and nothing is counted against it.
pub fn Line.release(edit self, number: Number) {
  claim succeeds
    == (old @trucks).any(truck => truck.number == number and truck.status is :allotted(_))
  claim if fails { @trucks == old @trucks }
  claim every at, truck in old @trucks {
    if succeeds and truck.number == number {
      @trucks == (old @trucks).with_item_at(at, Truck { ..truck, status: :waiting })
    }
  }

  at = @position(number)
  if @trucks[at].status is not :allotted(_) { fail Problem.not_allotted(@trucks[at]) }
  @trucks[at].status = :waiting
}

// The truck has refused the load that it was allotted, and that counts.
pub fn Line.refuse(edit self, number: Number, rules: Rules) -> Penalty {
  claim succeeds
    == (old @trucks).any(truck => truck.number == number and truck.status is :allotted(_))
  claim if fails { @trucks == old @trucks }
  claim every at, truck in old @trucks {
    if succeeds and truck.number == number { is_penalized(old @trucks, at, @trucks, result, rules) }
  }

  @release(number)
  @count_refusal(number, rules)
}
