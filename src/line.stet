// The turn list.
import time
import ./loads { Vehicle }
import ./trucks { Job, Number, Offer, Reason, Truck, is_true_reason, would_carry }

// Every member's truck, in order of turn. A truck stays where it is in this list while it has a
// job, and the loads go past it.
pub type Line { pub readonly trucks: List<Truck> = [] }
  claim every i in 0..@trucks.size {
    every j in 0..i { @trucks[j].number != @trucks[i].number }
  },
    "a truck appears twice"

// Why the line can't do what it was asked.
pub type Problem = already_listed(Number)

pub fn Line.new() -> Line { Line {} }

pub fn Line.join(edit self, number: Number, owner: Str, vehicle: Vehicle) {
  claim fails == (old @trucks).any(truck => truck.number == number)
  claim @trucks
    == if fails { old @trucks } else { old @trucks + [Truck { number, owner, vehicle }] }

  if @trucks.any(truck => truck.number == number) { fail Problem.already_listed(number) }
  @trucks.push(Truck { number, owner, vehicle })
}

pub data Pass { number: Number, reason: Reason }

// What came of offering a load: the trucks that were passed over, in order, and then the one that
// took it, if any did.
pub data Call { passes: List<Pass>, taker: Truck? }

// Returns how many trucks stand ahead of the first that would carry the load.
spec fn reach(before: [Truck], offer: Offer) -> Int {
  before.find_where(truck => would_carry(truck, offer)) else before.size
}

// Offers a load to each waiting truck in turn, and allots it to the first that would carry it.
pub fn Line.call(edit self, offer: Offer, date: time.Date) -> Call {
  spec before = old @trucks
  spec turn = reach(before, offer)

  // The load goes to the first truck that would carry it, and nothing else changes.
  claim (result.taker is none) == (turn == before.size)
  claim if result.taker is some(taker) {
    taker == Truck { ..before[turn], status: :allotted(Job { load: offer.load, date }) }
      and @trucks == before.with_item_at(turn, taker)
  } else {
    @trucks == before
  }

  // Every waiting truck ahead of it is given a reason, and every reason is true.
  claim every truck in before[..turn] {
    if truck.status is :waiting { result.passes.any(pass => pass.number == truck.number) }
  }

  claim every pass in result.passes {
    any truck in before[..turn] {
      truck.number == pass.number
        and truck.status is :waiting
        and is_true_reason(pass.reason, truck, offer)
    }
  }

  var passes = List<Pass>()
  for at in 0..@trucks.size {
    if @trucks[at].status is not :waiting { continue }
    reason = @trucks[at].reason_to_pass(offer) else {
      @trucks[at].status = :allotted(Job { load: offer.load, date })
      return Call { passes, taker: @trucks[at] }
    }

    passes.push(Pass { number: @trucks[at].number, reason })
  }

  Call { passes, taker: none }
}
