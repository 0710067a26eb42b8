// Who is unwilling to carry a load.
import ./answers { acceptors_of, decliners_of }
import ./endings { refusers_of }
import ./loads { Load }
import ./memory { Memory }
import ./promises { is_unwilling }
import ./sheet { Sheet }
import ./trucks { Number, Truck, is_among, is_one_truck }

// The trucks whose no to a load stands at a call.
pub type Unwilling {
  as_spelled: List<Number>,       // Those that decline it on this sheet.
  however_spelled: List<Number>,  // Those that refused it, or said no at an earlier call.
}

// A truck is taken to be willing unless one of the day's sheets says that it declines or refused
// this load, and it hasn't withdrawn that. `before` is the line when the call began.
pub fn unwilling_to_carry(load: Load, before: [Truck], sheet: Sheet, memory: Memory) -> Unwilling {
  claim every number: Number {
    result.has(number) == is_unwilling(number, load, before, sheet, memory)
  }

  acceptors = acceptors_of(load, sheet)
  decliners = decliners_of(load, sheet).filter(number => not is_among(number, acceptors))
  earlier = distinct_without(memory.noes_to(load), acceptors)

  // By rule 8, a refusal on this sheet stands for this call, even beside an `accepts`.
  Unwilling { as_spelled: decliners, however_spelled: earlier + refusers_of(load, before, sheet) }
}

// A truck may have said no at many calls, and is looked for among the others just once.
fn distinct_without(numbers: [Number], others: [Number]) -> List<Number> {
  claim every number: Number {
    result.has(number)
      == (numbers.has(number) and not any other in others { is_one_truck(number, other) })
  }

  Set.of(numbers).keys().filter(number => not is_among(number, others))
}

pub fn Unwilling.has(self, number: Number) -> Bool {
  @as_spelled.has(number) or is_among(number, @however_spelled)
}

// Returns their numbers as the line has them. A truck may have joined again, or be in an old book
// twice, under another spelling.
pub fn Unwilling.as_listed(self, order: [Truck]) -> Set<Number> {
  claim every truck in order { result.has(truck.number) == @has(truck.number) }

  var numbers = Set.of(@as_spelled)
  numbers.extend(
    order.filter(truck => is_among(truck.number, @however_spelled)).map(truck => truck.number)
  )
  numbers
}
