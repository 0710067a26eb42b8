// Which trucks' jobs a sheet ends, and how.
import ./loads { Load }
import ./promises { is_released, refuses, says }
import ./sheet { Outcome, Sheet }
import ./trucks { Number, Truck, is_one_truck }

// Returns the numbers that are entered as `refused`, in the order written.
pub fn refusers(sheet: Sheet) -> List<Number> {
  claim every number: Number { result.has(number) == says(sheet.outcomes, number, :refused) }

  sheet.outcomes.filter(entry => entry.what is :refused).map(entry => entry.number)
}

// Below, `before` and `truck` are as they were when the call began.

pub fn refusers_of(load: Load, before: [Truck], sheet: Sheet) -> List<Number> {
  claim every number: Number {
    refuses(number, load, before, sheet) == any other in result { is_one_truck(number, other) }
  }

  before
    .filter(truck => truck.has_load(load) and has_refused(truck, sheet))
    .map(truck => truck.number)
}

pub fn has_refused(truck: Truck, sheet: Sheet) -> Bool {
  claim result == says(sheet.outcomes, truck.number, :refused)

  has_outcome(truck, :refused, sheet)
}

// True if the truck's job is called off, which frees its load for another truck.
pub fn is_freed(truck: Truck, sheet: Sheet) -> Bool {
  claim result == is_released(truck.number, sheet.outcomes)

  has_outcome(truck, :refused, sheet) or has_outcome(truck, :canceled, sheet)
}

// A truck that's freed from its job can also be `back` on that sheet, from leave.
pub fn has_delivered(truck: Truck, sheet: Sheet) -> Bool {
  truck.has_job()
    and sheet.notices.any(entry => entry.what is :back and entry.number == truck.number)
    and not is_freed(truck, sheet)
}

fn has_outcome(truck: Truck, outcome: Outcome, sheet: Sheet) -> Bool {
  sheet.outcomes.any(entry => entry.what == outcome and entry.number == truck.number)
}
