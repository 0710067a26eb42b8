// Whether a load has already been allotted, and what the clerk is told if it has.
import ./endings { has_delivered, is_freed }
import ./loads { Load }
import ./memory { Memory }
import ./promises { load_fits, was_delivered }
import ./sheet { Sheet }
import ./trucks { Number, Truck }

pub type Holder = still_has_it(Number) | delivered_it(Number)

// Goes by `before`, the line when the call began, so that a load that's just been delivered still
// counts. An old book may have the load on two trucks, and then one that still has it comes first.
pub fn holder_of(load: Load, before: [Truck], sheet: Sheet, memory: Memory) -> Holder? {
  claim (result is none)
    == (load_fits(load, before, sheet.outcomes) and not was_delivered(memory.delivered, load))

  holders = before.filter(truck => truck.has_load(load) and not is_freed(truck, sheet))
  if holders.first_where(truck => not has_delivered(truck, sheet)) is some(truck) {
    return :still_has_it(truck.number)
  }

  if holders.first() is some(truck) { return :delivered_it(truck.number) }
  job = try memory.delivered.first_where(each => each.load.is_same_as(load))
  :delivered_it(job.number)
}

// If the clerk were only told to rename a load that a truck still has, he'd send a second truck.
pub fn Holder.message(self, load: Load) -> Text {
  (number, advice) = match self {
    :still_has_it(number) => (
      number,
      "\"canceled {number}\" or \"refused {number}\" frees it, "
        + "and another name is only for a separate consignment",
    )
    :delivered_it(number) => (number, "A new load just like it needs another name")
  }

  "{load.name} has already been allotted to {number}. {advice}"
}
