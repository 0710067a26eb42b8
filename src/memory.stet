// What a later call has to know of the day's earlier ones, apart from the line that they left.
import ./loads { Load }
import ./promises { delivers, was_delivered }
import ./sheet { Sheet }
import ./trucks { Number, Truck }

pub data TruckLoad { number: Number, load: Load }

// It's empty when a morning begins.
pub data Memory {
  offered: List<Load> = [],         // One for each name.
  delivered: List<TruckLoad> = [],  // The jobs that ended with a `back`.
}

// Adds a call that has been held. `before` is the line when that call began.
pub fn Memory.record(edit self, before: [Truck], sheet: Sheet) {
  claim every load: Load {
    was_delivered(@delivered, load)
      == (was_delivered(old @delivered, load)
        or any truck in before { delivers(truck, load, sheet) })
  }

  for entry in sheet.loads {
    if not @offered.any(load => load.name == entry.load.name) { @offered.push(entry.load) }
  }

  @delivered.append(
    jobs_of(before.filter(truck => truck.has_job() and brings_back_job(truck.number, sheet)))
  )
}

// A truck that's freed from its job can also be `back` on that sheet, from leave.
fn brings_back_job(number: Number, sheet: Sheet) -> Bool {
  sheet.notices.any(entry => entry.number == number and entry.what is :back)
    and not sheet.outcomes.any(
      entry => entry.number == number and entry.what is :canceled | :refused
    )
}

fn jobs_of(order: [Truck]) -> List<TruckLoad> {
  order.filter_map(truck => {
    :allotted(job) | :on_trip(job) = truck.status else return none
    TruckLoad { number: truck.number, load: job.load }
  })
}
