// What a later call has to know of the day's earlier ones, apart from the line that they left.
import ./answers { decliners_of, without_acceptors }
import ./endings { has_delivered, has_refused, refusers }
import ./loads { Load, is_one_load }
import ./promises {
  accepts, declines, delivers, has_no_accepts, refused_old_load, refuses, remembers, said_no,
  was_counted, was_delivered,
}
import ./sheet { Sheet }
import ./trucks { Number, Truck, is_among, is_one_truck }

pub data TruckLoad { number: Number, load: Load }

// Trucks that were entered as declining or refusing a load, whether or not it reached them, and
// haven't withdrawn that.
pub data Noes { load: Load, numbers: List<Number> }

// It's empty when a morning begins.
pub data Memory {
  offered: List<Load> = [],         // One for each name.
  delivered: List<TruckLoad> = [],  // The jobs that ended with a `back`.
  noes: List<Noes> = [],
  old_refusals: List<TruckLoad> = [],  // The earlier days' jobs that ended with a `refused`.
  counted: List<Number> = [],          // The trucks that have had their one refusal of the day.
}

// Adds a call that has been held. `before` is the line when that call began, and `decliners`
// are the trucks whose declines it counted.
pub fn Memory.record(edit self, before: [Truck], sheet: Sheet, decliners: [Number]) {
  claim remembers(self, old self, before, sheet)
  claim every number: Number {
    was_counted(@counted, number)
      == (was_counted(old @counted, number)
        or was_counted(decliners, number)
        or any entry in sheet.outcomes {
          entry.what is :refused and is_one_truck(number, entry.number)
        })
  }

  // Rule 1. A no that's been withdrawn isn't handed on to the next call.
  claim every entry in sheet.accepts {
    every offered in sheet.loads {
      if offered.load.name == entry.load_name { not said_no(@noes, entry.number, offered.load) }
    }
  }

  // Rule 8. Every other truck's is.
  claim every number: Number {
    every load: Load {
      if said_no(old @noes, number, load) and has_no_accepts(number, sheet) {
        said_no(@noes, number, load)
      }
    }
  }

  for entry in sheet.loads {
    if not @offered.any(load => load.name == entry.load.name) { @offered.push(entry.load) }
  }

  @delivered.append(deliveries(before, sheet))
  @old_refusals.append(old_refusals_on(before, sheet))
  @noes = still_standing(@noes + declines_on(sheet) + refusals(before, sheet), sheet)
  prove every entry in sheet.accepts {
    every offered in sheet.loads {
      if offered.load.name == entry.load_name { accepts(entry.number, offered.load, sheet) }
    }
  }

  @counted.extend(decliners)
  @counted.append(refusers(sheet))
}

pub fn Memory.has_counted(self, number: Number) -> Bool {
  claim result == was_counted(@counted, number)

  is_among(number, @counted)
}

fn declines_on(sheet: Sheet) -> List<Noes> {
  claim every number: Number {
    every load: Load {
      said_no(result, number, load) == declines(number, load, sheet)
    }
  }

  sheet.loads.map(entry => Noes { load: entry.load, numbers: decliners_of(entry.load, sheet) })
}

fn refusals(before: [Truck], sheet: Sheet) -> List<Noes> {
  claim every number: Number {
    every load: Load {
      said_no(result, number, load) == refuses(number, load, before, sheet)
    }
  }

  jobs_of(before.filter(truck => has_refused(truck, sheet)))
    .map(job => Noes { load: job.load, numbers: [job.number] })
}

pub fn old_refusals_on(before: [Truck], sheet: Sheet) -> List<TruckLoad> {
  claim every job: TruckLoad {
    result.has(job) == any truck in before {
      truck.number == job.number and refused_old_load(truck, job.load, sheet)
    }
  }

  jobs_of(
    before.filter(
      truck => truck.status is :allotted(job) | :on_trip(job)
        and job.date < sheet.date
        and has_refused(truck, sheet)
    )
  )
}

// Leaves out the noes that the sheet withdraws.
fn still_standing(noes: [Noes], sheet: Sheet) -> List<Noes> {
  claim every number: Number {
    every load: Load {
      said_no(result, number, load)
        == (said_no(noes, number, load) and not accepts(number, load, sheet))
    }
  }

  // A no and an `accepts` may write the same load in different ways.
  prove every number: Number {
    every a: Load {
      every b: Load {
        if is_one_load(a, b) { accepts(number, a, sheet) == accepts(number, b, sheet) }
      }
    }
  }

  noes.map(each => each.after_accepts(sheet))
}

fn Noes.after_accepts(self, sheet: Sheet) -> Noes {
  claim result.load == @load
  claim every number: Number {
    (any other in result.numbers { is_one_truck(number, other) })
      == ((any other in @numbers { is_one_truck(number, other) })
        and not accepts(number, @load, sheet))
  }

  Noes { ..self, numbers: without_acceptors(@numbers, @load, sheet) }
}

pub fn Memory.noes_to(self, load: Load) -> List<Number> {
  claim every number: Number {
    said_no(@noes, number, load) == any other in result { is_one_truck(number, other) }
  }

  @noes.filter(each => each.load.is_same_as(load)).flat_map(each => each.numbers)
}

fn deliveries(before: [Truck], sheet: Sheet) -> List<TruckLoad> {
  claim every load: Load {
    was_delivered(result, load) == any truck in before { delivers(truck, load, sheet) }
  }

  jobs_of(before.filter(truck => has_delivered(truck, sheet)))
}

fn jobs_of(order: [Truck]) -> List<TruckLoad> {
  order.filter_map(truck => {
    :allotted(job) | :on_trip(job) = truck.status else return none
    TruckLoad { number: truck.number, load: job.load }
  })
}
