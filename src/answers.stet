// Who declines or accepts a load on a sheet.
import ./loads { Load }
import ./promises { accepts, has_answer }
import ./sheet { Sheet }
import ./trucks { Number, is_among, is_one_truck }

// A `declines` is only for the name and the spelling that it gives.
pub fn decliners_of(load: Load, sheet: Sheet) -> List<Number> {
  claim every number: Number {
    result.has(number) == has_answer(sheet.declines, number, load.name)
  }

  sheet.declines.filter(answer => answer.load_name == load.name).map(answer => answer.number)
}

// An `accepts` is for the load however it's written, and for every spelling of these numbers.
pub fn acceptors_of(load: Load, sheet: Sheet) -> List<Number> {
  claim every number: Number {
    accepts(number, load, sheet) == any other in result { is_one_truck(number, other) }
  }

  names = sheet.loads.filter(entry => entry.load.is_same_as(load)).map(entry => entry.load.name)
  sheet.accepts.filter(answer => names.has(answer.load_name)).map(answer => answer.number)
}

// Leaves out the trucks that accept the load on this sheet, under any spelling.
pub fn without_acceptors(numbers: [Number], load: Load, sheet: Sheet) -> List<Number> {
  claim every number: Number {
    result.has(number) == (numbers.has(number) and not accepts(number, load, sheet))
  }

  acceptors = acceptors_of(load, sheet)
  numbers.filter(number => not is_among(number, acceptors))
}

// Leaves out the trucks that decline or accept the load on this sheet.
pub fn without_answer(numbers: [Number], load: Load, sheet: Sheet) -> List<Number> {
  claim every number: Number {
    result.has(number)
      == (numbers.has(number)
        and not has_answer(sheet.declines, number, load.name)
        and not accepts(number, load, sheet))
  }

  decliners = Set.of(decliners_of(load, sheet))
  without_acceptors(numbers.filter(number => not decliners.has(number)), load, sheet)
}
