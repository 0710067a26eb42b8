// What a later call has to know of the day's earlier ones, apart from the line that they left.
import ./loads { Load }
import ./sheet { Sheet }

// It's empty when a morning begins.
pub data Memory {
  offered: List<Load> = [],  // One for each name.
}

pub fn Memory.record(edit self, sheet: Sheet) {
  for entry in sheet.loads {
    if not @offered.any(load => load.name == entry.load.name) { @offered.push(entry.load) }
  }
}
