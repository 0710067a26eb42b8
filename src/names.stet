// The rules on loads' names. They're checked as soon as a sheet has been parsed, so a wrong name is
// reported ahead of a wrong date, or an entry that doesn't fit the line.
import ./holders { Holder, holder_of }
import ./loads { Load }
import ./memory { Memory }
import ./sheet { Answer, LoadEntry, Mistake, Sheet }
import ./trucks { Truck }

// A name means one load all day, and each answer is for one of the sheet's loads. `before` is the
// line when the call began, and only decides what the clerk is advised.
pub fn check_names(sheet: Sheet, before: [Truck] = [], memory: Memory = Memory {}) {
  for at, entry in sheet.loads {
    name = entry.load.name
    if not entry.is_again and memory.offered.any(load => load.name == name) {
      fail Mistake {
        line_number: entry.line_number,
        message: name_in_use(entry.load, holder_of(entry.load, before, sheet, memory)),
      }
    }

    if sheet.loads[..at].any(
      other => other.load.name == name or other.load.is_same_as(entry.load)
    ) {
      fail Mistake {
        line_number: entry.line_number,
        message: "there's already a load {name} on this sheet",
      }
    }
  }

  check_answers(sheet.declines, sheet.loads)
  check_answers(sheet.accepts, sheet.loads)
}

fn name_in_use(load: Load, holder: Holder?) -> Text {
  name = load.name
  if holder is some(truck) and truck is :still_has_it(_) {
    "{truck.message(load)}. {name} was offered earlier today, and \"again {name}\" calls that load"
  } else {
    "{name} was offered earlier today. "
      + "Write \"again {name}\" to call it again, or give a new load another name"
  }
}

fn check_answers(answers: [Answer], offered: [LoadEntry]) {
  for answer in answers {
    if not offered.any(entry => entry.load.name == answer.load_name) {
      fail Mistake {
        line_number: answer.line_number,
        message: "there's no load {answer.load_name} on this sheet",
      }
    }
  }
}
