// The limit on a day that an earlier version entered. Some versions counted a refusal against each
// spelling of a truck that's listed twice, and the book doesn't say whether its own did.
import time
import ./endings { refusers }
import ./promises { has_a_no, has_noes_under_two_spellings }
import ./sheet { Sheet }
import ./trucks { Number, two_spellings }

pub data InDoubt { date: time.Date, first: Number, second: Number }

// Counted another way, such a morning can change the day's allotments and still end with its line.
pub fn check_older_morning(morning: Sheet) {
  claim fails == has_noes_under_two_spellings(morning)

  (first, second) = two_spellings(naysayers(morning)) else return
  fail InDoubt { date: morning.date, first, second }
}

fn naysayers(sheet: Sheet) -> List<Number> {
  claim every number: Number { result.has(number) == has_a_no(number, sheet) }

  var numbers = Set<Number>()
  numbers.extend(refusers(sheet))
  numbers.extend(sheet.declines.map(entry => entry.number))
  numbers.keys()
}
