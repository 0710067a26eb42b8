import ./report
import ./sheet { Mistake }
import ./token_model { Union, unaligned }

// Enters the model's last sheet in a saved book, after any false start.
fn expect_match(edit saved: List<u8>, union: Union) {
  kind: SheetKind = if union.call == 1 { :morning } else { :later }
  var book = decode(saved)
  if union.wrong_sheet() is some((written, expected)) {
    expect book.enter_as(kind, written) fails Mistake(mistake) and mistake == expected
    expect encode(book) == saved
  }

  held = book.enter_as(kind, union.sheet())
  saved = encode(book)
  expect unaligned(report.of_morning(held)) == unaligned(union.report)

  // The report shows neither the places nor the counts of the trucks that aren't waiting.
  order = book.register.line.trucks
  expect order.map(truck => "{truck.number}") == union.by_token()
  for truck in order {
    member = union.members[truck.number]
    expect (truck.refusals, truck.short_trips) == (member.refusals, member.short_trips)
    expect truck.has_job() == (member.doing is :allotted | :on_trip)
  }
}

test "weeks of mornings match the model" (seed: u64) {
  var union = Union(seed), saved = encode(Book { register: Register {} })
  for day in 1..=28 {
    union.hold_morning("2027-02-{day.zero_pad(2)}")
    expect_match(edit saved, union)
  }
}

type LaterCalls = Int where 0 <= it <= 6

test "days with later calls match the model" (seed: u64, days: [LaterCalls; 5]) {
  var union = Union(seed), saved = encode(Book { register: Register {} })
  for day, later_calls in days {
    union.hold_morning("2027-02-0{day + 1}")
    expect_match(edit saved, union)
    for _ in 0..later_calls {
      union.hold_later_call()
      expect_match(edit saved, union)
    }
  }
}

test "a book reads back as it was saved" (book: Book) { expect decode(encode(book)) == book }
