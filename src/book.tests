import ./report
import ./sheet { Mistake }
import ./token_model { Union, unaligned }

test "weeks of mornings match the model" (seed: u64) {
  var union = Union(seed), saved = encode(Book { register: Register {} })
  for day in 1..=28 {
    union.hold_morning("2027-02-{day.zero_pad(2)}")
    var book = decode(saved)
    if union.wrong_sheet() is some((written, expected)) {
      expect book.enter(written) fails Mistake(mistake) and mistake == expected
      expect encode(book) == saved
    }

    held = book.enter(union.sheet())
    saved = encode(book)
    expect unaligned(report.of_morning(held)) == unaligned(union.report)

    // The report shows neither the places nor the counts of the trucks that aren't waiting.
    order = book.register.line.trucks
    expect order.map(truck => "{truck.number}") == union.by_token()
    for truck in order {
      member = union.members[truck.number]
      expect (truck.refusals, truck.short_trips) == (member.refusals, member.short_trips)
      expect truck.has_job() == (member.doing is :allotted | :on_trip)
    }
  }
}

test "a book reads back as it was saved" (book: Book) { expect decode(encode(book)) == book }
