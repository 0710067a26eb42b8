import ./book_file { decode, encode }
import ./old_books { old_job, old_truck }
import ./older_days { InDoubt }
import ./report
import ./sheet { Mistake }
import ./token_model { Union, unaligned }

// Enters the model's last sheet in a saved book, after any false start.
fn expect_match(edit saved: List<u8>, union: Union) {
  kind: SheetKind = if union.call == 1 { :morning } else { :later }
  var book = decode(saved)
  if union.wrong_sheet() is some((written, expected)) {
    expect book.enter(kind, written) fails Mistake(mistake) and mistake == expected
    expect encode(book) == saved
  }

  held = book.enter(kind, union.sheet())
  saved = encode(book)
  expect unaligned(report.of_call(held)) == unaligned(union.report)

  // The report shows neither the places nor the counts of the trucks that aren't waiting.
  order = book.register.line.trucks
  expect order.map(truck => "{truck.number}") == union.by_token()
  for truck in order {
    member = union.members[truck.number]
    expect (truck.refusals, truck.short_trips) == (member.refusals, member.short_trips)
    expect truck.has_job() == (member.doing is :allotted | :on_trip)
  }
}

test "weeks of mornings match the model" (seed: u64) {
  var union = Union(seed), saved = encode(Book { register: Register {} })
  for day in 1..=28 {
    union.hold_morning("2027-02-{day.zero_pad(2)}")
    expect_match(edit saved, union)
  }
}

type LaterCalls = Int where 0 <= it <= 6

test "days with later calls match the model" (seed: u64, days: [LaterCalls; 5]) {
  var union = Union(seed), saved = encode(Book { register: Register {} })
  for day, later_calls in days {
    union.hold_morning("2027-02-0{day + 1}")
    expect_match(edit saved, union)
    for _ in 0..later_calls {
      union.hold_later_call()
      expect_match(edit saved, union)
    }
  }
}

test "a book reads back as it was saved" (book: Book) { expect decode(encode(book)) == book }

// What a morning's sheet says of a truck. One that's canceled or refused had a load from the day
// before.
type Said = nothing | canceled | refused | declines | declines_twice

// An old book may list the first three together. The last is another truck.
const numbers: [Str] = ["PB08A1", "PB8A1", "PB8A01", "PB80A1"]

fn morning_of(said: [Said; 4]) -> Book {
  var trucks = List<Text>(), written = "date 2027-01-09\n"
  for name in ["L1", "L2"] { written.add("load {name} open 9t 300km state to Delhi\n") }
  for at, number in numbers {
    written.add(match said[at] {
      :nothing => ""
      :canceled | :refused => "{said[at].name} {number}\n"
      :declines => "declines {number} L1\n"
      :declines_twice => "declines {number} L1\ndeclines {number} L2\n"
    })

    status = if said[at] is :canceled | :refused {
      old_job("allotted", "Y{at}", "2027-01-08")
    } else {
      `"waiting"`
    }

    trucks.push(old_truck(number, status))
  }

  var book = decode(`{"register":{"line":{"trucks":[` + trucks.join(",") + `]}}}`)
  _ = book.enter_morning(written)
  book
}

test "just the older days with a no under two spellings are neither printed nor added to" (
  said: [Said; 4],
  is_older: Bool,
  has_later_call: Bool,
) {
  var book = morning_of(said)
  if has_later_call { _ = book.enter_later("date 2027-01-09 call 2") }
  if is_older { book = as_older(book) }

  is_in_doubt = is_older and said[..3].count(each => each is not :nothing | :canceled) >= 2
  next = book.register.call_number + 1
  date = book.register.date else panic("there's been a morning")
  saved = encode(book)
  use = each("report", "report --call", "later", "undo")
  is_refused = {
    match use {
      "report" => _ = book.last_call()
      "report --call" => _ = book.call(1)
      "later" => _ = book.enter_later("date 2027-01-09 call {next}")
      else => if has_later_call { _ = book.undo(date, 2) } else { return }
    }

    false
  } catch InDoubt(doubt) {
    expect doubt.date == date and encode(book) == saved
    true
  }

  expect is_refused == is_in_doubt
}

// Returns the book as version bfc0274, the last that didn't mark its days, would have saved it.
fn as_older(book: Book) -> Book {
  decode(json.encode(book).replace(`,"counts_spellings_once":true`, ""))
}

// Spoiling a sheet stands for any change that makes this version refuse what an earlier one took.
test "whichever sheet is now refused, the day can be taken back" (
  seed: u64,
  later_calls: LaterCalls,
) {
  var union = Union(seed), book = Book { register: Register {} }
  union.hold_morning("2027-02-01")
  _ = book.enter_morning(union.sheet())
  eve = book.register
  union.hold_morning("2027-02-02")
  _ = book.enter_morning(union.sheet())
  for _ in 0..later_calls {
    union.hold_later_call()
    _ = book.enter_later(union.sheet())
  }

  spoiled = each(1..=later_calls + 1)
  edit last = book.last else panic("there's been a morning")
  edit written = if spoiled == 1 { last.sheet } else { last.later_sheets[spoiled - 2] }
  written.add("\nback UP9")

  // The last call can be undone alone only if it's the spoiled one, and then so can all the others.
  date = book.register.date else panic("there's been a morning")
  if spoiled == later_calls + 1 {
    for number in reverse 2..=spoiled {
      expect book.undo(date, 1) fails :last_call_is(_, _)
      expect book.undo(date, number) == :later_call(number)
    }
  }

  expect book.undo(date, 1)
    == if spoiled == later_calls + 1 { :morning } else { :whole_day(later_calls + 1) }
  expect book == Book { register: eve }
}
