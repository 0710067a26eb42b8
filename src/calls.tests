import ./checks { NotLater }
import ./sheet { Mistake }
import ./three_trucks { after_mornings, long, short, takers, waiting }
import ./trucks { Offer }

test "outcomes come before notices, and loads last, however the sheet is arranged" {
  morning = after_mornings([long, "{long.replace("Delhi", "Agra")}\n{short}\nback A\ndeparted A"])
  expect takers(morning) == "L1:B L2:C"
  expect waiting(morning) == "A"
}

test "loads are called as they're written, whatever their names, weights and distances" {
  morning = after_mornings([
    "load M open 9t 200km state to M\nload Z open 12t 300km state to Z\nload B open 5t 50km state to B",
  ])
  expect morning.rounds.map(round => round.load.name) == ["M", "Z", "B"]
  expect takers(morning) == "M:A Z:B B:C"
}

test "a canceled truck is first for that morning's loads" {
  expect takers(after_mornings([long, "departed A", "{short}\ncanceled A"])) == "L2:A"
}

test "a truck that breaks down has nothing counted against it, and its load goes to the next" {
  morning = after_mornings([long, "canceled A\non-leave A\n{long}"])
  expect takers(morning) == "L1:B"
  expect morning.register.line.trucks[0].refusals == 0
}

test "a job can't be canceled once its truck is back" {
  expect after_mornings([long, "departed A\nback A", "canceled A"]) fails Mistake(mistake)
    and mistake.message == "A is waiting, so it has no job to cancel"
}

test "a morning counts as one refusal, however many loads are declined" {
  expect waiting(after_mornings(["{long}\n{short}\ndeclines A L1 L2"])) == "A!"
}

test "a decline doesn't count if the truck's turn never came, or it couldn't have carried the load" {
  expect waiting(after_mornings(["{long}\ndeclines B L1"])) == "B C"
  expect waiting(after_mornings(["load L1 tanker 1t 1km state to X\ndeclines A L1"])) == "A B C"
}

test "a truck on its last refusal still gets a later load that it's willing to carry" {
  morning = after_mornings(["rule refusals 1\n{long}\n{short}\ndeclines A L1"])
  expect takers(morning) == "L1:B L2:A"
  expect morning.penalties == []
}

test "refusing an allotment and declining it again counts once" {
  morning = after_mornings([long, "refused A\n{long}\ndeclines A L1"])
  expect takers(morning) == "L1:B"
  expect waiting(morning) == "A! C"
}

test "writing the decline of a refused load changes nothing, even if the truck then leaves" {
  day = "refused A\n{each("", "on-leave A", "remove A")}\n{long}"
  expect takers(after_mornings([long, day])) == "L1:B"
  expect after_mornings([long, "{day}\ndeclines A L1"]) == after_mornings([long, day])
}

test "a truck that refused and then leaves can't decline any other load" {
  expect after_mornings([long, "refused A\non-leave A\n{short}\ndeclines A L2"]) fails Mistake {
    line_number: 5,
    ..,
  }
}

test "a refusal keeps a load from its truck for that sheet only" {
  expect takers(after_mornings([long, "refused A", long])) == "L1:A"
}

test "a truck that refused doesn't get the load by joining again" {
  number = each("D1", "D01")
  first = "remove A\nremove B\nremove C\njoin D1 open 16t national\n{long}"
  morning =
    after_mornings([first, "refused D1\nremove D1\njoin {number} open 16t national\n{long}"])
  expect takers(morning) == "L1:-"
  expect waiting(morning) == number
}

test "a load can't be offered again while its truck is allotted or away, or as it reports back" {
  (second, third) = each(("", long), ("departed A", long), ("departed A", "{long}\nback A"))
  expect after_mornings([long, second, third]) fails Mistake { line_number: 2, .. }
}

test "a load can be offered again once it's canceled, or from the morning after its truck is back" {
  expect takers(after_mornings([long, "departed A", "{long}\ncanceled A"])) == "L1:A"
  expect takers(after_mornings([long, "departed A\nback A", long])) == "L1:B"
}

test "a load that an old book gave to two trucks has to be called off for both" {
  held = after_mornings([long])
  var register = held.register
  date = register.date else panic("there's been a morning")
  _ = register.line.offer(Offer { load: held.rounds[0].load }, date, register.rules)

  day = "date 2027-01-03\n{long}\ncanceled A"
  expect hold(register, sheet.parse(day)) fails Mistake(mistake)
    and mistake.message.starts_with("L1 has already been allotted to B.")
  expect takers(hold(register, sheet.parse("{day}\nrefused B"))) == "L1:A"
}

test "trucks that lose their places together keep their order" {
  day = "rule refusals 1\namend A open 9t state\n{long}\nload L2 open 1t 1km state to X"
  morning = after_mornings([
    "{day}\njoin D open 16t national\njoin E open 1t state\ndeclines B L1 L2\ndeclines A L2",
  ])
  expect takers(morning) == "L1:C L2:D"
  expect waiting(morning) == "E A B"
}

test "a change of rules lasts, but doesn't reach a job that's already allotted" {
  expect waiting(after_mornings([short, "rule short-km 10\ndeparted A\nback A"])) == "A B C"
  expect waiting(after_mornings(["rule short-km 10", short, "departed A\nback A"])) == "B C A"
}

test "a join is judged by the list as it stands at that entry" {
  expect waiting(after_mornings(["join D1 open 1t state", "remove D1\njoin D01 open 1t state"]))
    == "A B C D01"
  expect after_mornings(["join D1 open 1t state\njoin D01 open 1t state"]) fails Mistake {
    line_number: 3,
    ..,
  }

  expect after_mornings([
    "join D1 open 1t state\non-leave D1",
    "join D01 open 1t state\nremove D1",
  ]) fails Mistake { line_number: 2, .. }
}

test "every entry but a join needs the number as it's listed" {
  expect after_mornings(["join D01 open 1t state\non-leave D1"]) fails Mistake(mistake)
    and mistake.message == "D1 isn't on the list"
}

test "a morning has to be later than the last" {
  date = each("2027-01-01", "2026-12-31")
  expect hold(after_mornings([]).register, sheet.parse("date {date}")) fails NotLater { .. }
}

test "a first sheet may have any date, and the next is 1 to 28 days later" (first: time.Date) {
  register = hold(Register {}, Sheet { date: first }).register
  days = each(-365, -1, 0, 1, 27, 28, 29, 31, 365, 16436)
  date = first.plus_days(days) else return
  is_accepted = (hold(register, Sheet { date }).register.date == date) catch _ { false }
  expect is_accepted == (1 <= days <= 28)
}

test "an entry that doesn't fit the line is a mistake" {
  (entry, message) = each(
    ("back A", "A is allotted L1, so enter its outcome: departed, canceled or refused"),
    ("back B", "B is waiting, so it can't report back"),
    ("departed B", "B is waiting, so it has no allotment to take up or refuse"),
    ("canceled B", "B is waiting, so it has no job to cancel"),
    ("remove A", "A is allotted L1, and that job has to end first"),
    ("join B open 1t state", "B is already on the list"),
    ("declines Z L1\n{long}", "Z isn't on the list"),
    ("declines A L1\n{long}", "A is allotted L1, and isn't waiting"),
  )
  expect after_mornings([long, entry]) fails Mistake(mistake)
    and mistake == Mistake { line_number: 2, message }
}
