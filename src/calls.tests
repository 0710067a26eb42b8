import ./checks { NotLater }
import ./sheet { Mistake }

// Holds a morning for each text, on the days after the one on which A, B and C join.
fn after(days: [Str]) -> Call {
  joins = "join A open 16t national\njoin B open 16t national\njoin C open 16t national"
  var morning = hold(Register {}, sheet.parse("date 2027-01-01\n{joins}"))
  for index, entries in days {
    morning =
      hold(morning.register, sheet.parse("date 2027-01-{(index + 2).zero_pad(2)}\n{entries}"))
  }

  morning
}

// Lists the waiting trucks in order, each with a ! for every refusal that it has.
fn Call.waiting(self) -> Text {
  @register.line.trucks
    .filter(truck => truck.status is :waiting)
    .map(truck => truck.number + "!".repeat(truck.refusals))
    .join(" ")
}

fn Call.takers(self) -> Text { @rounds.map(round => round.taker?.number else "-").join(" ") }

const long = "load L1 open 12t 310km national to Delhi"
const short = "load L2 open 12t 40km state to Khanna"

test "outcomes come before notices, and loads last, however the sheet is arranged" {
  morning = after([long, "{long.replace("Delhi", "Agra")}\n{short}\nback A\ndeparted A"])
  expect morning.takers() == "B C"
  expect morning.waiting() == "A"
}

test "loads are called as they're written, whatever their names, weights and distances" {
  morning = after([
    "load M open 9t 200km state to M\nload Z open 12t 300km state to Z\nload B open 5t 50km state to B",
  ])
  expect morning.rounds.map(round => round.load.name) == ["M", "Z", "B"]
  expect morning.takers() == "A B C"
}

test "a canceled truck is first for that morning's loads" {
  expect after([long, "departed A", "{short}\ncanceled A"]).takers() == "A"
}

test "a truck that breaks down has nothing counted against it, and its load goes to the next" {
  morning = after([long, "canceled A\non-leave A\n{long}"])
  expect morning.takers() == "B"
  expect morning.register.line.trucks[0].refusals == 0
}

test "a job can't be canceled once its truck is back" {
  expect after([long, "departed A\nback A", "canceled A"]) fails Mistake(mistake)
    and mistake.message == "A is waiting, so it has no job to cancel"
}

test "a morning counts as one refusal, however many loads are declined" {
  expect after(["{long}\n{short}\ndeclines A L1 L2"]).waiting() == "A!"
}

test "a decline doesn't count if the truck's turn never came, or it couldn't have carried the load" {
  expect after(["{long}\ndeclines B L1"]).waiting() == "B C"
  expect after(["load L1 tanker 1t 1km state to X\ndeclines A L1"]).waiting() == "A B C"
}

test "a truck on its last refusal still gets a later load that it's willing to carry" {
  morning = after(["rule refusals 1\n{long}\n{short}\ndeclines A L1"])
  expect morning.takers() == "B A"
  expect morning.penalties == []
}

test "refusing an allotment and declining it again counts once" {
  morning = after([long, "refused A\n{long}\ndeclines A L1"])
  expect morning.takers() == "B"
  expect morning.waiting() == "A! C"
}

test "writing the decline of a refused load changes nothing, even if the truck then leaves" {
  day = "refused A\n{each("", "on-leave A", "remove A")}\n{long}"
  expect after([long, day]).takers() == "B"
  expect after([long, "{day}\ndeclines A L1"]) == after([long, day])
}

test "a truck that refused and then leaves can't decline any other load" {
  expect after([long, "refused A\non-leave A\n{short}\ndeclines A L2"]) fails Mistake {
    line_number: 5,
    ..,
  }
}

test "a refusal keeps a load from its truck for that sheet only" {
  expect after([long, "refused A", long]).takers() == "A"
}

test "a truck that refused doesn't get the load by joining again" {
  number = each("D1", "D01")
  first = "remove A\nremove B\nremove C\njoin D1 open 16t national\n{long}"
  morning = after([first, "refused D1\nremove D1\njoin {number} open 16t national\n{long}"])
  expect morning.takers() == "-"
  expect morning.waiting() == number
}

test "a load can't be offered again while its truck is allotted or away, or as it reports back" {
  (second, third) = each(("", long), ("departed A", long), ("departed A", "{long}\nback A"))
  expect after([long, second, third]) fails Mistake { line_number: 2, .. }
}

test "a load can be offered again once it's canceled, or from the morning after its truck is back" {
  expect after([long, "departed A", "{long}\ncanceled A"]).takers() == "A"
  expect after([long, "departed A\nback A", long]).takers() == "B"
}

test "a load that an old book gave to two trucks has to be called off for both" {
  held = after([long])
  var register = held.register
  date = register.date else panic("there's been a morning")
  _ = register.line.offer(trucks.Offer { load: held.rounds[0].load }, date, register.rules)

  day = "date 2027-01-03\n{long}\ncanceled A"
  expect hold(register, sheet.parse(day)) fails Mistake(mistake)
    and mistake.message.starts_with("L1 has already been allotted to B.")
  expect hold(register, sheet.parse("{day}\nrefused B")).takers() == "A"
}

test "trucks that lose their places together keep their order" {
  day = "rule refusals 1\namend A open 9t state\n{long}\nload L2 open 1t 1km state to X"
  morning = after([
    "{day}\njoin D open 16t national\njoin E open 1t state\ndeclines B L1 L2\ndeclines A L2",
  ])
  expect morning.takers() == "C D"
  expect morning.waiting() == "E A B"
}

test "a change of rules lasts, but doesn't reach a job that's already allotted" {
  expect after([short, "rule short-km 10\ndeparted A\nback A"]).waiting() == "A B C"
  expect after(["rule short-km 10", short, "departed A\nback A"]).waiting() == "B C A"
}

test "a join is judged by the list as it stands at that entry" {
  expect after(["join D1 open 1t state", "remove D1\njoin D01 open 1t state"]).waiting()
    == "A B C D01"
  expect after(["join D1 open 1t state\njoin D01 open 1t state"]) fails Mistake {
    line_number: 3,
    ..,
  }

  expect after([
    "join D1 open 1t state\non-leave D1",
    "join D01 open 1t state\nremove D1",
  ]) fails Mistake { line_number: 2, .. }
}

test "other entries need the listed spelling" {
  expect after(["join D01 open 1t state\non-leave D1"]) fails Mistake(mistake)
    and mistake.message == "D1 isn't on the list"
}

test "a morning has to be later than the last" {
  date = each("2027-01-01", "2026-12-31")
  expect hold(after([]).register, sheet.parse("date {date}")) fails NotLater { .. }
}

test "a first sheet may have any date, and the next is 1 to 28 days later" (first: time.Date) {
  register = hold(Register {}, Sheet { date: first }).register
  days = each(-365, -1, 0, 1, 27, 28, 29, 31, 365, 16436)
  date = first.plus_days(days) else return
  is_accepted = (hold(register, Sheet { date }).register.date == date) catch _ { false }
  expect is_accepted == (1 <= days <= 28)
}

test "an entry that doesn't fit the line is a mistake" {
  (entry, message) = each(
    ("back A", "A is allotted L1, so enter its outcome: departed, canceled or refused"),
    ("back B", "B is waiting, so it can't report back"),
    ("departed B", "B is waiting, so it has no allotment to take up or refuse"),
    ("canceled B", "B is waiting, so it has no job to cancel"),
    ("remove A", "A is allotted L1, and that job has to end first"),
    ("join B open 1t state", "B is already on the list"),
    ("declines Z L1\n{long}", "Z isn't on the list"),
    ("declines A L1\n{long}", "A is allotted L1, and isn't waiting"),
  )
  expect after([long, entry]) fails Mistake(mistake)
    and mistake == Mistake { line_number: 2, message }
}
