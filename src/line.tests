import ./loads { Load }

const today = time.Date.of(2027, 1, 9) else panic("that's a date")
const lorry = Vehicle { body: :open, capacity: 16, permit: :national }
const tanker = Vehicle { ..lorry, body: :tanker }

const wheat = Load {
  name: "L1",
  bodies: [:open],
  weight: 12,
  km: 310,
  permit: :national,
  destination: "Delhi",
}

fn line_of(numbers: [Number]) -> Line {
  var line = Line()
  for number in numbers { line.join(number, "", lorry) }
  line
}

fn Line.waiting(self) -> Text {
  @trucks.filter(truck => truck.status is :waiting).map(truck => truck.number).join(" ")
}

// Offers a load that nobody declines, and returns who took it.
fn Line.allot(edit self, load: Load) -> ignorable Number? {
  @call(Offer { load }, today).taker?.number
}

test "a truck can't join twice" {
  var line = line_of(["A", "B"])
  expect line.join("A", "", tanker) fails :already_listed("A")
  expect line.waiting() == "A B"
}

test "loads go to the waiting trucks in turn, until there are none" {
  var line = line_of(["A", "B"])
  expect line.allot(wheat) == "A"
  expect line.allot(wheat) == "B"
  expect line.allot(wheat) is none
}

test "trucks that are passed over get a reason and keep their places" {
  var line = line_of(["A"])
  line.join("T", "", tanker)
  line.join("B", "", lorry)
  line.join("C", "", lorry)
  call = line.call(Offer { load: wheat, declined_by: Set.of(["A", "T", "C"]) }, today)
  expect call.taker?.number == "B"
  expect call.passes == [
    Pass { number: "A", reason: :declined },
    Pass { number: "T", reason: :ineligible(:wrong_body(:tanker)) },
  ]
  expect line.waiting() == "A T C"
}
