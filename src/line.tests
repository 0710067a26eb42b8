import ./trucks { Status }

const date = time.Date.of(2027, 1, 9) else panic("that's a date")
const lorry = Vehicle { body: :open, capacity: 16, permit: :national }
const tanker = Vehicle { ..lorry, body: :tanker }

const wheat = Load {
  name: "L1",
  bodies: [:open],
  weight: 12,
  km: 310,
  permit: :national,
  destination: "Delhi",
}

const bricks = Load { ..wheat, name: "L2", km: 40 }

fn line_of(numbers: [Number]) -> Line {
  var line = Line()
  for number in numbers { line.join(number, "", lorry) }
  line
}

fn Line.waiting(self) -> Text {
  @trucks.filter(truck => truck.status is :waiting).map(truck => truck.number).join(" ")
}

// Offers a load that nobody declines, and returns who took it.
fn Line.allot(edit self, load: Load) -> ignorable Number? {
  @offer(Offer { load }, date, Rules {}).taker?.number
}

// Sends the first waiting truck out with the load, and brings it back.
fn Line.make_trip(edit self, load: Load) -> ignorable Return {
  number = @allot(load) else panic("a truck is waiting")
  @depart(number)
  @report_back(number)
}

test "a truck can't join twice" {
  var line = line_of(["A", "B"])
  expect line.join("A", "", tanker) fails :already_listed("A")
  expect line.waiting() == "A B"
}

test "loads go to the waiting trucks in turn, until there are none" {
  var line = line_of(["A", "B"])
  expect line.allot(wheat) == "A"
  expect line.allot(wheat) == "B"
  expect line.allot(wheat) is none
}

test "trucks that are passed over get a reason and keep their places" {
  var line = line_of(["A"])
  line.join("T", "", tanker)
  line.join("B", "", lorry)
  line.join("C", "", lorry)
  round = line.offer(Offer { load: wheat, declined_by: Set.of(["A", "T", "C"]) }, date, Rules {})
  expect round.taker?.number == "B"
  expect round.passes == [
    Pass { number: "A", reason: :declined },
    Pass { number: "T", reason: :ineligible(:wrong_body(:tanker)) },
  ]
  expect line.waiting() == "A T C"
}

test "a long trip sends a truck to the back, in the order of reporting" {
  var line = line_of(["A", "B", "C"])
  line.allot(wheat)
  line.allot(wheat)
  line.depart("A")
  line.depart("B")
  expect line.report_back("B") == :trip_used_turn
  expect line.report_back("A") == :trip_used_turn
  expect line.waiting() == "C B A"
}

test "two short trips keep a place, and the third uses the turn" {
  var line = line_of(["A", "B"])
  expect line.make_trip(bricks) == :kept_place(1)
  expect line.make_trip(bricks) == :kept_place(2)
  expect line.waiting() == "A B"
  expect line.make_trip(bricks) == :trip_used_turn
  expect line.waiting() == "B A"

  line.make_trip(wheat)
  expect line.make_trip(bricks) == :kept_place(1)
}

test "canceled trucks return to their places, in whichever order they're canceled" {
  var line = line_of(["A", "B", "C", "D"])
  _ = line.offer(Offer { load: wheat, declined_by: Set.of(["A"]) }, date, Rules {})
  _ = line.offer(Offer { load: wheat, declined_by: Set.of(["A"]) }, date, Rules {})
  line.depart("B")
  line.join("E", "", lorry)
  (first, second) = each(("B", "C"), ("C", "B"))
  line.cancel(first)
  line.cancel(second)
  expect line.waiting() == "A B C D E"
}

test "an outcome has to fit what the truck is doing" {
  var line = line_of(["A", "B"])
  line.allot(wheat)
  expect line.report_back("A") fails :not_away(_)
  expect line.report_back("B") fails :not_away(_)
  expect line.depart("B") fails :not_allotted(_)
  expect line.cancel("B") fails :has_no_job(_)
  expect line.cancel("Z") fails :not_listed("Z")
}

test "the third refusal in a row loses the place, and the count starts again" {
  var line = line_of(["A", "B"])
  for refusals in 1..=3 {
    expect line.allot(wheat) == "A"
    expect line.refuse("A", Rules {}) == Penalty { refusals, lost_place: refusals == 3 }
  }

  expect line.waiting() == "B A"
  expect line.count_refusal("A", Rules {}) == Penalty { refusals: 1, lost_place: false }
}

test "a finished trip clears the refusals, and a canceled job leaves them" {
  var line = line_of(["A"])
  _ = line.count_refusal("A", Rules {})
  line.allot(wheat)
  line.cancel("A")
  expect line.trucks[0].refusals == 1
  line.make_trip(each(wheat, bricks))
  expect line.trucks[0].refusals == 0
}

test "a limit that's lowered takes a place only at the next refusal" {
  var line = line_of(["A", "B"])
  _ = line.count_refusal("A", Rules {})
  expect line.count_refusal("A", Rules { refusals: 1 }) == Penalty { refusals: 2, lost_place: true }
}

test "only a load that's allotted and hasn't left can be refused" {
  var line = line_of(["A", "B"])
  line.allot(wheat)
  line.depart("A")
  expect line.refuse(each("A", "B"), Rules {}) fails :not_allotted(_)
  expect line.count_refusal("A", Rules {}) fails :not_waiting(_)
}

test "a truck on leave is offered nothing, and comes back at the end" {
  var line = line_of(["A", "B", "C"])
  line.start_leave("A")
  expect line.offer(Offer { load: wheat }, date, Rules {}).passes == []
  expect line.report_back("A") == :was_on_leave
  expect line.waiting() == "C A"
}

test "an amended truck keeps its place, and one that's removed and joins again doesn't" {
  var line = line_of(["A", "B", "C"])
  line.amend("B", "Gurdev Singh", tanker)
  line.remove("A")
  line.join("A", "", lorry)
  expect line.waiting() == "B C A"
  expect line.allot(wheat) == "C"
}

test "amending a truck replaces its owner and its vehicle, and nothing else" {
  var line = Line()
  line.join("A", "Harjit Kaur", lorry)
  _ = line.count_refusal("A", Rules {})
  status = each(Status.waiting, Status.on_leave)
  if status is :on_leave { line.start_leave("A") }
  owner = each("Gurdev Singh", "")
  line.amend("A", owner, tanker)
  expect line.trucks == [Truck { number: "A", owner, vehicle: tanker, status, refusals: 1 }]
}

test "a truck can't walk away from a job" {
  var line = line_of(["A"])
  line.allot(wheat)
  if each(false, true) { line.depart("A") }
  expect line.start_leave("A") fails :not_waiting(_)
  expect line.amend("A", "", tanker) fails :has_job(_)
  expect line.remove("A") fails :has_job(_)
}

// A run of digits: the number that it's read as, and how many zeros are written before that.
data Run { value: RunValue, zeros: Zeros }
type RunValue = Int where 0 <= it <= 2
type Zeros = Int where 0 <= it <= 2

fn number_of(runs: [Run], prefix: Str, suffix: Str) -> Number {
  digits = runs.map(run => "0".repeat(run.zeros) + ["0", "1", "10"][run.value])
  Number.of(prefix + digits.join("AB") + suffix) else panic("it's letters and digits")
}

test "a truck can join unless a listed number reads the same" (first: [Run; 2], second: [Run; 2]) {
  (prefix, suffix) = each(("", ""), ("PB", ""), ("PB", "X"))
  listed = number_of(first, prefix, suffix)
  joining = number_of(second, prefix, suffix)
  var line = line_of(["A", listed, "B"])
  line.join(joining, "", lorry) catch _ {}

  is_listed_already = first.map(run => run.value) == second.map(run => run.value)
  expect line.waiting() == if is_listed_already { "A {listed} B" } else { "A {listed} B {joining}" }
}

test "a zero that isn't a leading one tells two trucks apart, however long the number" {
  long = "9".repeat(30)
  var line = line_of(["PB8AB123", "PB80AB123", "PB8AB1230", "PB8AB1023", "PB8AB", "PB8AB0"])
  for digits in ["{long}1", "{long}2"] {
    line.join(Number.of(digits) else panic("it's digits"), "", lorry)
  }

  expect line.join(Number.of("0{long}2") else panic("it's digits"), "", lorry) fails :listed_as(
    _, _,
  )
}
