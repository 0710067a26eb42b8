import ./calls
import ./sheet

fn last_report(sheets: [Str]) -> Text {
  var register = Register {}, text = ""
  for written in sheets {
    held = calls.hold(register, sheet.parse(written))
    text = of_call(held)
    register = held.register
  }

  text
}

test "an empty list says so" {
  expect of_register(Register {}) == """
    Turn list, with no morning yet
    Rules: short-km 100, short-trips 2, refusals 3

    No truck is waiting

    """
}

const first = """
  date 2027-01-08
  join A open 16t national Gurdev
  join B open 16t national Harjit
  join C open 16t national Imran
  join D open 9.5t state Lata
  join E tanker 20t national
  join F open 16t national Mohan
  join G open 16t national
  join H open 16t state
  load W1 open 10t 40km state to Khanna
  load W2 open 10t 900km national to Indore
  load W3 open 10t 900km national to Indore
  """

const second = """
  date 2027-01-09
  departed A
  back A
  departed B
  canceled C
  on-leave G
  load L1 open/container 12t 310km national to Delhi
  declines A L1
  load L2 open 12t 310km national to Delhi
  declines A L2
  declines F L2
  load L3 tanker 5t 20km state to Doraha
  """

test "a report has the allotments, the reasons and the new line" {
  expect last_report([first, second]) == """
    Turn list of 2027-01-09
    Rules: short-km 100, short-trips 2, refusals 3

    Outcomes and reports
      A  departed with its load
      B  departed with its load
      C  canceled by the shipper: returns to its place
      A  back from short trip 1 of this turn: keeps its place
      G  goes on leave

    Allotments
      L1  12t to Delhi, 310km  C         Imran
      L2  12t to Delhi, 310km  no truck
      L3  5t to Doraha, 20km   E

    Passed over for L1
      A  declined the load

    Passed over for L2
      A  declined the load
      D  carries 9.5t, load is 12t
      E  body is tanker, load needs open
      F  declined the load
      H  permit is state, load needs national

    Passed over for L3
      A  body is open, load needs tanker
      D  body is open, load needs tanker

    Refusals counted
      A  declined in its turn and took no load: refusal 1 of 3, keeps its place
      F  declined in its turn and took no load: refusal 1 of 3, keeps its place

    Waiting, in order
      1  A  Gurdev  open 16t national  1 short trip, 1 refusal
      2  D  Lata    open 9.5t state
      3  F  Mohan   open 16t national  1 refusal
      4  H          open 16t state

    Allotted
      C  Imran  L1 of 2027-01-09  12t to Delhi, 310km  uses its turn
      E         L3 of 2027-01-09  5t to Doraha, 20km   keeps its place

    Away
      B  Harjit  W2 of 2027-01-08  10t to Indore, 900km  uses its turn
      G          on leave

    """
}

test "the report says why each truck went to the back" {
  third = "date 2027-01-10\nrule refusals 1\nrefused C\nback B\nback G\nremove H\namend D open 9t state\njoin J open 1t state"
  expect last_report([first, second, third]).contains("""
    Outcomes and reports
      C  refused its allotment: refusal 1 of 1, goes to the back
      B  back from a trip that used its turn: goes to the back
      G  back from leave: goes to the back
      H  removed from the list
      D  details amended
      J  joins at the back
    """)
}
