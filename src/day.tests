import ./sheet { Mistake }
import ./three_trucks { after_calls, long, short, takers, waiting }

const milk = "load M tanker 12t 40km state to Moga"

test "a later call has only its own loads, and `again` has its written place among them" {
  tanker = "join T tanker 20t state"
  expect takers(after_calls([milk, tanker])) == ""
  expect takers(after_calls([milk, "", "{short}\nAgain m\n{long}\n{tanker}"])) == "L2:A M:T L1:B"
  expect takers(after_calls([milk, "declines T M\nagain M\n{tanker}"])) == "M:-"
}

test "a name means one load all day" {
  (entries, line_number, message) = each(
    (
      "load m open 1t 1km state to X",
      2,
      `M was offered earlier today. Write "again M" to call it again, or give a new load another name`,
    ),
    ("again L1", 2, "no earlier call offered L1 today"),
    ("again L2", 2, "no earlier call offered L2 today"),
    ("{short}\nagain L2", 3, "no earlier call offered L2 today"),
    ("again M\nagain M", 3, "there's already a load M on this sheet"),
    ("again M M", 2, `expected the end of the line, but found "M"`),
    ("declines B M", 2, "there's no load M on this sheet"),
  )
  expect after_calls([milk, "", entries], eve: long) fails Mistake(mistake)
    and mistake == Mistake { line_number, message }
}

test "of two mistakes, the one that's checked first is reported, wherever it's written" {
  // These are in the order that they're checked in. A has L1, and B has refused yesterday's L2.
  mistakes = [
    ("again Z", "no earlier call offered Z today"),
    ("load M open 1t 1km state to X", "M was offered earlier today"),
    ("declines C Y", "there's no load Y on this sheet"),
    ("accepts C X", "there's no load X on this sheet"),
    ("departed C", "C is waiting, so it has no allotment"),
    ("back C", "C is waiting, so it can't report back"),
    ("declines D N", "D isn't on the list"),
    ("accepts E N", "E isn't on the list"),
    (long, "L1 has already been allotted to A"),
    (short.replace("L2", "L2B"), "L2B is just like an earlier day's load"),
  ]
  later = each(1..mistakes.size)
  (entry, message) = mistakes[each(0..later)]
  entries = "load N open 1t 1km state to X\n{mistakes[later].0}\n{entry}"
  expect after_calls(["refused B\n{milk}", entries], eve: "{long}\n{short}") fails Mistake(mistake)
    and mistake.line_number == 4
    and mistake.message.starts_with(message)
}

test "a morning can't call a load again" {
  expect after_calls(["again M"], eve: milk) fails Mistake { line_number: 2, .. }
}

// Returns the truck that the last call's load is refused for, on the sheet's second line.
fn holder(calls: [Str], eve: Str = "") -> Text? {
  _ = after_calls(calls, eve) catch Mistake(mistake) {
    expect mistake.line_number == 2
    (_, some(rest)) =
      mistake.message.cut_text("already been allotted to ") else panic("another mistake")
    return rest.cut('.').0
  }

  none
}

test "a load isn't called again if a truck has had it today, even one that's back" {
  (second, third) = each(
    ("", ""),
    ("departed A", ""),
    ("departed A", "back A"),
    ("departed A\nback A", ""),
    ("departed A\nback A\nremove A", ""),
  )
  expect holder([long, second, "again L1\n{third}"]) == "A"
}

test "an earlier day's load isn't called again if its truck came back at any call today" {
  expect holder(["departed A\nback A", "", long], eve: long) == "A"
  expect holder(["departed A", "back A", long], eve: long) == "A"
  expect holder(["departed A\nback A", long.replace("Delhi", "Agra")], eve: long) is none
}

test "a load is free once it's canceled or refused, on this sheet or an earlier one" {
  freed =
    each("canceled A", "refused A", "departed A\ncanceled A", "canceled A\non-leave A\nback A")
  expect holder([long, "again L1\n{freed}"]) is none
  expect holder([long, freed, "again L1"]) is none
  expect holder([freed, long], eve: long) is none
}

test "a cancellation frees only the allotment that it ends" {
  expect holder([long, "canceled A\nagain L1", each("", "departed A\nback A"), "again L1"]) == "A"
  expect holder([short, "departed A\nback A\n{long}", "again L2\ncanceled A"]) == "A"
}

test "a no lasts all day, whether or not the load reached the truck" {
  expect takers(after_calls(["{long}\ndeclines B L1", "", "refused A\nagain L1"])) == "L1:C"
  expect takers(after_calls([long, "refused A", "again L1"])) == "L1:B"
  expect takers(after_calls(["{long}\ndeclines A L1", "canceled B\nagain L1"])) == "L1:B"
  expect takers(after_calls([
    long,
    "canceled A\nagain L1\ndeclines C L1",
    "refused A\non-leave B\nagain L1",
  ])) == "L1:-"
}

test "a no is only for the same load, and for that day" {
  expect takers(after_calls(["refused A", long], eve: long)) == "L1:B"
  expect takers(after_calls(["refused A", long.replace("Delhi", "Agra")], eve: long)) == "L1:A"
  expect takers(after_calls(["canceled B", long], eve: "{long}\ndeclines A L1")) == "L1:A"
}

test "a no follows a truck that joins again" {
  number = each("T1", "T01")
  calls = ["{milk}\ndeclines T1 M", "remove T1", "join {number} tanker 20t state\nagain M"]
  expect takers(after_calls(calls, eve: "join T1 tanker 20t state")) == "M:-"
}

test "a day counts one refusal against a truck, whichever way it says no" {
  first = each(["{long}\ndeclines A L1", "canceled B"], [long, "refused A"])
  declined = after_calls([first[0], first[1], "{short}\ndeclines A L2"])
  expect waiting(declined) == "A! C" and declined.penalties == []

  refused = after_calls([first[0], first[1], short, "refused A"])
  expect waiting(refused) == "A! B C"
  expect refused.minutes.map(minute => minute.event) == [:refused_uncounted]
}

test "a no that wasn't counted at first is counted when the load reaches the truck" {
  expect waiting(after_calls(["{long}\ndeclines B L1", "refused A\nagain L1"])) == "A! B!"
  expect waiting(after_calls([
    "{long}\n{short}\ndeclines A L1",
    "canceled A\ncanceled B\nagain L1",
  ])) == "A! C"
}

test "a truck that has lost its place today isn't counted again" {
  calls = [
    "rule refusals 1\n{long}",
    "refused A",
    "{short}\ndeclines A L2\ndeclines B L2\ndeclines C L2",
  ]
  expect waiting(after_calls(calls)) == "A B C"
  expect after_calls(calls).penalties.map(minute => minute.number) == ["B", "C"]
}

test "a truck isn't counted twice in a day, even once a short trip or joining again clears its count" {
  expect waiting(after_calls([
    "{long}\ndeclines A L1",
    short,
    "departed A\nback A\ncanceled B\nagain L1",
  ])) == "A C"
  calls = ["{milk}\ndeclines T1 M", "remove T1\njoin T01 tanker 20t state\nagain M"]
  expect waiting(after_calls(calls, eve: "join T1 tanker 20t state")) == "A B C T01"
}

test "only an allotment can be refused, counted or not" {
  expect after_calls([long, "refused A", "refused A"]) fails Mistake(mistake)
    and mistake.message == "A is waiting, so it has no allotment to take up or refuse"
}

test "each morning starts afresh" {
  expect waiting(after_calls(["refused A"], eve: "{long}\n{short}\ndeclines A L1")) == "A! C"
  expect waiting(after_calls(["{short}\ndeclines A L2"], eve: "{long}\ndeclines A L1")) == "A!!"
}

test "only a truck that's waiting, once the outcomes and reports are applied, can accept" {
  (number, entries, message) = each(
    ("A", "", "A is allotted L1, and isn't waiting"),
    ("A", "departed A", "A is away with L1, and isn't waiting"),
    ("A", "refused A\non-leave A", "A is on leave, and isn't waiting"),
    ("B", "remove B", "B isn't on the list"),
    ("D1", "join D01 open 16t national", "D1 isn't on the list"),
  )
  expect after_calls([long, "accepts {number} L2\n{short}\n{entries}"]) fails Mistake(mistake)
    and mistake == Mistake { line_number: 2, message }
}

test "an `accepts` with nothing to withdraw does nothing" {
  (number, entries) =
    each(("C", ""), ("A", "canceled A"), ("A", "departed A\nback A"), ("D", "join D open 9t state"))
  expect after_calls([long, "accepts {number} L2\n{short}\n{entries}"])
    == after_calls([long, "{short}\n{entries}"])
}

const all_decline = "{long}\ndeclines A L1\ndeclines B L1\ndeclines C L1"

test "a truck that withdraws its decline is called in its turn, and the other noes stand" {
  expect takers(after_calls([all_decline, "again L1\naccepts B L1"])) == "L1:B"
  expect takers(after_calls([all_decline, "again L1\naccepts C L1\naccepts B L1"])) == "L1:B"
  expect takers(after_calls(["{long}\ndeclines C L1", "canceled A\nagain L1\naccepts C L1"]))
    == "L1:A"
  expect takers(after_calls([all_decline, "amend B open 9t state\nagain L1\naccepts B L1"]))
    == "L1:-"
}

test "an `accepts` withdraws every no to its loads, and none to another" {
  both = "{all_decline}\n{short}\ndeclines A L2\ndeclines B L2\ndeclines C L2"
  expect takers(after_calls([both, "again L1\ndeclines A L1", "again L2\nagain L1\naccepts A L1"]))
    == "L2:- L1:A"
  expect takers(after_calls([both, "again L1\nagain L2\naccepts A L1 L2\naccepts B L1 L2"]))
    == "L1:A L2:B"
}

test "a refusal can be withdrawn, even of an earlier day's load, and stays counted" {
  expect waiting(after_calls([long, "refused A", "again L1\naccepts A L1", "canceled A"]))
    == "A! B C"
  expect waiting(after_calls(["refused A", "{long}\naccepts A L1", "canceled A"], eve: long))
    == "A! B C"
}

test "a withdrawal lasts until the truck says no again, which isn't counted twice" {
  accepted = "again L1\naccepts A L1\naccepts B L1"
  expect takers(after_calls([all_decline, accepted, "canceled A\nagain L1"])) == "L1:A"
  expect takers(after_calls([all_decline, accepted, "refused A", "again L1"])) == "L1:B"

  declined = "canceled A\nagain L1\ndeclines A L1\ndeclines B L1"
  expect waiting(after_calls([all_decline, accepted, declined, "again L1"])) == "A! B! C!"
  expect takers(after_calls([all_decline, accepted, declined, "again L1\naccepts B L1"])) == "L1:B"
}

test "a no that's withdrawn before the load reaches the truck is never counted" {
  expect waiting(after_calls([
    "{long}\ndeclines B L1",
    "canceled A\nagain L1\naccepts B L1",
    "refused A\nagain L1",
    "canceled B",
  ])) == "A! B C"
}

test "an `accepts` withdraws a decline on its own sheet, wherever it's written" {
  second = "{long}\n{each("declines A L1\naccepts A L1", "accepts A L1\ndeclines A L1")}"
  expect takers(after_calls(["", second])) == "L1:A"
  expect takers(after_calls(["", second, "canceled A\nagain L1"])) == "L1:A"
}

test "a refusal that's withdrawn on its own sheet still stands for that call" {
  second = "refused A\nagain L1\naccepts A L1"
  expect takers(after_calls([long, second])) == "L1:B"
  expect waiting(after_calls([long, second])) == "A! C"
  expect takers(after_calls([long, second, "canceled B\nagain L1"])) == "L1:A"
}

test "a truck withdraws its no under another spelling, and not that of a similar number" {
  tankers = "join T10 tanker 20t state\njoin T1 tanker 20t state"
  first = "{milk}\ndeclines T10 M\ndeclines T1 M"
  second = "remove T1\njoin T01 tanker 20t state\nagain M\naccepts T01 M"
  expect takers(after_calls([first, second], eve: tankers)) == "M:T01"
  expect takers(after_calls([first, second, "canceled T01\nagain M"], eve: tankers)) == "M:T01"
}

const renamed = "load L1B open 12t 310km national to Delhi"

// Returns the truck that the last sheet has to give an answer for, on the day after A was given L1.
fn asked_about(calls: [Str], eve: Str = long) -> Text? {
  _ = after_calls(calls, eve) catch Mistake(mistake) {
    (_, some(rest)) =
      mistake.message.cut_text("earlier day's load that ") else panic("another mistake")
    return rest.cut(' ').0
  }

  none
}

test "a renamed load needs an answer from a truck that refused it at any call today" {
  expect asked_about(["", "refused A\n{renamed}"]) == "A"
  expect asked_about(["refused A", "", "{renamed}\ndeclines B L1B"]) == "A"
  expect asked_about(["refused A", "amend A tanker 1t state\n{renamed}"]) == "A"
  expect asked_about(["refused A\non-leave A", "back A\n{renamed}"]) == "A"
  expect takers(after_calls(["refused A", "{renamed}\ndeclines A L1B"], eve: long)) == "L1B:B"
  expect takers(after_calls(["", "refused A\n{renamed}\naccepts A L1B"], eve: long)) == "L1B:A"
}

test "an answer is only for the name that it gives" {
  (answer, taker) = each(("declines", "B"), ("accepts", "A"))
  third = "canceled {taker}\n{renamed.replace("L1B", "L1C")}"
  expect asked_about(["refused A", "{renamed}\n{answer} A L1B", third]) == "A"
}

test "a renamed load needs no answer once the no is withdrawn, unless the truck says no again" {
  accepted = "{long}\naccepts A L1"
  expect asked_about(["refused A", "{renamed}\n{accepted}"]) is none
  expect asked_about(["refused A", accepted, "canceled A\n{renamed}"]) is none
  expect asked_about(["refused A", accepted, "refused A\n{renamed}"]) == "A"
  expect asked_about(["", "refused A\n{renamed}\n{accepted}"]) == "A"
}

test "no answer is needed on a morning, for `again`, for another load or from a truck not waiting" {
  expect asked_about(["refused A\n{renamed}"]) is none
  expect asked_about(["refused A\n{renamed}", "canceled A\nagain L1B"]) is none
  expect asked_about(["refused A", renamed.replace("310km", "311km")]) is none
  expect asked_about(["refused A", "on-leave A\n{renamed}"]) is none
  expect asked_about(["refused A\n{short}", renamed]) is none
}

test "a renamed load needs no answer if the old one was canceled, or was allotted today" {
  expect asked_about(["canceled A", renamed]) is none
  expect asked_about([long, "refused A\n{renamed}"], eve: "") is none
}

test "a truck that joins again is asked about under its new spelling" {
  eve = "join T1 tanker 20t state\n{milk}"
  second = "remove T1\njoin T01 tanker 20t state\n{milk.replace(" M ", " N ")}"
  expect asked_about(["refused T1", second], eve) == "T01"
  expect takers(after_calls(["refused T1", "{second}\ndeclines T01 N"], eve)) == "N:-"
}

test "characters that can't be seen in a name don't make two loads of one" {
  pasted = long.replace("L1", each("L1\u{200b}", "\u{feff}L1", "L1\u{a0}"))
  expect holder([pasted], eve: long) == "A"
  expect holder([long, pasted]) == "A"
  expect after_calls([long, "refused A\n{pasted}"]).rounds[0].taker?.number == "B"
  expect after_calls(["{long}\n{pasted}"]) fails Mistake { line_number: 3, .. }
}
