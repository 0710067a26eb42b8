import ./names { check_names }

const every_entry = """
  # Saturday
  date 2027-01-09
  rule short-km 150
  declines pb-1 l1 L2

  back PB1
  Cancelled PB2
  load L1 open/container 12t 310km national to New Delhi
  join PB3 tanker 20t state ਗੁਰਦੇਵ ਸਿੰਘ
  departed PB4
  load l2 tipper 7.5t 40km state to Godown #4
  refused PB5
  canceled PB6
  on-leave PB7
  amend PB8 open 9t national
  remove PB9
  rule short-trips 0
  rule refusals 1
  """

test "entries are sorted by kind, and keep their order" {
  sheet = parse(each(every_entry, "\u{feff}" + every_entry.replace("\n", "\r\n")))
  expect "{sheet.date}" == "2027-01-09"
  expect sheet.rule_changes == [:short_km(150), :short_trips(0), :refusals(1)]
  expect sheet.outcomes.map(entry => "{entry.line_number} {entry.number} {entry.what.name}")
    == ["7 PB2 canceled", "10 PB4 departed", "12 PB5 refused", "13 PB6 canceled"]
  expect sheet.notices.map(entry => entry.what) == [
    :back,
    :join("ਗੁਰਦੇਵ ਸਿੰਘ", Vehicle { body: :tanker, capacity: 20, permit: :state }),
    :on_leave,
    :amend("", Vehicle { body: :open, capacity: 9, permit: :national }),
    :remove,
  ]
  expect sheet.loads.map(entry => entry.line_number) == [8, 11]
  expect sheet.loads.map(entry => entry.load) == [
    Load {
      name: "L1",
      bodies: [:open, :container],
      weight: 12,
      km: 310,
      permit: :national,
      destination: "New Delhi",
    },
    Load {
      name: "L2",
      bodies: [:tipper],
      weight: 7.5,
      km: 40,
      permit: :state,
      destination: "Godown #4",
    },
  ]
  expect sheet.declines.map(entry => "{entry.number} {entry.load_name}") == ["PB1 L1", "PB1 L2"]
}

// Lists what a sheet says, without its line numbers.
fn Sheet.entries(self) -> List<Text> {
  ["{@date}"]
    + @rule_changes.map(change => "{change}")
    + @outcomes.map(entry => "{entry.number} {entry.what}")
    + @notices.map(entry => "{entry.number} {entry.what}")
    + @loads.map(entry => "{entry.load}")
    + @declines.map(entry => "{entry.number} {entry.load_name}")
}

// The endings are all those at which Unicode has an editor start a new line (UAX #14).
test "however a line ends, a sheet is read as the clerk sees it, or is refused" {
  between = each("", "  #", "# Ask عمران\u{200f}\tfirst")
  lines = every_entry.replace("\n", "\n{between}\n").lines()
  at = each(1..lines.size)
  ending = each("\n", "\r\n", "\r", "\u{b}", "\u{c}", "\u{85}", "\u{2028}", "\u{2029}")

  sheet = parse(lines[..at].join("\n") + ending + lines[at..].join("\n")) catch mistake {
    expect not ending.ends_with("\n") and mistake.line_number == at
    return
  }

  expect sheet.entries() == parse(every_entry).entries()
}

test "a line break at either end of a comment hides nothing, and is allowed" {
  comment = each("# Loads\r\r", "\u{c}# Page 2", "# Loads\u{2028} ")
  expect parse("date 2027-01-09\n{comment}\nback A").entries() == ["2027-01-09", "A back"]
}

fn mistake_in(text: Str, later: LaterCall? = none) -> Text {
  check_names(parse(text, later)) catch e { return "{e.line_number}: {e.message}" }
  "none"
}

test "a sheet begins with its date" {
  expect mistake_in("# nothing") == "1: the sheet has no date"
  expect mistake_in("\nback A").starts_with("2: expected the sheet to begin with its date")
  expect mistake_in("date 2027-02-30")
    == `1: expected a date, such as 2027-01-09, but found "2027-02-30"`
}

test "a mistake is reported with its line" {
  load = "load L1 open 1t 1km state"
  (entries, message) = each(
    ("date 2027-01-10", "2: expected {any_keyword}, but found \"date\""),
    ("back PB 11", `2: expected the end of the line, but found "11"`),
    ("join A open 16 state", `2: expected tonnes, such as 16t or 7.5t, but found "16"`),
    ("{load} Delhi", `2: expected "to" and the destination, but found "Delhi"`),
    ("{load} to", "2: expected the destination, but the line ends"),
    ("{load} to A\n{load} to B", "3: there's already a load L1 on this sheet"),
    ("declines A L2\n{load} to A", "2: there's no load L2 on this sheet"),
    ("declines A", "2: expected a load's name, such as L1, but the line ends"),
    ("rule refusals 0", `2: expected a whole number, 1 or more, but found "0"`),
    ("rule short-km -1", `2: expected a whole number, 0 or more, but found "-1"`),
    ("{load} to \u{1b}[2J", "2: the line has an invisible control character"),
  )
  expect mistake_in("date 2027-01-09\n{entries}") == message
}

test "a damaged sheet is read or refused, and never panics" (position: u16, byte: u8?) {
  var text = copy every_entry.bytes
  at = Int(position) % text.size
  if byte is some(new) { text[at] = new } else { text.truncate(at) }
  _ = mistake_in(text.utf8_lossy())
}

const third_call = LaterCall {
  date: time.Date.of(2027, 1, 9) else panic("that's a date"),
  number: 3,
}

test "a later sheet takes a morning's entries" {
  entries = every_entry.lines().filter(line => not line.starts_with("rule")).join("\n")
  sheet = parse(entries.replace("2027-01-09", "2027-01-09 Call 3"), third_call)
  expect sheet == Sheet { ..parse(entries), call_number: 3 }
}

test "a later sheet with any other beginning is told the date and the call" {
  beginning = each(
    "",
    "back A",
    "date 2027-01-09",
    "date 2027-01-09 call",
    "date 2027-01-09 call 0",
    "date 2027-01-09 call 1",
    "date 2027-01-09 call 2\nrule refusals 1",
    "date 2027-01-09 call 4",
    "date 2027-01-09 call three",
    "date 2027-01-09 call 3 noon",
    "date 2027-01-08 call 3",
    "date 2027-01-10 call 3",
    "date 2027-01-32 call 3",
  )
  expect mistake_in(beginning, third_call)
    == `1: expected the sheet to begin with "date 2027-01-09 call 3"`
}

test "a later sheet can't change a rule, and isn't a morning's" {
  written = "date 2027-01-09 call 3\nrule refusals 1"
  expect mistake_in(written, third_call) == "2: a rule can only be changed on a morning's sheet"
  expect mistake_in(written)
    == `1: a morning's sheet has no call number. Enter a later call with "turns later"`
}

const two_loads = "load L1 open 1t 1km state to A\nload L2 open 1t 1km state to B"

test "an `accepts` names one or more of the sheet's loads, above or below it" {
  sheet = parse("date 2027-01-09 call 3\nAccepts pb-1 l2 L1\n{two_loads}\naccepts B L1", third_call)
  expect sheet.accepts.map(entry => "{entry.line_number} {entry.number} {entry.load_name}")
    == ["2 PB1 L2", "2 PB1 L1", "5 B L1"]
  expect sheet.declines == []
}

test "a wrong `accepts` is reported with its line" {
  (entry, message) = each(
    ("accepts A L1 L3", "4: there's no load L3 on this sheet"),
    ("accepts A", "4: expected a load's name, such as L1, but the line ends"),
    ("accept A L1", "4: expected {any_later_keyword}, but found \"accept\""),
  )
  expect mistake_in("date 2027-01-09 call 3\n{two_loads}\n{entry}", third_call) == message
}

test "a morning's sheet can't have an `accepts`" {
  expect mistake_in("date 2027-01-09\n{two_loads}\naccepts A L1")
    == `4: "accepts" is only for a later call's sheet`
}
