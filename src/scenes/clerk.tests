// What the scenes share: the books that they start from, and the clerk's steps.
import server/scenarios { CommandResult, read_file, run_command, write_file }
import ../main { on_machine }

// Runs a scene on a machine that has this book.
pub fn with_book(saved: Str, scene: fn()) { on_machine([("turns.json", saved.bytes)], scene) }

// Runs a scene on a new book, once these sheets have been entered.
pub fn after_sheets(entered: [Str], scene: fn()) {
  on_machine([], () => {
    expect run_command("start").exit_code == 0
    for written in entered { expect enter(written).exit_code == 0 }
    scene()
  })
}

const friday = """
  date 2027-01-08
  join A open 16t national
  join B open 16t national
  load L1 open 12t 310km national to Delhi
  """

// Runs a scene on a book that has had Friday's morning, with more sheets in files beside it.
pub fn after_friday(scene: fn()) {
  after_sheets([friday], () => {
    write_file("friday", friday)
    write_file("noon", "date 2027-01-08 call 2\nrefused A\nload N1 open 9t 60km state to Moga")
    write_file("evening", "date 2027-01-08 call 3\njoin C tanker 20t state")
    write_file("saturday", "date 2027-01-09\ncanceled A")
    write_file("sunday", "date 2027-01-10\njoin C tanker 20t state")
    write_file("wrong", "date 2027-01-09\ncanceled A\nback B")
    scene()
  })
}

const four_trucks = """
  date 2027-01-08
  join PB08AB0123 open 16t national Gurdev Singh
  join PB11AB1002 open 9t state Harjit Kaur
  join PB11AB1003 open 16t national Mohan Lal
  join PB11AB1004 open 16t national Ravi Yadav
  load L1 open/container 14t 310km national to Delhi
  load L2 open 8t 45km state to Khanna
  """

// Runs a scene on a book in which PB08AB0123 is allotted L1, and PB11AB1002 L2.
pub fn with_four_trucks(scene: fn()) { after_sheets([four_trucks], scene) }

pub const four_owners = """
  date 2027-01-08
  join PB11AB1001 open 16t national Gurdev Singh
  join PB11AB1002 open 16t national Harjit Kaur
  join PB11AB1003 open 16t national Imran Khan
  join PB11AB1004 open 16t national Mohan Lal
  """

// Runs a scene on a book in which PB11AB1001 has yesterday's L1, to Delhi, and PB11AB1002 has
// today's, to Jaipur.
pub fn with_two_loads_named_l1(scene: fn()) {
  yesterday = "{four_owners}\nload L1 open 9t 300km state to Delhi"
  after_sheets([yesterday, "date 2027-01-09\nload L1 open 9t 500km state to Jaipur"], scene)
}

// The next sheet for that book. It lacks an answer from PB11AB1001.
pub const renamed_at_noon = """
  date 2027-01-09 call 2
  refused PB11AB1001
  load L1B open 9t 300km state to Delhi
  """

// Enters a sheet by the command that suits its heading.
pub fn enter(written: Str, options: Str = "") -> CommandResult {
  command = if written.cut('\n').0.contains(" call ") { "later" } else { "morning" }
  write_file("sheet", written)
  run_command("{command} sheet {options}")
}

// The sheet has to be refused, in a dry run too, and to leave the book as it was.
pub fn expect_refusal(written: Str, message: Str, exit_code: u8 = 1) {
  before = saved_book()
  for options in ["", "--dry-run"] {
    expect enter(written, options) == complaint(exit_code, message)
  }

  expect saved_book() == before
}

pub fn saved_book() -> Text { read_file("turns.json") else panic("the book was saved") }

pub fn complaint(exit_code: u8, message: Str) -> CommandResult {
  CommandResult { exit_code, stderr: "turns: {message}\n" }
}
