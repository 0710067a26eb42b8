// Mornings, and their dates.
import server/scenarios { CommandResult, run_command, write_file }
import ../main { on_machine }
import ./clerk { complaint, enter, expect_refusal, with_four_trucks }

test "a mistyped year doesn't get into the book" with scenarios {
  with_four_trucks(() => {
    for date in ["2072-01-09", "2027-02-06"] {
      expect_refusal(
        "date {date}",
        "the sheet is dated {date}, more than 28 days after the book's date, 2027-01-08. "
          + "After a longer break, step forward with sheets that have only a date",
      )
    }

    expect enter("date 2027-01-09").exit_code == 0
  })
}

test "sheets that have only a date step over a longer break" with scenarios {
  with_four_trucks(() => {
    before = run_command("line").stdout
    for date in ["2027-02-05", "2027-03-05", "2027-03-06"] {
      expect enter("date {date}")
        == CommandResult { stdout: before.replace("list of 2027-01-08", "list of {date}") }
    }
  })
}

test "after 28 days, a load of another name is new, and a refuser can go on leave" with scenarios {
  with_four_trucks(() => {
    result = enter("""
      date 2027-02-05
      departed PB08AB0123
      refused PB11AB1002
      on-leave PB11AB1002
      load L7 open/container 14t 310km national to Delhi
      load L2 open 8t 45km state to Khanna
      """)
    expect result == CommandResult {
      stdout: """
        Turn list of 2027-02-05
        Rules: short-km 100, short-trips 2, refusals 3

        Outcomes and reports
          PB08AB0123  departed with its load
          PB11AB1002  refused its allotment: refusal 1 of 3, keeps its place
          PB11AB1002  goes on leave

        Allotments
          L7  14t to Delhi, 310km  PB11AB1003  Mohan Lal
          L2  8t to Khanna, 45km   PB11AB1004  Ravi Yadav

        No truck is waiting

        Allotted
          PB11AB1003  Mohan Lal   L7 of 2027-02-05  14t to Delhi, 310km  uses its turn
          PB11AB1004  Ravi Yadav  L2 of 2027-02-05  8t to Khanna, 45km   keeps its place

        Away
          PB08AB0123  Gurdev Singh  L1 of 2027-01-08  14t to Delhi, 310km  uses its turn
          PB11AB1002  Harjit Kaur   on leave

        """,
    }
  })
}

const monday = """
  date 2027-01-11
  # Agreed at the general meeting
  rule short-km 60
  rule short-trips 1
  rule refusals 2
  join PB11AB1001 open 9t state Gurdev Singh
  join PB11AB1002 open 16t national Harjit Kaur
  join PB11AB1003 open 16t national Imran Khan
  JOIN pb-11-ab-1004 reefer 7.5t national Mohan Lal
  join PB11AB1005 open 16t national Ravi Yadav
  load L1 open 9t 61km national to Ambala
  load L2 open 9t 60km state to Moga
  declines PB11AB1002 L1
  """

const monday_report = """
  Turn list of 2027-01-11
  Rules: short-km 60, short-trips 1, refusals 2

  Outcomes and reports
    PB11AB1001  joins at the back
    PB11AB1002  joins at the back
    PB11AB1003  joins at the back
    PB11AB1004  joins at the back
    PB11AB1005  joins at the back

  Allotments
    L1  9t to Ambala, 61km  PB11AB1003  Imran Khan
    L2  9t to Moga, 60km    PB11AB1001  Gurdev Singh

  Passed over for L1
    PB11AB1001  permit is state, load needs national
    PB11AB1002  declined the load

  Refusals counted
    PB11AB1002  declined in its turn and took no load: refusal 1 of 2, keeps its place

  Waiting, in order
    1  PB11AB1002  Harjit Kaur  open 16t national     1 refusal
    2  PB11AB1004  Mohan Lal    reefer 7.5t national
    3  PB11AB1005  Ravi Yadav   open 16t national

  Allotted
    PB11AB1001  Gurdev Singh  L2 of 2027-01-11  9t to Moga, 60km    keeps its place
    PB11AB1003  Imran Khan    L1 of 2027-01-11  9t to Ambala, 61km  uses its turn

  """

const tuesday = """
  date 2027-01-12
  departed PB11AB1001
  departed PB11AB1003
  Cancelled PB11AB1003
  back PB11AB1001
  on-leave PB11AB1005
  amend PB11AB1004 reefer 12t national Sunita Rani
  load L1 open 5t 20km state to Khanna
  load L2 open/reefer 12t 310km national to Delhi
  declines PB11AB1002 L2
  declines PB11AB1003 L2
  """

const tuesday_report = """
  Turn list of 2027-01-12
  Rules: short-km 60, short-trips 1, refusals 2

  Outcomes and reports
    PB11AB1001  departed with its load
    PB11AB1003  departed with its load
    PB11AB1003  canceled by the shipper: returns to its place
    PB11AB1001  back from short trip 1 of this turn: keeps its place
    PB11AB1005  goes on leave
    PB11AB1004  details amended

  Allotments
    L1  5t to Khanna, 20km   PB11AB1001  Gurdev Singh
    L2  12t to Delhi, 310km  PB11AB1004  Sunita Rani

  Passed over for L2
    PB11AB1002  declined the load
    PB11AB1003  declined the load

  Refusals counted
    PB11AB1002  declined in its turn and took no load: refusal 2 of 2, goes to the back
    PB11AB1003  declined in its turn and took no load: refusal 1 of 2, keeps its place

  Waiting, in order
    1  PB11AB1003  Imran Khan   open 16t national  1 refusal
    2  PB11AB1002  Harjit Kaur  open 16t national

  Allotted
    PB11AB1001  Gurdev Singh  L1 of 2027-01-12  5t to Khanna, 20km   uses its turn
    PB11AB1004  Sunita Rani   L2 of 2027-01-12  12t to Delhi, 310km  uses its turn

  Away
    PB11AB1005  Ravi Yadav  on leave

  """

const wednesday = """
  date 2027-01-13
  departed PB11AB1001
  back PB11AB1005
  back PB11AB1001
  load L1 open 10t 40km state to Doraha
  """

const wednesday_report = """
  Dry run: nothing is saved
  Turn list of 2027-01-13
  Rules: short-km 60, short-trips 1, refusals 2

  Outcomes and reports
    PB11AB1001  departed with its load
    PB11AB1005  back from leave: goes to the back
    PB11AB1001  back from a trip that used its turn: goes to the back

  Allotments
    L1  10t to Doraha, 40km  PB11AB1003  Imran Khan

  Waiting, in order
    1  PB11AB1002  Harjit Kaur   open 16t national
    2  PB11AB1005  Ravi Yadav    open 16t national
    3  PB11AB1001  Gurdev Singh  open 9t state

  Allotted
    PB11AB1003  Imran Khan   L1 of 2027-01-13  10t to Doraha, 40km  keeps its place
    PB11AB1004  Sunita Rani  L2 of 2027-01-12  12t to Delhi, 310km  uses its turn

  """

const monday_line = """
  Turn list of 2027-01-11
  Rules: short-km 60, short-trips 1, refusals 2

  Waiting, in order
    1  PB11AB1002  Harjit Kaur  open 16t national     1 refusal
    2  PB11AB1004  Mohan Lal    reefer 7.5t national
    3  PB11AB1005  Ravi Yadav   open 16t national

  Allotted
    PB11AB1001  Gurdev Singh  L2 of 2027-01-11  9t to Moga, 60km    keeps its place
    PB11AB1003  Imran Khan    L1 of 2027-01-11  9t to Ambala, 61km  uses its turn

  """

test "three mornings in another book, with changed rules, leave, a dry run and an undo"
    with scenarios {
  on_machine([], () => {
    write_file("monday.txt", "{monday}\n".replace("\n", "\r\n"))
    write_file("tuesday.txt", "{tuesday}\n")
    write_file("wednesday.txt", "{wednesday}\n")
    for (command, expected) in [
      (
        "start",
        CommandResult { stdout: "Started an empty book. Trucks join it on a morning's sheet.\n" },
      ),
      ("morning monday.txt", CommandResult { stdout: monday_report }),
      ("morning tuesday.txt", CommandResult { stdout: tuesday_report }),
      ("morning wednesday.txt --dry-run", CommandResult { stdout: wednesday_report }),
      ("start", complaint(2, "union.json already exists")),
      ("undo 2027-01-12", CommandResult { stdout: "Took back the morning of 2027-01-12.\n" }),
      ("line", CommandResult { stdout: monday_line }),
    ] {
      expect run_command("{command} --book union.json") == expected
    }
  })
}
