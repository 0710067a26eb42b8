// Days that an earlier version entered.
import server/scenarios { CommandResult, run_command, write_file }
import ../old_books {
  book_of_one_call, book_with_double_first, both_decline, day_of_four_calls, day_that_ends_the_same,
}
import ./clerk { complaint, enter, expect_refusal, saved_book, with_book }

fn day_in_doubt(spellings: Str = "PB08A1 and PB8A1") -> Text {
  "turns.json has a day that an earlier version entered, which may have counted refusals against "
    + "both {spellings}. "
    + `Undo the day with "turns undo 2027-01-09", or go on to the next morning`
}

test "a morning that counted both spellings has to be entered again before a later call"
    with scenarios {
  with_book(book_with_double_first, () => {
    entered = enter(both_decline)

    // Version 77ff96b left a refusal on the second spelling too, and didn't mark its days.
    saved = saved_book()
    (head, some(rest)) = saved.cut_text(`"refusals": 0`) else panic("a spelling wasn't counted")
    write_file("turns.json", head + `"refusals": 1` + rest.replace(`once": true`, `once": false`))
    expect run_command("line").stdout.count("1 refusal") == 2

    write_file("noon", "date 2027-01-09 call 2")
    expect run_command("later noon") == complaint(2, day_in_doubt("PB8AB123 and PB08AB0123"))
    expect run_command("undo 2027-01-09").exit_code == 0
    expect enter(both_decline) == entered
    expect run_command("later noon").exit_code == 0
  })
}

test "a day that may have counted two spellings isn't rewritten after an upgrade" with scenarios {
  with_book(day_that_ends_the_same, () => {
    expect_refusal(
      "date 2027-01-09 call 4\nagain L2\ndeclines PB08A1 L2",
      day_in_doubt(),
      exit_code: 2,
    )
    for command in ["report", "report --call 1", "report --call 2", "undo 2027-01-09 --call 3"] {
      expect run_command(command) == complaint(2, day_in_doubt())
    }

    expect saved_book() == day_that_ends_the_same
    expect run_command("line").stdout.starts_with("Turn list of 2027-01-09, call 3\n")
    expect enter("date 2027-01-10").exit_code == 0
    expect enter("date 2027-01-10 call 2").exit_code == 0
  })
}

test "a day whose last call can't be undone is taken back whole" with scenarios {
  with_book(day_of_four_calls, () => {
    expect run_command("undo 2027-01-09 --call 4") == complaint(2, day_in_doubt())
    for wrong in ["2027-01-08", "2027-01-09 --call 3"] {
      expect run_command("undo {wrong}")
        == complaint(1, "only the last call, call 4 of 2027-01-09, can be undone")
    }

    expect saved_book() == day_of_four_calls
    expect run_command("undo 2027-01-09")
      == CommandResult { stdout: "Took back all 4 calls of 2027-01-09.\n" }
    expect run_command("line") == CommandResult {
      stdout: """
        Turn list of 2027-01-08
        Rules: short-km 100, short-trips 2, refusals 1

        Waiting, in order
          1  PB08A1    open 16t national
          2  PB8A1     open 16t national
          3  PB2       open 16t national
          4  PB3       open 16t national

        """,
    }

    expect run_command("report")
      == complaint(1, "no morning has been entered since the start or the last undo")
  })
}

const second_report = """
  Turn list of 2027-01-09, call 2
  Rules: short-km 100, short-trips 2, refusals 3

  Outcomes and reports
    PB11AB1002  refused its allotment: refusal 1 of 3, keeps its place
    PB11AB1003  canceled by the shipper: returns to its place
    PB11AB1004  departed with its load
    PB11AB1007  joins at the back

  Allotments
    L1  12t to Delhi, 310km     PB11AB1006  Sunita Rani
    N1  10t to Moga, 60km       PB11AB1001  Gurdev Singh
    L4  18t to Bathinda, 200km  PB11AB1007  Tarsem Lal

  Passed over for L1
    PB11AB1001  declined the load
    PB11AB1002  declined the load
    PB11AB1003  declined the load
    PB11AB1005  declined the load

  Passed over for L4
    PB11AB1002  body is open, load needs tanker
    PB11AB1003  body is open, load needs tanker
    PB11AB1005  body is open, load needs tanker

  Refusals counted
    PB11AB1003  declined in its turn and took no load: refusal 1 of 3, keeps its place
    PB11AB1005  declined in its turn and took no load: refusal 1 of 3, keeps its place

  Waiting, in order
    1  PB11AB1002  Harjit Kaur  open 16t national  1 refusal
    2  PB11AB1003  Imran Khan   open 16t national  1 refusal
    3  PB11AB1005  Ravi Yadav   open 18t national  1 refusal

  Allotted
    PB11AB1001  Gurdev Singh  N1 of 2027-01-09  10t to Moga, 60km       keeps its place
    PB11AB1006  Sunita Rani   L1 of 2027-01-09  12t to Delhi, 310km     uses its turn
    PB11AB1007  Tarsem Lal    L4 of 2027-01-09  18t to Bathinda, 200km  uses its turn

  Away
    PB11AB1004  Mohan Lal  L3 of 2027-01-09  8t to Khanna, 40km  keeps its place

  """

const third_report = """
  Turn list of 2027-01-09, call 3
  Rules: short-km 100, short-trips 2, refusals 3

  Outcomes and reports
    PB11AB1001  refused its allotment: already counted today, keeps its place
    PB11AB1006  departed with its load
    PB11AB1004  back from short trip 1 of this turn: keeps its place

  Allotments
    N1  10t to Moga, 60km  PB11AB1005  Ravi Yadav

  Passed over for N1
    PB11AB1001  declined the load
    PB11AB1002  declined the load
    PB11AB1003  declined the load
    PB11AB1004  carries 9t, load is 10t

  Waiting, in order
    1  PB11AB1001  Gurdev Singh  open 16t national  1 refusal
    2  PB11AB1002  Harjit Kaur   open 16t national  1 refusal
    3  PB11AB1003  Imran Khan    open 16t national  1 refusal
    4  PB11AB1004  Mohan Lal     open 9t state      1 short trip

  Allotted
    PB11AB1005  Ravi Yadav  N1 of 2027-01-09  10t to Moga, 60km       keeps its place
    PB11AB1007  Tarsem Lal  L4 of 2027-01-09  18t to Bathinda, 200km  uses its turn

  Away
    PB11AB1006  Sunita Rani  L1 of 2027-01-09  12t to Delhi, 310km  uses its turn

  """

const morning_report = """
  Turn list of 2027-01-09
  Rules: short-km 100, short-trips 2, refusals 3

  Outcomes and reports
    PB11AB1001  joins at the back
    PB11AB1002  joins at the back
    PB11AB1003  joins at the back
    PB11AB1004  joins at the back
    PB11AB1005  joins at the back
    PB11AB1006  joins at the back

  Allotments
    L1  12t to Delhi, 310km     PB11AB1002  Harjit Kaur
    L2  15t to Indore, 980km    PB11AB1003  Imran Khan
    L3  8t to Khanna, 40km      PB11AB1004  Mohan Lal
    L4  18t to Bathinda, 200km  no truck

  Passed over for L1
    PB11AB1001  declined the load

  Passed over for L2
    PB11AB1001  declined the load

  Passed over for L3
    PB11AB1001  declined the load

  Passed over for L4
    PB11AB1001  body is open, load needs tanker
    PB11AB1005  body is open, load needs tanker
    PB11AB1006  body is open, load needs tanker

  Refusals counted
    PB11AB1001  declined in its turn and took no load: refusal 1 of 3, keeps its place

  Waiting, in order
    1  PB11AB1001  Gurdev Singh  open 16t national  1 refusal
    2  PB11AB1005  Ravi Yadav    open 18t national
    3  PB11AB1006  Sunita Rani   open 16t national

  Allotted
    PB11AB1002  Harjit Kaur  L1 of 2027-01-09  12t to Delhi, 310km   uses its turn
    PB11AB1003  Imran Khan   L2 of 2027-01-09  15t to Indore, 980km  uses its turn
    PB11AB1004  Mohan Lal    L3 of 2027-01-09  8t to Khanna, 40km    keeps its place

  """

const sunday_report = """
  Turn list of 2027-01-10
  Rules: short-km 100, short-trips 2, refusals 3

  Outcomes and reports
    PB11AB1001  refused its allotment: refusal 2 of 3, keeps its place
    PB11AB1006  departed with its load
    PB11AB1007  departed with its load

  Allotments
    L1  14t to Jaipur, 450km  PB11AB1003  Imran Khan

  Passed over for L1
    PB11AB1001  declined the load
    PB11AB1002  declined the load

  Refusals counted
    PB11AB1002  declined in its turn and took no load: refusal 2 of 3, keeps its place

  Waiting, in order
    1  PB11AB1001  Gurdev Singh  open 16t national  2 refusals
    2  PB11AB1002  Harjit Kaur   open 16t national  2 refusals
    3  PB11AB1005  Ravi Yadav    open 18t national  1 refusal

  Allotted
    PB11AB1003  Imran Khan  L1 of 2027-01-10  14t to Jaipur, 450km  uses its turn

  Away
    PB11AB1004  Mohan Lal    L3 of 2027-01-09  8t to Khanna, 40km      keeps its place
    PB11AB1006  Sunita Rani  L1 of 2027-01-09  12t to Delhi, 310km     uses its turn
    PB11AB1007  Tarsem Lal   L4 of 2027-01-09  18t to Bathinda, 200km  uses its turn

  """

test "an old book's morning is followed by later calls, an undo and the next morning"
    with scenarios {
  with_book(book_of_one_call, () => {
    write_file(
      "call2.txt",
      """
        date 2027-01-09 call 2
        refused PB11AB1002
        canceled PB11AB1003
        departed PB11AB1004
        join PB11AB1007 tanker 20t state Tarsem Lal
        again L1
        load N1 open 10t 60km state to Moga
        again L4
        declines PB11AB1003 L1
        """,
    )
    expect run_command("later call2.txt") == CommandResult { stdout: second_report }
    expect run_command("later call2.txt")
      == complaint(1, `line 1: expected the sheet to begin with "date 2027-01-09 call 3"`)

    write_file(
      "call3.txt",
      """
        date 2027-01-09 call 3
        refused PB11AB1001
        departed PB11AB1006
        back PB11AB1004
        again N1
        declines PB11AB1002 N1
        declines PB11AB1003 N1
        """,
    )
    expect run_command("later call3.txt") == CommandResult { stdout: third_report }

    write_file(
      "call4.txt",
      """
        date 2027-01-09 call 4
        again L3
        """,
    )
    expect run_command("later call4.txt") == complaint(
      1,
      "line 2: L3 has already been allotted to PB11AB1004. A new load just like it needs another name",
    )
    expect run_command("undo 2027-01-09")
      == complaint(1, "only the last call, call 3 of 2027-01-09, can be undone")
    expect run_command("undo 2027-01-09 --call 3")
      == CommandResult { stdout: "Took back call 3 of 2027-01-09.\n" }
    expect run_command("report --call 1") == CommandResult { stdout: morning_report }

    write_file(
      "sunday.txt",
      """
        date 2027-01-10
        refused PB11AB1001
        departed PB11AB1006
        departed PB11AB1007
        load L1 open 14t 450km national to Jaipur
        declines PB11AB1001 L1
        declines PB11AB1002 L1
        """,
    )
    expect run_command("morning sunday.txt") == CommandResult { stdout: sunday_report }
  })
}
