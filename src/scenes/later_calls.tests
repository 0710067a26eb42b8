// Later calls, printing a call again, and taking back a no.
import server/scenarios { CommandResult, run_command, write_file }
import ./clerk { after_friday, after_sheets, complaint, expect_refusal, saved_book }

test "a later call goes on from the line as the last call left it" with scenarios {
  after_friday(() => {
    before = saved_book()
    preview = run_command("later noon --dry-run").stdout
    expect saved_book() == before

    entered = run_command("later noon")
    expect entered == CommandResult {
      stdout: """
        Turn list of 2027-01-08, call 2
        Rules: short-km 100, short-trips 2, refusals 3

        Outcomes and reports
          A  refused its allotment: refusal 1 of 3, keeps its place

        Allotments
          N1  9t to Moga, 60km  A

        Waiting, in order
          1  B    open 16t national

        Allotted
          A    N1 of 2027-01-08  9t to Moga, 60km  keeps its place

        """,
    }

    expect preview == "Dry run: nothing is saved\n" + entered.stdout
    expect run_command("report") == entered
    expect run_command("line").stdout.starts_with("Turn list of 2027-01-08, call 2\n")
    expect run_command("later evening").stdout.starts_with("Turn list of 2027-01-08, call 3\n")
    expect run_command("morning saturday").stdout.starts_with("Turn list of 2027-01-09\n")
  })
}

test "a later sheet is entered only as the next call" with scenarios {
  after_friday(() => {
    expect run_command("morning noon").exit_code == 1
    expect run_command("later noon").exit_code == 0
    before = saved_book()
    for file in ["friday", "noon", "saturday"] {
      expect run_command("later {file}")
        == complaint(1, `line 1: expected the sheet to begin with "date 2027-01-08 call 3"`)
    }

    expect saved_book() == before
  })
}

test "a later call needs a morning that hasn't been undone" with scenarios {
  after_friday(() => {
    for command in ["--book other start", "morning saturday", "undo 2027-01-09"] {
      expect run_command(command).exit_code == 0
    }

    for command in ["later noon", "later noon --book other"] {
      expect run_command(command)
        == complaint(1, "no morning has been entered since the start or the last undo")
    }
  })
}

test "any call of the book's day can be printed again" with scenarios {
  after_friday(() => {
    printed = [run_command("report"), run_command("later noon"), run_command("later evening")]
    for index, first in printed { expect run_command("report --call {index + 1}") == first }
    for number in [0, 4] {
      expect run_command("report --call {number}")
        == complaint(1, "there's no such call: the last of 2027-01-08 is call 3")
    }

    expect run_command("morning saturday") == run_command("report --call 1")
    expect run_command("report --call 2")
      == complaint(1, "there's no such call: the last of 2027-01-09 is call 1")
  })
}

const nobody_wants_l1 = """
  date 2027-01-09
  join PB11AB1001 open 16t national Gurdev Singh
  join PB11AB1002 open 16t national Harjit Kaur
  join PB11AB1003 open 9t national Imran Khan
  join PB11AB1004 open 16t national Mohan Lal
  join PB11AB1005 open 18t national Ravi Yadav
  load L1 open 12t 310km national to Delhi
  load L2 open 14t 980km national to Indore
  declines PB11AB1001 L1 L2
  declines PB11AB1002 L1
  declines PB11AB1003 L1
  declines PB11AB1004 L1
  declines PB11AB1005 L1
  """

const three_accept = """
  date 2027-01-09 call 2
  refused PB11AB1002
  again L1
  again L2
  accepts PB11AB1003 L1
  accepts PB11AB1004 L1
  accepts PB11AB1005 L1
  declines PB11AB1005 L2
  """

const report_of_three_accepting = """
  Turn list of 2027-01-09, call 2
  Rules: short-km 100, short-trips 2, refusals 3

  Outcomes and reports
    PB11AB1002  refused its allotment: refusal 1 of 3, keeps its place

  Allotments
    L1  12t to Delhi, 310km   PB11AB1004  Mohan Lal
    L2  14t to Indore, 980km  no truck

  Passed over for L1
    PB11AB1001  declined the load
    PB11AB1002  declined the load
    PB11AB1003  carries 9t, load is 12t

  Passed over for L2
    PB11AB1001  declined the load
    PB11AB1002  declined the load
    PB11AB1003  carries 9t, load is 14t
    PB11AB1005  declined the load

  Waiting, in order
    1  PB11AB1001  Gurdev Singh  open 16t national  1 refusal
    2  PB11AB1002  Harjit Kaur   open 16t national  1 refusal
    3  PB11AB1003  Imran Khan    open 9t national
    4  PB11AB1005  Ravi Yadav    open 18t national  1 refusal

  Allotted
    PB11AB1004  Mohan Lal  L1 of 2027-01-09  12t to Delhi, 310km  uses its turn

  """

const report_of_withdrawn_refusal = """
  Turn list of 2027-01-09, call 3
  Rules: short-km 100, short-trips 2, refusals 3

  Outcomes and reports
    PB11AB1004  refused its allotment: already counted today, keeps its place

  Allotments
    L1  12t to Delhi, 310km   PB11AB1005  Ravi Yadav
    L2  14t to Indore, 980km  PB11AB1002  Harjit Kaur

  Passed over for L1
    PB11AB1001  declined the load
    PB11AB1002  declined the load
    PB11AB1003  carries 9t, load is 12t
    PB11AB1004  declined the load

  Passed over for L2
    PB11AB1001  declined the load

  Waiting, in order
    1  PB11AB1001  Gurdev Singh  open 16t national  1 refusal
    2  PB11AB1003  Imran Khan    open 9t national
    3  PB11AB1004  Mohan Lal     open 16t national  1 refusal

  Allotted
    PB11AB1002  Harjit Kaur  L2 of 2027-01-09  14t to Indore, 980km  uses its turn
    PB11AB1005  Ravi Yadav   L1 of 2027-01-09  12t to Delhi, 310km   uses its turn

  """

const report_after_undo = """
  Turn list of 2027-01-09, call 3
  Rules: short-km 100, short-trips 2, refusals 3

  Allotments
    L2  14t to Indore, 980km  no truck
    L3  10t to Jaipur, 450km  PB11AB1001  Gurdev Singh

  Passed over for L2
    PB11AB1001  declined the load
    PB11AB1002  declined the load
    PB11AB1003  carries 9t, load is 14t
    PB11AB1005  declined the load

  Waiting, in order
    1  PB11AB1002  Harjit Kaur  open 16t national  1 refusal
    2  PB11AB1003  Imran Khan   open 9t national
    3  PB11AB1005  Ravi Yadav   open 18t national  1 refusal

  Allotted
    PB11AB1001  Gurdev Singh  L3 of 2027-01-09  10t to Jaipur, 450km  uses its turn
    PB11AB1004  Mohan Lal     L1 of 2027-01-09  12t to Delhi, 310km   uses its turn

  """

test "drivers take back their noes, and an undo brings one back" with scenarios {
  after_sheets([nobody_wants_l1], () => {
    write_file("call2.txt", three_accept)
    expect run_command("later call2.txt") == CommandResult { stdout: report_of_three_accepting }

    before = saved_book()
    write_file("call3.txt", "date 2027-01-09 call 3\nagain L2\naccepts PB11AB1004 L2")
    expect run_command("later call3.txt")
      == complaint(1, "line 3: PB11AB1004 is allotted L1, and isn't waiting")
    write_file("call3.txt", "date 2027-01-09 call 3\nagain L2\naccepts PB11AB1001 L2 L1")
    expect run_command("later call3.txt")
      == complaint(1, "line 3: there's no load L1 on this sheet")
    expect saved_book() == before

    write_file(
      "call3.txt",
      "date 2027-01-09 call 3\naccepts PB11AB1002 L2\nrefused PB11AB1004\nagain L1\nagain L2",
    )
    expect run_command("later call3.txt") == CommandResult { stdout: report_of_withdrawn_refusal }
    expect run_command("undo 2027-01-09 --call 3")
      == CommandResult { stdout: "Took back call 3 of 2027-01-09.\n" }

    write_file(
      "call3.txt",
      "date 2027-01-09 call 3\nagain L2\nload L3 open 10t 450km national to Jaipur\naccepts PB11AB1002 L3",
    )
    expect run_command("later call3.txt") == CommandResult { stdout: report_after_undo }

    expect_refusal(
      "date 2027-01-10\nload L4 open 10t 450km national to Agra\naccepts PB11AB1005 L4",
      `line 3: "accepts" is only for a later call's sheet`,
    )
  })
}
