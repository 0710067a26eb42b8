// A truck's number under two spellings, which can't join now, but may be in an old book.
import server/scenarios { CommandResult, run_command }
import ../old_books { book_with_double, book_with_double_first, both_decline }
import ./clerk { complaint, enter, expect_refusal, with_book, with_four_trucks }

test "a truck can't join again without its leading zeros" with scenarios {
  with_four_trucks(
    () => expect_refusal(
      "date 2027-01-09\njoin pb-8-ab-123 open 16t national Gurdev Singh",
      "line 2: PB8AB123 is already on the list as PB08AB0123",
    )
  )
}

test "a book with both spellings can be shown and undone" with scenarios {
  with_book(book_with_double, () => {
    expect run_command("line").stdout.contains("3  PB8AB123 ")
    expect run_command("report")
      == complaint(2, "turns.json has a line that doesn't follow from its last sheet")
    expect_refusal(
      "date 2027-01-09\njoin PB8AB123 open 16t national",
      "line 2: PB8AB123 is already on the list",
    )
    expect run_command("undo 2027-01-08").exit_code == 0
    expect run_command("line").stdout.contains("No truck is waiting")
  })
}

test "the clerk can remove one of two spellings" with scenarios {
  with_book(book_with_double, () => {
    result = enter("""
      date 2027-01-09
      remove PB8AB123
      join PB08AB1230 open 16t national Imran Khan
      join PB80AB0123 open 16t national Ravi Yadav
      load L1 open/container 14t 310km national to Delhi
      """)
    expect result == CommandResult {
      stdout: """
        Turn list of 2027-01-09
        Rules: short-km 100, short-trips 2, refusals 3

        Outcomes and reports
          PB8AB123    removed from the list
          PB08AB1230  joins at the back
          PB80AB0123  joins at the back

        Allotments
          L1  14t to Delhi, 310km  PB08AB0123  Gurdev Singh

        Waiting, in order
          1  PB11AB1003  Mohan Lal   open 16t national
          2  PB08AB1230  Imran Khan  open 16t national
          3  PB80AB0123  Ravi Yadav  open 16t national

        Allotted
          PB08AB0123  Gurdev Singh  L1 of 2027-01-09  14t to Delhi, 310km  uses its turn

        """,
    }
  })
}

test "a truck that an old book lists twice refuses under both spellings, and is counted once"
    with scenarios {
  with_book(book_with_double, () => {
    load = "load L1 open 14t 310km national to Delhi"
    expect enter("date 2027-01-09\non-leave PB11AB1003\n{load}").exit_code == 0
    printed = enter("date 2027-01-10\nrefused PB08AB0123\n{load}").stdout
    expect printed.contains("L1  14t to Delhi, 310km  no truck")
    expect printed.contains("PB8AB123    declined the load")
    expect not printed.contains("Refusals counted")
  })
}

test "any call counts once against a truck that an old book lists twice" with scenarios {
  with_book(book_with_double, () => {
    loads = "load L1 open 14t 310km national to Delhi\nload L2 open 8t 45km state to Khanna"
    heading = each("2027-01-09 call 2", "2027-01-10")
    (first, second) = each(
      (loads, "refused PB08AB0123\nrefused PB8AB123"),
      ("", "{loads}\ndeclines PB08AB0123 L1 L2\ndeclines PB8AB123 L1 L2"),
    )
    expect enter("date 2027-01-09\non-leave PB11AB1003\n{first}").exit_code == 0
    expect enter("date {heading}\n{second}").stdout.count("refusal 1 of 3") == 1
  })
}

test "a truck that an old book lists twice withdraws its no under both spellings" with scenarios {
  with_book(book_with_double, () => {
    load = "load L1 open 14t 310km national to Delhi"
    first =
      "date 2027-01-09\non-leave PB11AB1003\n{load}\ndeclines PB08AB0123 L1\ndeclines PB8AB123 L1"
    expect enter(first).exit_code == 0
    expect enter("date 2027-01-09 call 2\nagain L1\naccepts PB8AB123 L1").stdout
      .contains("L1  14t to Delhi, 310km  PB08AB0123")
  })
}

test "a morning counts the spelling that's first in line" with scenarios {
  with_book(book_with_double_first, () => {
    expect enter(both_decline) == CommandResult {
      stdout: """
        Turn list of 2027-01-09
        Rules: short-km 100, short-trips 2, refusals 3

        Allotments
          L1  12t to Delhi, 310km  PB11AB1002  Harjit Kaur

        Passed over for L1
          PB08AB0123  declined the load
          PB8AB123    declined the load

        Refusals counted
          PB08AB0123  declined in its turn and took no load: refusal 1 of 3, keeps its place

        Waiting, in order
          1  PB08AB0123  Gurdev Singh  open 16t national  1 refusal
          2  PB8AB123    Gurdev Singh  open 16t national

        Allotted
          PB11AB1002  Harjit Kaur  L1 of 2027-01-09  12t to Delhi, 310km  uses its turn

        """,
    }
  })
}

test "a renamed load is kept from both spellings of a truck that an old book lists twice"
    with scenarios {
  with_book(book_with_double, () => {
    details = "open 14t 310km national to Delhi"
    expect enter("date 2027-01-09\non-leave PB11AB1003\nload L1 {details}").exit_code == 0
    expect enter("date 2027-01-10\nrefused PB08AB0123").exit_code == 0
    noon = "date 2027-01-10 call 2\nload L1B {details}\ndeclines PB08AB0123 L1B"
    expect enter(noon).stderr.contains(`Write "declines PB8AB123 L1B"`)
    expect enter("{noon}\ndeclines PB8AB123 L1B").stdout.contains("310km  no truck")
  })
}
