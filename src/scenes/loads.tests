// Loads that are offered again: refused, repeated, renamed or pasted.
import server/scenarios { CommandResult }
import ./clerk {
  after_sheets, enter, expect_refusal, four_owners, renamed_at_noon, with_four_trucks,
  with_two_loads_named_l1,
}

test "a refused load doesn't go back to the truck that refused it" with scenarios {
  with_four_trucks(() => {
    result = enter("""
      date 2027-01-09
      refused PB08AB0123
      load L1 container/open 14.0t 310km national to DELHI
      load L3 open 15t 980km national to Indore
      """)
    expect result == CommandResult {
      stdout: """
        Turn list of 2027-01-09
        Rules: short-km 100, short-trips 2, refusals 3

        Outcomes and reports
          PB08AB0123  refused its allotment: refusal 1 of 3, keeps its place

        Allotments
          L1  14t to DELHI, 310km   PB11AB1003  Mohan Lal
          L3  15t to Indore, 980km  PB08AB0123  Gurdev Singh

        Passed over for L1
          PB08AB0123  declined the load

        Waiting, in order
          1  PB11AB1004  Ravi Yadav  open 16t national

        Allotted
          PB08AB0123  Gurdev Singh  L3 of 2027-01-09  15t to Indore, 980km  uses its turn
          PB11AB1002  Harjit Kaur   L2 of 2027-01-08  8t to Khanna, 45km    keeps its place
          PB11AB1003  Mohan Lal     L1 of 2027-01-09  14t to DELHI, 310km   uses its turn

        """,
    }
  })
}

test "a truck can get another load of the name that it refused, or a load that was canceled"
    with scenarios {
  with_four_trucks(() => {
    result = enter("""
      date 2027-01-09
      refused PB08AB0123
      canceled PB11AB1002
      load L1 open/container 14t 310km national to Jaipur
      load L2 open 8t 45km state to Khanna
      """)
    expect result == CommandResult {
      stdout: """
        Turn list of 2027-01-09
        Rules: short-km 100, short-trips 2, refusals 3

        Outcomes and reports
          PB08AB0123  refused its allotment: refusal 1 of 3, keeps its place
          PB11AB1002  canceled by the shipper: returns to its place

        Allotments
          L1  14t to Jaipur, 310km  PB08AB0123  Gurdev Singh
          L2  8t to Khanna, 45km    PB11AB1002  Harjit Kaur

        Waiting, in order
          1  PB11AB1003  Mohan Lal   open 16t national
          2  PB11AB1004  Ravi Yadav  open 16t national

        Allotted
          PB08AB0123  Gurdev Singh  L1 of 2027-01-09  14t to Jaipur, 310km  uses its turn
          PB11AB1002  Harjit Kaur   L2 of 2027-01-09  8t to Khanna, 45km    keeps its place

        """,
    }
  })
}

test "a load that's left in a copy of yesterday's sheet doesn't get a second truck" with scenarios {
  with_four_trucks(() => {
    expect_refusal(
      "date 2027-01-09\ndeparted PB08AB0123\nload L1 open/container 14t 310km national to Delhi",
      "line 3: L1 has already been allotted to PB08AB0123. "
        + `"canceled PB08AB0123" or "refused PB08AB0123" frees it, `
        + "and another name is only for a separate consignment",
    )
    expect_refusal(
      "date 2027-01-09\ndeparted PB11AB1002\nback PB11AB1002\nload L2 open 8t 45km state to Khanna",
      "line 4: L2 has already been allotted to PB11AB1002. A new load just like it needs another name",
    )
  })
}

test "a clerk who forgets a `refused` is told how to free the load" with scenarios {
  with_two_loads_named_l1(() => {
    expect enter("{renamed_at_noon}\n{two_answers}").exit_code == 0
    advice = `line 2: L1 has already been allotted to PB11AB1002. "canceled PB11AB1002" or `
      + `"refused PB11AB1002" frees it, and another name is only for a separate consignment`
    expect_refusal("date 2027-01-09 call 3\nagain L1", advice)
    expect_refusal(
      "date 2027-01-09 call 3\nload L1 open 9t 500km state to Jaipur",
      advice + `. L1 was offered earlier today, and "again L1" calls that load`,
    )
  })
}

const two_answers = """
  load L2 open 9t 300km state to Delhi
  declines PB11AB1001 L1B
  accepts PB11AB1001 L2
  """

test "a refused load that has to be renamed doesn't go straight back to its truck" with scenarios {
  with_two_loads_named_l1(() => {
    expect_refusal(
      renamed_at_noon,
      "line 3: L1B is just like an earlier day's load that PB11AB1001 refused today. "
        + `Write "declines PB11AB1001 L1B" or "accepts PB11AB1001 L1B"`,
    )
    expect enter("{renamed_at_noon}\n{two_answers}") == CommandResult {
      stdout: """
        Turn list of 2027-01-09, call 2
        Rules: short-km 100, short-trips 2, refusals 3

        Outcomes and reports
          PB11AB1001  refused its allotment: refusal 1 of 3, keeps its place

        Allotments
          L1B  9t to Delhi, 300km  PB11AB1003  Imran Khan
          L2   9t to Delhi, 300km  PB11AB1001  Gurdev Singh

        Passed over for L1B
          PB11AB1001  declined the load

        Waiting, in order
          1  PB11AB1004  Mohan Lal  open 16t national

        Allotted
          PB11AB1001  Gurdev Singh  L2 of 2027-01-09   9t to Delhi, 300km   uses its turn
          PB11AB1002  Harjit Kaur   L1 of 2027-01-09   9t to Jaipur, 500km  uses its turn
          PB11AB1003  Imran Khan    L1B of 2027-01-09  9t to Delhi, 300km   uses its turn

        """,
    }
  })
}

test "a space that can't be seen doesn't send a second truck, or bring back a refused load"
    with scenarios {
  after_sheets([], () => {
    load = "load L1 open 9t 300km state to"
    expect enter("{four_owners}\n{load} New\u{a0}Delhi\u{200b}").stdout
      .contains("9t to New\u{a0}Delhi\u{200b}, 300km")
    expect_refusal(
      "date 2027-01-09\ndeparted PB11AB1001\n{load} \u{feff}New \u{202f}Del\u{ad}hi\u{a0}",
      `line 3: L1 has already been allotted to PB11AB1001. "canceled PB11AB1001" or `
        + `"refused PB11AB1001" frees it, and another name is only for a separate consignment`,
    )
    expect enter("date 2027-01-09\nrefused PB11AB1001\n{load} New Delhi") == CommandResult {
      stdout: """
        Turn list of 2027-01-09
        Rules: short-km 100, short-trips 2, refusals 3

        Outcomes and reports
          PB11AB1001  refused its allotment: refusal 1 of 3, keeps its place

        Allotments
          L1  9t to New Delhi, 300km  PB11AB1002  Harjit Kaur

        Passed over for L1
          PB11AB1001  declined the load

        Waiting, in order
          1  PB11AB1001  Gurdev Singh  open 16t national  1 refusal
          2  PB11AB1003  Imran Khan    open 16t national
          3  PB11AB1004  Mohan Lal     open 16t national

        Allotted
          PB11AB1002  Harjit Kaur  L1 of 2027-01-09  9t to New Delhi, 300km  uses its turn

        """,
    }
  })
}
