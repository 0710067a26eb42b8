# Whose Truck Goes Next

`turns` keeps a truck owners' union's turn list from day to day. Each morning the clerk writes a
sheet with yesterday's outcomes, the trucks reporting back and the loads on offer. `turns` applies
it to the saved line, and prints the allotments, the reason for every truck that was passed over,
and the new line. Loads and refusals that come in after that go on the sheet of a later call.

## Running it
Build it with `stet build -o tmp/turns`. Then:

    tmp/turns start                                    # makes the book, turns.json
    tmp/turns morning examples/friday.txt              # five trucks join, and two get loads
    tmp/turns morning examples/saturday.txt --dry-run  # prints the report, and saves nothing
    tmp/turns morning examples/saturday.txt            # prints what's in examples/saturday.out
    tmp/turns later examples/noon.txt                  # call 2: prints what's in examples/noon.out
    tmp/turns line                                     # the line as it stands
    tmp/turns report                                   # the last call's report again
    tmp/turns report --call 1                          # the morning's report again
    tmp/turns undo 2027-01-09 --call 2                 # takes call 2 back
    tmp/turns undo 2027-01-09                          # takes the morning back

Use a dry run to see whose turn it is, add a `declines` entry for each driver who says no, and then
enter the sheet. To correct a call, undo it and enter the mended sheet. Only the last call can be
undone, so go back one by one (but see "After an upgrade"). Once a morning is undone, the day before
takes no more calls. The book only keeps the last day's calls, so keep the sheets and reports as the
union's record. `--book FILE` names another book.

The exit code is 1 if a sheet or an undo is refused or there's no report to print, 2 for trouble
with a file or the command line, and 3 if the command was carried out but its output was lost.

## The sheet
A sheet is a UTF-8 text file with one entry on each line. Capitals (A to Z) don't matter, and a line
that starts with `#` is a comment. If any entry is wrong, its line is reported and nothing is saved.

A morning's sheet begins with its date, which has to be 1 to 28 days after the book's. After a
longer break, step forward with sheets that have only a date. A book's first sheet may have any
date.

| Entry | Meaning |
|-|-|
| `date 2027-01-09` | |
| **Rules** | They last until they're changed. These are the starting values. |
| `rule short-km 100` | A trip of up to this distance is short. |
| `rule short-trips 2` | A truck keeps its place for this many short trips on one turn. |
| `rule refusals 3` | This many refusals, with no trip finished in between, lose a place. |
| **Outcomes** | |
| `departed TRUCK` | It left with its allotted load, and is away. |
| `canceled TRUCK` | The shipper canceled, before or after it left, or the truck broke down. It's waiting in its old place again, and needs no `back`. |
| `refused TRUCK` | It refused the load after it was allotted. That counts as a refusal. |
| **Reports** | |
| `back TRUCK` | It's back from a trip or from leave, and goes to the back unless the trip kept its place. |
| `on-leave TRUCK` | It's away until it reports back. |
| `join TRUCK open 16t national Gurdev Singh` | A new truck, with its body, capacity, permit and, if you like, its owner. |
| `amend TRUCK open 16t state Gurdev Singh` | Replaces all of those details, and keeps its place. |
| `remove TRUCK` | It has left the union. |
| **Loads** | |
| `load L1 open/container 12t 310km national to Delhi` | A name, the bodies that will do, the weight, the distance, the permit needed and the destination. |
| `again L1` | At a later call only: calls a load that an earlier call offered today. |
| `declines TRUCK L1 L2` | It's unwilling to carry these loads. |
| `accepts TRUCK L1 L2` | At a later call only: it takes back any no that it has given today to these loads. |

However the sheet is arranged, the four groups are applied in that order, and each group in the
order written. So list trucks in the order that they reported, and loads in the order that they're
to be called. Write a truck's number without spaces, as `PB11AB1234` or `pb-11-ab-1234`. The bodies
are open, container, tanker, tipper, trailer and reefer. A permit is `state` or `national`.

A `join` is refused if its number matches a listed one, once hyphens are dropped and each run of
digits is read as a number. So `PB8AB123` can't join while `PB08AB0123` is listed. Numbers are
printed as they joined, and every other entry needs the zeros as they're listed.

Each load goes to the first waiting truck that has one of its bodies, enough capacity and the
permit, and hasn't declined it. A truck that declines a load in its turn, and takes no other at that
call, gets one refusal. NOTES.md has the finer points.

Two loads are **the same** if they have the same name, bodies (in any order), weight, distance,
permit and destination. In the name and the destination, even of a load that's in the book already:
- Capitals A to Z don't matter.
- U+00AD, U+200B to U+200D, U+2060 and U+FEFF, which can't be seen, are ignored.
- U+00A0, U+2000 to U+200A and U+202F are ordinary spaces, and spaces at the ends, or repeated,
  don't matter.

Any other difference still makes another load, such as `# urgent` after the destination. Each load
is printed as it was written.

If a sheet enters a truck as `refused` and offers the same load, the truck is taken to decline it,
with no second refusal, even if the sheet has an `accepts` for it. It may take any other load.

A sheet is refused if it offers the same load as a truck had, allotted or away, when the morning
began, unless it enters that truck as `canceled` or `refused`. That holds even if the truck reports
back on that sheet. Another name is only for a separate consignment, since it gets a truck of its
own. A name such as L1 can be used daily for different loads.

## A day with a later call
The morning is call 1. On Saturday morning above, Gurdev Singh declined S1, and it went to Mohan
Lal. At noon the clerk writes examples/noon.txt:

    date 2027-01-09 call 2

    # Mohan Lal has backed out, and the mill has phoned with another load.
    refused PB11AB1004
    again S1
    load S2 open 9t 60km state to Moga

`turns later` takes `--dry-run` and `--book` as `morning` does. Its report begins:

    Turn list of 2027-01-09, call 2
    Rules: short-km 100, short-trips 2, refusals 3

    Outcomes and reports
      PB11AB1004  refused its allotment: refusal 1 of 3, keeps its place

    Allotments
      S1  15t to Indore, 980km  PB11AB1005  Ravi Yadav
      S2  9t to Moga, 60km      PB11AB1001  Gurdev Singh

    Passed over for S1
      PB11AB1001  declined the load
      PB11AB1002  carries 9t, load is 15t
      PB11AB1003  body is tanker, load needs open or container
      PB11AB1004  declined the load

A later sheet begins with the book's date and the next call's number. It takes every entry but
`rule`, and is applied to the line as the last call left it. Only its own loads are called, so
nobody's load changes unless the sheet enters that truck as `canceled`, `refused` or `back`.

Until the next morning:
- **A name means one load.** A `load` can't have a name that was offered earlier today. `again`
  needs such a name, and can have it once on a sheet.
- **A load has one truck.** `load` and `again` are refused if a truck has had the same load at any
  time today, even one that's back, unless it was entered as `canceled` or `refused` for that load.
- **A no stands.** A truck that was entered as declining or refusing a load is taken to decline the
  same load at every later call, whether or not the load reached it before. Only its own `accepts`
  ends that.
- **A renamed load needs an answer.** An earlier day's load has to be renamed if today has used its
  name. So a `load` that differs only in name from an earlier day's is refused if a truck was
  entered today as refusing that one, its no still stands, and it's waiting once the outcomes and
  reports are applied. Add a `declines` for that truck and the new name if it's the load that he
  refused, or an `accepts` if he'll take it. Mornings and `again` aren't checked.
- **A truck gets one refusal at most.** After that, a `refused` frees it and says "already counted
  today", and a decline gets no row under "Refusals counted".

## Taking back a no
Suppose that Ravi Yadav's truck breaks down, and Gurdev Singh's shipper cancels. Gurdev Singh now
wants S1 after all:

    date 2027-01-09 call 3
    canceled PB11AB1005
    on-leave PB11AB1005
    canceled PB11AB1001
    again S1
    accepts PB11AB1001 S1

`accepts` withdraws the truck's declines and refusals of those loads. It's then called in its turn,
like any other, and still has to be eligible. That lasts for the rest of the day, unless it says no
again at a call after this one. A refusal that has been counted stays counted, the report has no row
for the entry, and undoing the call brings the no back. With nothing to withdraw, it does nothing.

Each name has to be a load that the sheet calls, and the truck has to be waiting once the outcomes
and reports are applied. A `declines` on the same sheet is withdrawn too. But a truck isn't given a
load on the sheet that says it `refused` it, so that withdrawal only holds from the next call on.

## After an upgrade
`report`, `later` and undoing a later call work the day out again from its sheets. An old book may
list a truck under two spellings, and some earlier versions counted a refusal against each. The book
doesn't say which version entered a day that it hasn't marked `counts_spellings_once`. So if such a
day's morning has a `refused` or a `declines` under each of two spellings of one truck, those three
commands exit with 2 and change nothing. Undo the day and enter it again, or go on to the next
morning. Days that this version begins have no such limit. Once it has entered a call, earlier
versions can't open the book.

That limit is only on two spellings. This version may also refuse another of an older day's sheets,
or allot or count it differently, as when two loads differ only by characters that can't be seen.
If the line then differs, `report` and `later` say that it doesn't follow from the last sheet. The
other commands work, but undoing a later call leaves what this version makes of the day's other
sheets, which can move a load to another truck.

Whenever the last call is a later one that can't be undone, for that reason or because the day's
other sheets would now be refused, `undo DATE` takes back the whole day. It leaves the book as
undoing the morning would, and prints, say, `Took back all 4 calls of 2027-01-09.`

## Slips that go unnoticed
- **Spellings.** A wrong, missing or swapped character makes another truck, as does the letter O for
  a zero. Hyphens are dropped first, so a zero after a hyphen between digits isn't a leading one:
  `PB-08-0123` and `PB-8-123` can both join. For the same reason, `PB-1-1234` and `PB-11-234` are
  taken as one truck. Nothing warns of two spellings that are in a book already.
- **Refused loads.** A refusal is remembered only on its own day, and only for the same load. If
  the load is offered on a later day, or with any detail changed, it can go back to that truck
  unless there's a `declines`. A new name is noticed only on an earlier day's load, and only in a
  later sheet's `load`. A load that's been offered today is today's, and `again` is the way to call
  it, so a truck that refuses it isn't asked about a renamed copy.
- **Repeated loads.** A load gets a second truck if it's offered under another name, even on the
  same sheet, or with any detail changed, such as `New Delhi` for `Delhi` or `311km` for `310km`. It
  also does if its truck reported back on an earlier day, since the book keeps no older jobs.
- **Dates.** The clock isn't consulted, so a wrong date is accepted on a book's first sheet, or if
  it's within the 28 days. Undo it before the next morning is entered.

## What's proved, and what's tested
These are proved of a whole call, the morning or a later one, for every line and every sheet once it
has been read. They share two gaps:
- A later call, and the undoing of one, work the day out again from its saved sheets. It's only
  tested that none of those sheets is left out.
- If an old book lists a truck under two spellings, they take turns as two trucks until the clerk
  removes one. So it can get two loads, or a load that the same sheet declines under its other
  spelling. Withdrawals, rules 9 and 11 and the rest of rule 8 do hold across spellings.

The rules are numbered as in NOTES.md:
1. The loads are called in order, and none goes past a truck that's waiting, eligible and willing,
   and hasn't taken an earlier one. A truck is unwilling only as rule 8 says, and an `accepts`
   withdraws every no that it has given to that load, for the later calls too.
2. A load goes only to such a truck, which ends the call with it. A truck that has a job keeps it,
   and gets no other, until it's entered as canceled, refused or back.
3. Each waiting truck that a load goes past is given a reason, and the reason is true.
4. Each truck's number is on the list once, and only its own entries and the load that it takes
   decide its owner, vehicle and status. A `join` is allowed exactly when no number that's then
   listed is the same, leading zeros aside.
5. From a truck's allotment until its job ends, no truck that was behind it, or joins later, gets
   ahead of it. If the shipper cancels, it waits in that place for the same call's loads, unless
   that sheet also has an `on-leave` or a `remove` for it. A refusal that's counted after those
   loads can still cost it the place, even one for a no that it gave earlier that day.
6. Nobody overtakes a truck that began the call listed, unless it's removed, comes back from leave
   or from a trip that used its turn, or reaches the limit on refusals. A job keeps a place exactly
   when it's short and the truck is under the limit on short trips. Only `rule` changes the limits.
7. The book gets a whole call or doesn't change, and a dry run writes no file. A morning's sheet is
   accepted exactly when its date is allowed, each entry suits what its truck is doing, and rules 4
   and 10 allow its joins and loads. A later sheet has to be the day's next call, and to have the
   answers that rule 9 asks for.
8. No load goes to a truck that has declined or refused it today, unless that truck's own `accepts`
   has withdrawn the no. It never goes to one that the same sheet says refused it.
9. If a truck refused an earlier day's load today, and that no stands, a later sheet's `load` that
   differs from it only in name goes to that truck only if the sheet has its `accepts`.
10. Apart from rule 9, a load may be offered exactly when every truck that began the call with the
    same load is entered as canceled or refused, and none has delivered it today. If the sheet
    offers it once, only its taker ends the call with it. Two loads are the same exactly when they
    differ only in the ways that are listed above.
11. A refusal is counted only if the truck refused its allotment, or declined a load in its turn and
    took no other. Its count rises by one a day at most, and once it's been counted, no later call
    that day reports another refusal or sends it to the back for one.
12. If the book keeps a day, its last call can be undone, and that drops just its sheet. Undoing a
    morning puts back the line, the rules and the date. The whole day goes at once exactly when the
    sheets before its last can't be worked out again. An older day whose morning has a no under two
    spellings is never printed again, added to or undone in part.

The claims are on `hold` in src/calls.stet. Those on what a day remembers are in src/day.stet and
src/memory.stet, and rules 7 and 11 have more in src/book.stet and src/main.stet. Rule 10 has more
in src/loads.stet and src/looks.stet, and rule 12's are in src/book.stet.

Proved of each step alone, in src/line.stet: what it changes, and that no other truck changes or
moves. So joining, leave, a trip that used its turn and a refusal at the limit end at the back, and
the counts of refusals and short trips rise and clear as NOTES.md says.

The proofs stop at the sheet's text, the report's text and the book's file. They also don't show
that a command never crashes. Only tested:
- Reading the sheet, including which entries are an `again` and which load each calls, that a sheet
  can't offer one name or load twice, the other rules on names, and refusing `rule` at a later call
  and `accepts` on a morning.
- Wording the report, including its lists of trucks and of what happened.
  Likewise the line, the truck, the dates and the advice that a refusal's message gives, and what an
  undo prints.
- That a call counts every refusal that it should, keeps the count of short trips right, and
  clears both counts when it should. Also that it sends to the back every truck that it should, and
  in the right order, and that an `accepts` leaves a counted refusal on the truck.
- Those are compared, by the whole report, with a separate model, over generated weeks of mornings
  and days of up to seven calls. The sheets are in mixed order and some have a wrong entry. Shorter
  runs go through the real commands, with dry runs, undos and reprints.
- That a book reads back as it was saved, that a day with later calls is printed again as it first
  was, and that an undo of a later call puts back the line from before it. The last two can fail
  for a day that an earlier version entered, if this one would allot it differently: see above.
- Which spelling is counted if an old book lists a truck twice, and that the other's count stays as
  it was.
- Saving a call or an undo whole or not at all, through simulated kills, power cuts and disk
  failures, and with two commands at once.
- Size: a morning with 10,000 trucks and 1,000 loads takes about a second. If every load passes over
  most of them, it takes about 4 seconds and 2 GB of memory, and the report is 500 MB. `later`,
  `report` and undoing a later call work the day out again from its sheets, so each takes about as
  long as the day's calls together, or twice that for `report --call`. A call at which all 10,000
  trucks take back their noes to 20 loads takes about 12 seconds, and one at which 1,000 trucks
  each decline 1,000 renamed loads about 35.

Checked on every run: a book that's malformed, or lists a number twice in one spelling, is refused
and left alone. `report` and `later` also check that the saved line follows from the day's sheets.
Other edits made to the book by hand aren't noticed.
