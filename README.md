# Whose Truck Goes Next

The members of a truck owners' union take loads in turn, and `turns` keeps their line from day to
day. Each morning the clerk writes a **sheet** with yesterday's outcomes, the trucks that are back
and the loads on offer. `turns` gives each load to the first truck that can and will carry it, and
prints a **report** with the allotments, the reason for every truck that was passed over, and the
new line. It saves the line in a file called the **book**.

## The first two mornings
Build the program, start a book, and enter Friday's sheet and then Saturday's:

    stet build -o tmp/turns
    tmp/turns start
    tmp/turns morning examples/friday.txt
    tmp/turns morning examples/saturday.txt

Friday's sheet lists the trucks, and its two loads go to Gurdev Singh and Harjit Kaur:

    date 2027-01-08

    # The first sheet lists the trucks in the order of the union's present line.
    join PB11AB1001 open 16t national Gurdev Singh
    join PB11AB1002 open 9t state Harjit Kaur
    join PB11AB1003 tanker 20t national Imran Khan
    join PB11AB1004 open 16t national Mohan Lal
    join PB11AB1005 open 18t national Ravi Yadav

    load F1 open 14t 310km national to Delhi
    load F2 open 8t 45km state to Khanna

By Saturday, Gurdev Singh's shipper has canceled and Harjit Kaur is back. There's one load, which
Gurdev Singh doesn't want:

    date 2027-01-09

    canceled PB11AB1001
    departed PB11AB1002
    back PB11AB1002

    load S1 open/container 15t 980km national to Indore
    declines PB11AB1001 S1

This is Saturday's report:

    Turn list of 2027-01-09
    Rules: short-km 100, short-trips 2, refusals 3

    Outcomes and reports
      PB11AB1001  canceled by the shipper: returns to its place
      PB11AB1002  departed with its load
      PB11AB1002  back from short trip 1 of this turn: keeps its place

    Allotments
      S1  15t to Indore, 980km  PB11AB1004  Mohan Lal

    Passed over for S1
      PB11AB1001  declined the load
      PB11AB1002  carries 9t, load is 15t
      PB11AB1003  body is tanker, load needs open or container

    Refusals counted
      PB11AB1001  declined in its turn and took no load: refusal 1 of 3, keeps its place

    Waiting, in order
      1  PB11AB1001  Gurdev Singh  open 16t national    1 refusal
      2  PB11AB1002  Harjit Kaur   open 9t state        1 short trip
      3  PB11AB1003  Imran Khan    tanker 20t national
      4  PB11AB1005  Ravi Yadav    open 18t national

    Allotted
      PB11AB1004  Mohan Lal  S1 of 2027-01-09  15t to Indore, 980km  uses its turn

## The daily work
Write the sheet, and run it with `--dry-run` to see whose turn it is without saving anything. Add a
`declines` for each driver who says no, and then enter it. If an entry is wrong, you're told its
line and nothing is saved.

### Writing a sheet
A sheet is a UTF-8 text file with one entry on each line. Capitals (A to Z) don't matter, and a line
that starts with `#` is a comment. It begins with its date, which has to be 1 to 28 days after the
book's. After a longer break, step forward with sheets that have only a date.

| Entry | Meaning |
|-|-|
| **Rules** | They last until they're changed. These are the starting values. |
| `rule short-km 100` | A trip of up to this distance is short. |
| `rule short-trips 2` | A truck keeps its place for this many short trips on one turn. |
| `rule refusals 3` | This many refusals, with no trip finished in between, lose a place. |
| **Outcomes** | |
| `departed TRUCK` | It left with its allotted load, and is away. |
| `canceled TRUCK` | The shipper canceled, before or after it left, or the truck broke down. It's waiting in its old place again, and needs no `back`. |
| `refused TRUCK` | It refused the load after it was allotted. That counts as a refusal. |
| **Reports** | |
| `back TRUCK` | It's back from a trip or from leave, and goes to the back unless the trip kept its place. |
| `on-leave TRUCK` | It's away until it reports back, as after a breakdown. |
| `join TRUCK open 16t national Gurdev Singh` | It's new, and has this body, capacity, permit and owner. The owner may be left out. |
| `amend TRUCK open 16t state Gurdev Singh` | It gets these details, and keeps its place. |
| `remove TRUCK` | It has left the union. |
| **Loads** | |
| `load L1 open/container 12t 310km national to Delhi` | A load has a name, the bodies that will do, a weight, a distance, the permit needed and a destination. |
| `again L1` | A later call offers one of today's loads again. |
| `declines TRUCK L1 L2` | It's unwilling to carry these loads. |
| `accepts TRUCK L1 L2` | At a later call, it takes back any no that it has given today to these loads. |

However the sheet is arranged, the four groups are applied in that order, and each group in the
order written. So list trucks in the order that they reported, and loads in the order that they're
to be called. Write a truck's number without spaces, as `PB11AB1234` or `pb-11-ab-1234`. The bodies
are open, container, tanker, tipper, trailer and reefer. A permit is `state` or `national`.

Each load goes to the first waiting truck that has one of its bodies, enough capacity and the
permit, and hasn't said no to it. A truck that declines a load in its turn, and takes no other on
that sheet, gets one refusal. A truck that's entered as `refused` is taken to decline that load, and
may take any other. NOTES.md has the finer points.

A load can't be offered again while a truck has it, or on the day that the truck reports back,
unless that truck is entered as `canceled` or `refused`. A name such as L1 can be used daily for
different loads.

### Later in the day
Each sheet is one **call**, and the morning is call 1. News that comes in after it goes on a later
call's sheet, which begins with the date and the next call's number. It can have any entry but
`rule`, and only its own loads are called. On Saturday at noon the clerk writes:

    date 2027-01-09 call 2

    # Mohan Lal has backed out, and the mill has phoned with another load.
    refused PB11AB1004
    again S1
    load S2 open 9t 60km state to Moga

The first command below enters it, and prints what's in examples/noon.out. S1 goes to Ravi Yadav,
since Gurdev Singh's no still stands.

    tmp/turns later examples/noon.txt   # takes --dry-run too
    tmp/turns line                      # prints the line as it stands
    tmp/turns report                    # prints the last call's report again
    tmp/turns report --call 1           # prints the morning's
    tmp/turns undo 2027-01-09 --call 2  # takes call 2 back
    tmp/turns undo 2027-01-09           # takes the morning back

These rules hold until the next morning:
- **A name means one load.** Use `again` for a load that was offered earlier today, once on a sheet,
  and another name for a new one.
- **A no stands.** A truck that has declined or refused a load is passed over for it at every later
  call, whether or not the load reached it before.
- **A truck gets one refusal at most.** After that, a `refused` says "already counted today", and a
  decline gets no row under "Refusals counted".
- **A driver can change his mind.** `accepts PB11AB1001 S1` withdraws his noes to S1, even a
  `declines` on the same sheet, until he says no at another call. The truck has to be waiting once
  the outcomes and reports are applied, and the sheet has to call the load. A counted refusal stays
  counted, and the report has no row for the entry, which may have nothing to withdraw. If the same
  sheet says that he `refused` the load, he can only have it from the next call on.
- **A renamed load needs an answer.** An earlier day's load has to be renamed if today has used its
  name. If a waiting truck refused it today, and that no stands, a later sheet's `load` needs a
  `declines` or an `accepts` from that truck for the new name.

### Putting things right
To correct a call, undo it and enter the mended sheet. Only the last call can be undone, so go back
one by one. Once a morning is undone, the day before takes no more calls. The book keeps only the
last day's calls, so keep the sheets and reports as the union's record.

The book is turns.json, unless `--book FILE` names another. The exit code is 1 if a sheet or an undo
is refused or there's no report to print, 2 for trouble with a file or the command line, and 3 if
the command was carried out but its output was lost.

## Limits
**Dates.** The clock isn't consulted, so a wrong date is accepted if it's within the 28 days, and a
book's first sheet may have any date. Undo it before the next morning is entered.

**Truck numbers.** `PB8AB123` can't join while `PB08AB0123` is listed, since they differ only by
leading zeros. A number is printed as it joined, and every other entry needs those zeros. A wrong,
missing or swapped character makes another truck, as does the letter O for a zero. Hyphens are
dropped first, so `PB-08-0123` and `PB-8-123` can both join, while `PB-1-1234` and `PB-11-234` are
taken as one truck.

**The same load.** Two loads are the same if they have the same name, bodies (in any order), weight,
distance, permit and destination. Each is printed as it was written, but these differences in a name
or a destination are ignored, even for a load that's in the book already:
- Capitals A to Z don't matter, and nor do spaces that are repeated or at the ends.
- U+00A0, U+2000 to U+200A and U+202F count as ordinary spaces.
- U+00AD, U+200B to U+200D, U+2060 and U+FEFF, which can't be seen, are left out.

**Repeated loads.** A load gets a second truck if it's offered under another name, even on the same
sheet, or with any detail changed, such as `311km` for `310km` or `# urgent` after the destination.
It also does if its truck reported back on an earlier day, since the book keeps no older jobs.

**Refused loads.** A refusal is remembered only on its own day, and only for the same load. On a
later day, or with any detail changed, the load can go back to that truck unless there's a
`declines`. A new name is noticed only on an earlier day's load, and only in a later sheet's `load`,
so mornings and `again` aren't checked. A load that's been offered today is today's, and `again` is
the way to call it. A truck that refuses it isn't asked about a renamed copy.

**Edited books.** The book is checked on every run. If it's malformed, or lists a number twice in one
spelling, it's refused and left alone. `report` and `later` also refuse a line that doesn't follow
from the day's sheets. Other edits made by hand aren't noticed.

**Size.** A morning with 10,000 trucks and 1,000 loads takes about a second. If every load passes
over most of them, it takes about 4 seconds and 2 GB of memory, and the report is 500 MB. A call at
which all 10,000 take back their noes to 20 loads takes about 12 seconds, and one at which 1,000
trucks each decline 1,000 renamed loads about 35. `later`, `report` and undoing a later call work
the day out again from its sheets. So each takes about as long as the day's calls together, or twice
that for `report --call`.

### After an upgrade
Old books still open. Once this version has entered a call, versions that don't mark their days
`counts_spellings_once` can't open the book.

**An old book may list a truck under two spellings,** and nothing warns of it. They take turns as
two trucks until the clerk removes one. So the truck can get two loads, or a load that the same
sheet declines under its other spelling.

**An older day may not be worked out again.** Some versions counted a refusal against each spelling.
So if an unmarked day's morning has a `refused` or a `declines` under two spellings of one truck,
`report`, `later` and undoing a later call exit with 2 and change nothing. Undo the day and enter it
again, or go on to the next morning. Days that this version begins have no such limit.

**That limit is on two spellings only.** This version may refuse another of an older day's sheets,
or allot or count it differently, as when two loads differ only by unseen characters. If the line
then differs, `report` and `later` say that it doesn't follow from the last sheet. The other
commands work, but undoing a later call leaves what this version makes of the day's other sheets,
which can move a load to another truck.

**A whole day can always be taken back.** If the last call is a later one that can't be undone,
`undo DATE` leaves the book as undoing the morning would. It prints, say,
`Took back all 4 calls of 2027-01-09.`

## What's proved, and what's only tested
The twelve rules in NOTES.md are proved of every call, for every line and every sheet once it has
been read, in this form:
1. The loads are called in order, and none goes past a truck that's waiting, eligible and willing,
   and hasn't taken an earlier one. A truck is unwilling only as rule 8 says, and an `accepts`
   withdraws every no that it has given to that load, for the later calls too.
2. A load goes only to such a truck, which ends the call with it. A truck that has a job keeps it,
   and gets no other, until it's entered as canceled, refused or back.
3. Each waiting truck that a load goes past is given a reason, and the reason is true.
4. Each truck's number is on the list once, and only its own entries and the load that it takes
   decide whether it's listed, and its owner, vehicle and status. A `join` is allowed exactly when
   no number that's then listed is the same, leading zeros aside.
5. From a truck's allotment until its job ends, no truck that was behind it, or joins later, gets
   ahead of it. If the shipper cancels, it waits in that place for the same call's loads, unless
   that sheet also has an `on-leave` or a `remove` for it. A refusal that's counted after those
   loads can still cost it the place, even one for a no that it gave earlier that day.
6. Nobody overtakes a truck that began the call listed, unless it's removed, comes back from leave
   or from a trip that used its turn, or reaches the limit on refusals. A job keeps a place exactly
   when it's short and the truck is under the limit on short trips. Only `rule` changes the limits.
7. The book gets a whole call or doesn't change, and a dry run writes no file. A morning's sheet is
   accepted exactly when its date is allowed, each entry suits what its truck is doing, and rules 4
   and 10 allow its joins and loads. A later sheet has to be the day's next call, and to have the
   answers that rule 9 asks for.
8. No load goes to a truck that has declined or refused it today, unless that truck's own `accepts`
   has withdrawn the no. It never goes to one that the same sheet says refused it.
9. If a truck refused an earlier day's load today, and that no stands, a later sheet's `load` that
   differs from it only in name goes to that truck only if the sheet has its `accepts`.
10. Apart from rule 9, a load may be offered exactly when every truck that began the call with the
    same load is entered as canceled or refused, and none has delivered it today. If the sheet
    offers it once, only its taker ends the call with it. Two loads are the same exactly when they
    differ only in the ways that are listed above.
11. A refusal is counted only if the truck refused its allotment, or declined a load in its turn and
    took no other. Its count rises by one a day at most, and once it's been counted, no later call
    that day reports another refusal or sends it to the back for one.
12. If the book keeps a day, either its last call or the whole day can be undone, and the day goes
    at once exactly when the sheets before its last can't be worked out again. Undoing a later call
    drops just its sheet, and undoing a morning puts back the line, the rules and the date. An
    unmarked day whose morning has a no under two spellings is never printed again, added to or
    undone in part.

If an old book lists a truck under two spellings, those rules treat them as two trucks. But rules 9
and 11, a `refused`, an `accepts` and an earlier call's `declines` are proved to cover both.

Each step on the line is also proved alone, to change just what it should and no other truck. So
joining, leave, a trip that used its turn and a refusal at the limit are proved to end at the back.

The proofs don't show that a command never crashes, and these things are only tested:
- Reading a sheet is tested. That includes which load an `again` calls, the rules on names, that no
  load is offered twice on one sheet, and which entries a morning or a later call can't have.
- The wording of reports and messages is tested, with the trucks, lines and dates that they name.
- A separate model checks that a call counts every refusal that it should, keeps and clears both
  counts rightly, and sends the right trucks to the back in the right order. It compares whole
  reports over generated weeks, with later calls, wrong entries, dry runs and undos.
- Tests check which of two spellings is counted, and that the other's count stays as it was.
- Tests check that a book reads back as it was saved, and that no sheet is left out when a day is
  worked out again. They check that a day with later calls is printed again as it first was, and
  that undoing one puts back the line, though both can fail after an upgrade.
- Saving whole or not at all is tested through simulated kills, power cuts and disk failures, and
  with two commands at once.

## For the next programmer
Start at `hold` in src/calls.stet, which holds one call and claims the rules in the terms of
src/promises.stet. src/day.stet carries the claims from call to call, and src/book.stet into the
book. The tests in src/scenes/ run the real commands, and src/token_model.tests is the model. Run
`stet prove --thorough` and `stet test --thorough --scripts` before a change lands.
