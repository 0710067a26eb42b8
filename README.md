# Whose Truck Goes Next

`turns` keeps a truck owners' union's turn list from day to day. Each morning the clerk writes a
sheet with yesterday's outcomes, the trucks reporting back and the loads on offer. `turns` applies
it to the saved line, and prints the allotments, the reason for every truck that was passed over,
and the new line.

## Running it
Build it with `stet build -o tmp/turns`. Then:

    tmp/turns start                                    # makes the book, turns.json
    tmp/turns morning examples/friday.txt              # five trucks join, and two get loads
    tmp/turns morning examples/saturday.txt --dry-run  # prints the report, and saves nothing
    tmp/turns morning examples/saturday.txt            # prints what's in examples/saturday.out
    tmp/turns line                                     # the line as it stands
    tmp/turns report                                   # the last morning's report again
    tmp/turns undo 2027-01-09                          # takes the last morning back

Use a dry run to see whose turn it is, add a `declines` entry for each driver who says no, and then
enter the sheet. To correct a morning, or to add a late load, undo it and enter the mended sheet.
The book only keeps the last morning, so keep the sheets and reports as the union's record.
`--book FILE` names another book.

The exit code is 1 if a sheet or an undo is refused or there's no report to print, 2 for trouble
with a file or the command line, and 3 if the command was carried out but its output was lost.

## The sheet
A sheet is a UTF-8 text file with one entry on each line. Capitals (A to Z) don't matter, and a line
that starts with `#` is a comment. If any entry is wrong, its line is reported and nothing is saved.

It begins with its date, which has to be 1 to 28 days after the book's. After a longer break, step
forward with sheets that have only a date. A book's first sheet may have any date.

| Entry | Meaning |
|-|-|
| `date 2027-01-09` | |
| **Rules** | They last until they're changed. These are the starting values. |
| `rule short-km 100` | A trip of up to this distance is short. |
| `rule short-trips 2` | A truck keeps its place for this many short trips on one turn. |
| `rule refusals 3` | This many refusals, with no trip finished in between, lose a place. |
| **Outcomes** | |
| `departed TRUCK` | It left with its allotted load, and is away. |
| `canceled TRUCK` | The shipper canceled, before or after it left, or the truck broke down. It's waiting in its old place again, and needs no `back`. |
| `refused TRUCK` | It refused the load after it was allotted. That counts as a refusal. |
| **Reports** | |
| `back TRUCK` | It's back from a trip or from leave, and goes to the back unless the trip kept its place. |
| `on-leave TRUCK` | It's away until it reports back. |
| `join TRUCK open 16t national Gurdev Singh` | A new truck, with its body, capacity, permit and, if you like, its owner. |
| `amend TRUCK open 16t state Gurdev Singh` | Replaces all of those details, and keeps its place. |
| `remove TRUCK` | It has left the union. |
| **Loads** | |
| `load L1 open/container 12t 310km national to Delhi` | A name, the bodies that will do, the weight, the distance, the permit needed and the destination. |
| `declines TRUCK L1 L2` | It's unwilling to carry these loads. |

However the sheet is arranged, the four groups are applied in that order, and each group in the
order written. So list trucks in the order that they reported, and loads in the order that they're
to be called. Write a truck's number without spaces, as `PB11AB1234` or `pb-11-ab-1234`. The bodies
are open, container, tanker, tipper, trailer and reefer. A permit is `state` or `national`.

A `join` is refused if its number matches a listed one, once hyphens are dropped and each run of
digits is read as a number. So `PB8AB123` can't join while `PB08AB0123` is listed. Numbers are
printed as they joined, and every other entry needs the zeros as they're listed.

Each load goes to the first waiting truck that has one of its bodies, enough capacity and the
permit, and hasn't declined it. A truck that declines a load in its turn, and takes no other that
morning, gets one refusal. NOTES.md has the finer points.

Two loads are **the same** if they have the same name, bodies (in any order), weight, distance,
permit and destination, capitals A to Z aside. If a sheet enters a truck as `refused` and offers the
same load, the truck is taken to decline it, with no second refusal. It may take any other load.

A sheet is refused if it offers the same load as a truck had, allotted or away, when the morning
began, unless it enters that truck as `canceled` or `refused`. That holds even if the truck reports
back on that sheet. A new load just like it needs another name, but a name such as L1 can be used
daily for different loads.

## Slips that go unnoticed
- **Spellings.** A wrong, missing or swapped character makes another truck, as does the letter O for
  a zero. Hyphens are dropped first, so a zero after a hyphen between digits isn't a leading one:
  `PB-08-0123` and `PB-8-123` can both join. For the same reason, `PB-1-1234` and `PB-11-234` are
  taken as one truck. Nothing warns of two spellings that are in a book already.
- **Refused loads.** A refusal is remembered only on its own sheet, and only for the same load. If
  the load is offered on a later morning, or with any detail changed, it can go back to that truck
  unless there's a `declines`.
- **Repeated loads.** A load gets a second truck if it's offered under another name, even on the
  same sheet, or with any detail changed, such as `New Delhi` for `Delhi` or `311km` for `310km`. It
  also does if its truck reported back on an earlier morning, since the book keeps no finished jobs.
- **Dates.** The clock isn't consulted, so a wrong date is accepted on a book's first sheet, or if
  it's within the 28 days. Undo it before the next morning is entered.

## What's proved, and what's tested
Proved of a whole morning, for every line and every sheet once it has been read. The numbers are
those of the rules in NOTES.md. The claims are on `hold` in src/morning.stet, and for rule 7 also in
src/book.stet and src/main.stet.
1. The loads are called in order, and none goes past a waiting truck that's eligible, hasn't
   declined it and hasn't taken an earlier one.
2. A load goes only to such a truck, which ends the morning with it. A truck that has a job keeps
   it, and gets no other, until it's entered as canceled, refused or back.
3. Each waiting truck that a load goes past is given a reason, and the reason is true.
4. Each truck's number is on the list once. Whether it's listed, and its owner, vehicle and status,
   are just what the entries about it and the load that it took make them.
5. From its allotment until its job ends, no truck that was behind it, or joins later, gets ahead of
   it. If the shipper cancels, it waits in that place for the same morning's loads, unless that
   sheet also has an `on-leave` or a `remove` for it.
6. Nobody overtakes a truck that began the day listed, unless it's removed, comes back from leave or
   from a trip that used its turn, or reaches the limit on refusals. A morning counts one refusal at
   most against it, and only if it refused its allotment, or declined a load in its turn and took no
   other. A job keeps a place exactly when it's short and the truck is under the limit on short
   trips. The limits change only as the sheet's `rule` entries say.
7. A sheet is accepted exactly when it's the book's first or is dated 1 to 28 days after the book,
   each entry fits what its truck is doing, and each join and load fits as in 8 and 10. The book
   then gets the whole morning, and otherwise doesn't change. An undo puts back the line, the rules
   and the date from before it. A dry run writes no file.
8. A `join` fits exactly when no number that's then on the list is the same but for leading zeros.
   So a morning ends with two spellings of a number only if it began with both.
9. No load goes to a truck that the sheet says refused the same load. In 1 to 3, that truck counts
   as having declined it.
10. A load fits exactly when every truck that began the day with the same load is entered as
    canceled or refused. If the sheet doesn't offer one load twice, only its taker ends the morning
    with it. Refusing a second load of one name is part of reading the sheet, and is only tested.

Proved of each step alone, in src/line.stet: what it changes, and that no other truck changes or
moves. So joining, leave, a trip that used its turn and a refusal at the limit end at the back, and
the counts of refusals and short trips rise and clear as NOTES.md says.

The proofs stop at the sheet's text, the report's text and the book's file. They also don't show
that a command never crashes. Only tested:
- Reading the sheet, and wording the report, including its lists of trucks and of what happened.
  Likewise the line, the truck and the dates that a refused sheet's message gives.
- That a morning counts every refusal that it should, keeps the count of short trips right, and
  clears both counts when it should. Also that it sends to the back every truck that it should, and
  in the right order, and that a truck that refused isn't counted again under another spelling.
- Those are compared, by the whole report, with a separate model, over generated weeks of mornings.
  The sheets are in mixed order and some have a wrong entry. Shorter runs go through the real
  commands, with dry runs, undos and reprints.
- That a book reads back as it was saved.
- Saving a morning or an undo whole or not at all, through simulated kills, power cuts and disk
  failures, and with two commands at once.
- Size: a morning with 10,000 trucks and 1,000 loads takes about a second. If every load passes over
  most of them, it takes about 4 seconds and 2 GB of memory, and the report is 500 MB.

Checked on every run: a book that's malformed, or lists a number twice in one spelling, is refused
and left alone. `report` also checks that the saved line follows from the last sheet. Other edits
made to the book by hand aren't noticed.
