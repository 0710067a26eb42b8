# Reviews
Both bugs below have since been mended, and so have the slips of questions 5 and 7 and the case in
question 1. The owner has decided that the other questions need no change.

## 2027-01-09, of f899d74
One bug, which needs a book from earlier versions. None was found in a book that this version began.
Below, `;` separates a sheet's lines, every truck joins as `open 16t national`, and `load L1` stands
for `load L1 open 9t 300km state to Delhi`.

### What was tried
- 18,000 random calls, compared with a model written for this review: allotments, reasons, counts
  and the line, with undos and reprints. Half of the books listed trucks under two spellings. 6,400
  wrong sheets were each refused, and left the book alone. The one difference is question 3.
- Odd text (Gurmukhi, joiners, control characters, UTF-16), and the extremes of weights, distances,
  rules, dates and `--call`.
- A book that's linked, cut short, empty or edited, a sheet from a pipe, the book as its own sheet,
  lost output, and 20 copies of one call at once. Also books saved by f563d8e and 77ff96b.
- 10,000 trucks with 1,000 loads, and a day of 200 calls. No command took over 10 seconds.

### Bug: after an upgrade, a day can be impossible to undo
1. With the program of f563d8e, enter
   `date 2027-01-08; rule refusals 1; join PB08A1; join PB8A1; join PB2; join PB3`.
2. With that of 77ff96b, enter these four calls:
   - `date 2027-01-09; load L1; declines PB08A1 L1; declines PB8A1 L1`
   - `date 2027-01-09 call 2; load L2`
   - `date 2027-01-09 call 3; departed PB3`
   - `date 2027-01-09 call 4; load L3`
3. With today's program, run `undo 2027-01-09 --call 4`.

**Right:** call 4 is taken back, as it is by 77ff96b. NOTES.md says of a morning that counted both
spellings that `report` and `later` refuse it, but "the other commands work".

**Seen:** exit 2, "turns.json has a line that doesn't follow from its last sheet". `undo 2027-01-09`
exits with 1, as it isn't the last call, and `later` and `report` exit with 2. So nothing of that day
can be corrected or added to. The next morning is accepted.

### For the owner to decide
README.md or NOTES.md allows each of these, and each was seen. They could hurt a member.
1. **Should an undo warn when it changes an earlier call?** Stop the day above after call 3, and undo
   that with today's program. It prints only "Took back call 3", but L2, which call 2 gave to PB3,
   is now allotted to PB8A1.
2. **Should `accepts` work on the sheet that says `refused`?** A1 has L1. With
   `refused A1; again L1; accepts A1 L1`, A1 is passed over as "declined the load", and the next
   truck gets L1. The ticket's first "must hold" says otherwise. It's NOTES.md's open question.
3. **Should a `declines` cover both spellings on its own sheet?** In a book with PB08A1 and PB8A1,
   `load L1; declines PB08A1 L1` counts a refusal against PB08A1 and gives L1 to PB8A1, which is the
   same truck. A refusal, or a decline at an earlier call, does cover both. Such a truck can also
   take two loads at once, and nothing warns that it's listed twice.
4. **Should a morning's no cost a truck its place as its job is canceled?** With `rule refusals 1`,
   A1 declines L1 and takes L2, and B2 takes L1. Call 2 is `canceled A1; refused B2; again L1`. A1
   "returns to its place" and then "goes to the back", though it said nothing at that call. At the
   usual limit, this happens to a truck with two refusals.
5. **Should a difference that can't be seen make another load?** While A1 is away with L1 to Delhi,
   the same entry with a no-break or zero-width space after `Delhi` sends a second truck. So does
   `Delhi # urgent`.
6. **Should undoing a morning reopen the day before?** If tomorrow's sheet is entered by mistake and
   undone, today takes no more calls, and its report can't be printed again.

These act as README.md and NOTES.md say, and earlier tickets accepted them: a refused load can go
back to its truck on another day, `PBO8A1` joins beside `PB08A1`, a sheet that's cut short at
`to Del` is entered, and a truck whose status is deleted from the book loses its job unnoticed.

## 2027-01-09, second review, of 060076d
One new bug, which also needs a book from earlier versions that lists a truck twice. None was found
in any other book. The bug above is still there. Sheets are written as above.

### What was tried
- 9,200 random books (90,000 calls), entered with the programs of d86d2d4, f563d8e, 507d878 and
  77ff96b in turn. Today's program reprinted and undid every call. Where no truck was listed twice,
  each reprint was the same or was refused, each undo put the line back, and each of 77ff96b's
  sheets printed the same report as now, as the ticket asks.
- 600 real signals during `morning`, `later` and `undo`, and saves cut short by a limit on a file's
  size. 60 races of four different commands, some through a link. The book was always whole, no
  report was printed unsaved, and each race ended as if the commands had taken turns.
- Closed standard streams, a book that's a folder, a device or a dangling link, mistyped options,
  every character but the line breaks in a saved comment, and numbers above 2^53.
- Days on which hundreds of drivers decline every load, and the loads are refused and called again
  at every call. With 10,000 trucks each such call adds 2 to 3 seconds to every `later` and `report`
  that follows, as README.md warns. With 2,000 trucks, eight calls take about a second.

### Bug: after an upgrade, a day's allotments can change unnoticed, and a refuser gets the load
1. With the program of f563d8e, enter
   `date 2027-01-08; rule refusals 1; join PB08A1; join PB8A1; join PB2; join PB3`.
2. With that of 77ff96b, enter these three calls. Call 2 gives L2 to PB3, which then refuses it.
   - `date 2027-01-09; load L1; declines PB08A1 L1; declines PB8A1 L1`
   - `date 2027-01-09 call 2; load L2; load L3; load L4`
   - `date 2027-01-09 call 3; refused PB3; canceled PB08A1; canceled PB8A1; remove PB8A1`
3. With today's program, run `report --call 2`, and then enter
   `date 2027-01-09 call 4; again L2; declines PB08A1 L2`.

**Right:** NOTES.md says that `report` and `later` refuse a morning that counted both spellings. If
they go on, the report has to be the one that was pinned up, and PB3 has to be passed over for L2,
since a no lasts all day (rule 2). 77ff96b does both, and L2 gets "no truck".

**Seen:** both exit with 0, and give no warning. The reprint has all three loads on other trucks
than they went to: L2 on PB8A1, L3 on PB3 and L4 on PB08A1. Call 4 allots L2 to PB3, and is saved.
No undo is involved, and PB3 itself is listed only once.

A morning alone can show it too. Enter `date 2027-01-08; join PB08A1; join PB8A1; load L1; load L2`
with f563d8e, and `date 2027-01-09; refused PB08A1; refused PB8A1; remove PB8A1` with 77ff96b, which
prints "refusal 1 of 3" for PB8A1. Today's `report` exits with 0, and says "already counted today".

### For the owner to decide
README.md or NOTES.md allows each of these. Each was seen in a book that this version began.

7. **How should yesterday's refused load be offered once today has used its name?** A1 has
   yesterday's L1 to Delhi, and this morning offered an L1 to Jaipur, as README.md allows. At noon,
   `refused A1; load L1` is refused, and the message suggests `again L1` or another name. `again L1`
   means the Jaipur load. With `refused A1; load L1B`, A1 is counted a refusal and is given the Delhi
   load straight back, unless the clerk adds a `declines`. A union that numbers each day's loads
   from L1 will meet this often.
8. **Should a refusal cost more when it's entered the next morning?** With `rule refusals 2`, A1 is
   counted for declining L1, takes L2 at call 2, and refuses it that evening. If that's entered as
   call 3, it's "already counted today", and A1 stays first. If it's entered with yesterday's
   outcomes on the next morning's sheet, it's "refusal 2 of 2", and A1 goes to the back.
9. **Should a breakdown have words of its own?** It's entered as `canceled`, so the report that's
   pinned up says "canceled by the shipper" of a job that the shipper didn't cancel.
