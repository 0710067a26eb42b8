# Notes

## Rules that must always hold
They hold of every call, whether it's the morning or a later one.

1. My truck is never passed over for a load that it's eligible and willing to carry. Once I've
   withdrawn my no, I'm willing, except on the one sheet that says my truck refused the load.
2. My truck is never given a load that it can't carry, or two loads at once. No call takes away or
   changes my load unless its sheet enters my truck as canceled, refused or back.
3. If my truck is passed over, I'm told the reason, and the reason is true.
4. My truck appears once, either waiting, allotted or away. No truck joins under a number that
   differs from a listed one only by leading zeros.
5. If the shipper cancels, my truck returns ahead of every waiting truck that was behind it.
6. My truck loses its place only by a trip that doesn't keep it, repeated refusals or leave.
7. A call is entered whole or not at all, and never twice.
8. My truck is never given a load that it has declined or refused today, unless my own `accepts` has
   withdrawn that no. Even then, it isn't given the load on the sheet that says it refused it.
9. On the day that I refuse an earlier day's load, no later sheet's `load` gives it back to me under
   a new name, unless I accept it.
10. No load is allotted while another truck has the same load. The unseen characters and spaces that
    README.md lists never make two loads of one.
11. However many calls a day has, it counts at most one refusal against my truck.
12. Whichever version entered the book's day, the clerk can take it back.

## Other rules
These are the ones that neither SPEC.md nor README.md gives.

### Counting refusals
- A decline counts only if the load reached the truck and the truck was eligible for it. A no that
  stands from an earlier call counts in the same way as one that's written on the sheet.
- A `refused` is counted before that call's loads are called, and declines after the last of them.
  Trucks that then lose their places keep their order among themselves.
- A truck that's been counted stays counted if it takes a load at a later call. It isn't counted
  again that day, even if its count has been cleared, or it's removed and joins again under any
  spelling.
- Lowering the limit on refusals moves nobody until their next refusal, which may be a `refused` on
  the same sheet.

### Places and counts
- Whether a trip keeps a place is settled when it's allotted. A later change of rules doesn't alter
  it, and the place is held however long the truck is away. A short trip beyond the limit uses the
  turn, as a long one does.
- Going to the back, or being removed and joining again, clears the counts of refusals and short
  trips. Finishing a short trip clears the refusals, and a cancellation clears neither.

### What each entry needs
- An allotted truck stays allotted, for any number of days, until an outcome is entered. It can't
  report back until it has departed, and its job can't be canceled once it's back.
- A truck with a job can't be amended or removed.
- Only a waiting truck can decline a load or go on leave. But a `declines` for the load that a truck
  refused on that sheet is accepted even if the truck goes on leave or is removed.
- A `join` is judged by the list as it stands at that entry. So a truck that's been removed, even
  higher up the same sheet, may join under another spelling.

### Offering a load again
- A load that nobody takes, or that's canceled or refused, isn't called until the clerk offers it
  again. That takes `again` if it was offered today, and otherwise `load`.
- A `canceled` or `refused` frees a load from that one allotment, and not from the truck's next.
- A load that's been delivered can't be freed. So the clerk is told that `canceled` or `refused`
  frees a load only if its truck isn't back, at an earlier call or on that sheet.
- A renamed load needs an answer even from a truck that isn't eligible for it. The answer is for
  that name alone. The no to the old name stands, so a third name needs an answer too, and so does a
  no that's withdrawn and given again.
- A sheet can't offer a load both with and without unseen characters in its name. `again`,
  `declines` and `accepts` need the name with the characters that it was offered with.

### Spellings and old books
- A `refused`, an `accepts` and an earlier call's `declines` cover every spelling of the truck's
  number, whether it has joined again or an old book lists it twice.
- If a book lists a truck twice and both spellings say no at one call, the refusal is counted
  against the first that's entered as `refused`, or else the first in line whose decline counts. A
  renamed load needs one `accepts`, or a `declines` for each spelling that's waiting.
- An old book may also have one load on two trucks. It can be offered again only once each of them
  is entered as `canceled` or `refused`, or reported back on an earlier day.

### Reading a sheet
- A sheet's lines end with LF or CR LF. An entry with any other line break or an invisible control
  character is refused, and so is a comment with such a line break in the middle.
- A sheet that's cut short is accepted if what's left of it makes sense.
- An owner or a destination runs to the end of its line, even past a `#`.

### Reports, undos and repairs
- Only waiting trucks are listed as passed over. Each is given the first reason that applies: its
  body, its capacity, its permit, or that it declined.
- `undo DATE --call 1` is the same as `undo DATE`, so it too can take back a whole day.
- Once a morning is undone, there's nothing to undo or print again until a morning is entered.
  `line` then has the heading of the last call of the day before.
- A `report --call` or an `undo` that names the wrong call is told so first, with exit code 1, even
  on a day that can't be worked out again.
- A morning accepts a book that was repaired by hand. A field that's deleted takes its starting
  value, so a truck with no status is waiting. An undo loses the repair.
