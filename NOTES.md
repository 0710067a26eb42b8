# Notes

## Rules that must always hold
The morning is call 1. Rules 1 to 10 hold of each later call as they do of a morning.

1. My truck is never passed over for a load that it's eligible and willing to carry.
2. My truck is never given a load that it can't carry, or two loads at once, or a load that it has
   declined, unless it has withdrawn that no.
3. If my truck is passed over, I'm told the reason, and the reason is true.
4. My truck appears once, either waiting, allotted or away.
5. If the shipper cancels, my truck returns ahead of every waiting truck that was behind it.
6. My truck loses its place only by a trip that doesn't keep it, repeated refusals or leave.
7. A call is entered whole or not at all, and never twice.
8. No truck joins under a number that differs from a listed one only by leading zeros.
9. My truck is never given a load on the sheet that says it refused that load.
10. No load is allotted while another truck has the same load.
11. However many calls a day has, it counts at most one refusal against my truck.
12. A later call never takes away or changes my load unless its sheet enters my truck as canceled,
    refused or back.
13. Once I've withdrawn my no, the load isn't called past my truck on account of it. Rule 9 comes
    first, on the one sheet that says my truck refused the load.
14. Another truck's `accepts` never withdraws my no.
15. On the day that I refuse an earlier day's load, no later sheet's `load` gives it back to me
    under a new name, unless I accept it.
16. The unseen characters and spaces that README.md lists never make two loads of one.
17. Whichever version entered the book's day, the clerk can take it back.

## Other rules
- A decline doesn't count if the truck takes another load at the same call. Refusing an allotment
  counts before that call's loads are called, unless the truck has been counted that day. A counted
  refusal isn't withdrawn because the truck takes a load at a later call.
- A truck that's been counted isn't counted again that day, even if its count has been cleared
  since, or it's removed and joins again under any spelling.
- A truck on leave doesn't keep its place. It comes back at the end of the line.
- A load that nobody takes isn't called unless the clerk offers it again: by `again` on the same
  day, or by `load` on another.
- `again` is only for a load that was offered today. A load from an earlier day that's canceled or
  refused is offered by `load`, if its name hasn't been used today.
- The clerk is told that `canceled` or `refused` frees a load only if its truck isn't back, at an
  earlier call or on that sheet. A load that's been delivered can't be freed.
- A `declines` or an `accepts` for a renamed load answers for that name alone. The no to the old
  name stands, so a third name needs an answer too. So does a no that's withdrawn and given again.
- A renamed load needs an answer even from a truck that isn't eligible for it. If an old book lists
  the truck twice, it needs an `accepts`, or a `declines` for each spelling that's waiting.
- A `canceled` or `refused` frees a load from that one allotment. If the truck then gets the load
  again, it can't be offered while the truck has it, or on the day that the truck reports back.
- A breakdown after allotment is entered as `canceled`, with `on-leave` if the truck is off the
  road.
- A job can't be canceled once its truck is back.
- An allotted truck stays allotted, for any number of days, until an outcome is entered. It can't
  report back until it has departed.
- A cancellation leaves a truck's counts of refusals and short trips as they were.
- Whether a trip keeps a place is settled when it's allotted. A later change of rules doesn't alter
  it, and the place is held however long the truck is away.
- A short trip beyond the limit uses the turn, as a long one does.
- Going to the back clears both counts. Finishing a short trip clears the refusals.
- A decline doesn't count if the load never reached the truck, or the truck wasn't eligible for it.
- Declines are counted after the last load has been called. Trucks that lose their places then keep
  their order among themselves.
- A truck that's entered as `refused` gets no second refusal for declining on the same sheet.
- A load that's refused, or was declined at an earlier call that day, is kept from its truck under
  any spelling of the number, so also if the truck is removed and joins again, or an old book lists
  it twice. Neither spelling gets a second refusal.
- Lowering the limit on refusals moves nobody until their next refusal, which may be a `refused` on
  the same sheet.
- A decline or a refusal lasts for the rest of its day, unless an `accepts` withdraws it. Until then
  it's counted, like a written decline, at a later call whose load reaches the truck. On another day
  the load has to be declined again.
- An `accepts` also withdraws a `declines` on its own sheet, whichever is written first.
- An `accepts` needs the number as it's listed, and withdraws the truck's no under every spelling.
- Only a waiting truck can decline a load or go on leave. But a `declines` for the load that a truck
  refused on that sheet is accepted even if the truck goes on leave or is removed.
- A truck with a job can't be amended or removed.
- Only waiting trucks are listed as passed over. The others are under "Allotted" or "Away".
- A truck that's passed over is given one reason, the first that applies: its body, its capacity,
  its permit, or that it declined.
- A truck that's removed and joins again starts at the back, with no counts.
- A `join` is judged by the list as it stands at that entry. So a truck that's been removed, even
  higher up the same sheet, may join under another spelling.
- A book that an earlier version saved may list a truck under two spellings. Both take turns until
  the clerk removes one. If both say no at one call, even the morning, the refusal is counted
  against the first that's entered as `refused`, or else the first in line whose decline counts.
- Such a book may also have one load on two trucks. It can be offered again only once each of them
  is entered as `canceled` or `refused`, or reported back on an earlier day.
- `undo DATE --call 1` is the same as `undo DATE`, so it too can take back a whole day.
- A `report --call` or an `undo` that names the wrong call is told so first, with exit code 1, even
  on a day that can't be worked out again.
- A sheet's lines end with LF or CR LF. An entry with any other line break or an invisible control
  character is refused, and so is a comment with such a line break in the middle.
- A sheet that's cut short is accepted if what's left of it makes sense.
- Unseen characters in a load's name don't make another load, and a sheet can't offer it both ways.
  But `again`, `declines` and `accepts` need the name with the characters that it was offered with.
- An owner or a destination runs to the end of its line, even past a `#`.
- A morning accepts a book that was repaired by hand. A field that's deleted takes its starting
  value, so a truck with no status is waiting. A later call refuses a book whose line was repaired
  since the morning, and an undo loses the repair.
- Only one day's calls can be undone. Once its morning is, there's nothing to undo, print again or
  follow with a later call until a morning is entered. `line` then has the heading of the last call
  of the day before.
