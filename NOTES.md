# Notes

## Open questions for the owner
None.

## Rules that must always hold
1. My truck is never passed over for a load that it's eligible and willing to carry.
2. My truck is never given a load that it can't carry or has declined, or two loads at once.
3. If my truck is passed over, I'm told the reason, and the reason is true.
4. My truck appears once, either waiting, allotted or away.
5. If the shipper cancels, my truck returns ahead of every waiting truck that was behind it.
6. My truck loses its place only by a trip that doesn't keep it, repeated refusals or leave.
7. A morning is entered whole or not at all, and never twice.
8. No truck joins under a number that differs from a listed one only by leading zeros.
9. My truck is never given a load on the sheet that says it refused that load.
10. No load is allotted while another truck has the same load.

## Other rules
- A morning counts one refusal at most against a truck, however many loads it turns down. A decline
  doesn't count if the truck takes another load. Refusing an allotment always counts, before that
  morning's loads are called.
- A truck on leave doesn't keep its place. It comes back at the end of the line.
- A load that nobody takes isn't kept. The clerk offers it again.
- A breakdown after allotment is entered as `canceled`, with `on-leave` if the truck is off the
  road.
- A job can't be canceled once its truck is back.
- An allotted truck stays allotted, for any number of days, until an outcome is entered. It can't
  report back until it has departed.
- A cancellation leaves a truck's counts of refusals and short trips as they were.
- Whether a trip keeps a place is settled when it's allotted. A later change of rules doesn't alter
  it, and the place is held however long the truck is away.
- A short trip beyond the limit uses the turn, as a long one does.
- Going to the back clears both counts. Finishing a short trip clears the refusals.
- A decline doesn't count if the load never reached the truck, or the truck wasn't eligible for it.
- Declines are counted after the last load has been called. Trucks that lose their places then keep
  their order among themselves.
- A truck that's entered as `refused` gets no second refusal for declining on the same sheet.
- A refused load is kept from its truck under any spelling of the number, so also if the truck is
  removed and joins again on that sheet, or an old book lists it twice. Neither spelling gets a
  second refusal.
- Lowering the limit on refusals moves nobody until their next refusal, which may be a `refused` on
  the same sheet.
- A decline lasts for one sheet, so a load that's offered again has to be declined again.
- Only a waiting truck can decline a load or go on leave. But a `declines` for the load that a truck
  refused on that sheet is accepted even if the truck goes on leave or is removed.
- A truck with a job can't be amended or removed.
- Only waiting trucks are listed as passed over. The others are under "Allotted" or "Away".
- A truck that's passed over is given one reason, the first that applies: its body, its capacity,
  its permit, or that it declined.
- A truck that's removed and joins again starts at the back, with no counts.
- A `join` is judged by the list as it stands at that entry. So a truck that's been removed, even
  higher up the same sheet, may join under another spelling.
- A book that an earlier version saved may list a truck under two spellings. Both take turns until
  the clerk removes one.
- Such a book may also have one load on two trucks. It can be offered again only once each of them
  is entered as `canceled` or `refused`, or reported back on an earlier morning.
- If an earlier version accepted a book's last sheet, and this one would refuse it or allot it
  differently, `report` says that the line doesn't follow from it. The other commands work.
- A sheet's lines end with LF or CR LF. An entry with any other line break or an invisible control
  character is refused, and so is a comment with such a line break in the middle.
- A sheet that's cut short is accepted if what's left of it makes sense.
- An owner or a destination runs to the end of its line, even past a `#`.
- A morning accepts a book that was repaired by hand. A field that's deleted takes its starting
  value, so a truck with no status is waiting.
- Only one morning can be undone. After that, there's nothing to undo or print again until a sheet
  is entered.
