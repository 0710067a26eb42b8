# Notes

## Open questions for the owner
SPEC.md names the union's rules but doesn't give them. These are the answers that the program uses.

- **What is a short trip, and how often does it keep a place?** Up to 100 km, and twice before the
  truck has to go to the back. With no such limit, the first truck could take every short load for
  ever. The union can change both numbers.
- **How many refusals lose a place?** Three with no load carried in between. The union can change
  the number.
- **Is each load that a truck turns down a refusal?** No. A morning counts once at most, and not at
  all if the truck takes another load. Otherwise a truck could lose its place in the middle of a
  morning, and miss a load that it was willing to carry.
- **What makes a truck eligible?** Its body, its capacity and its permit.
- **Does a truck on leave keep its place?** No, it comes back at the end of the line.
- **What happens to a load that nobody takes?** It isn't kept. The clerk offers it again.

## Rules that must always hold
1. My truck is never passed over for a load that it's eligible and willing to carry.
2. My truck is never given a load that it can't carry or has declined, or two loads at once.
3. If my truck is passed over, I'm told the reason, and the reason is true.
4. My truck appears once, either waiting, allotted or away.
5. If the shipper cancels, my truck returns ahead of every waiting truck that was behind it.
6. My truck loses its place only by a trip that doesn't keep it, repeated refusals or leave.
7. A morning is entered whole or not at all, and never twice.
