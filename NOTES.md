# Notes

## Open questions for the owner
- **Until when has an unfinished shipment "been observed"?** We take it to be until now, and not
  until its last milestone. A container that's stuck sends no milestones, so stopping its clock
  there would hide the very delays that this service is for.
- **What if the loading at the origin is never reported?** While the shipment is underway it counts
  from its first actual milestone. Once it's delivered, its door-to-door time is unknown, so it's
  left out of the curves and counted as `missing_start` until the loading is posted.
- **Should a small sample be refused?** The spec gives no minimum, so there is none, and sales staff
  see the counts. On a quiet route, a customer's estimate may rest on one other shipment, and so
  show about how long that one took, though not whose it was.

## Rules that must always hold
1. An estimated milestone never counts as an actual arrival, and never moves a transit time.
2. Every unfinished shipment contributes exactly the days that it has been observed.
3. If the data never reaches a percentile, I'm told that it can't yet be estimated. Otherwise I'm
   told the first day that reaches it.
4. The chance of arrival that I quote is the Kaplan-Meier estimate, and is never rounded up.
5. No other customer sees my shipments, and only their own carriers report on them.
6. A milestone that was acknowledged isn't lost, and sending it again doesn't count it twice.
