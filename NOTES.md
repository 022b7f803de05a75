# Notes

## Open questions for the owner
1. Should withdrawing all of a closed shipment's actual milestones reopen it? It stays closed, so that
   a carrier who corrects its only milestone doesn't undo the closing. Until it has one again it's
   counted under `closed`, but isn't in the curve. Changing its route then does reopen it.
2. Should a milestone that stays ignore still settle their order? It does, since stays follow the order
   of the legs, where it counts. So if a port's first report is a sailing, on the same date as the next
   port's discharge, and its loading is then timed later that day, the shipment is shown as sailed from
   the first port and not as waiting in the second.

## Rules that must always hold
1. An estimated milestone never counts as an actual arrival, and never moves a transit time.
2. Every unfinished shipment contributes exactly the days that it has been observed.
3. If the data never reaches a percentile, I'm told that it can't yet be estimated. Otherwise I'm
   told the first day that reaches it.
4. The chance of arrival that I quote is the Kaplan-Meier estimate, and is never rounded up.
5. No other customer sees my shipments, and only their own carriers report on them.
6. A milestone that was acknowledged isn't lost, and sending it again doesn't count it twice.
7. No shipment is removed, or moved to another route while it has an actual milestone. Only a
   carrier's account can add a milestone, and sales can't take an actual one away.
8. No shipment that has set out is left out of its route's curve, and none counts for longer than it
   was observed.
9. A shipment's legs are just what they would be if its former carriers had sent no estimates.
10. A removed admin can do nothing, and no request removes the last admin.
11. A shipment's stays add up to exactly the time that it has been observed. One that's underway is
    waiting in exactly one stage, and any other in none.
12. No estimate changes a stay or an outlook.
13. A closed shipment never counts as an arrival, and is never overdue.
14. Reopening a shipment gives just the answers that there would be if it had never been closed.
15. A closed shipment has no actual milestone that's later than its closing.
16. No leg starts or ends with an estimate for a place that the shipment has sailed from, whatever is
    reported there afterward.

## Other rules
- A shipment starts at its first actual milestone, and a day is 24 hours from then. Percentiles are
  rounded up to whole days.
- A shipment that's still underway at the very time when another arrives is at risk then. So is one
  with no loading that's delivered at that time.
- A curve is as of its reply's `as_of`. A shipment that was delivered after that counts as underway.
- Only staff close or reopen a shipment. A closed one is observed until its `closed_at`. Posting its
  actual delivery cancels the closing, even if that delivery is dated earlier or is later withdrawn.
  Any actual milestone that's later than the closing cancels it too, and for good.
- If the clock is set back past a closing, the shipment is still closed in every reply, and is observed
  until that reply's `as_of`.
- A closing in the future or before 2000 gets 400, even if the shipment is booked or delivered. One
  that's earlier than an actual milestone gets 409, and one at the very time of the latest is accepted.
- A curve ends on the day that its longest observation reaches. That day may be only partly observed.
- A shipment counts for the route that it was booked on, wherever its milestones say it went. The
  route can be changed until it has an actual milestone, which discards its estimates and any closing.
- The remaining time goes by the route's shipments that were underway for longer than this one has
  been. It doesn't use the shipment's position or the carriers' estimates. Before a shipment starts
  it's the whole transit time, and once it's delivered or closed there are no percentiles.
- An outlook's `status` is as of its `as_of`, like the rest of it, so it agrees with the route's
  stages. If the clock is set back past a delivery, the outlook is that of a shipment that's underway
  or booked, while the remaining time still says that it's delivered.
- For a shipment that isn't underway, an outlook has a null `stage`, `days_waited` and `overdue`, and
  the percentiles of its remaining time. `days_waited` is rounded down to two places.
- A route's stages go by place: the origin, `via` in order, other places alphabetically, then the
  destination. A place that `via` repeats goes by its first mention, and `via` doesn't move the origin
  or the destination. Within a place they go discharged, transferred, loaded, sailed.
- Stays at one moment go in the order of the legs. A milestone that's a repeat, or is ignored for
  following a sailing, starts no stay, but it can change that order.
- Stays ignore a discharge, transfer or loading that's later than any actual sailing from the same place
  by less than 24 hours. The earliest one of its kind there that isn't ignored enters the stage.
- A wait isn't rounded, so one of 10.5 days is overdue where the 80th percentile is 10.
- `overdue` has the longest wait first. Ties go by reference, with capitals before small letters.
- Milestones may come in any order, from the years 2000 to 9999. An actual one can't be in the
  future, or later than the actual delivery. Any delivery has to be at the route's destination.
- A carrier that repeats a milestone gets 200 and the first one. Its estimate replaces the last one
  that it sent for that kind and place. To correct an actual one, it withdraws it and posts another.
- A leg runs from the last milestone in one place to the first in the next. It leaves out estimates
  that actual milestones have overtaken, though they're still listed with the milestones. Those are
  the ones that are earlier than an actual milestone, have happened, or are for a place that the
  shipment has left or sailed from. Once it's anywhere else it has left its origin, and once it's at
  its destination no more legs are planned.
- Planned legs start where the shipment is, and visit each place once, in the order of its first
  estimate, with the destination last. They leave out an estimate that's earlier than one for a
  place before it.
- Among actual milestones at one moment, the place where the shipment already was comes first, which to
  begin with is its origin. Of the other places, one where it's next reported comes last. A delivery is
  last of all, so it's not the next report if another milestone shares its moment. Failing those, the
  origin is first and the destination last, then a place where it got further, as by sailing, is
  earlier, and then the order is alphabetical.
- Tied estimates go the same way, except that the destination is always last, and the origin never
  moves for being next reported. A shipment's milestones are listed in that order, but the actual ones
  keep the order of the legs among themselves.
- A carrier isn't told who a shipment's customer is. Someone else's shipment gets 404.
- Codes have 1 to 64 letters, digits, hyphens or underscores, and their case matters. A place has no
  small letters. A company is just its code, so a shipment can be booked before it has an account.
- A route has at most 20 `via` places, and a shipment 1 to 20 carriers. Each carrier may have 100
  actual milestones and 100 estimates on a shipment. A request may ask for 100 percentiles.
- For a forgotten password, an admin removes the account and makes another. The company's data stays.
