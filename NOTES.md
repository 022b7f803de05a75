# Notes

## Rules that must always hold
1. An estimated milestone never counts as an actual arrival, and never changes a transit time, a stay
   or an outlook.
2. Every shipment that has set out is in its route's curve, finished or not, for exactly the time that
   it has been observed.
3. A shipment's stays add up to exactly that time. One that's underway is waiting in exactly one
   stage, and any other in none.
4. The chance of arrival is the Kaplan-Meier estimate, and is never rounded up.
5. A percentile is the first day that reaches it. If the data never does, the reply says that it can't
   yet be estimated.
6. No customer sees another's shipments.
7. Only a shipment's own carriers add milestones to it, and sales can't take an actual one away.
8. A milestone that was acknowledged isn't lost, and sending it again doesn't count it twice.
9. No shipment is removed, or moved to another route while it has an actual milestone.
10. A shipment's legs are just what they would be if its former carriers had sent no estimates. No leg
    starts or ends with an estimate for a place that it has sailed from.
11. A closed shipment never counts as an arrival, is never overdue, and has no actual milestone that's
    later than its closing.
12. Reopening a shipment gives just the answers that there would be if it had never been closed.
13. A removed admin can never do anything again, and no request removes the last admin.

## Other rules

### Accounts and bookings
- Codes have 1 to 64 letters, digits, hyphens or underscores, and their case matters. A place has no
  small letters. A company is just its code, so a shipment can be booked before it has an account.
- A route has at most 20 `via` places, and a shipment 1 to 20 carriers. Each carrier may have 100
  actual milestones and 100 estimates on a shipment. A request may ask for 100 percentiles.
- Someone else's shipment gets 404. Removing an admin who wasn't added before the caller gets 403.
- For a forgotten password, an admin removes the account and makes another. The company's data stays.
- A shipment counts for the route that it was booked on, wherever its milestones say it went. Changing
  its route discards its estimates.

### Milestones
- Milestones may come in any order, from the years 2000 to 9999. An actual one can't be in the
  future, or later than the actual delivery. Any delivery has to be at the route's destination.
- A carrier that repeats a milestone gets 200 and the first one. Its estimate replaces the last one
  that it sent for that kind and place. To correct an actual one, it withdraws it and posts another.
- A former carrier's actual milestones go on counting. Its estimates plan legs again if it's put back.
- Among actual milestones at one moment, the place where the shipment already was comes first, which to
  begin with is its origin. Of the other places, one where it's next reported comes last. A delivery is
  last of all, so it's not the next report if another milestone shares its moment. Failing those, the
  origin is first and the destination last, then a place where it got further, as by sailing, is
  earlier, and then the order is alphabetical.
- Tied estimates go the same way, except that the destination is always last, and the origin never
  moves for being next reported. All of a shipment's milestones are listed in that order, even those
  that the legs leave out, but the actual ones keep the order of the legs among themselves.

### Legs
- Legs leave out the estimates that actual milestones have overtaken. Those are the ones that are
  earlier than an actual milestone, have happened, or are for a place that the shipment has left. Once
  it's anywhere else it has left its origin, and once it's at its destination no more legs are planned.
- Planned legs start where the shipment is, and visit each place once, in the order of its first
  estimate, with the destination last. They leave out an estimate that's earlier than one for a
  place before it.

### Closing
- A closing in the future or before 2000 gets 400. Otherwise it gets 409 if the shipment is booked, is
  delivered or has a later actual milestone. Closing it again replaces the time.
- A delivery cancels a closing even if it's dated earlier. A canceled closing doesn't come back if the
  milestone is withdrawn. Estimates, withdrawals and other milestones up to its time leave it closed.

### Curves and remaining times
- A day is 24 hours from a shipment's first actual milestone. Percentiles are rounded up to whole days,
  and a chance has four places.
- A curve ends on the day that its longest observation reaches. That day may be only partly observed.
- A shipment that's still underway at the very time when another arrives is at risk then. So is one
  with no loading that's delivered at that time.
- A curve is as of its reply's `as_of`, even if the clock has been set back. A shipment that was
  delivered after that counts as underway. One that was closed after it is still closed in every
  reply, and is observed until `as_of`.
- Before a shipment starts, its remaining time is the whole transit time. While it's underway, neither
  that nor its outlook is ever 0 days. Once it's delivered or closed there are no percentiles.

### Stages and outlooks
- A shipment enters a stage at its earliest actual milestone of that kind and place that stays don't
  ignore. An ignored one still counts in legs and transit times. Delivery isn't a stage.
- Stays at one moment go in the order of the legs, which a milestone that starts no stay can change.
- A shipment with no loading counts in full at the stages that it has, and its delivery is an arrival
  in the outlooks of those who are waiting there.
- Each stage counts its stays as `ended`, `waiting` or `closed`. Only a closed shipment's last is closed.
- A route's stages go by place: the origin, `via` in order, other places alphabetically, then the
  destination. A place that `via` repeats goes by its first mention, and `via` doesn't move the origin
  or the destination. Within a place they go discharged, transferred, loaded, sailed.
- A wait isn't rounded, so one of 10.5 days is overdue where the 80th percentile is 10.
- `overdue` has the longest wait first. Ties go by reference, with capitals before small letters.
- An outlook's `status` is as of its `as_of`, like the rest of it, so it agrees with the route's
  stages. If the clock is set back past a delivery, the outlook is that of a shipment that's underway
  or booked, while the remaining time still says that it's delivered.
- For a shipment that isn't underway, an outlook has a null `stage`, `days_waited` and `overdue`, and
  the percentiles of its remaining time. `days_waited` is rounded down to two places.
