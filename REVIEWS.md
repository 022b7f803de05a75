# Reviews

## 2027-01-08, at 9aef830

**No bug found.** All of this was tried on the built server:
- The ticket's route, closed, reclosed, reopened and delivered. Then 120 random histories of 100
  milestones, estimates, withdrawals, closings and reopenings, with many ties. Their curves, stages,
  remaining times and outlooks agreed with a separate model in exact fractions.
- Strangers, other companies and wrong roles. Odd times, names, percentiles and cursors, a carrier
  that's named twice, and repeated requests. Legs with ties, returns and estimates that slip.
- 300 races of a closing, a reopening, an amendment, a sailing and a delivery that was sent twice.
- A kill during writes, which lost none of 5,725 acknowledged closings. The data opened through a
  link. A second server on it, and a journal that was cut in half, were both refused.
- A route of 60,000 shipments, many of them closed, where each forecast took under 0.5 s, and 32
  outlooks at once took 3 s. A shipment with all 4,000 milestones was shown in 0.1 s.

Setting the clock back and opening an older version's data weren't tried.

### For the owner to decide
These follow the tickets, README.md or NOTES.md, but could hurt a user. The worst come first.

1. **A closing that's dated too early hides days that carriers have reported** (NOTES.md's first
   question). Four shipments were loaded 70 days ago. One arrived after 20 days, and three were
   discharged at the destination after 60. Sales mean to close those three on 2027-01-03, which leaves
   the median not yet estimable. They type 2026-01-03, get 200, and are told that 95% arrive within
   20 days. The three vanish from the stages, even from their `closed` counts. Only the route's
   `closed` count shows them, and that's 3 for either date. An unset clock's 0001-01-01 does the same,
   and `0000-01-01T00:00:00+23:59` comes back as `-000001-12-31T00:01:00.000Z`, which isn't RFC 3339.
   Should a closing before the latest actual milestone be refused?
2. **A closed shipment that turns out to be moving stays closed.** Beside the same arrival, three are
   closed on their day 10, and are then discharged at the hub on day 69. The route still says that 95%
   arrive within 20 days, their customers get no forecast, and nothing tells staff to reopen them.
   Likewise, if a closed shipment's milestones are withdrawn and its real loading is after the
   closing, its voyage counts for 0 days until it's delivered (NOTES.md's second question).
   Should staff be shown the closed shipments that have later milestones?
3. **A removed admin can come back through an account that they made.** After the removal, the
   password that they had chosen for a sales account still logged in, listed the shipments and closed
   one. README.md says to look through `GET /accounts`, but that doesn't show who made an account, or
   whether its password has been changed. Should it?
4. **A delivery that only has a date can be refused.** After a discharge at the destination at 07:00 on
   5 January, a delivery at 00:00 that day gets 409. Unless the carrier sends another time, the
   shipment stays underway and slows its route. Should it be accepted?
5. **When over a fifth are stuck, none is overdue.** Three shipments left the hub after 2 days, and a
   fourth has waited there for 92. The 80th percentile can't be estimated, so `overdue` is null, and
   the stages don't say which container to chase. Should they list the longest waits anyway?
6. **A container that sails twice from one port is shown as still there.** It's loaded, sails, is
   discharged back at the origin, and is loaded and sails again. Eleven days later its leg is underway,
   but its outlook has it waiting at discharged, since it enters each stage only once. Is that wanted?
