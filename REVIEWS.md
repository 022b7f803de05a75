# Reviews

## 2027-01-08, at 9aef830

**No bug found.** All of this was tried on the built server:
- The ticket's route, closed, reclosed, reopened and delivered. Then 120 random histories of 100
  milestones, estimates, withdrawals, closings and reopenings, with many ties. Their curves, stages,
  remaining times and outlooks agreed with a separate model in exact fractions.
- Strangers, other companies and wrong roles. Odd times, names, percentiles and cursors, a carrier
  that's named twice, and repeated requests. Legs with ties, returns and estimates that slip.
- 300 races of a closing, a reopening, an amendment, a sailing and a delivery that was sent twice.
- A kill during writes, which lost none of 5,725 acknowledged closings. The data opened through a
  link. A second server on it, and a journal that was cut in half, were both refused.
- A route of 60,000 shipments, many of them closed, where each forecast took under 0.5 s, and 32
  outlooks at once took 3 s. A shipment with all 4,000 milestones was shown in 0.1 s.

Setting the clock back and opening an older version's data weren't tried.

### For the owner to decide
These follow the tickets, README.md or NOTES.md, but could hurt a user. The worst come first.

1. **A closing that's dated too early hides days that carriers have reported** (NOTES.md's first
   question). Four shipments were loaded 70 days ago. One arrived after 20 days, and three were
   discharged at the destination after 60. Sales mean to close those three on 2027-01-03, which leaves
   the median not yet estimable. They type 2026-01-03, get 200, and are told that 95% arrive within
   20 days. The three vanish from the stages, even from their `closed` counts. Only the route's
   `closed` count shows them, and that's 3 for either date. An unset clock's 0001-01-01 does the same,
   and `0000-01-01T00:00:00+23:59` comes back as `-000001-12-31T00:01:00.000Z`, which isn't RFC 3339.
   Should a closing before the latest actual milestone be refused?
2. **A closed shipment that turns out to be moving stays closed.** Beside the same arrival, three are
   closed on their day 10, and are then discharged at the hub on day 69. The route still says that 95%
   arrive within 20 days, their customers get no forecast, and nothing tells staff to reopen them.
   Likewise, if a closed shipment's milestones are withdrawn and its real loading is after the
   closing, its voyage counts for 0 days until it's delivered (NOTES.md's second question).
   Should staff be shown the closed shipments that have later milestones?
3. **A removed admin can come back through an account that they made.** After the removal, the
   password that they had chosen for a sales account still logged in, listed the shipments and closed
   one. README.md says to look through `GET /accounts`, but that doesn't show who made an account, or
   whether its password has been changed. Should it?
4. **A delivery that only has a date can be refused.** After a discharge at the destination at 07:00 on
   5 January, a delivery at 00:00 that day gets 409. Unless the carrier sends another time, the
   shipment stays underway and slows its route. Should it be accepted?
5. **When over a fifth are stuck, none is overdue.** Three shipments left the hub after 2 days, and a
   fourth has waited there for 92. The 80th percentile can't be estimated, so `overdue` is null, and
   the stages don't say which container to chase. Should they list the longest waits anyway?
6. **A container that sails twice from one port is shown as still there.** It's loaded, sails, is
   discharged back at the origin, and is loaded and sails again. Eleven days later its leg is underway,
   but its outlook has it waiting at discharged, since it enters each stage only once. Is that wanted?

## 2027-01-08, at 00732db

**Two bugs found,** both in the legs. This looked where the review above didn't, on the built server:
- Data from 36f5b99 and from the first version, 67fedc1, after a stop and after a kill. The milestones,
  statuses, tokens and admins were kept, and 36f5b99's answers were unchanged. After a closing, both
  refused the data and left it intact.
- The server's clock set back by 5 days, a year and 57 years, and a restart on data saved a year ahead.
- A full memory limit and a journal that couldn't grow. Both gave 507, and lost nothing acknowledged.
- Odd account names and passwords, a removed admin's name in capitals, odd amendments, fields that
  are sent twice, and idempotency keys that are reused, shared or replayed after an upgrade.
- 4,000 drawn voyages of up to six ports, with shared dates, missing reports and estimates that are
  early or late. None visited a port twice. Voyages that really do turn back were tried by hand.
- A lane of 2,000 routes with 27 years each, which took 0.3 s, and paging through its routes.

### Bugs
Both are on a route from CNSHA via SGSIN to NLRTM. Times are 00:00 UTC unless given, dates are from
December 2026 to January 2027, and milestones are actual unless called estimates.

1. **A container that leaves its destination on a one-day crossing gets legs that never happened, and
   waits in the wrong port.** It's loaded at CNSHA on 1 December and discharged at NLRTM on the 29th.
   It's sent on by mistake: on the 30th it sails from NLRTM and is discharged at BEANR.
   - *Right:* it has gone CNSHA, NLRTM, BEANR, and is waiting at discharged, BEANR. NOTES.md says that
     "milestones at the same moment are ordered so that the journey doesn't double back". The program
     gives that answer if the discharge is an hour later, or if the route's destination is DEHAM.
   - *It did:* showed a third completed leg, from BEANR back to NLRTM, and an outlook at sailed, NLRTM.
     After a sailing from BEANR on 4 January and delivery on the 5th, it showed five completed legs
     for three. The route's stages gave discharged at BEANR 0 days and sailed at NLRTM 5, which
     should be 5 and 0.
   - A container that's sent back to its origin does the same. It's loaded at CNSHA on 1 December and
     sails from KRPUS on the 5th. On the 8th it's discharged at CNNGB, sails from there and is discharged
     at CNSHA, where it's loaded on the 12th. The legs go on from KRPUS by CNSHA, CNNGB, CNSHA, and not
     by CNNGB, CNSHA.
2. **An estimate for a port that the shipment has sailed from comes back into its legs.** It's loaded at
   CNSHA on 20 December. Its estimates are a transfer at SGSIN on 10 January, a discharge at MYPKG on the
   9th and delivery on the 28th. It sails from SGSIN on 7 January, and is rightly shown underway to
   MYPKG. Then its other carrier reports that it was loaded at SGSIN at 09:00 that day.
   - *Right:* it's still underway from SGSIN to MYPKG, with a planned leg on to NLRTM. NOTES.md says that
     legs leave out estimates "for a place that the shipment has left or sailed from".
   - *It did:* showed one `planned` leg from SGSIN to NLRTM, which starts with the estimated transfer on
     10 January. No leg was underway, and MYPKG was gone.

### For the owner to decide
These follow the written rules, but could hurt a user. The six above are still open.

1. **A sailing that only has a date can leave a ship at sea overdue in port.** Nine shipments sailed a
   day after loading, and were delivered a month later. A tenth is loaded at 09:00 on 1 January, and its
   sailing is dated 00:00 that day. A week later it's overdue at loaded, CNSHA, and its outlook can't be
   estimated. With both at 00:00 it's at sailed, with 23 days to go. Should a sailing come after that
   day's other milestones in its port?
2. **One carrier's old estimate hides another's new one.** Red estimated delivery on 1 December, and never
   revised it. Blue then says 28 January. On 8 January the leg still ends on 1 December, since the earliest
   estimate wins and only an actual milestone overtakes it. Should the one that was sent last win?
3. **A ship that's early can be planned back to a port that it has passed.** Its call at LKCMB is never
   reported, and it's transferred at the next port, ZADUR, five days before it was due to sail from LKCMB.
   It's then shown underway from ZADUR to LKCMB. Should reaching a port overtake the estimates for the
   ports that were planned before it?
