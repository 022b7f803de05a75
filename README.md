# Freight lane transit times

An HTTP service that estimates door-to-door shipping times from carriers' milestones. It builds
Kaplan-Meier curves, so the shipments that are still underway count too. Sales staff compare
routes and see where they lose time, and customers see the likely remaining time for their own
shipments.

## Running it

    stet build
    ADMIN_NAME=admin ADMIN_PASSWORD='a long password' tmp/main

It listens on 127.0.0.1:8080 and saves to data/, unless you set `HOST`, `PORT` or `DATA`. In another
shell, book two shipments, of which one arrives after 28 days and the other is still at sea:

```sh
url=http://127.0.0.1:8080
log_in() {
  curl -s $url/login --json "{\"name\":\"$1\",\"password\":\"a long password\"}" |
    sed 's/.*"token":"\([^"]*\)".*/\1/'
}
call() { token=$1 route=$2; shift 2; curl -s -w '\n' -H "Authorization: Bearer $token" "$url$route" "$@"; }

admin=$(log_in admin)
call $admin /accounts --json '{"name":"cal","password":"a long password","role":"carrier","company":"blue"}'
call $admin /accounts --json '{"name":"ann","password":"a long password","role":"customer","company":"acme"}'
call $admin /routes --json '{"code":"suez","origin":"CNSHA","via":["SGSIN"],"destination":"NLRTM"}'
cal=$(log_in cal) ann=$(log_in ann)
for s in S1 S2; do
  call $admin /shipments --json '{"reference":"'$s'","customer":"acme","route":"suez","carriers":["blue"]}'
  call $cal /shipments/$s/milestones --json '{"kind":"loaded","place":"CNSHA","at":"2026-11-01T08:00:00Z","estimated":false}'
done
call $cal /shipments/S1/milestones --json '{"kind":"delivered","place":"NLRTM","at":"2026-11-29T08:00:00Z","estimated":false}'
call $cal /shipments/S2/milestones --json '{"kind":"delivered","place":"NLRTM","at":"2026-12-01T08:00:00Z","estimated":true}'

call $admin '/lanes/CNSHA/NLRTM?percentile=50&percentile=90'  # 28 days, and can't yet be estimated
call $ann /shipments/S2/remaining                             # can't yet be estimated
```

## The API

A *lane* is an origin and a destination, and a *route* is one way of serving it. "Staff" are admins
and sales. Bodies are JSON, and an error is `{"error": code, "message": …}`.

| Request | Who | What |
|-|-|-|
| `POST /login` | anyone | `name` and `password`. Returns a bearer `token`, which lasts 30 days |
| `POST /logout`, `POST /password` | signed in | The second takes `old_password` and `new_password` |
| `POST /accounts` | admin | `name`, `password`, and a `role` of `sales`, `carrier` or `customer`. The last two need a `company` |
| `GET /accounts` | admin | Every account, including those with the role `admin` |
| `DELETE /accounts/:id` | admin | Gives 403 for an admin, unless they were added before the caller |
| `POST /routes` | staff | `code`, `origin`, `destination`, and optionally `via` |
| `GET /routes`, `DELETE /routes/:code` | staff | Only a route with no shipments can be deleted |
| `POST /shipments` | staff | `reference`, `customer`, `route`, and the `carriers` that may report on it |
| `PATCH /shipments/:reference` | staff | Any of `customer`, `route` and `carriers` |
| `POST /shipments/:reference/close` | staff | `at`, when its tracking ended. Gives 400 if that's in the future or before 2000, and 409 if the shipment is booked, is delivered or has a later actual milestone |
| `DELETE /shipments/:reference/close` | staff | Reopens it, if it's closed |
| `GET /shipments`, `GET /shipments/:reference` | staff, its customer, its carriers | Status, `closed_at`, legs and milestones |
| `POST /shipments/:reference/milestones` | its carriers | `kind`, `place`, `at` and `estimated`. A kind is `loaded`, `sailed`, `discharged`, `transferred` or `delivered` |
| `DELETE /shipments/:reference/milestones/:id` | its sender, admin | Withdraws a wrong one |
| `GET /routes/:code/curve` | staff | Counts, percentiles, and the `chance` of arrival by each day |
| `GET /routes/:code/stages` | staff | For each stage, how many stays have `ended`, are `waiting` and were `closed`, percentiles of their length, and who's `overdue` |
| `GET /lanes/:origin/:destination` | staff | Counts and percentiles for the lane, and for each of its routes |
| `GET /shipments/:reference/remaining` | staff, its customer | Percentiles of the days still to go |
| `GET /shipments/:reference/outlook` | staff, its customer | Its `stage`, `days_waited`, whether it's `overdue`, and percentiles of the days from there to delivery |
| `GET /healthz` | anyone | |

The five that give percentiles take `?percentile=`, from 1 to 100, once or several times. The
default is 50, 80 and 95. One that the data doesn't reach has `"status":"not_yet_estimable"` and
`"days":null`. Lists take `?limit=` (up to 200), and `?from=` with the last page's `next`.

Only the estimates of a shipment's present carriers plan its legs. A former carrier's are still listed
with the milestones, and plan legs again if it's put back. Its actual milestones go on counting.

Legs leave out the estimates for a place that the shipment has sailed from, whatever is reported there
afterward. A route's `via` doesn't order the legs. Only the carriers' times do, which has some limits:

- If the estimate for one port slips past all the milestones for the next, those two ports are shown
  the wrong way round.
- Of two carriers' estimates for an arrival, the earlier ends the leg, even if it's long past and the
  other is newer. Only an actual milestone overtakes it.
- A ship that's early can be planned back to a port that it has passed, if its call there was never
  reported and that port's estimates are still ahead.

Among actual milestones at one moment, the place where the shipment already was comes first, and one
where it's next reported comes last. Dates alone can't always settle the order, as when it calls at two
new ports on one date and nothing later is known. Its legs and stays may then have those the wrong way
round. Carriers can avoid that by giving times. Likewise, a delivery that only has a date gets 409 if
another milestone is timed later that day, and the shipment stays underway until that's corrected.

## Stages and outlooks

A *stage* is a kind and a place, such as discharged at SGSIN. Delivery isn't one. A shipment enters a
stage at its earliest actual milestone of that kind and place, and its *stay* ends when it enters
another or is delivered. Until then it's *waiting*, unless it's closed. It's *overdue* once it has
waited longer than the stage's 80th percentile, and `overdue` is null while that can't yet be estimated.

**Use the outlook** for a shipment that's underway, if its carriers report as it goes. It goes by the
route's shipments that stayed at the same stage for longer than this one has waited, so it tells a
container at its destination from one that's stuck at the hub. If there are none, as for a stuck or
diverted container, nothing can yet be estimated. It never falls back on the whole route.

**Use the remaining time** if its milestones are patchy or late, so that its last stage may not be
where it is. That goes only by how long it has been underway. It may have an answer where the outlook
has none, but it flatters a container that really is stuck or diverted. For a shipment that isn't
underway, the two give the same percentiles.

- A milestone that's never reported lengthens the stay before it. If a sailing is left out, the whole
  crossing counts as time in the port, which slows that stage and can make the shipment look overdue.
- A shipment enters each stage only once. One that's loaded, discharged and loaded again in one port
  stays at discharged until it sails. If it had already sailed from there once, it's shown as still
  there until it's reported at a new stage.
- If over a fifth of a stage's shipments are stuck, its 80th percentile can't be estimated, so none of
  them is overdue, and the stages don't say which to chase.
- A sailing may come with only its date, so stays ignore a discharge, transfer or loading that's later
  than an actual sailing from the same place by less than 24 hours. It still counts in legs and transit
  times. The limit is that a container that really does come back within a day is shown as sailed.
- A shipment with no loading counts in full at the stages that it has, and its delivery is an arrival
  in the outlooks of those who are waiting there.

## Closing a shipment

If a delivery is never posted, the shipment stays underway for good and slows its route. Staff can
close it at the time when its tracking ended, and it's then observed until that time instead of until
now. It's still at risk for that long in curves, stages and other shipments' forecasts, but it's counted
under `closed`, and is never an arrival or overdue. It has no remaining time or outlook of its own.

**Closing containers that really are stuck makes a route look faster than it is.** The estimate takes
a closed shipment to have gone on like the others that had come as far. So close one only when its
reports have stopped, and never because it's late. Check the `closed` count when you compare routes.

- Closing it again replaces the time, and reopening it undoes the closing.
- It can't be closed at a time that's earlier than one of its actual milestones.
- Its carriers post and withdraw as before. An actual delivery, or any actual milestone that's later
  than the closing, cancels the closing for good. So if that milestone is withdrawn, the shipment is
  underway until it's closed again. Other milestones and estimates leave it closed.
- It stays closed if all its actual milestones are withdrawn. Until it has one again it's counted under
  `closed`, but isn't in the curve. Changing its route then reopens it.

Data from earlier versions opens with all its milestones, but any closing that's earlier than one of its
shipment's actual milestones is canceled. Those versions can't read the data once this one has opened
it, so keep a backup if you may go back.

## Admins

An admin is only added by starting the server with `ADMIN_NAME` and `ADMIN_PASSWORD`. Use a name that
no account has and no admin has ever had, or nobody is added. The new admin can remove all the earlier
ones, whose tokens and passwords then stop working at once and for good.

- The accounts that a removed admin made stay. They chose those passwords, so look through
  `GET /accounts`, and remove any that they could still log in to. That list doesn't show who made an
  account, or whether its password has been changed.
- Admins who were added by a version that couldn't remove them count as added together. It takes a
  new admin to remove one.

## Reading the times

- An unfinished shipment is observed until now, and not just until its last milestone. So is one
  that's lost or sent back, and one lost in ten keeps the 95th percentile from being estimated. Staff
  can close it. An admin can also withdraw its milestones, but it counts again if its carrier sends
  another actual one.
- While it's underway, a shipment with no loading counts from its first actual milestone. Its own
  remaining time is worked out as if it had only set out then.
- A delivered shipment with no actual loading at its origin is counted under `missing_start`. It
  took *at least* the time from its first actual milestone to its delivery, so it's at risk for just
  that long, and isn't an arrival until its loading is posted. This errs on the slow side: counting
  it can only make a percentile later, or keep it from being estimated.
- Carriers' times are taken as given. A delivery at the moment of loading counts as 0 days, and a
  loading dated a year early adds a year, until it's withdrawn.
- There's no minimum sample, so check the counts. On a quiet route, a customer may learn how long
  another shipment took, and roughly how many there have been, but never whose they were. By
  watching an outlook, they may also learn how long it stayed at their own shipment's stage, and how
  long it took from there.

## How sure it is

Most of the proofs are about the functions that work out an answer or change a shipment. The request
handlers that call those are only tested: that they pass on the right shipments, route and times, save
the change that was asked for, and send the right JSON and messages. No proof rules out a request
that fails or times out, and all of them trust the store's tables and indexes.

**Proved of curves, lanes and remaining times:**
- Estimates make no difference to what a shipment contributes. It counts as an arrival just when it
  has an actual loading at the origin and, by the reply's `as_of`, an actual delivery at the
  destination. No shipment is observed past that time.
- A shipment that has set out and isn't delivered or closed contributes exactly the time from its
  first actual milestone until now, and is counted as at risk for just that long.
- A closed one is never an arrival. It's at risk from that milestone until its closing, or until
  `as_of` if that's earlier, and its remaining time has no percentiles.
- A delivered one contributes exactly the time from that milestone to its delivery, with or without
  a loading. So no shipment that has set out is left out of its route's curve.
- Each shipment counts once for its route and once for its lane, and for no other. The counts of
  shipments are exact, as are each day's `arrived` and `at_risk`.
- Each day's chance is the exact Kaplan-Meier estimate, rounded down to four places. It's 0 until
  something has arrived.
- A percentile is the curve's first day that reaches it, and is `not_yet_estimable` just when none does.
- For a shipment that's underway, the remaining time goes by the route's shipments that were observed
  for longer, each timed from when it had been underway as long. It's never 0 days.

**Proved of stays and outlooks:**
- A shipment's stays add up to exactly the time that it has been observed. One that's underway at the
  reply's `as_of` is waiting in exactly one stage, and any other in none.
- It has one stay for each stage that it entered while it was observed. A stay runs from its earliest
  actual milestone of that kind and place until the next stay begins. The last one runs until its
  delivery, its closing or `as_of`, whichever is first.
- A discharge, transfer or loading is left out of that just when it's later than an actual sailing from
  the same place by less than 24 hours.
- A closed shipment's last stay is counted under `closed`, and no other stay is.
- A closed shipment is never overdue or an arrival in another's outlook, and its own outlook has no
  percentiles.
- No estimate changes a stay, or an outlook's days or `overdue`.
- Each stage where a route's shipments have a stay is listed, and no other. Its counts and percentiles
  come from all the route's stays there, and no others.
- In the stages and in its outlook, a shipment is overdue just when it's waiting past its stage's 80th
  percentile. While that can't yet be estimated, `overdue` is null, however long the wait.
- A waiting shipment's outlook goes by those that stayed longer at its stage, each timed from when it
  had waited as long. It's never 0 days, and can't yet be estimated if none stayed longer.

The order of stays at one moment, the order of the stages and of `overdue`, that neither list repeats
an entry, and the `status` and `stage` that a waiting shipment's outlook shows are only tested.

**Proved of milestones and legs:**
- A milestone that isn't a repeat is recorded just when NOTES.md allows it, and a refused one changes
  nothing. A repeat is recognized, and is never recorded.
- Recording one loses no other, except the estimate that it revises. Withdrawing takes just that one.
- Each leg joins reported milestones in different places, and starts where the last one ended. It's
  completed just when both ends are actual.
- No leg starts or ends with a former carrier's estimate, or with an estimate for a place that the
  shipment has sailed from.

That those estimates have no other effect on the legs, which other estimates are left out, the order of
the legs and of the listed milestones, and that no leg is missing are only tested.

**Proved of closing:**
- A closed shipment has no actual milestone that's later than its closing.
- A closing is accepted just when the shipment is underway or already closed, and its time isn't in the
  future, before 2000 or earlier than an actual milestone. A refused one changes nothing.
- An accepted actual milestone cancels it just when that's a delivery or is later than the closing. No
  estimate or withdrawal does.
- Upgrading an older version's shipment keeps its milestones, and cancels its closing just when that's
  earlier than an actual one. That the server opens such data is only tested, on test/early_closings.
- Closing and reopening set or clear `closed_at`, and leave the milestones alone. Whatever is posted or
  withdrawn in between, a reopened shipment has just the milestones that it would have had with no
  closing. That every reply is then the same too is only tested.

**Proved of every request that saves,** handlers included, and also checked at every change:
- Only an admin gives or takes away a sales, carrier or customer role.
- Only staff plan routes, and book, amend or close shipments. Only they reopen one, unless its carrier
  posts its delivery, or an actual milestone that's later than the closing.
- No shipment is removed. It has its route's origin and destination, and keeps its route while it has
  an actual milestone. A route that has shipments never changes.
- Only a shipment's carriers add milestones, each in its own name. Only the sender or an admin
  removes one, except that a change of route discards the estimates.

These say what can't be saved. That the server accepts a valid request is only tested.

**Proved of who sees what,** when a shipment is looked up or listed:
- A customer gets only their own, and a carrier only those that name it, without the customer.
- Asking for someone else's shipment gets just what asking for one that doesn't exist does.

That a list leaves none out and that its cursor gives nothing away are only tested. A customer's
remaining time and outlook are worked out from every customer's shipments on the route, so they can
show how long those took (see "Reading the times"). That they name none of them is only tested.

**Also only tested:** sign-in, who may make each request, the limits on a request, and that an
acknowledged milestone, withdrawal or closing survives crashes and disk faults. Drawn histories of
milestones, repeats, withdrawals, closings, reopenings and changes of the clock are played on the server
and on a plain model (src/model.tests), and every curve, lane, stage, remaining time and outlook has to
agree. The legs have to retrace drawn voyages, including ones that turn back, wherever the dates settle
the order. Scenes are played with and without a secret, and an outsider has to get the same replies. The
curve is also compared with a published one.

Which admin can remove which, that one is always left, and that a removed one can do nothing are only
tested, with drawn histories, races and crashes. The server library enforces them, and package.stet
forbids its other ways to remove an account or change its rank.

Curves are worked out on each request. That took 0.2 s for a route with 100,000 shipments, half of
them unfinished, and the server used 110 MB. With 400,000 it took up to 2.5 s, so many requests at
once can time out or be refused. The server used over 900 MB after a hundred of them.
A closed shipment or a delivery with no loading costs as much as an unfinished one. With 50,000 such
deliveries spread evenly among 50,000 arrivals, the route's curve took 0.35 s and its lane 0.65 s.

On a route of 20,000 shipments with six milestones each, the stages and an outlook each took 0.06 s,
and test/run.stet holds them to a second. With every one of those milestones at a place of its own,
spread over up to 26 years, the 120,000 stages took 0.9 s. Asking for 100 percentiles of that many
stages gets 507, since the reply would be over a gigabyte.
