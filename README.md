# Freight lane transit times

This HTTP service estimates door-to-door shipping times from the milestones that carriers post. An
average of finished shipments looks too good, because the slowest haven't arrived yet. So it builds
Kaplan-Meier curves, which also count those that are still underway. Sales staff compare routes and
see where they lose time, and customers see how long their own shipments are likely to take.

## Running it

    stet build
    ADMIN_NAME=admin ADMIN_PASSWORD='a long password' tmp/main

It listens on 127.0.0.1:8080 and saves to data/, unless you set `HOST`, `PORT` or `DATA`. In another
shell, book two shipments, of which one arrives after 28 days and the other is still at sea:

```sh
url=http://127.0.0.1:8080
log_in() {
  curl -s $url/login --json "{\"name\":\"$1\",\"password\":\"a long password\"}" |
    sed 's/.*"token":"\([^"]*\)".*/\1/'
}
call() { token=$1 route=$2; shift 2; curl -s -w '\n' -H "Authorization: Bearer $token" "$url$route" "$@"; }

admin=$(log_in admin)
call $admin /accounts --json '{"name":"cal","password":"a long password","role":"carrier","company":"blue"}'
call $admin /accounts --json '{"name":"ann","password":"a long password","role":"customer","company":"acme"}'
call $admin /routes --json '{"code":"suez","origin":"CNSHA","via":["SGSIN"],"destination":"NLRTM"}'
cal=$(log_in cal) ann=$(log_in ann)
for s in S1 S2; do
  call $admin /shipments --json '{"reference":"'$s'","customer":"acme","route":"suez","carriers":["blue"]}'
  call $cal /shipments/$s/milestones --json '{"kind":"loaded","place":"CNSHA","at":"2026-11-01T08:00:00Z","estimated":false}'
done
call $cal /shipments/S1/milestones --json '{"kind":"delivered","place":"NLRTM","at":"2026-11-29T08:00:00Z","estimated":false}'
call $cal /shipments/S2/milestones --json '{"kind":"delivered","place":"NLRTM","at":"2026-12-01T08:00:00Z","estimated":true}'

call $admin '/lanes/CNSHA/NLRTM?percentile=50&percentile=90'
call $ann /shipments/S2/remaining
```

Each call prints a line of JSON. The lane's reply has these fields, among others:

    "shipments":{"arrived":1,"unfinished":1,"closed":0,"not_started":0,"missing_start":0},
    "percentiles":[
      {"percentile":50,"status":"estimated","days":28,"message":"50% arrive within 28 days."},
      {"percentile":90,"status":"not_yet_estimable","days":null,"message":"This can't yet be estimated, because the data never reaches 90%."}]

Half the shipments arrived within 28 days. S2's estimated delivery isn't an arrival, so the curve
never reaches 90%. The last reply gives S2's `days_underway`. All its percentiles are
`not_yet_estimable`, since no other shipment has taken that long.

## Terms

- A *lane* is an origin and a destination, and a *route* is one way of serving it.
- A *milestone* says that a shipment was `loaded`, `sailed`, `discharged`, `transferred` or
  `delivered` at a place and time. It's either *actual* or an *estimate*.
- A *leg* runs from a shipment's last milestone in one place to its first in the next. Estimates plan
  the legs ahead, and only actual milestones complete one.
- A shipment is *observed* from its first actual milestone until its delivery, its closing or now. A
  curve counts it as `at_risk` for that long.
- A *stage* is a kind of milestone at a place, such as discharged at SGSIN. A shipment's *stay* there
  lasts until it enters another or is delivered. It's *overdue* once it has waited longer than the
  stage's 80th percentile.

## The API

"Staff" are admins and sales. Bodies are JSON, and an error is `{"error": code, "message": …}`.
NOTES.md has the finer rules, such as what's refused and how ties are settled.

| Request | Who | What |
|-|-|-|
| `POST /login` | anyone | `name` and `password`. Returns a bearer `token`, which lasts 30 days |
| `POST /logout`, `POST /password` | signed in | The second takes `old_password` and `new_password` |
| `POST /accounts` | admin | `name`, `password`, and a `role` of `sales`, `carrier` or `customer`. The last two need a `company` |
| `GET /accounts`, `DELETE /accounts/:id` | admin | These include admins |
| `POST /routes` | staff | `code`, `origin`, `destination`, and optionally `via` |
| `GET /routes`, `DELETE /routes/:code` | staff | Only a route with no shipments can be deleted |
| `POST /shipments` | staff | `reference`, `customer`, `route`, and the `carriers` that may report on it |
| `PATCH /shipments/:reference` | staff | Any of `customer`, `route` and `carriers` |
| `POST /shipments/:reference/close` | staff | `at`, when its tracking ended |
| `DELETE /shipments/:reference/close` | staff | Reopens it, if it's closed |
| `GET /shipments`, `GET /shipments/:reference` | staff, its customer, its carriers | Status, `closed_at`, legs and milestones |
| `POST /shipments/:reference/milestones` | its carriers | `kind`, `place`, `at` and `estimated` |
| `DELETE /shipments/:reference/milestones/:id` | its sender, admin | Withdraws a wrong one |
| `GET /routes/:code/curve` | staff | Counts, percentiles, and the `chance` of arrival by each day |
| `GET /routes/:code/stages` | staff | Counts and percentiles of each stage's stays, and who's `overdue` |
| `GET /lanes/:origin/:destination` | staff | Counts and percentiles for the lane, and for each of its routes |
| `GET /shipments/:reference/remaining` | staff, its customer | Percentiles of the days still to go |
| `GET /shipments/:reference/outlook` | staff, its customer | Its `stage`, `days_waited`, whether it's `overdue`, and percentiles of the days to go |
| `GET /healthz` | anyone | Says that the server is up |

The five that give percentiles take `?percentile=`, from 1 to 100, once or several times. The default
is 50, 80 and 95. Lists take `?limit=` (up to 200), and `?from=` with the last page's `next`.

### Which forecast to use

**Use the outlook** if a shipment's carriers report as it goes. It goes by the route's shipments that
stayed longer at the same stage, and has no estimate if there are none. **Use the remaining time** if
its milestones are patchy or late. That goes only by how long it has been underway, so it flatters a
container that's stuck or diverted.

### Closing a shipment

If a delivery is never posted, the shipment stays underway for good and slows its route. Staff can
close it at the time when its tracking ended. It's then counted under `closed`, and has no forecast
of its own. An actual delivery, or a later actual milestone, cancels the closing.

**Closing containers that really are stuck makes a route look faster than it is,** since they're taken
to have gone on like the others. Close one only when its reports have stopped, and never because it's
late. Check the `closed` count when you compare routes.

### Replacing an admin

An admin is only added by starting the server with `ADMIN_NAME` and `ADMIN_PASSWORD`. Use a name that
no account has and no admin has ever had, or nobody is added. An admin can remove just the earlier
ones. **The accounts that a removed admin made stay,** so remove any whose password they may still
know. `GET /accounts` doesn't show who made an account, or whether its password has changed.

## Limits

### Transit times
- There's no minimum sample, so check the counts.
- A lost or returned shipment goes on counting, and one in ten keeps the 95th percentile from being
  estimated. Closing it or withdrawing its milestones helps, until its carrier posts a later one.
- Carriers' times are taken as given, so a loading that's dated a year early adds a year, and a
  delivery at the moment of loading counts as 0 days.
- A shipment with no loading at its origin is timed, and forecast, as if it set out at its first actual
  milestone. Once delivered, it counts under `missing_start` and not as an arrival until its loading is
  posted, which errs on the slow side.
- A closed shipment stays closed if all its actual milestones are withdrawn. Until it has one again
  it's counted under `closed`, but isn't in the curve. Changing its route then reopens it.

### Stages
- An unreported milestone lengthens the stay before it. If a sailing is left out, the crossing counts
  as time in port, which slows that stage and can make the shipment look overdue.
- A shipment enters each stage only once. One that's discharged and loaded again in a port stays at
  discharged until it sails. If it has sailed from there before, that lasts until it enters a new stage.
- If over a fifth of a stage's shipments are stuck, its 80th percentile can't be estimated. Then
  `overdue` is null, and doesn't say which to chase.

### Planned legs
- Carriers' times order the legs, and `via` doesn't. If one port's estimate slips past all the next
  port's milestones, the two are shown the wrong way round.
- Of two carriers' estimates for an arrival, the earlier ends the leg, even if it's long past.
- An early ship can be planned back to a port that it has passed, if that call was never reported.

### Milestones that only have a date
- Dates can't always settle the order, as with two new ports on one date, so legs and stays may have
  them the wrong way round. Carriers can avoid that by giving times.
- A delivery gets 409 if another milestone is timed later that day, and the shipment stays underway.
- Stays ignore a discharge, transfer or loading that follows a sailing from the same place by less
  than 24 hours. So a container that really comes back within a day is shown as sailed.
- An ignored milestone can still change the order. If a port's first report is a sailing, on the date
  of the next port's discharge, a loading later that day swaps the two ports. The shipment is then
  shown as sailed from the first, and not as waiting in the second.

### Privacy, size and upgrades
- On a quiet route, a customer's forecasts may show how long another shipment took, overall and at or
  after their own stage, and roughly how many there have been. They never show whose it was.
- Curves are worked out on each request. One took 0.2 to 0.35 s for 100,000 shipments, and its lane up
  to 0.65 s. With 400,000 it took up to 2.5 s and the server used over 900 MB, so many requests at
  once can time out or be refused.
- Stages and outlooks took 0.06 s for 20,000 shipments, and 120,000 different stages took 0.9 s.
  Asking for 100 percentiles of that many stages gets 507.
- Data from earlier versions opens, but they can't read it afterward, so keep a backup. A closing
  that's earlier than an actual milestone is canceled. Admins from a version that couldn't remove them
  count as added together, so it takes a new admin to remove one.

## What's proved, and what's only tested

`stet prove --thorough` checks the proofs, and `stet test --thorough --scripts` runs the tests. The
proofs trust the store's tables and indexes, and none rules out a request that fails or times out.

These are **proved** of the functions that work out an answer or change a shipment:
- No estimate counts as an arrival, or changes a transit time, a stay or an outlook's days.
- Each shipment that has set out counts once for its route and its lane, for exactly the time that it
  was observed. Its stays add up to that time, and it's waiting in one just when it's underway.
- Each day's chance is the exact Kaplan-Meier estimate, rounded down. A percentile is the first day
  that reaches it, and is `not_yet_estimable` just when none does.
- A remaining time or an outlook goes by just the shipments that were underway, or at that stage, for
  longer. A stage's figures, and who's overdue, come from all its stays and no others.
- A milestone or a closing is accepted just when NOTES.md allows it. A repeat is never recorded.
  Posting or withdrawing a milestone loses no other, except an estimate that it revises.
- A closed shipment is never an arrival or overdue, and has no actual milestone after its closing.
  Reopening it leaves no trace of the closing, and upgrading an older shipment loses no milestone.
- Each leg joins reported milestones, and starts where the last one ended. None starts or ends with a
  former carrier's estimate, or with one for a place that the shipment has sailed from.
- A customer can look up only their own shipments, and a carrier only those that name it, without the
  customer. Someone else's looks just like one that doesn't exist.

It's also proved of every request, and checked at every change, that nobody saves a role, a route, a
shipment or a milestone unless the API's table lets them. No shipment is removed, or changes route
while it has an actual milestone, and a route that has shipments never changes.

The rest is **only tested**, partly by comparing the server with a plain model on random histories:
- The handlers accept valid requests, give the proved functions the right data, and send the right
  replies. After a reopening, those are as if there had been no closing.
- Milestones, legs, stays, stages and overdue shipments come in the right order, with none missing or
  repeated. Legs leave out the right estimates, and a former carrier's have no effect on them.
- Sign-in, who may make each request and the limits on a request work as described. A removed admin
  can do nothing, and one admin is always left.
- Lists leave nothing out, and neither they nor forecasts name another customer's shipment.
- An acknowledged milestone, withdrawal or closing survives crashes and disk faults, and older data
  opens.
