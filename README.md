# Freight lane transit times

An HTTP service that estimates door-to-door shipping times from carriers' milestones. It builds
Kaplan-Meier curves, so the shipments that are still underway count too. Sales staff compare
routes, and customers see the likely remaining time for their own shipments.

## Running it

    stet build
    ADMIN_NAME=admin ADMIN_PASSWORD='a long password' tmp/main

It listens on 127.0.0.1:8080 and saves to data/, unless you set `HOST`, `PORT` or `DATA`. In another
shell, book two shipments, of which one arrives after 28 days and the other is still at sea:

```sh
url=http://127.0.0.1:8080
log_in() {
  curl -s $url/login --json "{\"name\":\"$1\",\"password\":\"a long password\"}" |
    sed 's/.*"token":"\([^"]*\)".*/\1/'
}
call() { token=$1 route=$2; shift 2; curl -s -w '\n' -H "Authorization: Bearer $token" "$url$route" "$@"; }

admin=$(log_in admin)
call $admin /accounts --json '{"name":"cal","password":"a long password","role":"carrier","company":"blue"}'
call $admin /accounts --json '{"name":"ann","password":"a long password","role":"customer","company":"acme"}'
call $admin /routes --json '{"code":"suez","origin":"CNSHA","via":["SGSIN"],"destination":"NLRTM"}'
cal=$(log_in cal) ann=$(log_in ann)
for s in S1 S2; do
  call $admin /shipments --json '{"reference":"'$s'","customer":"acme","route":"suez","carriers":["blue"]}'
  call $cal /shipments/$s/milestones --json '{"kind":"loaded","place":"CNSHA","at":"2026-11-01T08:00:00Z","estimated":false}'
done
call $cal /shipments/S1/milestones --json '{"kind":"delivered","place":"NLRTM","at":"2026-11-29T08:00:00Z","estimated":false}'
call $cal /shipments/S2/milestones --json '{"kind":"delivered","place":"NLRTM","at":"2026-12-01T08:00:00Z","estimated":true}'

call $admin '/lanes/CNSHA/NLRTM?percentile=50&percentile=90'  # 28 days, and can't yet be estimated
call $ann /shipments/S2/remaining                             # can't yet be estimated
```

## The API

A *lane* is an origin and a destination, and a *route* is one way of serving it. "Staff" are admins
and sales. Bodies are JSON, and an error is `{"error": code, "message": …}`.

| Request | Who | What |
|-|-|-|
| `POST /login` | anyone | `name` and `password`. Returns a bearer `token`, which lasts 30 days |
| `POST /logout`, `POST /password` | signed in | The second takes `old_password` and `new_password` |
| `POST /accounts` | admin | `name`, `password`, and a `role` of `sales`, `carrier` or `customer`. The last two need a `company` |
| `GET /accounts`, `DELETE /accounts/:id` | admin | |
| `POST /routes` | staff | `code`, `origin`, `destination`, and optionally `via` |
| `GET /routes`, `DELETE /routes/:code` | staff | Only a route with no shipments can be deleted |
| `POST /shipments` | staff | `reference`, `customer`, `route`, and the `carriers` that may report on it |
| `PATCH /shipments/:reference` | staff | Any of `customer`, `route` and `carriers` |
| `GET /shipments`, `GET /shipments/:reference` | staff, its customer, its carriers | Status, legs and milestones |
| `POST /shipments/:reference/milestones` | its carriers | `kind`, `place`, `at` and `estimated`. A kind is `loaded`, `sailed`, `discharged`, `transferred` or `delivered` |
| `DELETE /shipments/:reference/milestones/:id` | its sender, admin | Withdraws a wrong one |
| `GET /routes/:code/curve` | staff | Counts, percentiles, and the `chance` of arrival by each day |
| `GET /lanes/:origin/:destination` | staff | Counts and percentiles for the lane, and for each of its routes |
| `GET /shipments/:reference/remaining` | staff, its customer | Percentiles of the days still to go |
| `GET /healthz` | anyone | |

The three that give percentiles take `?percentile=`, from 1 to 100, once or several times. The
default is 50, 80 and 95. One that the data doesn't reach has `"status":"not_yet_estimable"` and
`"days":null`. Lists take `?limit=` (up to 200), and `?from=` with the last page's `next`.

## How sure it is

**Proved,** for the calls that return:
- Recording an estimate leaves the actual milestones alone, and estimates make no difference to
  what a shipment contributes. Only an actual delivery at the destination counts as an arrival.
- A shipment that has set out and isn't delivered contributes exactly the time from its first actual
  milestone until now, and is counted as at risk for just that long.
- Given the shipments' times, each day's chance is the exact Kaplan-Meier estimate, rounded down to
  four places.
- A percentile is the curve's first day that reaches it, and is `not_yet_estimable` just when none does.
- The function through which handlers read a shipment gives a customer only their own, and a carrier
  only those that name it.

**Checked at every change:** only an admin manages accounts, only staff book, a carrier changes only
its own milestones on its own shipments, sales can't change an actual milestone, and no shipment is
removed.

**Only tested:** gathering a route's shipments, narrowing them for a remaining time, the counts, the
order of legs, the JSON, sign-in, who may call each route, and that an acknowledged milestone survives
crashes and disk faults and isn't saved twice. The curve is also compared with a published one.

Curves are worked out on each request. That took 0.2 s for a route with 100,000 shipments, half of
them unfinished, and the server used 110 MB. With 400,000, and 16 requests at once, some timed out.
