// The handlers that give transit times.
import error
import json { Json }
import server/http { Request, SignedIn }
import server/verbs { Verbs }
import ./access
import ./curve { Percent, Point }
import ./journey { Status }
import ./state { database, State }
import ./transit { Standing }

pub fn add_routes(edit router: http.Router<Text>) {
  router.read("GET /routes/:code/curve", route_curve)
  router.read("GET /lanes/:origin/:destination", compare_routes)
  router.read("GET /shipments/:reference/remaining", remaining)
}

type Percents = List<Percent> where it.size <= 100, "can be asked for at most 100 times"

data Wanted is http.Query { percentile: Percents = [] }

const usual_percents: List<Percent> = [50, 80, 95]

type Certainty = estimated | not_yet_estimable

data Percentile { percentile: Int, status: Certainty, days: Int?, message: Text }
Percentile is Json { writes_null = true }

fn Wanted.read_off(self, points: [Point]) -> List<Percentile> {
  percents = if @percentile.is_empty() { usual_percents } else { @percentile }
  percents.map(percent => read_percentile(points, percent))
}

fn read_percentile(points: [Point], percent: Percent) -> Percentile {
  claim result.percentile == percent and result.days == curve.percentile(points, percent)
  claim (result.status is :not_yet_estimable) == (result.days is none)

  match curve.percentile(points, percent) {
    some(days) => Percentile {
      percentile: percent,
      status: :estimated,
      days,
      message: "{percent}% arrive within {days.with_noun("day", "days")}.",
    }
    none => Percentile {
      percentile: percent,
      status: :not_yet_estimable,
      days: none,
      message: "This can't yet be estimated, because the data never reaches {percent}%.",
    }
  }
}

// Every shipment is in just one of these. The curve is made from the first two.
data Counts is Json { arrived: Int, unfinished: Int, not_started: Int, missing_start: Int }

fn count(standings: [Standing]) -> Counts {
  Counts {
    arrived: standings.count(standing => standing is :observed(seen) and seen.arrived),
    unfinished: standings.count(standing => standing is :observed(seen) and not seen.arrived),
    not_started: standings.count(standing => standing is :not_started),
    missing_start: standings.count(standing => standing is :missing_start),
  }
}

data RouteCurve is Json {
  route: Text,
  as_of: Moment,
  shipments: Counts,
  percentiles: List<Percentile>,
  curve: List<Point>,
}

fn route_curve(caller: SignedIn<Text>, request: Request, code: Str, wanted: Wanted) -> RouteCurve {
  now = Clock.now()
  database.read(request, state => {
    access.viewer_for(state, caller).permit(:compare)
    if not state.routes.has(code) { fail error.not_found() }
    standings = access.standings_on(state, code, now)
    points = curve.estimate(transit.observations(standings))
    RouteCurve {
      route: code,
      as_of: now,
      shipments: count(standings),
      percentiles: wanted.read_off(points),
      curve: points,
    }
  })
}

data RouteTimes is Json {
  route: Text,
  via: List<Text>,
  shipments: Counts,
  percentiles: List<Percentile>,
}

data Comparison is Json {
  origin: Text,
  destination: Text,
  as_of: Moment,
  shipments: Counts,
  percentiles: List<Percentile>,
  routes: List<RouteTimes>,
}

// Gives the times of the whole lane, and of each of its routes.
fn compare_routes(
  caller: SignedIn<Text>,
  request: Request,
  origin: Str,
  destination: Str,
  wanted: Wanted,
) -> Comparison {
  now = Clock.now()
  database.read(request, state => {
    access.viewer_for(state, caller).permit(:compare)
    var routes = List<RouteTimes>(), whole_lane = List<Standing>()
    for (code, route) in state.routes.all_with_key(it => it.lane, (origin, destination)).to_list() {
      standings = access.standings_on(state, code, now)
      percentiles = wanted.read_off(curve.estimate(transit.observations(standings)))
      via = route.via.map(place => Text(place))
      routes.push(RouteTimes { route: code, via, shipments: count(standings), percentiles })
      whole_lane.extend(standings)
    }

    if routes.is_empty() { fail error.not_found() }
    percentiles = wanted.read_off(curve.estimate(transit.observations(whole_lane)))
    Comparison {
      origin,
      destination,
      as_of: now,
      shipments: count(whole_lane),
      percentiles,
      routes,
    }
  })
}

type Days = Decimal(2)

// This has no counts, which would tell a customer how much the others ship.
data Remaining {
  reference: Text,
  as_of: Moment,
  status: Status,
  days_underway: Days?,
  percentiles: List<Percentile>,
}

Remaining is Json { writes_null = true }

fn remaining(
  caller: SignedIn<Text>,
  request: Request,
  reference: Str,
  wanted: Wanted,
) -> Remaining {
  now = Clock.now()
  database.read(request, state => {
    viewer = access.viewer_for(state, caller)
    viewer.permit(:forecast)
    shipment = access.shipment(state, viewer, reference).shipment
    status = shipment.journey.status()
    var reply = Remaining { reference, as_of: now, status, days_underway: none, percentiles: [] }
    if status is :delivered { return reply }

    var peers = transit.observations(access.standings_on(state, shipment.route, now))
    if transit.standing(shipment.journey, now) is :observed(so_far) {
      peers = curve.beyond(peers, so_far.time)
      reply.days_underway = Days.units(so_far.time / (24h / 100))
    }

    reply.percentiles = wanted.read_off(curve.estimate(peers))
    reply
  })
}
