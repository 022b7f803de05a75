// The handlers that give transit times.
part forecasts_outlook, forecasts_stages

import error
import json { Json }
import server/http { Request, SignedIn }
import server/verbs { Verbs }
import ./access
import ./curve { Percent, Point }
import ./journey { Kind, Status }
import ./routes { Place, Route }
import ./stages
import ./state { database, Shipment, State }
import ./stays { Stage, Stay }
import ./transit { Standing }

pub fn add_routes(edit router: http.Router<Text>) {
  router.read("GET /routes/:code/curve", route_curve)
  router.read("GET /routes/:code/stages", route_stages)
  router.read("GET /lanes/:origin/:destination", compare_routes)
  router.read("GET /shipments/:reference/remaining", remaining)
  router.read("GET /shipments/:reference/outlook", outlook)
}

type Percents = List<Percent> where it.size <= 100, "can be asked for at most 100 times"

data Wanted is http.Query { percentile: Percents = [] }

const usual_percents: List<Percent> = [50, 80, 95]

type Certainty = estimated | not_yet_estimable

data Percentile { percentile: Int, status: Certainty, days: Int?, message: Text }
Percentile is Json { writes_null = true }

fn Wanted.read_off(self, points: [Point], verb: Str = "arrive") -> List<Percentile> {
  claim result.map(each => each.percentile)
    == if @percentile.is_empty() { [50, 80, 95] } else { @percentile }
  claim are_read_off(result, points)

  percents = if @percentile.is_empty() { usual_percents } else { @percentile }
  percents.map(percent => read_percentile(points, percent, verb))
}

spec fn are_read_off(percentiles: [Percentile], points: [Point]) -> Bool {
  every each in percentiles {
    1 <= each.percentile <= 100
      and each.days == curve.percentile(points, each.percentile)
      and (each.status is :not_yet_estimable) == (each.days is none)
  }
}

fn read_percentile(points: [Point], percent: Percent, verb: Str) -> Percentile {
  claim result.percentile == percent and result.days == curve.percentile(points, percent)
  claim (result.status is :not_yet_estimable) == (result.days is none)

  match curve.percentile(points, percent) {
    some(days) => Percentile {
      percentile: percent,
      status: :estimated,
      days,
      message: "{percent}% {verb} within {days.with_noun("day", "days")}.",
    }
    none => Percentile {
      percentile: percent,
      status: :not_yet_estimable,
      days: none,
      message: "This can't yet be estimated, because the data never reaches {percent}%.",
    }
  }
}

// Every shipment is in just one of these. The curve is made from all that have set out.
data Counts is Json {
  arrived: Int,
  unfinished: Int,
  closed: Int,
  not_started: Int,
  missing_start: Int,
}

fn count(standings: [Standing]) -> Counts {
  claim result.arrived
      + result.unfinished
      + result.closed
      + result.not_started
      + result.missing_start
    == standings.size
  claim result.arrived == transit.observations(standings).count(seen => seen.arrived)
  claim result.unfinished + result.missing_start + standings.count(each => each is :closed(some(_)))
    == transit.observations(standings).count(seen => not seen.arrived)
  claim result.closed == standings.count(each => each is :closed(_))
  claim result.missing_start == standings.count(each => each is :missing_start(_))

  proof transit.non_arrivals_add_up(standings, transit.observations(standings))
  Counts {
    arrived: standings.count(standing => standing is :arrived(_)),
    unfinished: standings.count(standing => standing is :unfinished(_)),
    closed: standings.count(standing => standing is :closed(_)),
    not_started: standings.count(standing => standing is :not_started),
    missing_start: standings.count(standing => standing is :missing_start(_)),
  }
}

data RouteCurve is Json {
  route: Text,
  as_of: Moment,
  shipments: Counts,
  percentiles: List<Percentile>,
  curve: List<Point>,
}

fn route_curve(caller: SignedIn<Text>, request: Request, code: Str, wanted: Wanted) -> RouteCurve {
  now = Clock.now()
  database.read(request, state => {
    access.viewer_for(state, caller).permit(:compare)
    if not state.routes.has(code) { fail error.not_found() }
    curve_of_route(state, code, wanted, now)
  })
}

fn curve_of_route(state: State, code: Str, wanted: Wanted, now: Moment) -> RouteCurve {
  spec on_route = access.standings_on(state, code, now)
  claim result.shipments == count(on_route)
  claim result.curve == curve.estimate(transit.observations(on_route))
  claim result.percentiles == wanted.read_off(result.curve)

  // From the saved shipments to the reply: each is at risk for just the days that it was observed.
  claim every point in result.curve {
    point.at_risk == state.references_on(code).count(reference => {
      state.booked(reference) is some(shipment)
        and transit.outlasts(shipment.journey, point.day * 24h, now)
    })
  }

  standings = access.standings_on(state, code, now)
  observations = transit.observations(standings)
  points = curve.estimate(observations)
  prove every point in points {
    point.at_risk == state.references_on(code).count(reference => {
      state.booked(reference) is some(shipment)
        and transit.outlasts(shipment.journey, point.day * 24h, now)
    })
  } by {
    transit.counts_carry_over(standings, observations, point.day * 24h)
    one_standing_each(state, state.references_on(code), standings, point.day * 24h, now)
  }

  RouteCurve {
    route: code,
    as_of: now,
    shipments: count(standings),
    percentiles: wanted.read_off(points),
    curve: points,
  }
}

proof fn one_standing_each(
  state: State,
  references: [Text],
  standings: [Standing],
  time: Duration,
  now: Moment,
) {
  require standings.size == references.size
  require every at, reference in references {
    (state.booked(reference) is some(shipment) and transit.outlasts(shipment.journey, time, now))
      == (standings[at].observation() is some(seen) and seen.time > time)
  }

  claim standings.count(each => each.observation() is some(seen) and seen.time > time)
    == references.count(reference => {
      state.booked(reference) is some(shipment) and transit.outlasts(shipment.journey, time, now)
    })
}

data RouteTimes is Json {
  route: Text,
  via: List<Text>,
  shipments: Counts,
  percentiles: List<Percentile>,
}

data Comparison is Json {
  origin: Text,
  destination: Text,
  as_of: Moment,
  shipments: Counts,
  percentiles: List<Percentile>,
  routes: List<RouteTimes>,
}

// Gives the times of the whole lane, and of each of its routes.
fn compare_routes(
  caller: SignedIn<Text>,
  request: Request,
  origin: Str,
  destination: Str,
  wanted: Wanted,
) -> Comparison {
  now = Clock.now()
  database.read(request, state => {
    access.viewer_for(state, caller).permit(:compare)
    error.found(comparison(state, origin, destination, wanted, now))
  })
}

// Returns none if no route serves the lane.
fn comparison(
  state: State,
  origin: Str,
  destination: Str,
  wanted: Wanted,
  now: Moment,
) -> Comparison? {
  spec codes = state.routes_on(origin, destination)
  spec on_lane = codes.flat_map(code => access.standings_on(state, code, now))
  claim (result is none) == codes.is_empty()
  claim if result is some(lane) {
    lane.routes.map(times => times.route) == codes
      and on_lane.size <= Size.max_items()
      and lane.shipments == count(on_lane)
      and lane.percentiles == percentiles_of(on_lane, wanted)
  }

  claim if result is some(lane) {
    every times in lane.routes {
      times.shipments == count(access.standings_on(state, times.route, now))
        and times.percentiles
          == percentiles_of(access.standings_on(state, times.route, now), wanted)
    }
  }

  var routes = List<RouteTimes>(), whole_lane = List<Standing>()
  for at, code in state.routes_on(origin, destination) {
    invariant whole_lane == codes[..at].flat_map(done => access.standings_on(state, done, now))

    route = state.routes.get(code) else panic("the index has just found it")
    standings = access.standings_on(state, code, now)
    percentiles = percentiles_of(standings, wanted)
    via = route.via.map(place => Text(place))
    routes.push(RouteTimes { route: code, via, shipments: count(standings), percentiles })
    whole_lane.extend(standings)
  }

  if routes.is_empty() { return none }
  percentiles = percentiles_of(whole_lane, wanted)
  Comparison { origin, destination, as_of: now, shipments: count(whole_lane), percentiles, routes }
}

fn percentiles_of(standings: [Standing], wanted: Wanted) -> List<Percentile> {
  claim result == wanted.read_off(curve.estimate(transit.observations(standings)))

  wanted.read_off(curve.estimate(transit.observations(standings)))
}

type Days = Decimal(2)

// Rounds down.
fn in_days(time: Duration) -> Days { Days.units(time / (24h / 100)) }

// This has no counts, which would tell a customer how much the others ship.
data Remaining {
  reference: Text,
  as_of: Moment,
  status: Status,
  days_underway: Days?,
  percentiles: List<Percentile>,
}

Remaining is Json { writes_null = true }

fn remaining(
  caller: SignedIn<Text>,
  request: Request,
  reference: Str,
  wanted: Wanted,
) -> Remaining {
  now = Clock.now()
  database.read(request, state => {
    viewer = access.viewer_for(state, caller)
    viewer.permit(:forecast)
    shipment = access.shipment(state, viewer, reference).shipment
    time_left(state, reference, shipment, wanted, now)
  })
}

fn time_left(
  state: State,
  reference: Str,
  shipment: Shipment,
  wanted: Wanted,
  now: Moment,
) -> Remaining {
  spec on_route = transit.observations(access.standings_on(state, shipment.route, now))
  claim result.status == shipment.journey.status()
  claim if result.status is :delivered | :closed {
    result.days_underway is none and result.percentiles.is_empty()
  } else if transit.standing(shipment.journey, now) is :unfinished(so_far) {
    result.days_underway is some(days)
      and days.units == so_far.micros() * 100 / 24h.micros()
      and result.percentiles == wanted.read_off(curve.estimate(curve.beyond(on_route, so_far)))
  } else {
    result.days_underway is none and result.percentiles == wanted.read_off(curve.estimate(on_route))
  }

  // A shipment that's underway is never said to be due in no time at all.
  claim if result.days_underway is not none { result.percentiles.all(each => each.days != 0) }

  status = shipment.journey.status()
  var reply = Remaining { reference, as_of: now, status, days_underway: none, percentiles: [] }
  if status is :delivered | :closed { return reply }

  var peers = transit.observations(access.standings_on(state, shipment.route, now))
  if transit.standing(shipment.journey, now) is :unfinished(so_far) {
    peers = curve.beyond(peers, so_far)
    reply.days_underway = in_days(so_far)
  }

  reply.percentiles = wanted.read_off(curve.estimate(peers))
  reply
}
