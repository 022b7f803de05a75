// The handler that gives a route's chance of arrival by each day.
part of forecasts

data CurveReply is Json {
  route: Text,
  as_of: Moment,
  shipments: Counts,
  percentiles: List<Percentile>,
  curve: List<Point>,
}

fn show_curve(caller: SignedIn<Text>, request: Request, code: Str, wanted: Wanted) -> CurveReply {
  now = Clock.now()
  database.read(request, state => {
    access.viewer_for(state, caller).permit(:compare)
    if not state.routes.has(code) { fail error.not_found() }
    curve_reply(state, code, wanted, now)
  })
}

fn curve_reply(state: State, code: Str, wanted: Wanted, now: Moment) -> CurveReply {
  spec on_route = access.standings_on(state, code, now)
  claim result.shipments == count(on_route)
  claim result.curve == curve.estimate(transit.observations(on_route))
  claim result.percentiles == wanted.read_off(result.curve)

  // From the saved shipments to the reply: each is at risk for just the days that it was observed.
  claim every point in result.curve {
    point.at_risk == state.references_on(code).count(reference => {
      state.booked(reference) is some(shipment)
        and transit.outlasts(shipment.journey, point.day * 24h, now)
    })
  }

  standings = access.standings_on(state, code, now)
  observations = transit.observations(standings)
  points = curve.estimate(observations)
  prove every point in points {
    point.at_risk == state.references_on(code).count(reference => {
      state.booked(reference) is some(shipment)
        and transit.outlasts(shipment.journey, point.day * 24h, now)
    })
  } by {
    transit.counts_carry_over(standings, observations, point.day * 24h)
    one_standing_each(state, state.references_on(code), standings, point.day * 24h, now)
  }

  CurveReply {
    route: code,
    as_of: now,
    shipments: count(standings),
    percentiles: wanted.read_off(points),
    curve: points,
  }
}

proof fn one_standing_each(
  state: State,
  references: [Text],
  standings: [Standing],
  time: Duration,
  now: Moment,
) {
  require standings.size == references.size
  require every at, reference in references {
    (state.booked(reference) is some(shipment) and transit.outlasts(shipment.journey, time, now))
      == (standings[at].observation() is some(seen) and seen.time > time)
  }

  claim standings.count(each => each.observation() is some(seen) and seen.time > time)
    == references.count(reference => {
      state.booked(reference) is some(shipment) and transit.outlasts(shipment.journey, time, now)
    })
}
