// The handler that forecasts a delivery from how long the shipment has been underway.
part of forecasts

// This has no counts, which would tell a customer how much the others ship.
data RemainingReply {
  reference: Text,
  as_of: Moment,
  status: Status,
  days_underway: Days?,
  percentiles: List<Percentile>,
}

RemainingReply is Json { writes_null = true }

fn show_remaining(
  caller: SignedIn<Text>,
  request: Request,
  reference: Str,
  wanted: Wanted,
) -> RemainingReply {
  now = Clock.now()
  database.read(request, state => {
    viewer = access.viewer_for(state, caller)
    viewer.permit(:forecast)
    shipment = access.shipment(state, viewer, reference).shipment
    remaining_reply(state, reference, shipment, wanted, now)
  })
}

fn remaining_reply(
  state: State,
  reference: Str,
  shipment: Shipment,
  wanted: Wanted,
  now: Moment,
) -> RemainingReply {
  spec on_route = transit.observations(access.standings_on(state, shipment.route, now))
  claim result.status == shipment.journey.status()
  claim if result.status is :delivered | :closed {
    result.days_underway is none and result.percentiles.is_empty()
  } else if transit.standing(shipment.journey, now) is :unfinished(so_far) {
    result.days_underway is some(days)
      and days.units == so_far.micros() * 100 / 24h.micros()
      and result.percentiles == wanted.read_off(curve.estimate(curve.beyond(on_route, so_far)))
  } else {
    result.days_underway is none and result.percentiles == wanted.read_off(curve.estimate(on_route))
  }

  // A shipment that's underway is never said to be due in no time at all.
  claim if result.days_underway is not none { result.percentiles.all(each => each.days != 0) }

  status = shipment.journey.status()
  var reply = RemainingReply { reference, as_of: now, status, days_underway: none, percentiles: [] }
  if status is :delivered | :closed { return reply }

  var peers = transit.observations(access.standings_on(state, shipment.route, now))
  if transit.standing(shipment.journey, now) is :unfinished(so_far) {
    peers = curve.beyond(peers, so_far)
    reply.days_underway = in_days(so_far)
  }

  reply.percentiles = wanted.read_off(curve.estimate(peers))
  reply
}
