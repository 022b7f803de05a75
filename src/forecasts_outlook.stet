// The handler that forecasts a delivery from where the shipment is.
part of forecasts

data Whereabouts is Json { kind: Kind, place: Text, since: Moment }

// A customer sees this, so it has no counts, and names no other shipment.
data OutlookReply {
  reference: Text,
  as_of: Moment,
  status: Status,
  stage: Whereabouts? = none,
  days_waited: Days? = none,
  overdue: Bool? = none,
  percentiles: List<Percentile>,
}

OutlookReply is Json { writes_null = true }

fn show_outlook(
  caller: SignedIn<Text>,
  request: Request,
  reference: Str,
  wanted: Wanted,
) -> OutlookReply {
  now = Clock.now()
  database.read(request, state => {
    viewer = access.viewer_for(state, caller)
    viewer.permit(:forecast)
    shipment = access.shipment(state, viewer, reference).shipment
    outlook_reply(state, reference, shipment, wanted, now)
  })
}

// The outlook of any shipment, whether it's booked, underway, delivered or closed.
fn outlook_reply(
  state: State,
  reference: Str,
  shipment: Shipment,
  wanted: Wanted,
  now: Moment,
) -> OutlookReply {
  spec standing = transit.standing(shipment.journey, now)
  claim if standing is :unfinished(_) {
    stays.of(reference, shipment.journey, now).last() is some(stay)
      and not stay.here.is_complete
      and not stay.is_closed
      and result
        == outlook_while_waiting(stay, access.stays_on(state, shipment.route, now), wanted, now)
  } else {
    result.stage is none and result.days_waited is none and result.overdue is none
  }

  claim if standing is :not_started {
    result.status is :booked
      and result.percentiles
        == percentiles_of(access.standings_on(state, shipment.route, now), wanted)
  }

  claim if standing is :arrived(_) | :missing_start(_) {
    result.status is :delivered and result.percentiles.is_empty()
  }

  claim if shipment.journey.closed_at is not none {
    result.status is :closed and result.overdue is none and result.percentiles.is_empty()
  }

  match transit.standing(shipment.journey, now) {
    :arrived(_) | :missing_start(_) => OutlookReply {
      reference,
      as_of: now,
      status: :delivered,
      percentiles: [],
    }
    :closed(_) => OutlookReply { reference, as_of: now, status: :closed, percentiles: [] }
    :not_started => {
      percentiles = percentiles_of(access.standings_on(state, shipment.route, now), wanted)
      OutlookReply { reference, as_of: now, status: :booked, percentiles }
    }
    :unfinished(_) => {
      stay = stays.of(reference, shipment.journey, now).last() else panic("it has set out")
      outlook_while_waiting(stay, access.stays_on(state, shipment.route, now), wanted, now)
    }
  }
}

// The outlook of one that's underway. `stay` is its present one, and `on_route` has all of its
// route's stays.
fn outlook_while_waiting(
  stay: Stay,
  on_route: [Stay],
  wanted: Wanted,
  now: Moment,
) -> OutlookReply {
  spec peers = on_route.filter(other => other.stage == stay.stage)
  spec waited = stay.here.time
  claim result.percentiles
    == wanted.read_off(curve.estimate(stages.times_to_delivery(peers, waited)))
  claim result.days_waited is some(days) and days.units == waited.micros() * 100 / 24h.micros()
  claim result.overdue == curve.percentile(curve.estimate(peers.map(other => other.here)), 80)
    .map(days => not stay.here.is_complete and not stay.is_closed and waited > days * 24h)

  // One that has waited longer than any other there isn't flattered by the rest of the route, and
  // none is said to be due in no time at all.
  claim if on_route.all(other => other.stage != stay.stage or other.here.time <= waited) {
    result.percentiles.all(each => each.days is none)
  }

  claim result.percentiles.all(each => each.days != 0)

  at_stage = on_route.filter(other => other.stage == stay.stage)
  OutlookReply {
    reference: stay.reference,
    as_of: now,
    status: :underway,
    stage: Whereabouts { kind: stay.stage.kind, place: stay.stage.place, since: stay.since },
    days_waited: in_days(stay.here.time),
    overdue: stages.longest_usual_wait(stages.curve_of(at_stage))
      .map(limit => stages.is_overdue(stay, limit)),
    percentiles: wanted.read_off(
      curve.estimate(stages.times_to_delivery(at_stage, stay.here.time))
    ),
  }
}
