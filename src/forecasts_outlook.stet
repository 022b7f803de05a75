// The handler that forecasts a delivery from where the shipment is.
part of forecasts

data Whereabouts is Json { kind: Kind, place: Text, since: Moment }

// A customer sees this, so it has no counts, and names no other shipment.
data Outlook {
  reference: Text,
  as_of: Moment,
  status: Status,
  stage: Whereabouts? = none,
  days_waited: Days? = none,
  overdue: Bool? = none,
  percentiles: List<Percentile>,
}

Outlook is Json { writes_null = true }

fn outlook(caller: SignedIn<Text>, request: Request, reference: Str, wanted: Wanted) -> Outlook {
  now = Clock.now()
  database.read(request, state => {
    viewer = access.viewer_for(state, caller)
    viewer.permit(:forecast)
    shipment = access.shipment(state, viewer, reference).shipment
    outlook_of(state, reference, shipment, wanted, now)
  })
}

fn outlook_of(
  state: State,
  reference: Str,
  shipment: Shipment,
  wanted: Wanted,
  now: Moment,
) -> Outlook {
  spec standing = transit.standing(shipment.journey, now)
  claim if standing is :unfinished(_) {
    stays.of(reference, shipment.journey, now).last() is some(stay)
      and not stay.here.arrived
      and not stay.is_closed
      and result == outlook_from(stay, access.stays_on(state, shipment.route, now), wanted, now)
  } else {
    result.stage is none and result.days_waited is none and result.overdue is none
  }

  claim if standing is :not_started {
    result.status is :booked
      and result.percentiles
        == percentiles_of(access.standings_on(state, shipment.route, now), wanted)
  }

  claim if standing is :arrived(_) | :missing_start(_) {
    result.status is :delivered and result.percentiles.is_empty()
  }

  claim if shipment.journey.closed_at is not none {
    result.status is :closed and result.overdue is none and result.percentiles.is_empty()
  }

  match transit.standing(shipment.journey, now) {
    :arrived(_) | :missing_start(_) => Outlook {
      reference,
      as_of: now,
      status: :delivered,
      percentiles: [],
    }
    :closed(_) => Outlook { reference, as_of: now, status: :closed, percentiles: [] }
    :not_started => {
      percentiles = percentiles_of(access.standings_on(state, shipment.route, now), wanted)
      Outlook { reference, as_of: now, status: :booked, percentiles }
    }
    :unfinished(_) => {
      stay = stays.of(reference, shipment.journey, now).last() else panic("it has set out")
      outlook_from(stay, access.stays_on(state, shipment.route, now), wanted, now)
    }
  }
}

fn outlook_from(stay: Stay, on_route: [Stay], wanted: Wanted, now: Moment) -> Outlook {
  spec peers = on_route.filter(other => other.stage == stay.stage)
  spec waited = stay.here.time
  claim result.percentiles
    == wanted.read_off(curve.estimate(stages.times_to_delivery(peers, waited)))
  claim result.days_waited is some(days) and days.units == waited.micros() * 100 / 24h.micros()
  claim result.overdue == curve.percentile(curve.estimate(peers.map(other => other.here)), 80)
    .map(days => not stay.here.arrived and not stay.is_closed and waited > days * 24h)

  // One that has waited longer than any other there isn't flattered by the rest of the route, and
  // none is said to be due in no time at all.
  claim if on_route.all(other => other.stage != stay.stage or other.here.time <= waited) {
    result.percentiles.all(each => each.days is none)
  }

  claim result.percentiles.all(each => each.days != 0)

  at_stage = on_route.filter(other => other.stage == stay.stage)
  Outlook {
    reference: stay.reference,
    as_of: now,
    status: :underway,
    stage: Whereabouts { kind: stay.stage.kind, place: stay.stage.place, since: stay.since },
    days_waited: in_days(stay.here.time),
    overdue: stages.longest_usual_wait(stages.curve_of(at_stage))
      .map(limit => stages.is_overdue(stay, limit)),
    percentiles: wanted.read_off(
      curve.estimate(stages.times_to_delivery(at_stage, stay.here.time))
    ),
  }
}
