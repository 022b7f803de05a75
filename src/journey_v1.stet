// A journey as it was saved while a closing could be earlier than an actual milestone.
part of journey

type JourneyV1 {
  origin: Place,
  destination: Place,
  actuals: List<Milestone> = [],
  estimates: List<Milestone> = [],
  closed_at: Moment? = none,
}
  claim every actual in @actuals { not actual.estimated }
  claim every estimate in @estimates { estimate.estimated }
  // allow(slow-guard): the inner loop only runs for a delivery, and a carrier has few milestones.
  claim every delivery in @actuals {
    if delivery.kind is :delivered {
      delivery.place == @destination and every actual in @actuals { actual.at <= delivery.at }
    }
  }
  claim @closed_at is none or every actual in @actuals { actual.kind is not :delivered }

pub JourneyV1 is store.Row

fn upgraded(saved: JourneyV1) -> Journey {
  // No milestone is lost, and a closing is kept unless it's earlier than an actual one.
  claim result.origin == saved.origin and result.destination == saved.destination
  claim result.actuals == saved.actuals and result.estimates == saved.estimates
  claim result.closed_at
    == if saved.closed_at is some(closing) and saved.actuals.all(actual => actual.at <= closing) {
      saved.closed_at
    } else {
      none
    }

  JourneyV1 { origin, destination, actuals, estimates, closed_at } = saved
  is_canceled = closed_at is some(closing) and actuals.any(actual => actual.at > closing)
  Journey {
    origin,
    destination,
    actuals,
    estimates,
    closed_at: if is_canceled { none } else { closed_at },
  }
}
