// What each journey contributes to a curve.
import ./curve { Observation }
import ./journey { Journey }

// `missing_start` is a delivery whose loading at the origin hasn't been reported. Timing it from a
// later milestone would make the route look faster than it is.
pub type Standing = not_started | missing_start | observed(Observation)

pub fn standing(journey: Journey, now: Moment) -> Standing {
  // An arrival is timed from the first actual milestone to an actual delivery at the destination.
  claim if result is :observed(seen) and seen.arrived {
    any delivery in journey.actuals {
      delivery.kind is :delivered
        and not delivery.estimated
        and delivery.place == journey.destination
        and is_start(journey, delivery.at - seen.time)
    }
  }

  // An unfinished shipment is never left out, and counts for just the time since it started.
  claim if journey.delivery() is none and journey.actuals.any(actual => actual.at <= now) {
    result is :observed(seen) and not seen.arrived and is_start(journey, now - seen.time)
  }

  claim if journey.delivery() is not none and has_loading(journey) {
    result is :observed(seen) and seen.arrived
  }

  claim if journey.actuals.is_empty() { result is :not_started }

  start = journey.actuals.min_by(actual => actual.at)?.at else return :not_started
  if journey.delivery() is some(end) {
    if not has_loading(journey) { return :missing_start }
    return :observed(Observation { time: end - start, arrived: true })
  }

  if now < start { return :not_started }  // The machine's clock has been set back.
  :observed(Observation { time: now - start, arrived: false })
}

spec fn is_start(journey: Journey, moment: Moment) -> Bool {
  journey.actuals.any(actual => actual.at == moment)
    and journey.actuals.all(actual => actual.at >= moment)
}

fn has_loading(journey: Journey) -> Bool {
  journey.actuals.any(actual => actual.kind is :loaded and actual.place == journey.origin)
}

pub fn observations(standings: [Standing]) -> List<Observation> {
  claim result.size == standings.count(each => each is :observed(_))
  claim every each in standings {
    if each is :observed(seen) { result.has(seen) }
  }

  standings.filter_map(each => if each is :observed(seen) { seen } else { none })
}

pub proof fn estimates_change_nothing(a: Journey, b: Journey, now: Moment) {
  require identical(a.actuals, b.actuals) and a.origin == b.origin
  claim standing(a, now) == standing(b, now)
}
