// What each journey contributes to a curve.
import ./curve { Observation }
import ./journey { Journey }

// `missing_start` is a delivery whose loading at the origin hasn't been reported. Timing it from a
// later milestone would make the route look faster than it is.
pub type Standing = not_started | missing_start | observed(Observation)

// Says where the journey stood at `now`. An actual milestone can be later than that, if it was
// saved after the clock was read, or if the clock has been set back.
pub fn standing(journey: Journey, now: Moment) -> Standing {
  // Nothing is observed past `now`. An arrival after that would outweigh all the unfinished
  // shipments that set out with it.
  claim if result is :observed(seen) {
    any actual in journey.actuals { seen.time <= now - actual.at }
  }

  // These four cases cover every journey. An arrival takes an actual loading at the origin and an
  // actual delivery at the destination, and is timed from the first actual milestone.
  claim (result is :observed(seen) and seen.arrived)
    == (is_delivered(journey, now) and is_loaded(journey))
  claim if result is :observed(seen) and seen.arrived {
    any delivery in journey.actuals {
      delivery.kind is :delivered
        and not delivery.estimated
        and delivery.place == journey.destination
        and is_start(journey, delivery.at - seen.time)
    }
  }

  // An unfinished shipment is never left out, and counts for just the time since it started.
  claim (result is :observed(seen) and not seen.arrived) == is_underway(journey, now)
  claim if result is :observed(seen) and not seen.arrived { is_start(journey, now - seen.time) }

  claim (result is :missing_start) == (is_delivered(journey, now) and not is_loaded(journey))
  claim (result is :not_started)
    == (not is_delivered(journey, now) and journey.actuals.all(actual => actual.at > now))

  claim every time: Duration {
    if time >= 0s {
      outlasts(journey, time, now) == (result is :observed(seen) and seen.time > time)
    }
  }

  start = journey.actuals.min_by(actual => actual.at)?.at else return :not_started
  if journey.delivery() is some(end) and end <= now {
    if not has_loading(journey) { return :missing_start }
    return :observed(Observation { time: end - start, arrived: true })
  }

  if now < start { return :not_started }
  :observed(Observation { time: now - start, arrived: false })
}

// The claims have their own terms, so that a slip in `delivery` or `has_loading` can't change both
// sides.
spec fn is_delivered(journey: Journey, now: Moment) -> Bool {
  any actual in journey.actuals {
    actual.kind is :delivered and not actual.estimated and actual.at <= now
  }
}

spec fn is_loaded(journey: Journey) -> Bool {
  any actual in journey.actuals {
    actual.kind is :loaded and not actual.estimated and actual.place == journey.origin
  }
}

spec fn is_underway(journey: Journey, now: Moment) -> Bool {
  not is_delivered(journey, now) and any actual in journey.actuals { actual.at <= now }
}

spec fn is_start(journey: Journey, moment: Moment) -> Bool {
  journey.actuals.any(actual => actual.at == moment)
    and journey.actuals.all(actual => actual.at >= moment)
}

// Whether the journey has been observed for longer than `time`, up to its delivery or else until
// now. That doesn't depend on which milestones were reported on the way.
pub spec fn outlasts(journey: Journey, time: Duration, now: Moment) -> Bool {
  if not is_delivered(journey, now) {
    return any actual in journey.actuals { now - actual.at > time }
  }

  any delivery in journey.actuals {
    delivery.kind is :delivered and any actual in journey.actuals { delivery.at - actual.at > time }
  }
}

fn has_loading(journey: Journey) -> Bool {
  journey.actuals.any(actual => actual.kind is :loaded and actual.place == journey.origin)
}

pub fn observations(standings: [Standing]) -> List<Observation> {
  // No time is lost, changed or repeated.
  claim result.map(seen => Standing.observed(seen))
    == standings.filter(each => each is :observed(_))
  claim result.size == standings.count(each => each is :observed(_))
  claim every each in standings {
    if each is :observed(seen) { result.has(seen) }
  }

  standings.filter_map(each => if each is :observed(seen) { seen } else { none })
}

pub proof fn counts_carry_over(standings: [Standing], times: [Observation], time: Duration) {
  require times.map(seen => Standing.observed(seen))
    == standings.filter(each => each is :observed(_))
  claim times.count(seen => seen.time > time)
    == standings.count(each => each is :observed(seen) and seen.time > time)
}

pub proof fn estimates_change_nothing(a: Journey, b: Journey, now: Moment) {
  require identical(a.actuals, b.actuals) and a.origin == b.origin
  claim standing(a, now) == standing(b, now)
}
