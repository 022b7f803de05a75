// What each journey contributes to a curve.
import ./curve { Observation }
import ./journey { Journey }

pub type Elapsed = Duration where it >= 0s

// `missing_start` is a delivery whose loading at the origin hasn't been reported, so it took at
// least that long. Counting it as an arrival would make the route look faster than it is.
// `closed` has no time if nothing shows that it has set out, as when its milestones are withdrawn.
pub type Standing =
  | not_started
  | unfinished(Elapsed)
  | arrived(Elapsed)
  | missing_start(Elapsed)
  | closed(Elapsed?)

pub fn Standing.observation(self) -> Observation? {
  claim (result is none) == (self is :not_started | :closed(none))
  claim (result is some(seen) and seen.is_complete) == (self is :arrived(_))

  match self {
    :not_started | :closed(none) => none
    :arrived(time) => Observation { time, is_complete: true }
    :unfinished(time) | :missing_start(time) | :closed(some(time)) => Observation {
      time,
      is_complete: false,
    }
  }
}

// Says where the journey stood at `now`. An actual milestone can be later than that, if it was
// saved after the clock was read, or if the clock has been set back. So can a closing, but the
// journey is closed all the same, so that it's never overdue.
pub fn standing(journey: Journey, now: Moment) -> Standing {
  // Nothing is observed past `now`. An arrival after that would outweigh all the unfinished
  // shipments that set out with it.
  claim if result.observation() is some(seen) {
    any actual in journey.actuals { seen.time <= now - actual.at }
  }

  // These five cases cover every journey. An arrival takes an actual loading at the origin and an
  // actual delivery at the destination. Any delivery is timed from the first actual milestone.
  claim (result is :arrived(_)) == (is_delivered(journey, now) and is_loaded(journey))
  claim (result is :missing_start(_)) == (is_delivered(journey, now) and not is_loaded(journey))
  claim if result is :arrived(time) | :missing_start(time) {
    any delivery in journey.actuals {
      delivery.kind is :delivered
        and not delivery.estimated
        and delivery.place == journey.destination
        and is_start(journey, delivery.at - time)
    }
  }

  // An unfinished shipment counts for just the time since it started.
  claim (result is :unfinished(_)) == is_underway(journey, now)
  claim if result is :unfinished(time) { is_start(journey, now - time) }

  // A closed one is never an arrival.
  claim (result is :closed(_)) == (journey.closed_at is not none)
  claim if journey.closed_at is not none { result.observation()?.is_complete != true }

  // No shipment that has set out is left out, and each counts for as long as it was observed.
  claim (result.observation() is none) == journey.actuals.all(actual => actual.at > now)
  claim every time: Duration {
    if time >= 0s {
      outlasts(journey, time, now) == (result.observation() is some(seen) and seen.time > time)
    }
  }

  is_closed = journey.closed_at is not none
  unobserved: Standing = if is_closed { :closed(none) } else { :not_started }
  start = journey.actuals.min_by(actual => actual.at)?.at else return unobserved
  if now < start { return unobserved }
  if journey.delivery() is some(end) and end <= now {
    return if has_loading(journey) { :arrived(end - start) } else { :missing_start(end - start) }
  }

  if is_closed { :closed(tracked_until(journey, now) - start) } else { :unfinished(now - start) }
}

// How far a journey that isn't delivered has been observed.
pub fn tracked_until(journey: Journey, now: Moment) -> Moment {
  min(journey.closed_at else now, now)
}

// The claims have their own terms, so that a slip in `delivery` or `has_loading` can't change both
// sides.
spec fn is_delivered(journey: Journey, now: Moment) -> Bool {
  any actual in journey.actuals {
    actual.kind is :delivered and not actual.estimated and actual.at <= now
  }
}

spec fn is_loaded(journey: Journey) -> Bool {
  any actual in journey.actuals {
    actual.kind is :loaded and not actual.estimated and actual.place == journey.origin
  }
}

spec fn is_underway(journey: Journey, now: Moment) -> Bool {
  journey.closed_at is none
    and not is_delivered(journey, now)
    and any actual in journey.actuals { actual.at <= now }
}

spec fn is_start(journey: Journey, moment: Moment) -> Bool {
  journey.actuals.any(actual => actual.at == moment)
    and journey.actuals.all(actual => actual.at >= moment)
}

// Whether the journey has been observed for longer than `time`, up to its delivery or its closing,
// and never past now. That doesn't depend on which milestones were reported on the way.
pub spec fn outlasts(journey: Journey, time: Duration, now: Moment) -> Bool {
  if not is_delivered(journey, now) {
    return any actual in journey.actuals {
      now - actual.at > time
        and if journey.closed_at is some(closing) { closing - actual.at > time } else { true }
    }
  }

  any delivery in journey.actuals {
    delivery.kind is :delivered and any actual in journey.actuals { delivery.at - actual.at > time }
  }
}

fn has_loading(journey: Journey) -> Bool {
  journey.actuals.any(actual => actual.kind is :loaded and actual.place == journey.origin)
}

pub fn observations(standings: [Standing]) -> List<Observation> {
  // No time is lost, changed or repeated.
  claim every seen: Observation {
    result.count_of(seen) == standings.count(each => each.observation() == seen)
  }

  claim result.size == standings.count(each => each is not :not_started | :closed(none))
  claim every each in standings {
    if each.observation() is some(seen) { result.has(seen) }
  }

  standings.filter_map(each => each.observation())
}

pub proof fn counts_carry_over(standings: [Standing], times: [Observation], time: Duration) {
  require times == standings.filter_map(each => each.observation())
  claim times.count(seen => seen.time > time)
    == standings.count(each => each.observation() is some(seen) and seen.time > time)
}

pub proof fn non_arrivals_add_up(standings: [Standing], times: [Observation]) {
  require times == standings.filter_map(each => each.observation())
  claim times.count(seen => not seen.is_complete)
    == standings.count(each => each is :unfinished(_))
      + standings.count(each => each is :missing_start(_))
      + standings.count(each => each is :closed(some(_)))
}

pub proof fn estimates_change_nothing(a: Journey, b: Journey, now: Moment) {
  require identical(a.actuals, b.actuals) and a.origin == b.origin and a.closed_at == b.closed_at
  claim standing(a, now) == standing(b, now)
}
