// Assembles a journey's milestones into legs, each from one place to the next.
import json { Json }
import ./journey { Journey, Milestone }
import ./ordering
import ./routes { Code }

// `start` is the last milestone in one place, and `end` is the first in the next, if one is known.
pub data Leg { start: Milestone, end: Milestone? }

pub type Progress = planned | underway | completed
pub Progress is Json

pub fn Leg.progress(self) -> Progress {
  claim (result is :completed) == (not @start.estimated and @end is some(end) and not end.estimated)
  claim (result is :planned) == @start.estimated

  if @start.estimated { return :planned }
  if @end is some(end) and not end.estimated { :completed } else { :underway }
}

// `carriers` are the shipment's present ones, and only their estimates plan legs.
pub fn assemble(journey: Journey, carriers: [Code]) -> List<Leg> {
  // Each leg goes somewhere, and the next starts where it ended.
  claim every leg in result { leg.end?.place != leg.start.place }
  claim every at in 1..result.size { result[at - 1].end?.place == result[at].start.place }

  // Both its ends were reported.
  claim every leg in result {
    journey.milestones().has(leg.start)
      and if leg.end is some(end) { journey.milestones().has(end) } else { true }
  }

  // Neither is a former carrier's estimate.
  claim every leg in result {
    (not leg.start.estimated or carriers.has(leg.start.carrier))
      and if leg.end is some(end) { not end.estimated or carriers.has(end.carrier) } else { true }
  }

  // Nor is either an estimate for a place that the shipment has sailed from.
  claim every leg in result {
    not is_left_behind(leg.start, journey)
      and if leg.end is some(end) { not is_left_behind(end, journey) } else { true }
  }

  is_delivered = journey.delivery() is not none
  var timeline = ordering.as_traveled(journey.actuals, journey)
  if not is_delivered { timeline.append(plan_after(timeline, journey, carriers)) }

  last = timeline.last() else return []
  var legs = List<Leg>()
  for at in 1..timeline.size {
    invariant if legs.last() is some(leg) { leg.end?.place == timeline[at - 1].place }

    (start, end) = (timeline[at - 1], timeline[at])
    if start.place != end.place { legs.push(Leg { start, end }) }
  }

  if last.place != journey.destination { legs.push(Leg { start: last, end: none }) }
  legs
}

spec fn is_left_behind(milestone: Milestone, journey: Journey) -> Bool {
  milestone.estimated
    and any actual in journey.actuals { actual.kind is :sailed and actual.place == milestone.place }
}

// Returns the estimates that take the journey on from its actual milestones, which are in order.
// Carriers revise them one at a time, so their times alone could send it back and forth.
fn plan_after(actuals: [Milestone], journey: Journey, carriers: [Code]) -> List<Milestone> {
  claim every estimate in result {
    journey.estimates.has(estimate)
      and carriers.has(estimate.carrier)
      and every actual in actuals { actual.kind is not :sailed or actual.place != estimate.place }
  }

  here = actuals.last()?.place else journey.origin
  ahead = journey.estimates.filter(
    estimate => carriers.has(estimate.carrier) and is_ahead(estimate, actuals, journey)
  )
  visits = ordering.as_one_way(ahead, journey)
    .group_by(estimate => estimate.place)
    .values()
    .sorted_by(visit => (visit[0].place != here, visit[0].place == journey.destination))

  // Without this step, the claim takes a long search.
  prove every visit in visits {
    every estimate in visit { ahead.has(estimate) }
  }

  var plan = List<Milestone>()
  for visit in visits {
    // An estimate is out of date if the shipment won't have left the place before by then.
    earliest = (plan.last() else visit[0]).at
    plan.append(visit.filter(estimate => estimate.at >= earliest))
  }

  plan
}

// Returns false if the actual milestones, which are in order, have overtaken the estimate. It would
// then send the journey backward.
fn is_ahead(estimate: Milestone, actuals: [Milestone], journey: Journey) -> Bool {
  latest = actuals.last() else return true
  if estimate.at < latest.at or actuals.any(actual => actual.is_same_event(estimate)) {
    return false
  }

  // The sailing needn't be the latest thing that's reported there.
  if actuals.any(actual => actual.kind is :sailed and actual.place == estimate.place) {
    return false
  }

  if estimate.place == latest.place { return true }

  // The origin is behind it, even if nothing was reported from there.
  is_behind =
    estimate.place == journey.origin or actuals.any(actual => actual.place == estimate.place)
  not is_behind and latest.place != journey.destination
}
