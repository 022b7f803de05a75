// Assembles a journey's milestones into legs, each from one place to the next.
import json { Json }
import ./journey { Journey, Milestone }
import ./ordering
import ./routes { Code }

// `start` is the last milestone in one place, and `end` is the first in the next, if one is known.
pub data Leg { start: Milestone, end: Milestone? }

spec fn Leg.ends(self) -> [Milestone] {
  if @end is some(end) { [@start, end] } else { [@start] }
}

pub type Progress = planned | underway | completed
pub Progress is Json

pub fn Leg.progress(self) -> Progress {
  claim (result is :completed) == (not @start.estimated and @end is some(end) and not end.estimated)
  claim (result is :planned) == @start.estimated

  if @start.estimated { return :planned }
  if @end is some(end) and not end.estimated { :completed } else { :underway }
}

// `carriers` are the shipment's present ones, and only their estimates plan legs.
pub fn assemble(journey: Journey, carriers: [Code]) -> List<Leg> {
  // Each leg goes somewhere, and the next starts where it ended.
  claim every leg in result { leg.end?.place != leg.start.place }
  claim every at in 1..result.size { result[at - 1].end?.place == result[at].start.place }

  // Both its ends were reported. Neither is a former carrier's estimate, or an estimate for a place
  // that the shipment has sailed from.
  claim every leg in result {
    every end in leg.ends() { journey.milestones().has(end) }
  }

  claim every leg in result {
    every end in leg.ends() { not end.estimated or carriers.has(end.carrier) }
  }

  claim every leg in result {
    every end in leg.ends() { not end.estimated or not has_sailed_from(journey, end.place) }
  }

  is_delivered = journey.delivery() is not none
  var timeline = ordering.as_traveled(journey.actuals, journey)
  if not is_delivered {
    timeline.append(plan_after(timeline.last(), journey, carriers))
  }

  last = timeline.last() else return []
  var legs = List<Leg>()
  for at in 1..timeline.size {
    invariant if legs.last() is some(leg) { leg.end?.place == timeline[at - 1].place }

    (start, end) = (timeline[at - 1], timeline[at])
    if start.place != end.place { legs.push(Leg { start, end }) }
  }

  if last.place != journey.destination { legs.push(Leg { start: last, end: none }) }
  legs
}

spec fn has_sailed_from(journey: Journey, place: Str) -> Bool {
  any actual in journey.actuals { actual.kind is :sailed and actual.place == place }
}

// Returns the estimates that take the journey on from its latest actual milestone, if it has one.
fn plan_after(latest: read Milestone?, journey: Journey, carriers: [Code]) -> List<Milestone> {
  proved require (latest is none) == journey.actuals.is_empty()
  claim every estimate in result {
    journey.estimates.has(estimate)
      and carriers.has(estimate.carrier)
      and not has_sailed_from(journey, estimate.place)
  }

  ahead = journey.estimates.filter(estimate => {
    carriers.has(estimate.carrier)
      and not (latest is some(actual) and is_overtaken(estimate, actual, journey))
  })

  // Carriers revise estimates one at a time, so their times alone could send the journey back and
  // forth. It visits each place once, starting where it is, with the destination last.
  here = latest?.place else journey.origin
  visits = ordering.as_one_way(ahead, journey)
    .group_by(estimate => estimate.place)
    .values()
    .sorted_by(visit => (visit[0].place != here, visit[0].place == journey.destination))

  // Without this step, the claim takes a long search.
  prove every visit in visits {
    every estimate in visit { ahead.has(estimate) }
  }

  var plan = List<Milestone>()
  for visit in visits {
    // An estimate is out of date if the shipment won't have left the place before by then.
    earliest = (plan.last() else visit[0]).at
    plan.append(visit.filter(estimate => estimate.at >= earliest))
  }

  plan
}

// An estimate that the actual milestones have overtaken would send the journey backward.
fn is_overtaken(estimate: Milestone, latest: Milestone, journey: Journey) -> Bool {
  estimate.at < latest.at
    or journey.actuals.any(actual => actual.is_same_event(estimate))
    or is_done_with(estimate.place, here: latest.place, journey)
}

// A shipment is done with the place where it is once it has sailed from there. No plan takes it
// back to another where it has been, which always includes its origin, or on from its destination.
fn is_done_with(place: Str, here: Str, journey: Journey) -> Bool {
  if place == here {
    return journey.actuals.any(actual => actual.kind is :sailed and actual.place == here)
  }

  has_been_there = place == journey.origin or journey.actuals.any(actual => actual.place == place)
  has_been_there or here == journey.destination
}
