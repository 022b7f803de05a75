// Assembles a journey's milestones into legs, each from one place to the next.
import json { Json }
import ./journey { Journey, Milestone }
import ./ordering
import ./routes { Code, Lane }

// `start` is the last milestone in one place, and `end` is the first in the next, if one is known.
pub data Leg { start: Milestone, end: Milestone? }

spec fn Leg.ends(self) -> [Milestone] {
  if @end is some(end) { [@start, end] } else { [@start] }
}

pub type Progress = planned | underway | completed
pub Progress is Json

pub fn Leg.progress(self) -> Progress {
  claim (result is :completed) == (not @start.estimated and @end is some(end) and not end.estimated)
  claim (result is :planned) == @start.estimated

  if @start.estimated { return :planned }
  if @end is some(end) and not end.estimated { :completed } else { :underway }
}

// `carriers` are the shipment's present ones, and only their estimates plan legs.
pub fn assemble(journey: Journey, carriers: [Code]) -> List<Leg> {
  // Each leg goes somewhere, and the next starts where it ended.
  claim every leg in result { leg.end?.place != leg.start.place }
  claim every at in 1..result.size { result[at - 1].end?.place == result[at].start.place }

  // Both its ends were reported. Neither is a former carrier's estimate, or an estimate for a place
  // that the shipment has sailed from.
  claim every leg in result {
    every end in leg.ends() { journey.milestones().has(end) }
  }

  claim every leg in result {
    every end in leg.ends() { not end.estimated or carriers.has(end.carrier) }
  }

  claim every leg in result {
    every end in leg.ends() {
      not end.estimated or not has_sailed_from(journey.actuals, end.place)
    }
  }

  is_delivered = journey.delivery() is not none
  var timeline = ordering.as_traveled(journey.actuals, journey.lane())
  if not is_delivered {
    track = Track { lane: journey.lane(), actuals: timeline }
    timeline.append(plan_after(track, journey.estimates, carriers))
  }

  last = timeline.last() else return []
  var legs = List<Leg>()
  for at in 1..timeline.size {
    invariant if legs.last() is some(leg) { leg.end?.place == timeline[at - 1].place }

    (start, end) = (timeline[at - 1], timeline[at])
    if start.place != end.place { legs.push(Leg { start, end }) }
  }

  if last.place != journey.destination { legs.push(Leg { start: last, end: none }) }
  legs
}

spec fn has_sailed_from(actuals: [Milestone], place: Str) -> Bool {
  any actual in actuals { actual.kind is :sailed and actual.place == place }
}

// Where a shipment has been so far. `actuals` are in the order traveled.
data Track { lane: Lane, actuals: [Milestone] }

fn Track.here(self) -> Str { @actuals.last()?.place else @lane.origin }

// Returns the estimates that take the shipment on from the end of its track.
fn plan_after(track: Track, estimates: [Milestone], carriers: [Code]) -> List<Milestone> {
  claim every estimate in result {
    estimates.has(estimate)
      and carriers.has(estimate.carrier)
      and not has_sailed_from(track.actuals, estimate.place)
  }

  ahead = estimates.filter(
    estimate => carriers.has(estimate.carrier) and not track.has_overtaken(estimate)
  )

  // Carriers revise estimates one at a time, so their times alone could send the journey back and
  // forth. It visits each place once, starting where it is, with the destination last.
  here = track.here()
  visits = ordering.as_one_way(ahead, track.lane)
    .group_by(estimate => estimate.place)
    .values()
    .sorted_by(visit => (visit[0].place != here, visit[0].place == track.lane.destination))

  // Without this step, the claim takes a long search.
  prove every visit in visits {
    every estimate in visit { ahead.has(estimate) }
  }

  var plan = List<Milestone>()
  for visit in visits {
    // An estimate is out of date if the shipment won't have left the place before by then.
    earliest = (plan.last() else visit[0]).at
    plan.append(visit.filter(estimate => estimate.at >= earliest))
  }

  plan
}

// An estimate that the actual milestones have overtaken would send the journey backward.
fn Track.has_overtaken(self, estimate: Milestone) -> Bool {
  latest = @actuals.last() else return false
  estimate.at < latest.at
    or @actuals.any(actual => actual.is_same_event(estimate))
    or @is_done_with(estimate.place)
}

// A shipment is done with the place where it is once it has sailed from there. No plan takes it
// back to another where it has been, which always includes its origin, or on from its destination.
fn Track.is_done_with(self, place: Str) -> Bool {
  if place == @here() {
    return @actuals.any(actual => actual.kind is :sailed and actual.place == place)
  }

  has_been_there = place == @lane.origin or @actuals.any(actual => actual.place == place)
  has_been_there or @here() == @lane.destination
}
