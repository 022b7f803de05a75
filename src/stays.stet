// Splits the time that a journey has been observed into its stays, one at each stage.
import ./curve { Observation }
import ./journey { Journey, Kind, Milestone }
import ./routes { Place }

pub data Stage { kind: Kind, place: Place }

// Both observations are timed from `since`. `here` arrives when the shipment moves on, and `onward`
// when it's delivered.
pub data Stay {
  reference: Text,
  stage: Stage,
  since: Moment,
  here: Observation,
  onward: Observation,
}

pub fn Stay.is_waiting(self) -> Bool { not @here.arrived }

// Returns a shipment's stays in order, as they stood at `now`.
pub fn of(reference: Str, journey: Journey, now: Moment) -> List<Stay> {
  (end, is_delivered) = if journey.delivery() is some(at) and at <= now {
    (at, true)
  } else {
    (now, false)
  }

  entries = entries_in(journey.in_order(journey.actuals.filter(actual => actual.at <= now)))
  List.filled_by(entries.size, at => {
    (since, left) = (entries[at].at, entries.get(at + 1)?.at)
    Stay {
      reference,
      stage: stage_of(entries[at]),
      since,
      here: Observation {
        time: (left else end) - since,
        arrived: left is not none or is_delivered,
      },
      onward: Observation { time: end - since, arrived: is_delivered },
    }
  })
}

fn stage_of(milestone: Milestone) -> Stage {
  Stage { kind: milestone.kind, place: milestone.place }
}

// Returns the milestones that enter a stage, which are the first of each kind and place.
fn entries_in(timeline: [Milestone]) -> List<Milestone> {
  var entries = List<Milestone>(), entered = Set<Stage>()
  for milestone in timeline {
    stage = stage_of(milestone)
    if milestone.kind is :delivered or entered.has(stage) { continue }
    entered.add(stage)
    entries.push(milestone)
  }

  entries
}
