// Splits the time that a journey has been observed into its stays, one at each stage.
part stays_specs

import ./curve { Observation }
import ./journey { Journey, Kind, Milestone }
import ./ordering { is_by_time }
import ./routes { Place }
import ./transit

pub data Stage { kind: Kind, place: Place }

// Both observations are timed from `since`. `here` is complete once the shipment moves on, and
// `onward` once it's delivered. `is_closed` says that it was still here when its tracking ended.
pub data Stay {
  reference: Text,
  stage: Stage,
  since: Moment,
  here: Observation,
  onward: Observation,
  is_closed: Bool,
} where here.time <= onward.time and not (is_closed and here.is_complete)

pub fn Stay.is_waiting(self) -> Bool { not @here.is_complete and not @is_closed }

// Returns a shipment's stays in order, as they stood at `now`.
pub fn of(reference: Str, journey: Journey, now: Moment) -> List<Stay> {
  // They add up to the time that the route's curve counts. All but the last have ended. That's
  // waiting just when the shipment is underway, and closed just when the shipment is.
  spec standing = transit.standing(journey, now)
  spec is_over = standing is :arrived(_) | :missing_start(_)
  spec cutoff = if journey.closed_at is some(closing) and closing < now { closing } else { now }
  claim result.sum(stay => stay.here.time.micros())
    == (standing.observation()?.time else 0s).micros()
  claim result.count(stay => not stay.here.is_complete and not stay.is_closed)
    == if standing is :unfinished(_) { 1 } else { 0 }
  claim every at, stay in result {
    stay.here.is_complete == (at + 1 < result.size or is_over)
      and stay.is_closed == (at + 1 == result.size and journey.closed_at is not none)
  }

  // There's one for each stage that has been reported, from its earliest milestone that counts.
  claim every stay in result {
    stay.reference == reference
      and stay.since <= cutoff
      and enters(journey.actuals, stay.stage, stay.since)
  }

  claim every actual in journey.actuals {
    if actual.at <= now and counts_for_stays(actual, journey.actuals) {
      result.any(stay => is_at(actual, stay.stage))
    }
  }

  claim every later in 0..result.size {
    every earlier in 0..later { result[earlier].stage != result[later].stage }
  }

  // Each lasts until the next begins. Its time onward runs to the delivery, or else the cutoff.
  claim every at in 1..result.size {
    result[at - 1].here.time == result[at].since - result[at - 1].since
  }

  claim every stay in result {
    stay.onward.is_complete == is_over
      and if stay.onward.is_complete {
        journey.delivery() is some(delivery) and stay.onward.time == delivery - stay.since
      } else {
        stay.onward.time == cutoff - stay.since
      }
  }

  claim if result.last() is some(last) { last.here == last.onward }

  // A closed shipment never arrives, and never waits, so it can't be overdue.
  claim if journey.closed_at is not none {
    every stay in result { not stay.onward.is_complete and not stay.is_waiting() }
  }

  (end, is_delivered) = if journey.delivery() is some(at) and at <= now {
    (at, true)
  } else {
    (transit.tracked_until(journey, now), false)
  }

  entries = stage_entries(journey, now)
  stays = List.filled_by(entries.size, at => {
    (since, left) = (entries[at].at, entries.get(at + 1)?.at)
    Stay {
      reference,
      stage: stage_of(entries[at]),
      since,
      here: Observation {
        time: (left else end) - since,
        is_complete: left is not none or is_delivered,
      },
      onward: Observation { time: end - since, is_complete: is_delivered },
      is_closed: left is none and journey.closed_at is not none,
    }
  })

  prove if entries.first() is some(first) {
    every actual in journey.actuals { first.at <= actual.at }
  }

  proof lengths_add_up(stays)
  proof only_the_last_waits(stays)
  stays
}

pub proof fn estimates_change_nothing(reference: Str, a: Journey, b: Journey, now: Moment) {
  require identical(a.actuals, b.actuals)
    and a.origin == b.origin
    and a.destination == b.destination
    and a.closed_at == b.closed_at
  claim of(reference, a, now) == of(reference, b, now)
}

fn stage_of(milestone: Milestone) -> Stage {
  Stage { kind: milestone.kind, place: milestone.place }
}

// Returns the milestones at which it had entered a stage by `now`, in order. Those are the first
// that count of each kind and place.
fn stage_entries(journey: Journey, now: Moment) -> List<Milestone> {
  claim is_by_time(result) and has_no_repeats(result)
  claim every entry in result {
    entry.at <= now and enters(journey.actuals, stage_of(entry), entry.at)
  }

  claim every actual in journey.actuals {
    if actual.at <= now and counts_for_stays(actual, journey.actuals) {
      result.any(entry => entry.is_same_event(actual) and entry.at <= actual.at)
    }
  }

  timeline =
    ordering.as_traveled(journey.actuals.filter(actual => actual.at <= now), journey.lane())
  var entries = List<Milestone>(), entered = Set<Stage>()
  for at, milestone in timeline {
    invariant every known: Stage {
      entered.has(known) == entries.any(entry => is_at(entry, known))
    }

    invariant are_entries(entries, timeline[..at], journey.actuals)

    stage = stage_of(milestone)
    if milestone.kind is :delivered or entered.has(stage) { continue }
    if follows_sailing(milestone, journey.actuals) { continue }
    entered.add(stage)
    entries.push(milestone)
  }

  entries
}

// A sailing that only has a date is timed before the rest of that day's work in the port, which
// would leave a ship at sea waiting there.
fn follows_sailing(milestone: Milestone, actuals: [Milestone]) -> Bool {
  milestone.kind is not :sailed
    and actuals.any(
      other => other.kind is :sailed
        and 0s < milestone.at - other.at < 24h
        and other.place == milestone.place
    )
}
