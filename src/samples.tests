// Journeys for tests, from the shipper's DOOR to the customer's SHOP.
import ./journey { Journey, Kind, Milestone }
import ./routes { Place }

// This many days into 2027.
pub fn day(number: Int) -> Moment { Moment.from_seconds(1_798_761_600) + number * 24h }

pub fn actual(kind: Kind, place: Place, on_day: Int) -> Milestone {
  id = "{kind} {place} {on_day}"
  Milestone { id, carrier: "blue", kind, place, at: day(on_day), estimated: false }
}

pub fn estimate(kind: Kind, place: Place, on_day: Int) -> Milestone {
  milestone = actual(kind, place, on_day)
  Milestone { ..milestone, id: "{milestone.id}?", estimated: true }
}

// Journeys are put together long afterward, so that nothing is refused for being in the future.
const recorded_at = day(100)

pub fn journey_of(milestones: [Milestone]) -> Journey {
  var journey = Journey("DOOR", "SHOP")
  for milestone in milestones { journey.record(milestone, now: recorded_at) }
  journey
}

pub fn closed_journey(milestones: [Milestone], on_day: Int) -> Journey {
  var journey = journey_of(milestones)
  journey.close(day(on_day), now: recorded_at)
  journey
}

// Records the milestones in order, but for repeats and those that are refused.
pub fn journey_accepting(milestones: [Milestone]) -> Journey {
  var journey = Journey("DOOR", "SHOP")
  for milestone in milestones {
    if journey.repeat_of(milestone) is none {
      journey.record(milestone, now: recorded_at) catch _ {}
    }
  }

  journey
}

// There are few places and days, so that milestones tie, and estimates clash with actual ones.
pub table Stop | code: Place {
  door         | "DOOR"
  port         | "PORT"
  hub          | "HUB"
  shop         | "SHOP"
}

pub type Day = Int where 1 <= it <= 6
pub data Report { kind: Kind, stop: Stop, day: Day, estimated: Bool }

pub fn Report.milestone(self) -> Milestone {
  if @estimated { estimate(@kind, @stop.code, @day) } else { actual(@kind, @stop.code, @day) }
}

pub fn drawn_journey(reports: [Report]) -> Journey {
  journey_accepting(reports.map(report => report.milestone()))
}
