// What a route's stays say about its stages.
import ./curve { Observation, Point }
import ./routes { Route }
import ./stays { Stage, Stay }

// Estimates the chance of moving on by each day, from the stays at one stage.
pub fn curve_of(stays: [Stay]) -> List<Point> { curve.estimate(stays.map(stay => stay.here)) }

// A wait that's longer than this is overdue. Returns none if that can't yet be estimated.
pub fn longest_usual_wait(points: [Point]) -> Duration? {
  curve.percentile(points, 80).map(days => days * 24h)
}

pub fn is_overdue(stay: Stay, limit: Duration) -> Bool {
  stay.is_waiting() and stay.here.time > limit
}

// Returns the shipments that are still waiting after more than `limit`, longest first.
pub fn overdue(stays: [Stay], limit: Duration) -> List<Text> {
  claim every reference: Text {
    result.has(reference) == stays.any(
      stay => stay.reference == reference
        and not stay.here.is_complete
        and not stay.is_closed
        and stay.here.time > limit
    )
  }

  stays
    .filter(stay => is_overdue(stay, limit))
    .sorted_by(stay => (-stay.here.time, stay.reference[..]))
    .map(stay => stay.reference)
}

// Times each shipment that stayed longer than `waited`, from when it had waited that long.
pub fn times_to_delivery(stays: [Stay], waited: Duration) -> List<Observation> {
  claim result.map(left => (left.time, left.is_complete))
    == stays
      .filter(stay => stay.here.time > waited)
      .map(stay => (stay.onward.time - waited, stay.onward.is_complete))
  claim every left in result { left.time > 0s }

  stays
    .filter(stay => stay.here.time > waited)
    .map(stay => Observation { ..stay.onward, time: stay.onward.time - waited })
}

pub fn in_order(stages: [Stage], route: Route) -> List<Stage> {
  stages.sorted_by(stage => (position(stage.place, route), stage.place[..], Int(stage.kind)))
}

// The places that a route doesn't name share a position, just before its destination.
fn position(place: Str, route: Route) -> Int {
  if place == route.origin { return -1 }
  if place == route.destination { return route.via.size + 1 }
  route.via.find_where(stop => stop == place) else route.via.size
}
