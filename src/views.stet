// How a shipment is sent to clients.
import json { Json }
import ./access { Seen }
import ./journey { Kind, Milestone, Status }
import ./legs { Leg, Progress }
import ./ordering
import ./routes { Code }

pub data MilestoneView {
  id: Text,
  carrier: Text,
  kind: Kind,
  place: Text,
  at: Moment,
  estimated: Bool,
}

pub MilestoneView is Json

pub fn milestone(saved: Milestone) -> MilestoneView {
  Milestone { id, carrier, kind, place, at, estimated } = saved
  MilestoneView { id, carrier, kind, place, at, estimated }
}

pub data LegView {
  from: Text,
  to: Text?,
  progress: Progress,
  start: MilestoneView,
  end: MilestoneView?,
}

pub LegView is Json { writes_null = true }

fn leg_view(leg: Leg) -> LegView {
  LegView {
    from: leg.start.place,
    to: leg.end.map(end => Text(end.place)),
    progress: leg.progress(),
    start: milestone(leg.start),
    end: leg.end.map(end => milestone(end)),
  }
}

pub data ShipmentView {
  reference: Text,
  customer: Text?,
  route: Text,
  origin: Text,
  destination: Text,
  carriers: List<Text>,
  status: Status,
  delivered_at: Moment?,
  closed_at: Moment?,
  legs: List<LegView>,
  milestones: List<MilestoneView>,
}

pub ShipmentView is Json { writes_null = true }

pub fn shipment(seen: Seen) -> ShipmentView {
  // No leg starts or ends with an estimate from a carrier that's been taken off the shipment.
  claim every leg in result.legs {
    still_counts(leg.start, seen.shipment.carriers)
      and if leg.end is some(end) { still_counts(end, seen.shipment.carriers) } else { true }
  }

  journey = seen.shipment.journey
  ShipmentView {
    reference: seen.reference,
    customer: seen.customer,
    route: seen.shipment.route,
    origin: journey.origin,
    destination: journey.destination,
    carriers: seen.shipment.carriers.map(carrier => Text(carrier)),
    status: journey.status(),
    delivered_at: journey.delivery(),
    closed_at: journey.closed_at,
    legs: legs.assemble(journey, seen.shipment.carriers).map(leg => leg_view(leg)),
    milestones: ordering.listing(journey).map(saved => milestone(saved)),
  }
}

spec fn still_counts(shown: MilestoneView, carriers: [Code]) -> Bool {
  not shown.estimated or carriers.any(carrier => carrier == shown.carrier)
}
