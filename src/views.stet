// How a shipment is sent to clients.
import json { Json }
import ./access { Seen }
import ./journey { in_order, Kind, Milestone }

pub data MilestoneView {
  id: Text,
  carrier: Text,
  kind: Kind,
  place: Text,
  at: Moment,
  estimated: Bool,
}

pub MilestoneView is Json

pub fn milestone(saved: Milestone) -> MilestoneView {
  Milestone { id, carrier, kind, place, at, estimated } = saved
  MilestoneView { id, carrier, kind, place, at, estimated }
}

pub data ShipmentView {
  reference: Text,
  customer: Text?,
  route: Text,
  origin: Text,
  destination: Text,
  carriers: List<Text>,
  milestones: List<MilestoneView>,
}

pub ShipmentView is Json { writes_null = true }

pub fn shipment(seen: Seen) -> ShipmentView {
  journey = seen.shipment.journey
  ShipmentView {
    reference: seen.reference,
    customer: seen.customer,
    route: seen.shipment.route,
    origin: journey.origin,
    destination: journey.destination,
    carriers: seen.shipment.carriers.map(carrier => Text(carrier)),
    milestones: in_order(journey.milestones()).map(saved => milestone(saved)),
  }
}
