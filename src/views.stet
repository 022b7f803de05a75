// How a shipment is sent to clients.
import json { Json }
import ./access { Seen }

pub data ShipmentView {
  reference: Text,
  customer: Text?,
  route: Text,
  origin: Text,
  destination: Text,
  carriers: List<Text>,
}

pub ShipmentView is Json { writes_null = true }

pub fn shipment(seen: Seen) -> ShipmentView {
  journey = seen.shipment.journey
  ShipmentView {
    reference: seen.reference,
    customer: seen.customer,
    route: seen.shipment.route,
    origin: journey.origin,
    destination: journey.destination,
    carriers: seen.shipment.carriers.map(carrier => Text(carrier)),
  }
}
