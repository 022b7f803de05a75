// These tests break each rule in `State.rules` on purpose. The handlers never do, so nothing else
// would notice if a rule were weakened.

import ./journey { Milestone }
import ./samples { actual, journey_of }

const direct = Route { origin: "DOOR", destination: "SHOP" }

const booked = Shipment { route: "direct", carriers: ["blue"], journey: Journey("DOOR", "SHOP") }

fn sample_state() -> State {
  var state = State {}
  state.parties.insert("sam", :sales)
  state.parties.insert("ann", :customer("acme"))
  for carrier in ["blue", "red"] { state.parties.insert(carrier, :carrier(carrier)) }
  state.routes.insert("direct", direct)
  state.shipments.insert("S1", Private("acme", booked))
  state
}

// Returns whether the rules let `user_id` make this edit to the sample.
fn is_allowed(user_id: Str, make_edit: fn(edit State)) -> Bool {
  before = sample_state()
  role = if user_id == "admin" { admin_role } else { 0 }
  var after = copy before, tx = saved_state.fake_tx(user_id, Moment.epoch(), role)
  make_edit(edit after)
  saved_state.run_rules(before, after, edit tx)
  tx.broken_rule is none
}

test "a route that has shipments never changes" {
  expect not is_allowed("sam", state => state.routes.remove("direct"))
  expect is_allowed("sam", state => state.routes.insert("other", direct))
  expect not is_allowed("sam", state => state.routes.put("direct", Route { ..direct, via: ["X"] }))
}

test "only staff plan routes" {
  user = each("ann", "stranger", "")
  expect not is_allowed(user, state => state.routes.insert("other", direct))
}

test "only an admin manages accounts" {
  expect is_allowed("admin", state => state.parties.put("ann", :sales))
  user = each("ann", "sam", "")
  expect not is_allowed(user, state => state.parties.put("ann", :sales))
}

test "only staff book shipments, and nobody removes one" {
  expect is_allowed("sam", state => state.shipments.insert("S2", Private("acme", booked)))
  expect not is_allowed("ann", state => state.shipments.insert("S2", Private("acme", booked)))
  expect not is_allowed("admin", state => state.shipments.remove("S1"))
}

test "a carrier reports only in its own name and on its own shipments, and nobody else reports" {
  by_blue = Shipment { ..booked, journey: journey_of([actual(:loaded, "DOOR", 1)]) }
  by_red = Shipment {
    ..booked,
    journey: journey_of([Milestone { ..actual(:loaded, "DOOR", 1), carrier: "red" }]),
  }

  expect is_allowed("blue", state => state.save_shipment("S1", by_blue))
  expect not is_allowed("blue", state => state.save_shipment("S1", by_red))
  expect not is_allowed("red", state => state.save_shipment("S1", by_red))
  for user in ["sam", "ann", ""] {
    expect not is_allowed(user, state => state.save_shipment("S1", by_blue))
    expect not is_allowed(user, state => state.shipments.insert("S2", Private("acme", by_blue)))
  }
}

test "a carrier can't change a booking" {
  shared_out = Shipment { ..booked, carriers: ["blue", "red"] }
  expect not is_allowed("blue", state => state.save_shipment("S1", shared_out))
  expect not is_allowed("blue", state => state.save_shipment("S1", booked, customer: "other"))
}
