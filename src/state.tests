// These tests break each rule in `State.rules` on purpose. The handlers never do, so nothing else
// would notice if a rule were weakened.

const direct = Route { origin: "DOOR", destination: "SHOP" }

const booked = Shipment { route: "direct", carriers: ["blue"], journey: Journey("DOOR", "SHOP") }

fn sample_state() -> State {
  var state = State {}
  state.parties.insert("sam", :sales)
  state.parties.insert("ann", :customer("acme"))
  state.routes.insert("direct", direct)
  state.shipments.insert("S1", Private("acme", booked))
  state
}

// Returns whether the rules let `user_id` make this edit to the sample.
fn is_allowed(user_id: Str, make_edit: fn(edit State)) -> Bool {
  before = sample_state()
  role = if user_id == "admin" { admin_role } else { 0 }
  var after = copy before, tx = saved_state.fake_tx(user_id, Moment.epoch(), role)
  make_edit(edit after)
  saved_state.run_rules(before, after, edit tx)
  tx.broken_rule is none
}

test "a route that has shipments never changes" {
  expect not is_allowed("sam", state => state.routes.remove("direct"))
  expect is_allowed("sam", state => state.routes.insert("other", direct))
  expect not is_allowed("sam", state => state.routes.put("direct", Route { ..direct, via: ["X"] }))
}

test "only staff plan routes" {
  user = each("ann", "stranger", "")
  expect not is_allowed(user, state => state.routes.insert("other", direct))
}

test "only an admin manages accounts" {
  expect is_allowed("admin", state => state.parties.put("ann", :sales))
  user = each("ann", "sam", "")
  expect not is_allowed(user, state => state.parties.put("ann", :sales))
}

test "only staff book shipments, and nobody removes one" {
  expect is_allowed("sam", state => state.shipments.insert("S2", Private("acme", booked)))
  expect not is_allowed("ann", state => state.shipments.insert("S2", Private("acme", booked)))
  expect not is_allowed("admin", state => state.shipments.remove("S1"))
}
