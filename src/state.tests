// These tests break each rule in `State.rules` on purpose. The handlers never do, so nothing else
// would notice if a rule were weakened.

import ./samples { actual, closed_journey, estimate, journey_of }

const direct = Route { origin: "DOOR", destination: "SHOP" }

const booked = Shipment { route: "direct", carriers: ["blue"], journey: Journey("DOOR", "SHOP") }

// A shipment on the direct route that has these milestones.
fn reported(milestones: [Milestone]) -> Shipment {
  Shipment { ..booked, journey: journey_of(milestones) }
}

const plan = estimate(:delivered, "SHOP", 9)
const loading = actual(:loaded, "DOOR", 1)

fn sample_state() -> State {
  var state = State {}
  state.parties.insert("sam", :sales)
  state.parties.insert("ann", :customer("acme"))
  for carrier in ["blue", "red"] { state.parties.insert(carrier, :carrier(carrier)) }
  state.routes.insert("direct", direct)
  state.routes.insert("spare", direct)
  state.shipments.insert("S1", Private("acme", booked))
  state.shipments.insert("planned", Private("acme", reported([plan])))
  state.shipments.insert("underway", Private("acme", reported([plan, loading])))
  state
}

// Returns whether the rules let `user_id` make this edit to the sample.
fn is_allowed(user_id: Str, make_edit: fn(edit State), before: State = sample_state()) -> Bool {
  role = if user_id == "admin" { admin_role } else { 0 }
  var after = copy before, tx = saved_state.fake_tx(user_id, Moment.epoch(), role)
  make_edit(edit after)
  saved_state.run_rules(before, after, edit tx)
  tx.broken_rule is none
}

test "a route that has shipments never changes" {
  expect not is_allowed("sam", state => state.routes.remove("direct"))
  expect is_allowed("sam", state => state.routes.insert("other", direct))
  expect not is_allowed("sam", state => state.routes.put("direct", Route { ..direct, via: ["X"] }))
}

test "only staff plan routes" {
  user = each("ann", "stranger", "")
  expect not is_allowed(user, state => state.routes.insert("other", direct))
}

test "only an admin manages accounts" {
  expect is_allowed("admin", state => state.parties.put("ann", :sales))
  user = each("ann", "sam", "")
  expect not is_allowed(user, state => state.parties.put("ann", :sales))
}

test "only staff book shipments, and nobody removes one" {
  expect is_allowed("sam", state => state.shipments.insert("S2", Private("acme", booked)))
  expect not is_allowed("ann", state => state.shipments.insert("S2", Private("acme", booked)))
  expect not is_allowed("admin", state => state.shipments.remove("S1"))
}

test "a carrier reports only in its own name and on its own shipments, and nobody else reports" {
  by_blue = Shipment { ..booked, journey: journey_of([actual(:loaded, "DOOR", 1)]) }
  by_red = Shipment {
    ..booked,
    journey: journey_of([Milestone { ..actual(:loaded, "DOOR", 1), carrier: "red" }]),
  }

  expect is_allowed("blue", state => state.save_shipment("S1", by_blue))
  expect not is_allowed("blue", state => state.save_shipment("S1", by_red))
  expect not is_allowed("red", state => state.save_shipment("S1", by_red))
  for user in ["sam", "ann", ""] {
    expect not is_allowed(user, state => state.save_shipment("S1", by_blue))
    expect not is_allowed(user, state => state.shipments.insert("S2", Private("acme", by_blue)))
  }
}

test "a carrier can't change a booking" {
  shared_out = Shipment { ..booked, carriers: ["blue", "red"] }
  expect not is_allowed("blue", state => state.save_shipment("S1", shared_out))
  expect not is_allowed("blue", state => state.save_shipment("S1", booked, customer: "other"))
}

test "a shipment keeps the route that it set out on, whoever asks" {
  user = each("sam", "admin")
  expect is_allowed(user, state => state.save_shipment("planned", Shipment {
    ..booked,
    route: "spare",
  }))

  moved = Shipment { ..reported([plan, loading]), route: "spare" }
  expect not is_allowed(user, state => state.save_shipment("underway", moved))

  // Nor can an admin withdraw its milestones and move it in one change.
  expect not is_allowed(user, state => state.save_shipment("underway", Shipment {
    ..booked,
    route: "spare",
  }))
}

test "a shipment's route exists, and has the same ends as its journey" {
  wrong = each(
    Shipment { ..booked, route: "nowhere" },
    Shipment { ..booked, journey: Journey("PORT", "SHOP") },
    Shipment { ..booked, journey: Journey("DOOR", "PORT") },
  )
  expect not is_allowed("sam", state => state.shipments.insert("S2", Private("acme", wrong)))
  expect ["sam", "admin", "blue"].all(
    user => not is_allowed(user, state => state.save_shipment("S1", wrong))
  )
}

test "staff make up no milestone" {
  (user, made_up) = (each("sam", "admin"), reported([each(plan, loading)]))
  expect not is_allowed(user, state => state.save_shipment("S1", made_up))
  expect not is_allowed(user, state => state.shipments.insert("S2", Private("acme", made_up)))
  shorter = reported([plan, actual(:loaded, "DOOR", 2)])
  expect not is_allowed(user, state => state.save_shipment("underway", shorter))
}

test "a milestone is only taken away by its sender or an admin" {
  left = reported([each(plan, loading)])
  for user in ["admin", "blue", "sam", "ann", "red"] {
    expect is_allowed(user, state => state.save_shipment("underway", left))
      == (user is "admin" | "blue")
  }
}

test "a carrier leaves another's milestones alone on a shipment that they share" {
  var before = sample_state()
  theirs = Milestone { ..each(plan, loading), carrier: "red" }
  before.save_shipment("S1", reported([theirs]))
  expect is_allowed("blue", state => state.save_shipment("S1", reported([theirs, loading])), before)
  expect not is_allowed("blue", state => state.save_shipment("S1", booked), before)
}

fn closed(on_day: Int) -> Shipment {
  Shipment { ..booked, journey: closed_journey([plan, loading], on_day) }
}

test "only staff close or reopen a shipment, though its carrier's milestone can cancel a closing" {
  var before = sample_state()
  before.save_shipment("underway", closed(on_day: 5))
  for user in ["admin", "sam", "blue", "red", "ann"] {
    is_staff = user is "admin" | "sam"
    expect is_allowed(user, state => state.save_shipment("underway", closed(on_day: 5))) == is_staff
    for changed in [closed(on_day: 6), reported([plan, loading])] {
      expect is_allowed(user, state => state.save_shipment("underway", changed), before) == is_staff
    }
  }

  for (new, cancels) in [
    (actual(:delivered, "SHOP", each(4, 9)), true),
    (actual(:sailed, "PORT", 6), true),
    (actual(:sailed, "PORT", 5), false),
    (estimate(:sailed, "PORT", 6), false),
  ] {
    open = reported([plan, loading, new])
    expect is_allowed("blue", state => state.save_shipment("underway", open), before) == cancels
  }

  // Nor can it move the closing along with its milestone.
  moved = Shipment {
    ..booked,
    journey: closed_journey([plan, loading, actual(:sailed, "PORT", 6)], on_day: 6),
  }

  expect not is_allowed("blue", state => state.save_shipment("underway", moved), before)
}

test "no shipment is booked already closed" {
  var emptied = closed(on_day: 5)
  for milestone in [plan, loading] { emptied.journey.withdraw(milestone) }
  expect not is_allowed("sam", state => state.shipments.insert("S2", Private("acme", emptied)))
}
