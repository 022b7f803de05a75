// Searches of every route for a way to see or change what isn't the caller's.
import json
import server/access_test { Customer }
import server/request_search
import server/scenarios { TestClient, anonymous, as_user }
import server/two_worlds
import ./helpers {
  book, days_ago, log_in, new_account, plan_route, report, ship, voyage, with_office,
}

with scenarios

// The searches take a scene with no parameters, so these tests log in for themselves.
fn with_office_and_no_clients(scene: fn()) { with_office((_, _) => scene()) }

// A customer with a delivered shipment and one that's underway, and a carrier of its own.
fn set_up_customer(name: Str) -> Customer {
  (admin, sam) = (log_in("admin"), log_in("sam"))

  // The test copies this request. Routes serve every customer, so the code leaves out `name`.
  number = access_test.names.find(name) else panic("there's no other name")
  _ = plan_route(sam, "extra{number}", via: ["SGSIN", "LKCMB"])

  change =
    json.object().put("old_password", "{name} password").put("new_password", "{name} password")
  customer =
    as_user(name).with_login(new_account(name, "customer", name).post("/password", change.finish()))
  carrier = new_account("{name}-carrier", "carrier", "{name}-line")
  for reference in ["{name}-1", "{name}-2"] {
    booking = json.object().put("reference", reference).put("customer", name).put("route", "direct")
    _ = sam.post("/shipments", booking.put("carriers", ["{name}-line"]).finish())
    _ = report(carrier, reference, "loaded", "CNSHA", days_ago(9))
  }

  _ = report(carrier, "{name}-1", "delivered", "NLRTM", days_ago(1))
  _ = sam.get("/lanes/CNSHA/NLRTM")
  spare = log_in(name)
  Customer {
    people: [carrier, customer],
    staff: [admin, sam],
    staff_only: [
      "/accounts/*",
      "/routes/*",
      "/lanes/*",
      "POST /shipments",
      "PATCH /shipments/:reference",
      "/shipments/:reference/close",
    ],
    refused: [(customer, "POST DELETE /shipments/*")],
    leavers: [(spare, spare.new_request("POST", "/logout", ""))],
  }
}

// This finds each route by itself, and fails if one customer can see or change another's data.
test "each route keeps customers apart" {
  set_time_limit(5m)
  access_test.run(with_office_and_no_clients, set_up_customer)
}

// This fails if a generated request breaks a rule in state.stet, causes a panic or gets a 500.
test "no sequence of requests breaks a rule" (seed: request_search.Seed) {
  request_search.run(with_office_and_no_clients, seed, set_up_customer)
}

// Bo's own shipment is B1, on the direct route. Its carrier is red.
fn outsiders_with_b1() -> List<TestClient> {
  (bo, red) = (new_account("bo", "customer", "other"), new_account("ed", "carrier", "red"))
  booking = `{"reference":"B1","customer":"other","route":"direct","carriers":["red"]}`
  expect log_in("sam").post("/shipments", booking).status() == 201
  expect report(red, "B1", "loaded", "CNSHA", days_ago(3)).status() == 201
  [bo, red, anonymous()]
}

// two_worlds can't make these up. Being told that a route is in use would give a shipment away.
fn try_removals(outsiders: [TestClient]) {
  listed = log_in("admin").get("/accounts")
  (admin, sales) = (listed.text_at("items.0.id"), listed.text_at("items.1.id"))
  for outsider in outsiders {
    for path in ["/routes/hub", "/accounts/{admin}", "/accounts/{sales}"] {
      _ = outsider.delete(path)
    }
  }
}

test "outsiders can't tell that acme has a shipment on a route that they don't use" {
  set_time_limit(5m)
  two_worlds.run(with_office_and_no_clients, worlds => {
    (ann, blue) = (new_account("ann", "customer", "acme"), log_in("cal"))
    (sam, outsiders) = (log_in("sam"), outsiders_with_b1())
    _ = worlds.secretly(owner: ann, outsiders, () => {
      ship(sam, blue, "A1", "hub", voyage(age: 30, took: 20))
      sam.get("/shipments/A1")
    })

    try_removals(outsiders)
    worlds.also_get([
      "/shipments?limit=1", "/shipments/A1", "/shipments/A1/remaining", "/shipments/A1/outlook",
    ])
  })
}

// On a route that they share, its time goes into Bo's estimates, and so does whether it stayed
// longer at the stage where Bo's is waiting. Here it did in both worlds. Nothing else may show.
test "outsiders on the same route can't tell whose a shipment is, or when and how it went" {
  set_time_limit(5m)
  two_worlds.run(with_office_and_no_clients, worlds => {
    (ann, blue) = (new_account("ann", "customer", "acme"), log_in("cal"))
    (sam, outsiders) = (log_in("sam"), outsiders_with_b1())
    _ = worlds.secretly_either(
      owner: ann,
      outsiders,
      () => {
        ship(sam, blue, "A1", "direct", voyage(age: 30, took: 20))
        report(blue, "A1", "transferred", "SGSIN", days_ago(25))
      },
      () => {
        ship(sam, blue, "Z1", "direct", voyage(age: 50, took: 20))
        sam.patch("/shipments/Z1", `{"customer":"zeta"}`)
      },
    )

    try_removals(outsiders)
    worlds.also_get(["/shipments?limit=1", "/shipments/B1/remaining", "/shipments/B1/outlook"])
  })
}

test "a shipment's carrier can't tell who its customer is" {
  set_time_limit(5m)
  two_worlds.run(with_office_and_no_clients, worlds => {
    (ann, blue) = (new_account("ann", "customer", "acme"), log_in("cal"))
    sam = log_in("sam")
    _ = worlds.secretly_either(
      owner: ann,
      outsiders: [blue],
      () => book(sam, "S1", "direct", "acme"),
      () => book(sam, "S1", "direct", "zeta"),
    )
    expect report(blue, "S1", "loaded", "CNSHA", days_ago(3)).status() == 201
    try_removals([blue])
  })
}
