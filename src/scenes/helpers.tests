// What the scenes share: their set-ups, the requests that they send, and readers for the replies.
import json
import server/scenarios { Reply, TestClient, anonymous, as_user, start }
import ../main { with_server }

// There are no shipments, and two routes from CNSHA to NLRTM: "direct", and "hub" via SGSIN. The
// scene gets Sam, who's in sales, and Cal, who works for the carrier blue.
pub fn with_office(scene: fn(TestClient, TestClient)) {
  with_server(() => {
    sam = new_account("sam", "sales")
    expect plan_route(sam, "direct").status() == 201
    expect plan_route(sam, "hub", via: ["SGSIN"]).status() == 201
    scene(sam, new_account("cal", "carrier", "blue"))
  })
}

// The office, with five shipments on the hub route. A to D have been delivered through SGSIN, where
// E has waited for a day and a half.
pub fn with_hub(scene: fn(TestClient, TestClient)) {
  with_office((sam, blue) => {
    for (reference, sailed, delivered) in [
      ("A", 90, 70),
      ("B", 89, 68),
      ("C", 88, 66),
      ("D", 82, 59),
    ] {
      ship(sam, blue, reference, "hub", [
        ("loaded", "CNSHA", days_ago(100)),
        ("discharged", "SGSIN", days_ago(92)),
        ("sailed", "SGSIN", days_ago(sailed)),
        ("delivered", "NLRTM", days_ago(delivered)),
      ])
    }

    ship(sam, blue, "E", "hub", stuck_at("SGSIN", 1))
    scene(sam, blue)
  })
}

pub fn try_login(name: Str) -> Reply {
  anonymous().post("/login", "name={name}&password={name}+password", :form)
}

pub fn log_in(name: Str) -> TestClient { as_user(name).with_login(try_login(name)) }

// Has the admin make an account, and logs in to it.
pub fn new_account(name: Str, role: Str, company: Str? = none) -> TestClient {
  body = json.object().put("name", name).put("password", "{name} password").put("role", role)
  expect log_in("admin").post("/accounts", body.put("company", company).finish()).status() == 201
  log_in(name)
}

pub fn restart_with_admin(name: Str) {
  start(["ADMIN_NAME={name}", "ADMIN_PASSWORD={name} password"])
}

// `path` is that of their account.
pub data Admin { name: Text, path: Text, client: TestClient }

// Restarts the server, since that's the only way to add one.
pub fn add_admin(name: Str) -> Admin {
  restart_with_admin(name)
  login = try_login(name)
  Admin { name, path: "/accounts/{login.text_at("id")}", client: as_user(name).with_login(login) }
}

pub fn plan_route(
  staff: TestClient,
  code: Str,
  origin: Str = "CNSHA",
  via: List<Text> = [],
  destination: Str = "NLRTM",
) -> Reply {
  route = json.object().put("code", code).put("origin", origin).put("via", via)
  staff.post("/routes", route.put("destination", destination).finish())
}

// The shipment's carriers are blue and green.
pub fn book(staff: TestClient, reference: Str, route: Str, customer: Str = "acme") -> Reply {
  booking = json.object().put("reference", reference).put("customer", customer).put("route", route)
  staff.post("/shipments", booking.put("carriers", ["blue", "green"]).finish())
}

pub fn report(
  carrier: TestClient,
  reference: Str,
  kind: Str,
  place: Str,
  at: Moment,
  estimated: Bool = false,
) -> Reply {
  body = json.object().put("kind", kind).put("place", place).put("at", "{at}")
  carrier.post("/shipments/{reference}/milestones", body.put("estimated", estimated).finish())
}

// An actual milestone's kind, place and time.
pub type Actual = (Text, Text, Moment)

// Books a shipment for acme, and has the carrier post its milestones.
pub fn ship(
  staff: TestClient,
  carrier: TestClient,
  reference: Str,
  route: Str,
  milestones: [Actual],
) {
  expect book(staff, reference, route).status() == 201
  for (kind, place, at) in milestones {
    expect report(carrier, reference, kind, place, at).status() == 201
  }
}

// A loading `age` days ago, and a delivery after `took` days if there is one.
pub fn voyage(age: Int, took: Int? = none) -> List<Actual> {
  loading: Actual = ("loaded", "CNSHA", days_ago(age))
  days = took else return [loading]
  [loading, ("delivered", "NLRTM", days_ago(age - days))]
}

// A loading, and 8 days later a discharge at `place`, which was `days` and a half ago.
pub fn stuck_at(place: Str, days: Int) -> List<Actual> {
  [("loaded", "CNSHA", days_ago(days + 8) - 12h), ("discharged", place, days_ago(days) - 12h)]
}

// A first milestone at CNSHA on 1 September 2026, and a delivery on the day that's given.
pub fn autumn_voyage(first_kind: Str, delivered: Str) -> List<Actual> {
  [(first_kind, "CNSHA", date("2026-09-01")), ("delivered", "NLRTM", date(delivered))]
}

// A arrives after 20 days. B, C and D have no loading, and are delivered 60 days after they sail.
pub fn ship_one_fast_and_three_slow(sam: TestClient, blue: TestClient, route: Str) {
  ship(sam, blue, "A", route, autumn_voyage("loaded", "2026-09-21"))
  for reference in ["B", "C", "D"] {
    ship(sam, blue, reference, route, autumn_voyage("sailed", "2026-10-31"))
  }
}

pub fn days_ago(days: Int) -> Moment { Clock.now() - days * 24h }

// The start of a day in UTC, which is given as "2026-09-21".
pub fn date(day: Str) -> Moment { json.decode<Moment>("\"{day}T00:00:00Z\"") }

// The name, role and company of each account on a page.
pub fn accounts_in(page: Reply) -> List<Text> {
  List.filled_by(page.int_at("items.size"), at => {
    account = json.parse(page.json_at("items.{at}"))
    ["name", "role", "company"].filter_map(field => account.at(field).opt_text()).join(" ")
  })
}

// When a shipment was closed, which its status has to agree with. It mustn't be booked or
// delivered.
pub fn closed_at(client: TestClient, reference: Str) -> Moment? {
  shown = client.get("/shipments/{reference}")
  at = json.decode<Moment?>(shown.json_at("closed_at"))
  expect shown.text_at("status") == if at is none { "underway" } else { "closed" }
  at
}

pub fn legs_of(client: TestClient, reference: Str) -> List<Text> {
  reply = client.get("/shipments/{reference}")
  List.filled_by(reply.int_at("legs.size"), at => {
    leg = json.parse(reply.json_at("legs.{at}"))
    "{leg.at("from").text()}>{leg.at("to").opt_text() else "?"} {leg.at("progress").text()}"
  })
}

// The days of each percentile in a reply, as JSON.
pub fn days_in(reply: Reply, field: Str = "percentiles") -> List<Text> {
  List.filled_by(reply.int_at("{field}.size"), at => reply.json_at("{field}.{at}.days"))
}

// A line for each of a route's stages: how many stays have ended, are waiting and were closed, the
// percentiles, and who's overdue.
pub fn stages_of(staff: TestClient, route: Str, query: Str = "") -> List<Text> {
  reply = staff.get("/routes/{route}/stages{query}")
  List.filled_by(reply.int_at("stages.size"), at => {
    name = ["kind", "place"].map(field => reply.text_at("stages.{at}.{field}")).join(" ")
    counts =
      ["ended", "waiting", "closed"].map(field => reply.json_at("stages.{at}.{field}")).join("+")
    days = days_in(reply, "stages.{at}.percentiles").join(" ")
    "{name}: {counts}, {days}, {reply.json_at("stages.{at}.overdue")}"
  })
}

// A shipment's status, stage, days waited, whether it's overdue, and the percentiles.
pub fn outlook_of(client: TestClient, reference: Str) -> Text {
  reply = client.get("/shipments/{reference}/outlook")
  var stage = reply.json_at("stage")
  if stage != "null" {
    stage = "{reply.text_at("stage.kind")} {reply.text_at("stage.place")}"
  }

  waiting = "{stage}, {reply.json_at("days_waited")}, {reply.json_at("overdue")}"
  "{reply.text_at("status")}: {waiting}, {days_in(reply).join(" ")}"
}
