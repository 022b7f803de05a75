// These tests run the real server on a simulated network, disk and clock.
import json
import tasks
import server/access_test { Customer }
import server/request_search
import server/scenarios { Reply, TestClient, anonymous, as_user, kill, move_clock, start, wait }
import server/two_worlds
import ./histories { Cast, History }
import ./scenes/helpers {
  add_admin, autumn_voyage, book, closed_at, date, days_ago, days_in, log_in, new_account,
  outlook_of, plan_route, report, ship, ship_one_fast_and_three_slow, stages_of, stuck_at, voyage,
  with_hub, with_office,
}

with scenarios

// The server starts on an empty disk, and its one account is "admin".
pub fn with_server(scene: fn()) {
  scenarios.run(main, settings: ["ADMIN_NAME=admin", "ADMIN_PASSWORD=admin password"], scene)
}

// The disk has these files, and the scene starts the server itself.
pub fn with_stopped_server(files: [(Str, [u8])], scene: fn()) {
  scenarios.run(main, autostart: false, files: files, scene)
}

test "shipments still underway slow a route down, whatever their estimates say" {
  with_office((sam, blue) => {
    expect book(sam, "S1", "direct").status() == 201
    for took in [20, 22, 30] { ship(sam, blue, "D{took}", "direct", voyage(age: 60, took)) }
    for age in [10, 40, 41] {
      ship(sam, blue, "U{age}", "direct", voyage(age))
      _ = report(blue, "U{age}", "delivered", "NLRTM", days_ago(1), estimated: true)
    }

    // The delivered ones alone have a median of 22. U10 is too young to say anything about day 20.
    path = "/routes/direct/curve?percentile=50&percentile=61"
    reply = sam.get(path)
    expect reply.json_at("shipments")
      == `{"arrived":3,"unfinished":3,"closed":0,"not_started":1,"missing_start":0}`
    expect reply.json_at("curve.20") == `{"day":20,"chance":0.2000,"arrived":1,"at_risk":4}`
    expect reply.int_at("percentiles.0.days") == 30
    expect reply.json_at("percentiles.1.days") == "null"
    expect reply.text_at("percentiles.1.status") == "not_yet_estimable"
    expect reply.text_at("percentiles.1.message").contains("can't yet be estimated")

    // Twelve days on, U10 has been observed past two of the arrivals.
    wait(12 * 24h + 1h)
    kill()
    start([])
    expect sam.get(path).json_at("curve.22") == `{"day":22,"chance":0.3333,"arrived":2,"at_risk":4}`
  })
}

// A reply is also as of an earlier time if the delivery is saved just after the clock was read.
test "a delivery that's later than a reply's time doesn't outweigh the rest of its ship" {
  with_office((sam, blue) => {
    expect book(sam, "S1", "direct").status() == 201
    loaded = days_ago(20)
    for number in 0..4 {
      _ = book(sam, "K{number}", "direct")
      _ = report(blue, "K{number}", "loaded", "CNSHA", loaded)
    }

    wait(1h)
    expect report(blue, "K0", "delivered", "NLRTM", Clock.now() - 1s).status() == 201
    move_clock(-5s)
    reply = sam.get("/routes/direct/curve")
    expect reply.json_at("curve.21") == `{"day":21,"chance":0.0000,"arrived":0,"at_risk":0}`
    expect reply.text_at("percentiles.0.status") == "not_yet_estimable"

    wait(5s)
    expect sam.get("/routes/direct/curve").json_at("curve.21.chance") == "0.2500"
  })
}

test "sales staff compare the routes of one lane" {
  with_office((sam, blue) => {
    expect book(sam, "S1", "direct").status() == 201
    _ = plan_route(sam, "new")
    _ = plan_route(sam, "back", origin: "NLRTM", destination: "CNSHA")
    ship(sam, blue, "D1", "direct", voyage(age: 60, took: 25))
    for took in [35, 38] { ship(sam, blue, "H{took}", "hub", voyage(age: 60, took)) }

    lane = sam.get("/lanes/CNSHA/NLRTM?percentile=60")
    expect lane.int_at("routes.size") == 3 and lane.text_at("routes.1.via.0") == "SGSIN"
    expect [0, 1, 2].map(i => lane.json_at("routes.{i}.percentiles.0.days")) == ["25", "38", "null"]
    expect lane.int_at("percentiles.0.days") == 35 and lane.int_at("shipments.arrived") == 3
    expect sam.get("/lanes/CNSHA/NLRTM").int_at("percentiles.size") == 3

    for path in ["/lanes/CNSHA/DEHAM", "/routes/nowhere/curve"] {
      expect sam.get(path).status() == 404
    }

    ann = new_account("ann", "customer", "acme")
    for path in ["/lanes/CNSHA/NLRTM", "/routes/hub/curve"] {
      expect blue.get(path).status() == 403 and ann.get(path).status() == 403
      for bad in ["0", "101", "half"] { expect sam.get("{path}?percentile={bad}").status() == 400 }
    }
  })
}

test "a customer's remaining time allows for how long their shipment has been underway" {
  with_office((sam, blue) => {
    expect book(sam, "S1", "direct").status() == 201
    ann = new_account("ann", "customer", "acme")
    for took in [10, 12, 14, 30, 40] { ship(sam, blue, "D{took}", "direct", voyage(age: 60, took)) }
    expect ann.get("/shipments/S1/remaining").int_at("percentiles.0.days") == 14

    // Only the two slow ones were still underway after 20 days.
    _ = report(blue, "S1", "loaded", "CNSHA", days_ago(20))
    _ = report(blue, "S1", "delivered", "NLRTM", days_ago(-1), estimated: true)
    reply = ann.get("/shipments/S1/remaining?percentile=50&percentile=90")
    expect reply.json_at("days_underway") == "20.00"
    expect reply.int_at("percentiles.0.days") == 10 and reply.int_at("percentiles.1.days") == 20

    // Nothing has ever taken this long, so there's nothing to go by.
    wait(21 * 24h)
    overdue = ann.get("/shipments/S1/remaining?percentile=1")
    expect overdue.text_at("percentiles.0.status") == "not_yet_estimable"

    done = ann.get("/shipments/D10/remaining")
    expect done.text_at("status") == "delivered" and done.int_at("percentiles.size") == 0
    expect new_account("bo", "customer", "other").get("/shipments/S1/remaining").status() == 404
    expect blue.get("/shipments/S1/remaining").status() == 403
  })
}

test "a delivery with no loading took at least as long as it was seen to, until that's posted" {
  with_office((sam, blue) => {
    expect book(sam, "S1", "direct").status() == 201
    ship_one_fast_and_three_slow(sam, blue, "direct")
    query = "percentile=25&percentile=50&percentile=80&percentile=95"
    path = "/routes/direct/curve?{query}"
    (route, lane) = (sam.get(path), sam.get("/lanes/CNSHA/NLRTM?{query}"))
    expect days_in(route) == ["20", "null", "null", "null"]
    expect route.json_at("shipments")
      == `{"arrived":1,"unfinished":0,"closed":0,"not_started":1,"missing_start":3}`
    expect route.int_at("curve.size") == 61
    for day in 0..=60 {
      at_risk = if day < 20 { 4 } else if day < 60 { 3 } else { 0 }
      expect route.int_at("curve.{day}.at_risk") == at_risk
      expect route.json_at("curve.{day}.chance") == if day < 20 { "0.0000" } else { "0.2500" }
    }

    for field in ["shipments", "percentiles"] {
      expect lane.json_at(field) == route.json_at(field)
      expect lane.json_at("routes.0.{field}") == route.json_at(field)
    }

    loading = report(blue, "B", "loaded", "CNSHA", date("2026-08-30")).text_at("id")
    loaded = sam.get(path)
    expect days_in(loaded) == ["20", "62", "62", "62"]
    expect loaded.int_at("shipments.arrived") == 2 and loaded.int_at("shipments.missing_start") == 2

    // It's all as it was, and their times haven't grown.
    expect blue.delete("/shipments/B/milestones/{loading}").status() == 204
    wait(48h)
    for field in ["shipments", "percentiles", "curve"] {
      expect sam.get(path).json_at(field) == route.json_at(field)
    }
  })
}

test "a delivery with no loading goes into others' remaining times, and has none of its own" {
  with_office((sam, blue) => {
    expect book(sam, "S1", "direct").status() == 201
    ann = new_account("ann", "customer", "acme")
    ship_one_fast_and_three_slow(sam, blue, "direct")
    _ = book(sam, "E", "direct")
    _ = report(blue, "E", "loaded", "CNSHA", days_ago(10) - 12h)
    expect days_in(ann.get("/shipments/E/remaining?percentile=25&percentile=50")) == ["10", "null"]

    own = ann.get("/shipments/B/remaining")
    expect own.text_at("status") == "delivered" and days_in(own).is_empty()
  })
}

test "a delivery with no loading is still at risk when another arrives after just as long" {
  with_office((sam, blue) => {
    expect book(sam, "S1", "direct").status() == 201
    ship(sam, blue, "F", "direct", autumn_voyage("loaded", "2026-09-21"))
    ship(sam, blue, "G", "direct", autumn_voyage("sailed", "2026-09-21"))
    _ = book(sam, "H", "direct")
    _ = report(blue, "H", "delivered", "NLRTM", date("2026-09-21"))

    reply = sam.get("/routes/direct/curve")
    expect reply.int_at("shipments.missing_start") == 2 and reply.int_at("curve.0.at_risk") == 2
    expect reply.int_at("curve.size") == 21 and reply.json_at("curve.20.chance") == "0.5000"
  })
}

const usual_outlook = "underway: discharged SGSIN, 1.50, false, 23 32 32"

const usual_stages: List<Text> = [
  "loaded CNSHA: 5+0+0, 8 8 8, []",
  "discharged SGSIN: 4+1+0, 3 10 10, []",
  "sailed SGSIN: 4+0+0, 21 23 23, []",
]

test "each stage is timed by itself, whatever the estimates say" {
  with_hub((sam, blue) => {
    if each(false, true) {
      expect report(blue, "E", "sailed", "SGSIN", days_ago(1), estimated: true).status() == 201
      expect report(blue, "E", "delivered", "NLRTM", days_ago(-1), estimated: true).status() == 201
    }

    expect stages_of(sam, "hub") == usual_stages
    reply = sam.get("/routes/hub/stages")
    expect reply.text_at("route") == "hub"
    expect reply.text_at("stages.1.percentiles.0.message") == "50% move on within 3 days."
    expect outlook_of(sam, "E") == usual_outlook
  })
}

test "a shipment that has waited longer than most isn't yet overdue" {
  with_hub((sam, blue) => {
    ship(sam, blue, "F", "hub", stuck_at("SGSIN", 5))
    expect stages_of(sam, "hub")[1] == "discharged SGSIN: 4+2+0, 4 10 10, []"
    expect outlook_of(sam, "F") == "underway: discharged SGSIN, 5.50, false, 28 28 28"
    expect days_in(sam.get("/shipments/F/remaining")) == ["19", "28", "28"]
  })
}

test "a shipment that's stuck is overdue, whichever percentiles are asked for" {
  with_hub((sam, blue) => {
    ship(sam, blue, "G", "hub", stuck_at("SGSIN", 40))
    expect stages_of(sam, "hub")[1] == `discharged SGSIN: 4+2+0, 4 10 null, ["G"]`
    expect stages_of(sam, "hub", "?percentile=50")[1] == `discharged SGSIN: 4+2+0, 4, ["G"]`
    expect outlook_of(sam, "G") == "underway: discharged SGSIN, 40.50, true, null null null"
    expect sam.get("/shipments/G/outlook?percentile=50").json_at("overdue") == "true"
    expect outlook_of(sam, "E") == "underway: discharged SGSIN, 1.50, false, 25 32 null"
  })
}

test "a shipment with no loading counts in full at the stages that it has" {
  with_hub((sam, blue) => {
    ship(sam, blue, "H", "hub", [
      ("discharged", "SGSIN", days_ago(92)),
      ("sailed", "SGSIN", days_ago(80)),
      ("delivered", "NLRTM", days_ago(50)),
    ])
    expect stages_of(sam, "hub") == [
      "loaded CNSHA: 5+0+0, 8 8 8, []",
      "discharged SGSIN: 5+1+0, 4 10 12, []",
      "sailed SGSIN: 5+0+0, 22 23 30, []",
    ]
    expect outlook_of(sam, "E") == "underway: discharged SGSIN, 1.50, false, 25 32 41"
    expect days_in(sam.get("/shipments/E/remaining")) == ["25", "32", "null"]
  })
}

test "a second report of a stage changes nothing, and a stay can last no time" {
  with_hub((sam, blue) => {
    green = new_account("di", "carrier", "green")
    expect report(green, "E", "discharged", "SGSIN", days_ago(1)).status() == 201
    expect stages_of(sam, "hub") == usual_stages and outlook_of(sam, "E") == usual_outlook

    discharged = json.decode<Moment>(sam.get("/shipments/E").json_at("milestones.1.at"))
    sailing = report(blue, "E", "sailed", "SGSIN", discharged)
    expect stages_of(sam, "hub")[1..]
      == ["discharged SGSIN: 5+0+0, 3 4 10, []", "sailed SGSIN: 4+1+0, 21 23 23, []"]
    expect outlook_of(sam, "E") == "underway: sailed SGSIN, 1.50, false, 20 22 22"

    expect blue.delete("/shipments/E/milestones/{sailing.text_at("id")}").status() == 204
    expect stages_of(sam, "hub") == usual_stages and outlook_of(sam, "E") == usual_outlook
  })
}

test "nothing can be estimated where only a diverted shipment has been" {
  with_hub((sam, blue) => {
    ship(sam, blue, "J", "hub", stuck_at("LKCMB", 1))
    expect stages_of(sam, "hub")[3] == "discharged LKCMB: 0+1+0, null null null, null"
    expect outlook_of(sam, "J") == "underway: discharged LKCMB, 1.50, null, null null null"
    expect days_in(sam.get("/shipments/J/remaining")) == ["23", "32", "32"]
  })
}

test "a route where nothing has set out has no stages" {
  with_hub((sam, blue) => {
    expect book(sam, "S1", "direct").status() == 201
    expect report(blue, "S1", "loaded", "CNSHA", days_ago(1), estimated: true).status() == 201
    expect sam.get("/routes/direct/stages").json_at("stages") == "[]"
  })
}

test "a route's stages are refused just as its curve is" {
  with_hub((sam, blue) => {
    ann = new_account("ann", "customer", "acme")
    for (client, path, status) in [
      (ann, "/routes/hub/stages", 403),
      (ann, "/routes/nowhere/stages", 403),
      (blue, "/routes/hub/stages", 403),
      (sam, "/routes/nowhere/stages", 404),
      (anonymous(), "/routes/hub/stages", 401),
      (sam, "/routes/hub/stages?percentile=0", 400),
    ] {
      reply = client.get(path)
      expect reply.status() == status
      expect reply.body == client.get(path.replace("stages", "curve")).body
    }
  })
}

test "a shipment that isn't underway has no stage, and the percentiles of its remaining time" {
  with_hub((sam, blue) => {
    ship(sam, blue, "K", "hub", [])
    expect report(blue, "K", "loaded", "CNSHA", days_ago(1), estimated: true).status() == 201
    expect outlook_of(sam, "K") == "booked: null, null, null, 32 41 41"
    expect outlook_of(sam, "A") == "delivered: null, null, null, "
  })
}

test "an outlook agrees with the stages when a delivery is later than the reply's time" {
  with_hub((sam, blue) => {
    ship(sam, blue, "G", "hub", stuck_at("SGSIN", 40))
    wait(1m)
    expect report(blue, "G", "delivered", "NLRTM", Clock.now() - 1s).status() == 201
    move_clock(-5s)
    expect stages_of(sam, "hub")[1].ends_with(`["G"]`)
    expect outlook_of(sam, "G") == "underway: discharged SGSIN, 40.50, true, null null null"

    wait(5s)
    expect stages_of(sam, "hub")[1].ends_with("[]")
      and outlook_of(sam, "G").starts_with("delivered")
  })
}

test "a customer's outlook has no counts, and names no other shipment" {
  with_hub((sam, _) => {
    reply = new_account("ann", "customer", "acme").get("/shipments/E/outlook?percentile=50")
    since = sam.get("/shipments/E").json_at("milestones.1.at")
    expect reply.body.replace(reply.json_at("as_of"), "NOW").replace(since, "THEN")
      == `{"reference":"E","as_of":NOW,"status":"underway",`
        + `"stage":{"kind":"discharged","place":"SGSIN","since":THEN},`
        + `"days_waited":1.50,"overdue":false,"percentiles":[{"percentile":50,`
        + `"status":"estimated","days":23,"message":"50% arrive within 23 days."}]}`
  })
}

test "an outlook is refused just as a remaining time is" {
  with_hub((sam, blue) => {
    bo = new_account("bo", "customer", "other")
    for (client, path, status) in [
      (blue, "/shipments/E/outlook", 403),
      (bo, "/shipments/E/outlook", 404),
      (anonymous(), "/shipments/E/outlook", 401),
      (sam, "/shipments/E/outlook?percentile=0", 400),
    ] {
      reply = client.get(path)
      expect reply.status() == status
      expect reply.body == client.get(path.replace("outlook", "remaining")).body
    }

    expect bo.get("/shipments/E/outlook").body == bo.get("/shipments/unknown/outlook").body
  })
}

fn close(staff: TestClient, reference: Str, at: Moment) -> Reply {
  staff.post("/shipments/{reference}/close", json.object().put("at", "{at}").finish())
}

fn reopen(staff: TestClient, reference: Str) -> Reply {
  staff.delete("/shipments/{reference}/close")
}

// The same as `with_hub`, but G has also been at SGSIN for 40 days and a half.
fn with_g_stuck(scene: fn(TestClient, TestClient)) {
  with_hub((sam, blue) => {
    ship(sam, blue, "G", "hub", stuck_at("SGSIN", 40))
    scene(sam, blue)
  })
}

fn is_nothing_closed(staff: TestClient) -> Bool {
  listed = staff.get("/shipments")
  List
    .filled_by(listed.int_at("items.size"), at => listed.json_at("items.{at}.closed_at"))
    .all(closed_at => closed_at == "null")
}

test "a shipment's customer and carrier see that it's closed, and nothing else about it changes" {
  with_g_stuck((sam, blue) => {
    (viewer, at) = (each(new_account("ann", "customer", "acme"), blue), days_ago(38))
    before = viewer.get("/shipments/G").body
    expect is_nothing_closed(sam)

    closing = close(sam, "G", at)
    expect closing.status() == 200 and closing.body == sam.get("/shipments/G").body
    shown = viewer.get("/shipments/G").body
    expect shown == before
      .replace(`"status":"underway"`, `"status":"closed"`)
      .replace(`"closed_at":null`, `"closed_at":` + json.encode(at))
    expect viewer.get("/shipments").json_at("items.5") == shown

    reopening = reopen(log_in("admin"), "G")
    expect reopening.status() == 200 and reopening.body == sam.get("/shipments/G").body
    expect viewer.get("/shipments/G").body == before
  })
}

test "only staff close or reopen a shipment, and only one that has set out and isn't delivered" {
  with_g_stuck((sam, blue) => {
    expect book(sam, "S1", "direct").status() == 201
    expect report(blue, "S1", "loaded", "CNSHA", days_ago(2), estimated: true).status() == 201
    expect ["A", "S1"].all(reference => close(sam, reference, days_ago(1)).status() == 409)
    expect ["G", "A"].all(reference => close(sam, reference, days_ago(-1)).status() == 400)
    expect sam.post("/shipments/G/close", `{}`).status() == 400
    for (client, reference, status) in [
      (new_account("ann", "customer", "acme"), "G", 403),
      (blue, "G", 403),
      (anonymous(), "G", 401),
      (sam, "unknown", 404),
    ] {
      expect close(client, reference, days_ago(38)).status() == status
      expect reopen(client, reference).status() == status
    }

    expect ["A", "S1"].all(reference => reopen(sam, reference).status() == 200)
    expect is_nothing_closed(sam) and days_in(sam.get("/routes/hub/curve")) == ["34", "41", "null"]
  })
}

// How many of the hub route's shipments have arrived, are unfinished and are closed, and its
// percentiles. Its lane has to agree.
fn hub_times(staff: TestClient) -> Text {
  (route, lane) = (staff.get("/routes/hub/curve"), staff.get("/lanes/CNSHA/NLRTM"))
  counts = ["arrived", "unfinished", "closed"].map(field => {
    count = route.json_at("shipments.{field}")
    expect lane.json_at("shipments.{field}") == count
    expect lane.json_at("routes.1.shipments.{field}") == count
    count
  })

  expect days_in(lane) == days_in(route) and days_in(lane, "routes.1.percentiles") == days_in(route)
  "{counts.join("+")}, {days_in(route).join(" ")}"
}

test "a closed shipment is at risk until its closing, and has no forecast of its own" {
  with_g_stuck((sam, _) => {
    expect hub_times(sam) == "4+2+0, 34 41 null"
    expect days_in(sam.get("/shipments/E/remaining")) == ["25", "32", "null"]

    expect close(sam, "G", days_ago(38)).status() == 200
    expect hub_times(sam) == "4+1+1, 32 41 41"
    route = sam.get("/routes/hub/curve")
    expect route.int_at("curve.10.at_risk") == 5 and route.int_at("curve.11.at_risk") == 4
    expect days_in(sam.get("/shipments/E/remaining")) == ["23", "32", "32"]

    ann = new_account("ann", "customer", "acme")
    own = ann.get("/shipments/G/remaining")
    expect own.text_at("status") == "closed" and own.json_at("days_underway") == "null"
    expect days_in(own).is_empty() and outlook_of(ann, "G") == "closed: null, null, null, "
  })
}

// The hub route's times, its stage discharged at SGSIN, and the percentiles of E's outlook.
fn hub_summary(staff: TestClient) -> List<Text> {
  outlook = days_in(staff.get("/shipments/E/outlook")).join(" ")
  [hub_times(staff), stages_of(staff, "hub")[1], outlook]
}

const while_g_is_open: List<Text> = [
  "4+2+0, 34 41 null",
  `discharged SGSIN: 4+2+0, 4 10 null, ["G"]`,
  "25 32 null",
]

test "a closed shipment's last stay runs until its closing and isn't overdue, even after a restart" {
  with_g_stuck((sam, _) => {
    expect hub_summary(sam) == while_g_is_open
    expect close(sam, "G", days_ago(38)).status() == 200
    if each(false, true) {
      kill()
      start([])
    }

    expect hub_summary(sam)
      == ["4+1+1, 32 41 41", "discharged SGSIN: 4+1+1, 4 10 10, []", "23 32 32"]
    expect days_in(sam.get("/shipments/E/remaining")) == ["23", "32", "32"]
    expect sam.get("/routes/hub/stages").int_at("stages.0.closed") == 0
  })
}

test "closing a shipment again replaces the time, and reopening it undoes both" {
  with_g_stuck((sam, _) => {
    before = sam.get("/shipments/G").body
    for at in [days_ago(38), days_ago(12) - 12h] { expect close(sam, "G", at).status() == 200 }
    expect hub_summary(sam)
      == ["4+1+1, 34 41 41", "discharged SGSIN: 4+1+1, 4 10 null, []", "25 32 32"]

    for _ in 0..2 {
      reply = reopen(sam, "G")
      expect reply.status() == 200 and reply.body == before and hub_summary(sam) == while_g_is_open
    }
  })
}

test "a delivery cancels a closing, which doesn't come back if the delivery is withdrawn" {
  with_g_stuck((sam, blue) => {
    expect close(sam, "G", days_ago(38)).status() == 200
    delivery = report(blue, "G", "delivered", "NLRTM", days_ago(4)).text_at("id")
    expect sam.get("/shipments/G").text_at("status") == "delivered" and is_nothing_closed(sam)
    expect hub_summary(sam)[..2] == ["5+1+0, 34 41 45", "discharged SGSIN: 5+1+0, 4 10 37, []"]

    expect blue.delete("/shipments/G/milestones/{delivery}").status() == 204
    expect hub_summary(sam) == while_g_is_open and is_nothing_closed(sam)
  })
}

test "a closed shipment isn't overdue when its closing is later than the reply's time" {
  with_g_stuck((sam, _) => {
    wait(1m)
    expect close(sam, "G", Clock.now() - 1s).status() == 200
    move_clock(-5s)
    expect hub_summary(sam)
      == ["4+1+1, 34 41 null", "discharged SGSIN: 4+1+1, 4 10 null, []", "25 32 null"]
    expect outlook_of(sam, "G") == "closed: null, null, null, "
  })
}

test "a closed shipment whose milestones are all withdrawn stays closed until it's rerouted" {
  with_office((sam, blue) => {
    expect book(sam, "S1", "direct").status() == 201
    loading = report(blue, "S1", "loaded", "CNSHA", days_ago(9)).text_at("id")
    expect close(sam, "S1", days_ago(3)).status() == 200
    expect blue.delete("/shipments/S1/milestones/{loading}").status() == 204
    route = sam.get("/routes/direct/curve")
    expect route.int_at("shipments.closed") == 1 and route.int_at("curve.size") == 0

    expect sam.patch("/shipments/S1", `{"customer":"zeta"}`).text_at("status") == "closed"
    expect sam.patch("/shipments/S1", `{"route":"hub"}`).text_at("status") == "booked"
  })
}

test "a shipment that's closed just as its delivery is posted ends up delivered" {
  with_g_stuck((sam, blue) => {
    [posted, closed] = simulate(only: [], () => tasks.map_index(2, i => {
      if i == 0 {
        return report(blue, "G", "delivered", "NLRTM", days_ago(4)).status()
      }

      close(sam, "G", days_ago(38)).status()
    })) else panic("there are two")

    expect posted == 201 and closed is 200 | 409
    expect sam.get("/shipments/G").text_at("status") == "delivered" and is_nothing_closed(sam)
  })
}

test "a shipment that's closed just as a later milestone is posted ends up underway" {
  with_g_stuck((sam, blue) => {
    [posted, closed] = simulate(only: [], () => tasks.map_index(2, i => {
      if i == 0 {
        return report(blue, "G", "sailed", "SGSIN", days_ago(4)).status()
      }

      close(sam, "G", days_ago(38)).status()
    })) else panic("there are two")

    expect posted == 201 and closed is 200 | 409 and closed_at(sam, "G") is none
  })
}

test "whatever fails, an acknowledged closing stays, and so does a milestone that came with it" {
  with_office((sam, blue) => {
    expect book(sam, "S1", "direct").status() == 201
    expect report(blue, "S1", "loaded", "CNSHA", days_ago(9)).status() == 201
    replies = simulate(() => tasks.map_index(2, i => {
      if i == 0 { return close(sam, "S1", days_ago(3)) }
      report(blue, "S1", "sailed", "CNSHA", days_ago(8))
    }))

    saved = sam.get("/shipments/S1")
    if replies[0].end is :status(200) { expect saved.text_at("status") == "closed" }
    if replies[1].end is :status(201) { expect saved.contains(replies[1].text_at("id")) }
  })
}

test "a closing at the start of 2000 is kept as it was given, and none is earlier" {
  with_office((sam, blue) => {
    expect book(sam, "S1", "direct").status() == 201
    oldest = json.decode<Moment>(`"2000-01-01T00:00:00Z"`)
    expect report(blue, "S1", "loaded", "CNSHA", oldest).status() == 201
    expect close(sam, "S1", oldest).status() == 200
    for at in ["0000-01-01T00:00:00Z", "0000-01-01T00:00:00+23:59", "2000-01-01T00:00:00+00:01"] {
      expect sam.post("/shipments/S1/close", json.object().put("at", at).finish()).status() == 400
    }

    kill()
    start([])
    expect sam.get("/shipments/S1").text_at("closed_at") == "2000-01-01T00:00:00.000Z"
  })
}

// A arrived after 20 days. B, C and D were loaded with it, 70 days ago.
fn ship_four_together(sam: TestClient, blue: TestClient, route: Str) {
  ship(sam, blue, "A", route, voyage(age: 70, took: 20))
  for reference in ["B", "C", "D"] { ship(sam, blue, reference, route, voyage(age: 70)) }
}

test "a closing can't be earlier than an actual milestone, or than 2000" {
  with_office((sam, blue) => {
    ship_four_together(sam, blue, "hub")
    landed = days_ago(10)
    for reference in ["B", "C", "D"] {
      expect report(blue, reference, "discharged", "NLRTM", landed).status() == 201
    }

    for at in [days_ago(370), landed - 1s] {
      reply = close(sam, "B", at)
      expect reply.status() == 409 and reply.text_at("error") == "before_other_milestones"
    }

    for at in ["1999-12-31T23:59:59Z", "0000-01-01T00:00:00+14:00"] {
      reply = sam.post("/shipments/B/close", json.object().put("at", at).finish())
      expect reply.status() == 400 and reply.text_at("error") == "bad_year"
    }

    expect closed_at(sam, "B") is none
    expect ["B", "C", "D"].all(reference => close(sam, reference, landed).status() == 200)
    expect hub_times(sam) == "1+0+3, null null null"
    expect close(sam, "B", landed - 24h).status() == 409 and closed_at(sam, "B") == landed
  })
}

test "an actual milestone that's later than a closing cancels it for good, and no other does" {
  with_office((sam, blue) => {
    ship_four_together(sam, blue, "hub")
    closing = days_ago(60)
    expect ["B", "C", "D"].all(reference => close(sam, reference, closing).status() == 200)
    expect report(blue, "B", "sailed", "CNSHA", closing).status() == 201
    expect report(blue, "B", "discharged", "SGSIN", days_ago(2), estimated: true).status() == 201
    expect closed_at(sam, "B") == closing and hub_times(sam) == "1+0+3, 20 20 20"

    discharge = report(blue, "B", "discharged", "SGSIN", days_ago(1) - 12h)
    expect discharge.status() == 201 and closed_at(sam, "B") is none
    expect outlook_of(sam, "B") == "underway: discharged SGSIN, 1.50, null, null null null"
    expect hub_times(sam) == "1+1+2, 20 null null"

    expect blue.delete("/shipments/B/milestones/{discharge.text_at("id")}").status() == 204
    expect closed_at(sam, "B") is none
    kill()
    start([])
    expect closed_at(sam, "B") is none
  })
}

// The server saved this at 47f884b, when any past closing was accepted. On the hub route, A to D
// were loaded on 30 October 2026, and A arrived after 20 days. The others were discharged at NLRTM
// on 29 December. B was closed on 3 January 2026, C on 28 December and D on the 29th.
const early_closings: [(Str, [u8])] = embed "../test/early_closings/"

test "older data opens, without the closings that were earlier than an actual milestone" {
  with_stopped_server(files: early_closings, () => {
    admin = add_admin("second").client
    closings = [none, none, some(date("2026-12-29"))]
    expect ["B", "C", "D"].map(reference => closed_at(admin, reference)) == closings
    expect ["A", "B", "C", "D"].all(
      reference => admin.get("/shipments/{reference}").int_at("milestones.size") == 2
    )
    expect admin.get("/routes/hub/curve").json_at("shipments")
      == `{"arrived":1,"unfinished":2,"closed":1,"not_started":0,"missing_start":0}`

    discharge = admin.get("/shipments/C").text_at("milestones.1.id")
    expect admin.delete("/shipments/C/milestones/{discharge}").status() == 204
    expect closed_at(admin, "C") is none
    kill()
    start([])
    expect ["B", "C", "D"].map(reference => closed_at(admin, reference)) == closings
  })
}

test "a ship whose loading is timed hours after its sailing is at sea, and still arrives" {
  with_office((sam, blue) => {
    for number in 0..9 {
      ship(sam, blue, "N{number}", "hub", [
        ("loaded", "CNSHA", days_ago(70)),
        ("sailed", "CNSHA", days_ago(69)),
        ("delivered", "NLRTM", days_ago(39)),
      ])
    }

    sailed = days_ago(7) - 12h
    ship(sam, blue, "T", "hub", [("sailed", "CNSHA", sailed), ("loaded", "CNSHA", sailed + 9h)])
    expect outlook_of(sam, "T") == "underway: sailed CNSHA, 7.50, false, 23 23 23"
    expect stages_of(sam, "hub")
      == ["loaded CNSHA: 9+0+0, 1 1 1, []", "sailed CNSHA: 9+1+0, 30 30 30, []"]

    expect report(blue, "T", "delivered", "NLRTM", Clock.now() - 6h).status() == 201
    route = sam.get("/routes/hub/curve?percentile=10")
    expect route.int_at("shipments.arrived") == 10 and route.int_at("shipments.missing_start") == 0
    expect days_in(route) == ["8"]
  })
}

test "a discharge is a stage again from 24 hours after the sailing, or once that's withdrawn" {
  with_office((sam, blue) => {
    sailed = days_ago(7) - 12h
    for (reference, gap) in [("U", 24h), ("V", 24h - 1s)] {
      ship(sam, blue, reference, "hub", [
        ("loaded", "CNSHA", sailed - 24h),
        ("sailed", "CNSHA", sailed),
        ("discharged", "CNSHA", sailed + gap),
      ])
    }

    expect outlook_of(sam, "U") == "underway: discharged CNSHA, 6.50, null, null null null"
    expect outlook_of(sam, "V") == "underway: sailed CNSHA, 7.50, null, null null null"

    sailing = sam.get("/shipments/V").text_at("milestones.1.id")
    expect blue.delete("/shipments/V/milestones/{sailing}").status() == 204
    expect outlook_of(sam, "V") == "underway: discharged CNSHA, 6.50, null, null null null"
  })
}

test "the server agrees with a plain model after each step of a history" (history: History) {
  set_time_limit(5m)
  with_office((sam, blue) => {
    _ = new_account("di", "carrier", "green")
    _ = new_account("ann", "customer", "acme")

    // This one is on another lane, so it mustn't count.
    _ = plan_route(sam, "north", destination: "DEHAM")
    expect book(sam, "X1", "north", "other").status() == 201
    expect report(blue, "X1", "loaded", "CNSHA", days_ago(2)).status() == 201

    history.play(() => Cast {
      sales: log_in("sam"),
      carriers: [log_in("cal"), log_in("di")],
      customer: log_in("ann"),
    })
  })
}

// A customer with a delivered shipment and one that's underway, and a carrier of its own.
fn set_up_customer(name: Str) -> Customer {
  (admin, sam) = (log_in("admin"), log_in("sam"))

  // The test copies this request. Routes serve every customer, so the code leaves out `name`.
  number = access_test.names.find(name) else panic("there's no other name")
  _ = plan_route(sam, "extra{number}", via: ["SGSIN", "LKCMB"])

  change =
    json.object().put("old_password", "{name} password").put("new_password", "{name} password")
  customer =
    as_user(name).with_login(new_account(name, "customer", name).post("/password", change.finish()))
  carrier = new_account("{name}-carrier", "carrier", "{name}-line")
  for reference in ["{name}-1", "{name}-2"] {
    booking = json.object().put("reference", reference).put("customer", name).put("route", "direct")
    _ = sam.post("/shipments", booking.put("carriers", ["{name}-line"]).finish())
    _ = report(carrier, reference, "loaded", "CNSHA", days_ago(9))
  }

  _ = report(carrier, "{name}-1", "delivered", "NLRTM", days_ago(1))
  _ = sam.get("/lanes/CNSHA/NLRTM")
  spare = log_in(name)
  Customer {
    people: [carrier, customer],
    staff: [admin, sam],
    staff_only: [
      "/accounts/*",
      "/routes/*",
      "/lanes/*",
      "POST /shipments",
      "PATCH /shipments/:reference",
      "/shipments/:reference/close",
    ],
    refused: [(customer, "POST DELETE /shipments/*")],
    leavers: [(spare, spare.new_request("POST", "/logout", ""))],
  }
}

// This finds each route by itself, and fails if one customer can see or change another's data.
test "each route keeps customers apart" {
  set_time_limit(5m)
  access_test.run(scene => with_office((_, _) => scene()), set_up_customer)
}

// Bo's own shipment is B1, on the direct route. Its carrier is red.
fn outsiders_with_b1() -> List<TestClient> {
  (bo, red) = (new_account("bo", "customer", "other"), new_account("ed", "carrier", "red"))
  booking = `{"reference":"B1","customer":"other","route":"direct","carriers":["red"]}`
  expect log_in("sam").post("/shipments", booking).status() == 201
  expect report(red, "B1", "loaded", "CNSHA", days_ago(3)).status() == 201
  [bo, red, anonymous()]
}

// two_worlds can't make these up. Being told that a route is in use would give a shipment away.
fn try_removals(outsiders: [TestClient]) {
  listed = log_in("admin").get("/accounts")
  (admin, sales) = (listed.text_at("items.0.id"), listed.text_at("items.1.id"))
  for outsider in outsiders {
    for path in ["/routes/hub", "/accounts/{admin}", "/accounts/{sales}"] {
      _ = outsider.delete(path)
    }
  }
}

test "outsiders can't tell that acme has a shipment on a route that they don't use" {
  set_time_limit(5m)
  two_worlds.run(
    scene => with_office((_, _) => scene()),
    worlds => {
      (ann, blue) = (new_account("ann", "customer", "acme"), log_in("cal"))
      (sam, outsiders) = (log_in("sam"), outsiders_with_b1())
      _ = worlds.secretly(owner: ann, outsiders, () => {
        ship(sam, blue, "A1", "hub", voyage(age: 30, took: 20))
        sam.get("/shipments/A1")
      })

      try_removals(outsiders)
      worlds.also_get([
        "/shipments?limit=1", "/shipments/A1", "/shipments/A1/remaining", "/shipments/A1/outlook",
      ])
    },
  )
}

// On a route that they share, its time goes into Bo's estimates, and so does whether it stayed
// longer at the stage where Bo's is waiting. Here it did in both worlds. Nothing else may show.
test "outsiders on the same route can't tell whose a shipment is, or when and how it went" {
  set_time_limit(5m)
  two_worlds.run(
    scene => with_office((_, _) => scene()),
    worlds => {
      (ann, blue) = (new_account("ann", "customer", "acme"), log_in("cal"))
      (sam, outsiders) = (log_in("sam"), outsiders_with_b1())
      _ = worlds.secretly_either(
        owner: ann,
        outsiders,
        () => {
          ship(sam, blue, "A1", "direct", voyage(age: 30, took: 20))
          report(blue, "A1", "transferred", "SGSIN", days_ago(25))
        },
        () => {
          ship(sam, blue, "Z1", "direct", voyage(age: 50, took: 20))
          sam.patch("/shipments/Z1", `{"customer":"zeta"}`)
        },
      )

      try_removals(outsiders)
      worlds.also_get(["/shipments?limit=1", "/shipments/B1/remaining", "/shipments/B1/outlook"])
    },
  )
}

test "a shipment's carrier can't tell who its customer is" {
  set_time_limit(5m)
  two_worlds.run(
    scene => with_office((_, _) => scene()),
    worlds => {
      (ann, blue) = (new_account("ann", "customer", "acme"), log_in("cal"))
      sam = log_in("sam")
      _ = worlds.secretly_either(
        owner: ann,
        outsiders: [blue],
        () => book(sam, "S1", "direct", "acme"),
        () => book(sam, "S1", "direct", "zeta"),
      )
      expect report(blue, "S1", "loaded", "CNSHA", days_ago(3)).status() == 201
      try_removals([blue])
    },
  )
}

// This fails if a generated request breaks a rule in state.stet, causes a panic or gets a 500.
test "no sequence of requests breaks a rule" (seed: request_search.Seed) {
  request_search.run(scene => with_office((_, _) => scene()), seed, set_up_customer)
}

test "times at the ends of the calendar are handled" {
  with_office((sam, blue) => {
    expect book(sam, "S1", "direct").status() == 201
    path = "/shipments/S1/milestones"
    far = `{"kind":"delivered","place":"NLRTM","at":"9999-12-31T23:59:59-23:59","estimated":true}`
    expect blue.post(path, far).text_at("error") == "bad_year"
    expect blue.post(path, far.replace("-23:59", "Z")).status() == 201
    oldest = `{"kind":"loaded","place":"CNSHA","at":"2000-01-01T00:00:00Z","estimated":false}`
    expect blue.post(path, oldest.replace("Z", "+00:01")).text_at("error") == "bad_year"
    expect blue.post(path, oldest).status() == 201
    expect sam.get("/shipments/S1").text_at("legs.0.end.at") == "9999-12-31T23:59:59.000Z"
    expect sam.get("/routes/direct/curve").int_at("curve.size") == 9923
  })
}

test "each limit in NOTES.md can be reached, and not passed" {
  with_office((sam, _) => {
    expect book(sam, "S1", "direct").status() == 201
    over = each(0, 1)
    names = List.filled_by(20 + over, number => "P{number}")
    statuses = [
      plan_route(sam, "long", origin: "A", via: names, destination: "B").status(),
      book(sam, "S".repeat(64 + over), "direct").status(),
      sam.patch("/shipments/S1", json.object().put("carriers", names).finish()).status(),
      sam.get("/routes/direct/curve?{List.filled(100 + over, "percentile=5").join("&")}").status(),
    ]

    expect statuses == if over == 0 { [201, 201, 200, 200] } else { [400, 400, 400, 400] }
  })
}
