// Closing and reopening shipments.
import json
import tasks
import server/scenarios { Reply, TestClient, anonymous, kill, move_clock, start, wait }
import ./helpers {
  book, closed_at, days_ago, days_in, log_in, new_account, outlook_of, report, ship, stages_of,
  stuck_at, voyage, with_hub, with_office,
}

with scenarios

// The same as `with_hub`, but G has also been at SGSIN for 40 days and a half.
fn with_g_stuck(scene: fn(TestClient, TestClient)) {
  with_hub((sam, blue) => {
    ship(sam, blue, "G", "hub", stuck_at("SGSIN", 40))
    scene(sam, blue)
  })
}

// A arrived after 20 days. B, C and D were loaded with it, 70 days ago.
fn ship_four_together(sam: TestClient, blue: TestClient, route: Str) {
  ship(sam, blue, "A", route, voyage(age: 70, took: 20))
  for reference in ["B", "C", "D"] { ship(sam, blue, reference, route, voyage(age: 70)) }
}

fn close(staff: TestClient, reference: Str, at: Moment) -> Reply {
  staff.post("/shipments/{reference}/close", json.object().put("at", "{at}").finish())
}

fn reopen(staff: TestClient, reference: Str) -> Reply {
  staff.delete("/shipments/{reference}/close")
}

fn is_nothing_closed(staff: TestClient) -> Bool {
  listed = staff.get("/shipments")
  List
    .filled_by(listed.int_at("items.size"), at => listed.json_at("items.{at}.closed_at"))
    .all(closed_at => closed_at == "null")
}

// How many of the hub route's shipments have arrived, are unfinished and are closed, and its
// percentiles. Its lane has to agree.
fn hub_times(staff: TestClient) -> Text {
  (route, lane) = (staff.get("/routes/hub/curve"), staff.get("/lanes/CNSHA/NLRTM"))
  counts = ["arrived", "unfinished", "closed"].map(field => {
    count = route.json_at("shipments.{field}")
    expect lane.json_at("shipments.{field}") == count
    expect lane.json_at("routes.1.shipments.{field}") == count
    count
  })

  expect days_in(lane) == days_in(route) and days_in(lane, "routes.1.percentiles") == days_in(route)
  "{counts.join("+")}, {days_in(route).join(" ")}"
}

// The hub route's times, its stage discharged at SGSIN, and the percentiles of E's outlook.
fn hub_summary(staff: TestClient) -> List<Text> {
  outlook = days_in(staff.get("/shipments/E/outlook")).join(" ")
  [hub_times(staff), stages_of(staff, "hub")[1], outlook]
}

const while_g_is_open: List<Text> = [
  "4+2+0, 34 41 null",
  `discharged SGSIN: 4+2+0, 4 10 null, ["G"]`,
  "25 32 null",
]

test "a shipment's customer and carrier see that it's closed, and nothing else about it changes" {
  with_g_stuck((sam, blue) => {
    (viewer, at) = (each(new_account("ann", "customer", "acme"), blue), days_ago(38))
    before = viewer.get("/shipments/G").body
    expect is_nothing_closed(sam)

    closing = close(sam, "G", at)
    expect closing.status() == 200 and closing.body == sam.get("/shipments/G").body
    shown = viewer.get("/shipments/G").body
    expect shown == before
      .replace(`"status":"underway"`, `"status":"closed"`)
      .replace(`"closed_at":null`, `"closed_at":` + json.encode(at))
    expect viewer.get("/shipments").json_at("items.5") == shown

    reopening = reopen(log_in("admin"), "G")
    expect reopening.status() == 200 and reopening.body == sam.get("/shipments/G").body
    expect viewer.get("/shipments/G").body == before
  })
}

test "only staff close or reopen a shipment, and only one that has set out and isn't delivered" {
  with_g_stuck((sam, blue) => {
    expect book(sam, "S1", "direct").status() == 201
    expect report(blue, "S1", "loaded", "CNSHA", days_ago(2), estimated: true).status() == 201
    expect ["A", "S1"].all(reference => close(sam, reference, days_ago(1)).status() == 409)
    expect ["G", "A"].all(reference => close(sam, reference, days_ago(-1)).status() == 400)
    expect sam.post("/shipments/G/close", `{}`).status() == 400
    for (client, reference, status) in [
      (new_account("ann", "customer", "acme"), "G", 403),
      (blue, "G", 403),
      (anonymous(), "G", 401),
      (sam, "unknown", 404),
    ] {
      expect close(client, reference, days_ago(38)).status() == status
      expect reopen(client, reference).status() == status
    }

    expect ["A", "S1"].all(reference => reopen(sam, reference).status() == 200)
    expect is_nothing_closed(sam) and days_in(sam.get("/routes/hub/curve")) == ["34", "41", "null"]
  })
}

test "a closing can't be earlier than an actual milestone, or than 2000" {
  with_office((sam, blue) => {
    ship_four_together(sam, blue, "hub")
    landed = days_ago(10)
    for reference in ["B", "C", "D"] {
      expect report(blue, reference, "discharged", "NLRTM", landed).status() == 201
    }

    for at in [days_ago(370), landed - 1s] {
      reply = close(sam, "B", at)
      expect reply.status() == 409 and reply.text_at("error") == "before_other_milestones"
    }

    for at in ["1999-12-31T23:59:59Z", "0000-01-01T00:00:00+14:00"] {
      reply = sam.post("/shipments/B/close", json.object().put("at", at).finish())
      expect reply.status() == 400 and reply.text_at("error") == "bad_year"
    }

    expect closed_at(sam, "B") is none
    expect ["B", "C", "D"].all(reference => close(sam, reference, landed).status() == 200)
    expect hub_times(sam) == "1+0+3, null null null"
    expect close(sam, "B", landed - 24h).status() == 409 and closed_at(sam, "B") == landed
  })
}

test "a closing at the start of 2000 is kept as it was given, and none is earlier" {
  with_office((sam, blue) => {
    expect book(sam, "S1", "direct").status() == 201
    oldest = json.decode<Moment>(`"2000-01-01T00:00:00Z"`)
    expect report(blue, "S1", "loaded", "CNSHA", oldest).status() == 201
    expect close(sam, "S1", oldest).status() == 200
    for at in ["0000-01-01T00:00:00Z", "0000-01-01T00:00:00+23:59", "2000-01-01T00:00:00+00:01"] {
      expect sam.post("/shipments/S1/close", json.object().put("at", at).finish()).status() == 400
    }

    kill()
    start([])
    expect sam.get("/shipments/S1").text_at("closed_at") == "2000-01-01T00:00:00.000Z"
  })
}

test "a closed shipment is at risk until its closing, and has no forecast of its own" {
  with_g_stuck((sam, _) => {
    expect hub_times(sam) == "4+2+0, 34 41 null"
    expect days_in(sam.get("/shipments/E/remaining")) == ["25", "32", "null"]

    expect close(sam, "G", days_ago(38)).status() == 200
    expect hub_times(sam) == "4+1+1, 32 41 41"
    route = sam.get("/routes/hub/curve")
    expect route.int_at("curve.10.at_risk") == 5 and route.int_at("curve.11.at_risk") == 4
    expect days_in(sam.get("/shipments/E/remaining")) == ["23", "32", "32"]

    ann = new_account("ann", "customer", "acme")
    own = ann.get("/shipments/G/remaining")
    expect own.text_at("status") == "closed" and own.json_at("days_underway") == "null"
    expect days_in(own).is_empty() and outlook_of(ann, "G") == "closed: null, null, null, "
  })
}

test "a closed shipment's last stay runs until its closing and isn't overdue, even after a restart" {
  with_g_stuck((sam, _) => {
    expect hub_summary(sam) == while_g_is_open
    expect close(sam, "G", days_ago(38)).status() == 200
    if each(false, true) {
      kill()
      start([])
    }

    expect hub_summary(sam)
      == ["4+1+1, 32 41 41", "discharged SGSIN: 4+1+1, 4 10 10, []", "23 32 32"]
    expect days_in(sam.get("/shipments/E/remaining")) == ["23", "32", "32"]
    expect sam.get("/routes/hub/stages").int_at("stages.0.closed") == 0
  })
}

test "a closed shipment isn't overdue when its closing is later than the reply's time" {
  with_g_stuck((sam, _) => {
    wait(1m)
    expect close(sam, "G", Clock.now() - 1s).status() == 200
    move_clock(-5s)
    expect hub_summary(sam)
      == ["4+1+1, 34 41 null", "discharged SGSIN: 4+1+1, 4 10 null, []", "25 32 null"]
    expect outlook_of(sam, "G") == "closed: null, null, null, "
  })
}

test "closing a shipment again replaces the time, and reopening it undoes both" {
  with_g_stuck((sam, _) => {
    before = sam.get("/shipments/G").body
    for at in [days_ago(38), days_ago(12) - 12h] { expect close(sam, "G", at).status() == 200 }
    expect hub_summary(sam)
      == ["4+1+1, 34 41 41", "discharged SGSIN: 4+1+1, 4 10 null, []", "25 32 32"]

    for _ in 0..2 {
      reply = reopen(sam, "G")
      expect reply.status() == 200 and reply.body == before and hub_summary(sam) == while_g_is_open
    }
  })
}

test "a delivery cancels a closing, which doesn't come back if the delivery is withdrawn" {
  with_g_stuck((sam, blue) => {
    expect close(sam, "G", days_ago(38)).status() == 200
    delivery = report(blue, "G", "delivered", "NLRTM", days_ago(4)).text_at("id")
    expect sam.get("/shipments/G").text_at("status") == "delivered" and is_nothing_closed(sam)
    expect hub_summary(sam)[..2] == ["5+1+0, 34 41 45", "discharged SGSIN: 5+1+0, 4 10 37, []"]

    expect blue.delete("/shipments/G/milestones/{delivery}").status() == 204
    expect hub_summary(sam) == while_g_is_open and is_nothing_closed(sam)
  })
}

test "an actual milestone that's later than a closing cancels it for good, and no other does" {
  with_office((sam, blue) => {
    ship_four_together(sam, blue, "hub")
    closing = days_ago(60)
    expect ["B", "C", "D"].all(reference => close(sam, reference, closing).status() == 200)
    expect report(blue, "B", "sailed", "CNSHA", closing).status() == 201
    expect report(blue, "B", "discharged", "SGSIN", days_ago(2), estimated: true).status() == 201
    expect closed_at(sam, "B") == closing and hub_times(sam) == "1+0+3, 20 20 20"

    discharge = report(blue, "B", "discharged", "SGSIN", days_ago(1) - 12h)
    expect discharge.status() == 201 and closed_at(sam, "B") is none
    expect outlook_of(sam, "B") == "underway: discharged SGSIN, 1.50, null, null null null"
    expect hub_times(sam) == "1+1+2, 20 null null"

    expect blue.delete("/shipments/B/milestones/{discharge.text_at("id")}").status() == 204
    expect closed_at(sam, "B") is none
    kill()
    start([])
    expect closed_at(sam, "B") is none
  })
}

test "a delivery that's refused for its carrier's limit leaves a shipment closed" {
  with_office((sam, blue) => {
    (sailed, closing, delivered) = (days_ago(10), days_ago(5), days_ago(2))
    ship(sam, blue, "S1", "hub", List.filled_by(100, number => ("sailed", "P{number}", sailed)))
    first = sam.get("/shipments/S1").text_at("milestones.0.id")
    expect close(sam, "S1", closing).status() == 200

    refused = report(blue, "S1", "delivered", "NLRTM", delivered)
    expect refused.status() == 409 and refused.text_at("error") == "too_many_milestones"
    expect closed_at(sam, "S1") == closing

    repeat = report(blue, "S1", "sailed", "P0", sailed)
    expect repeat.status() == 200 and repeat.text_at("id") == first

    expect blue.delete("/shipments/S1/milestones/{first}").status() == 204
    expect report(blue, "S1", "delivered", "NLRTM", delivered).status() == 201
    expect sam.get("/shipments/S1").text_at("status") == "delivered" and is_nothing_closed(sam)
  })
}

test "a closed shipment whose milestones are all withdrawn stays closed until it's rerouted" {
  with_office((sam, blue) => {
    expect book(sam, "S1", "direct").status() == 201
    loading = report(blue, "S1", "loaded", "CNSHA", days_ago(9)).text_at("id")
    expect close(sam, "S1", days_ago(3)).status() == 200
    expect blue.delete("/shipments/S1/milestones/{loading}").status() == 204
    route = sam.get("/routes/direct/curve")
    expect route.int_at("shipments.closed") == 1 and route.int_at("curve.size") == 0

    expect sam.patch("/shipments/S1", `{"customer":"zeta"}`).text_at("status") == "closed"
    expect sam.patch("/shipments/S1", `{"route":"hub"}`).text_at("status") == "booked"
  })
}

test "a carrier who corrects a closed shipment's only milestone doesn't undo the closing" {
  with_office((sam, blue) => {
    (wrong, right, closing) = (days_ago(9), days_ago(8), days_ago(3))
    expect book(sam, "S1", "hub").status() == 201
    loading = report(blue, "S1", "loaded", "CNSHA", wrong).text_at("id")
    expect close(sam, "S1", closing).status() == 200
    expect blue.delete("/shipments/S1/milestones/{loading}").status() == 204
    expect report(blue, "S1", "loaded", "CNSHA", right).status() == 201
    expect closed_at(sam, "S1") == closing

    route = sam.get("/routes/hub/curve")
    expect route.int_at("shipments.closed") == 1 and route.int_at("curve.size") == 6
    for day in 0..=5 {
      expect route.int_at("curve.{day}.at_risk") == if day < 5 { 1 } else { 0 }
    }
  })
}

test "a shipment that's closed just as its delivery is posted ends up delivered" {
  with_g_stuck((sam, blue) => {
    [posted, closed] = simulate(only: [], () => tasks.map_index(2, i => {
      if i == 0 {
        return report(blue, "G", "delivered", "NLRTM", days_ago(4)).status()
      }

      close(sam, "G", days_ago(38)).status()
    })) else panic("there are two")

    expect posted == 201 and closed is 200 | 409
    expect sam.get("/shipments/G").text_at("status") == "delivered" and is_nothing_closed(sam)
  })
}

test "a shipment that's closed just as a later milestone is posted ends up underway" {
  with_g_stuck((sam, blue) => {
    [posted, closed] = simulate(only: [], () => tasks.map_index(2, i => {
      if i == 0 {
        return report(blue, "G", "sailed", "SGSIN", days_ago(4)).status()
      }

      close(sam, "G", days_ago(38)).status()
    })) else panic("there are two")

    expect posted == 201 and closed is 200 | 409 and closed_at(sam, "G") is none
  })
}

test "whatever fails, an acknowledged closing stays, and so does a milestone that came with it" {
  with_office((sam, blue) => {
    expect book(sam, "S1", "direct").status() == 201
    expect report(blue, "S1", "loaded", "CNSHA", days_ago(9)).status() == 201
    replies = simulate(() => tasks.map_index(2, i => {
      if i == 0 { return close(sam, "S1", days_ago(3)) }
      report(blue, "S1", "sailed", "CNSHA", days_ago(8))
    }))

    saved = sam.get("/shipments/S1")
    if replies[0].end is :status(200) { expect saved.text_at("status") == "closed" }
    if replies[1].end is :status(201) { expect saved.contains(replies[1].text_at("id")) }
  })
}
