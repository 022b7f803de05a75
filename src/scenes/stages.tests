// A route's stages, and what they mean for the shipments that are waiting there.
import json
import server/scenarios { anonymous }
import ./helpers {
  book, days_ago, days_in, new_account, outlook_of, report, ship, stages_of, stuck_at, with_hub,
  with_office,
}

with scenarios

// E's outlook and the hub route's stages, as `with_hub` leaves them.
const usual_outlook = "underway: discharged SGSIN, 1.50, false, 23 32 32"

const usual_stages: List<Text> = [
  "loaded CNSHA: 5+0+0, 8 8 8, []",
  "discharged SGSIN: 4+1+0, 3 10 10, []",
  "sailed SGSIN: 4+0+0, 21 23 23, []",
]

test "each stage is timed by itself, whatever the estimates say" {
  with_hub((sam, blue) => {
    if each(false, true) {
      expect report(blue, "E", "sailed", "SGSIN", days_ago(1), estimated: true).status() == 201
      expect report(blue, "E", "delivered", "NLRTM", days_ago(-1), estimated: true).status() == 201
    }

    expect stages_of(sam, "hub") == usual_stages
    reply = sam.get("/routes/hub/stages")
    expect reply.text_at("route") == "hub"
    expect reply.text_at("stages.1.percentiles.0.message") == "50% move on within 3 days."
    expect outlook_of(sam, "E") == usual_outlook
  })
}

test "a shipment that has waited longer than most isn't yet overdue" {
  with_hub((sam, blue) => {
    ship(sam, blue, "F", "hub", stuck_at("SGSIN", 5))
    expect stages_of(sam, "hub")[1] == "discharged SGSIN: 4+2+0, 4 10 10, []"
    expect outlook_of(sam, "F") == "underway: discharged SGSIN, 5.50, false, 28 28 28"
    expect days_in(sam.get("/shipments/F/remaining")) == ["19", "28", "28"]
  })
}

test "a shipment that's stuck is overdue, whichever percentiles are asked for" {
  with_hub((sam, blue) => {
    ship(sam, blue, "G", "hub", stuck_at("SGSIN", 40))
    expect stages_of(sam, "hub")[1] == `discharged SGSIN: 4+2+0, 4 10 null, ["G"]`
    expect stages_of(sam, "hub", "?percentile=50")[1] == `discharged SGSIN: 4+2+0, 4, ["G"]`
    expect outlook_of(sam, "G") == "underway: discharged SGSIN, 40.50, true, null null null"
    expect sam.get("/shipments/G/outlook?percentile=50").json_at("overdue") == "true"
    expect outlook_of(sam, "E") == "underway: discharged SGSIN, 1.50, false, 25 32 null"
  })
}

test "a shipment with no loading counts in full at the stages that it has" {
  with_hub((sam, blue) => {
    ship(sam, blue, "H", "hub", [
      ("discharged", "SGSIN", days_ago(92)),
      ("sailed", "SGSIN", days_ago(80)),
      ("delivered", "NLRTM", days_ago(50)),
    ])
    expect stages_of(sam, "hub") == [
      "loaded CNSHA: 5+0+0, 8 8 8, []",
      "discharged SGSIN: 5+1+0, 4 10 12, []",
      "sailed SGSIN: 5+0+0, 22 23 30, []",
    ]
    expect outlook_of(sam, "E") == "underway: discharged SGSIN, 1.50, false, 25 32 41"
    expect days_in(sam.get("/shipments/E/remaining")) == ["25", "32", "null"]
  })
}

test "a second report of a stage changes nothing, and a stay can last no time" {
  with_hub((sam, blue) => {
    green = new_account("di", "carrier", "green")
    expect report(green, "E", "discharged", "SGSIN", days_ago(1)).status() == 201
    expect stages_of(sam, "hub") == usual_stages and outlook_of(sam, "E") == usual_outlook

    discharged = json.decode<Moment>(sam.get("/shipments/E").json_at("milestones.1.at"))
    sailing = report(blue, "E", "sailed", "SGSIN", discharged)
    expect stages_of(sam, "hub")[1..]
      == ["discharged SGSIN: 5+0+0, 3 4 10, []", "sailed SGSIN: 4+1+0, 21 23 23, []"]
    expect outlook_of(sam, "E") == "underway: sailed SGSIN, 1.50, false, 20 22 22"

    expect blue.delete("/shipments/E/milestones/{sailing.text_at("id")}").status() == 204
    expect stages_of(sam, "hub") == usual_stages and outlook_of(sam, "E") == usual_outlook
  })
}

test "nothing can be estimated where only a diverted shipment has been" {
  with_hub((sam, blue) => {
    ship(sam, blue, "J", "hub", stuck_at("LKCMB", 1))
    expect stages_of(sam, "hub")[3] == "discharged LKCMB: 0+1+0, null null null, null"
    expect outlook_of(sam, "J") == "underway: discharged LKCMB, 1.50, null, null null null"
    expect days_in(sam.get("/shipments/J/remaining")) == ["23", "32", "32"]
  })
}

test "a ship whose loading is timed hours after its sailing is at sea, and still arrives" {
  with_office((sam, blue) => {
    for number in 0..9 {
      ship(sam, blue, "N{number}", "hub", [
        ("loaded", "CNSHA", days_ago(70)),
        ("sailed", "CNSHA", days_ago(69)),
        ("delivered", "NLRTM", days_ago(39)),
      ])
    }

    sailed = days_ago(7) - 12h
    ship(sam, blue, "T", "hub", [("sailed", "CNSHA", sailed), ("loaded", "CNSHA", sailed + 9h)])
    expect outlook_of(sam, "T") == "underway: sailed CNSHA, 7.50, false, 23 23 23"
    expect stages_of(sam, "hub")
      == ["loaded CNSHA: 9+0+0, 1 1 1, []", "sailed CNSHA: 9+1+0, 30 30 30, []"]

    expect report(blue, "T", "delivered", "NLRTM", Clock.now() - 6h).status() == 201
    route = sam.get("/routes/hub/curve?percentile=10")
    expect route.int_at("shipments.arrived") == 10 and route.int_at("shipments.missing_start") == 0
    expect days_in(route) == ["8"]
  })
}

test "a discharge is a stage again from 24 hours after the sailing, or once that's withdrawn" {
  with_office((sam, blue) => {
    sailed = days_ago(7) - 12h
    for (reference, gap) in [("U", 24h), ("V", 24h - 1s)] {
      ship(sam, blue, reference, "hub", [
        ("loaded", "CNSHA", sailed - 24h),
        ("sailed", "CNSHA", sailed),
        ("discharged", "CNSHA", sailed + gap),
      ])
    }

    expect outlook_of(sam, "U") == "underway: discharged CNSHA, 6.50, null, null null null"
    expect outlook_of(sam, "V") == "underway: sailed CNSHA, 7.50, null, null null null"

    sailing = sam.get("/shipments/V").text_at("milestones.1.id")
    expect blue.delete("/shipments/V/milestones/{sailing}").status() == 204
    expect outlook_of(sam, "V") == "underway: discharged CNSHA, 6.50, null, null null null"
  })
}

test "a route where nothing has set out has no stages" {
  with_hub((sam, blue) => {
    expect book(sam, "S1", "direct").status() == 201
    expect report(blue, "S1", "loaded", "CNSHA", days_ago(1), estimated: true).status() == 201
    expect sam.get("/routes/direct/stages").json_at("stages") == "[]"
  })
}

test "a route's stages are refused just as its curve is" {
  with_hub((sam, blue) => {
    ann = new_account("ann", "customer", "acme")
    for (client, path, status) in [
      (ann, "/routes/hub/stages", 403),
      (ann, "/routes/nowhere/stages", 403),
      (blue, "/routes/hub/stages", 403),
      (sam, "/routes/nowhere/stages", 404),
      (anonymous(), "/routes/hub/stages", 401),
      (sam, "/routes/hub/stages?percentile=0", 400),
    ] {
      reply = client.get(path)
      expect reply.status() == status
      expect reply.body == client.get(path.replace("stages", "curve")).body
    }
  })
}
