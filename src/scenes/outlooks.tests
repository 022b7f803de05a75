// What an outlook shows, and to whom. stages.tests checks its days along with the stages'.
import server/scenarios { anonymous, move_clock, wait }
import ./helpers { days_ago, new_account, outlook_of, report, ship, stages_of, stuck_at, with_hub }

with scenarios

test "a shipment that isn't underway has no stage, and the percentiles of its remaining time" {
  with_hub((sam, blue) => {
    ship(sam, blue, "K", "hub", [])
    expect report(blue, "K", "loaded", "CNSHA", days_ago(1), estimated: true).status() == 201
    expect outlook_of(sam, "K") == "booked: null, null, null, 32 41 41"
    expect outlook_of(sam, "A") == "delivered: null, null, null, "
  })
}

test "an outlook agrees with the stages when a delivery is later than the reply's time" {
  with_hub((sam, blue) => {
    ship(sam, blue, "G", "hub", stuck_at("SGSIN", 40))
    wait(1m)
    expect report(blue, "G", "delivered", "NLRTM", Clock.now() - 1s).status() == 201
    move_clock(-5s)
    expect stages_of(sam, "hub")[1].ends_with(`["G"]`)
    expect outlook_of(sam, "G") == "underway: discharged SGSIN, 40.50, true, null null null"

    wait(5s)
    expect stages_of(sam, "hub")[1].ends_with("[]")
      and outlook_of(sam, "G").starts_with("delivered")
  })
}

test "a customer's outlook has no counts, and names no other shipment" {
  with_hub((sam, _) => {
    reply = new_account("ann", "customer", "acme").get("/shipments/E/outlook?percentile=50")
    since = sam.get("/shipments/E").json_at("milestones.1.at")
    expect reply.body.replace(reply.json_at("as_of"), "NOW").replace(since, "THEN")
      == `{"reference":"E","as_of":NOW,"status":"underway",`
        + `"stage":{"kind":"discharged","place":"SGSIN","since":THEN},`
        + `"days_waited":1.50,"overdue":false,"percentiles":[{"percentile":50,`
        + `"status":"estimated","days":23,"message":"50% arrive within 23 days."}]}`
  })
}

test "an outlook is refused just as a remaining time is" {
  with_hub((sam, blue) => {
    bo = new_account("bo", "customer", "other")
    for (client, path, status) in [
      (blue, "/shipments/E/outlook", 403),
      (bo, "/shipments/E/outlook", 404),
      (anonymous(), "/shipments/E/outlook", 401),
      (sam, "/shipments/E/outlook?percentile=0", 400),
    ] {
      reply = client.get(path)
      expect reply.status() == status
      expect reply.body == client.get(path.replace("outlook", "remaining")).body
    }

    expect bo.get("/shipments/E/outlook").body == bo.get("/shipments/unknown/outlook").body
  })
}
