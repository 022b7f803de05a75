// A shipment's legs, and the estimates that plan them.
import server/scenarios
import ./helpers {
  book, date, days_ago, legs_of, new_account, outlook_of, report, ship, with_office,
}

with scenarios

test "a customer sees the legs, and no delivery until there's an actual one" {
  with_office((sam, blue) => {
    expect book(sam, "S1", "direct").status() == 201
    ann = new_account("ann", "customer", "acme")
    _ = report(blue, "S1", "delivered", "NLRTM", days_ago(1), estimated: true)
    expect ann.get("/shipments/S1").text_at("status") == "booked"

    _ = report(blue, "S1", "loaded", "CNSHA", days_ago(30))
    shown = ann.get("/shipments/S1")
    expect shown.text_at("status") == "underway" and shown.json_at("delivered_at") == "null"
    expect shown.text_at("legs.0.to") == "NLRTM" and shown.text_at("legs.0.progress") == "underway"

    _ = report(blue, "S1", "delivered", "NLRTM", days_ago(2))
    expect ann.get("/shipments/S1").text_at("status") == "delivered"
    expect ann.get("/shipments/S1").text_at("legs.0.progress") == "completed"
  })
}

test "a carrier's estimates plan no legs while it's off the shipment" {
  with_office((sam, blue) => {
    expect book(sam, "S1", "direct").status() == 201
    (ann, red) = (new_account("ann", "customer", "acme"), new_account("ed", "carrier", "red"))
    _ = sam.patch("/shipments/S1", `{"carriers":["blue","red"]}`)
    loading = report(red, "S1", "loaded", "CNSHA", date("2026-12-01"))
    _ = report(red, "S1", "discharged", "LKCMB", date("2026-12-09"), estimated: true)
    _ = report(red, "S1", "delivered", "NLRTM", date("2026-12-24"), estimated: true)
    due = report(blue, "S1", "delivered", "NLRTM", date("2026-12-24") + 20 * 24h, estimated: true)
    with_red = ann.get("/shipments/S1")
    expect with_red.text_at("legs.0.to") == "LKCMB"

    amended = sam.patch("/shipments/S1", `{"carriers":["blue"]}`)
    shown = ann.get("/shipments/S1")
    expect shown.int_at("legs.size") == 1 and shown.text_at("legs.0.progress") == "underway"
    expect shown.text_at("legs.0.from") == "CNSHA" and shown.text_at("legs.0.to") == "NLRTM"
    expect shown.json_at("legs.0.start") == loading.body and shown.json_at("legs.0.end") == due.body
    expect shown.int_at("milestones.size") == 4
    expect amended.body == shown.body and ann.get("/shipments").json_at("items.0") == shown.body

    _ = sam.patch("/shipments/S1", `{"carriers":["blue","red"]}`)
    expect ann.get("/shipments/S1").body == with_red.body
  })
}

test "an old estimate for a port stays out of the legs, whatever is reported after the sailing" {
  with_office((sam, blue) => {
    ship(sam, blue, "S", "hub", [])
    for (kind, place, at, estimated) in [
      ("loaded", "CNSHA", date("2026-12-20"), false),
      ("transferred", "SGSIN", date("2027-01-10"), true),
      ("discharged", "MYPKG", date("2027-01-09"), true),
      ("delivered", "NLRTM", date("2027-01-28"), true),
      ("sailed", "SGSIN", date("2027-01-07"), false),
    ] {
      expect report(blue, "S", kind, place, at, estimated).status() == 201
    }

    (loaded, stage) =
      each((date("2027-01-07") + 9h, "sailed"), (date("2027-01-08") + 30m, "loaded"))
    green = new_account("di", "carrier", "green")
    expect report(green, "S", "loaded", "SGSIN", loaded).status() == 201
    expect legs_of(sam, "S")
      == ["CNSHA>SGSIN completed", "SGSIN>MYPKG underway", "MYPKG>NLRTM planned"]
    expect outlook_of(sam, "S").starts_with("underway: {stage} SGSIN,")
  })
}
