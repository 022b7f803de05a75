// A shipment's remaining time.
import server/scenarios { wait }
import ./helpers {
  book, days_ago, days_in, new_account, report, ship, ship_one_fast_and_three_slow, voyage,
  with_office,
}

with scenarios

test "a customer's remaining time allows for how long their shipment has been underway" {
  with_office((sam, blue) => {
    expect book(sam, "S1", "direct").status() == 201
    ann = new_account("ann", "customer", "acme")
    for took in [10, 12, 14, 30, 40] { ship(sam, blue, "D{took}", "direct", voyage(age: 60, took)) }
    expect ann.get("/shipments/S1/remaining").int_at("percentiles.0.days") == 14

    // Only the two slow ones were still underway after 20 days.
    _ = report(blue, "S1", "loaded", "CNSHA", days_ago(20))
    _ = report(blue, "S1", "delivered", "NLRTM", days_ago(-1), estimated: true)
    reply = ann.get("/shipments/S1/remaining?percentile=50&percentile=90")
    expect reply.json_at("days_underway") == "20.00"
    expect reply.int_at("percentiles.0.days") == 10 and reply.int_at("percentiles.1.days") == 20

    // Nothing has ever taken this long, so there's nothing to go by.
    wait(21 * 24h)
    overdue = ann.get("/shipments/S1/remaining?percentile=1")
    expect overdue.text_at("percentiles.0.status") == "not_yet_estimable"

    done = ann.get("/shipments/D10/remaining")
    expect done.text_at("status") == "delivered" and done.int_at("percentiles.size") == 0
    expect new_account("bo", "customer", "other").get("/shipments/S1/remaining").status() == 404
    expect blue.get("/shipments/S1/remaining").status() == 403
  })
}

test "a delivery with no loading goes into others' remaining times, and has none of its own" {
  with_office((sam, blue) => {
    expect book(sam, "S1", "direct").status() == 201
    ann = new_account("ann", "customer", "acme")
    ship_one_fast_and_three_slow(sam, blue, "direct")
    _ = book(sam, "E", "direct")
    _ = report(blue, "E", "loaded", "CNSHA", days_ago(10) - 12h)
    expect days_in(ann.get("/shipments/E/remaining?percentile=25&percentile=50")) == ["10", "null"]

    own = ann.get("/shipments/B/remaining")
    expect own.text_at("status") == "delivered" and days_in(own).is_empty()
  })
}
