// The largest requests, and the earliest and latest times.
import json
import server/scenarios
import ./helpers { book, plan_route, with_office }

with scenarios

test "each limit in NOTES.md can be reached, and not passed" {
  with_office((sam, _) => {
    expect book(sam, "S1", "direct").status() == 201
    over = each(0, 1)
    names = List.filled_by(20 + over, number => "P{number}")
    statuses = [
      plan_route(sam, "long", origin: "A", via: names, destination: "B").status(),
      book(sam, "S".repeat(64 + over), "direct").status(),
      sam.patch("/shipments/S1", json.object().put("carriers", names).finish()).status(),
      sam.get("/routes/direct/curve?{List.filled(100 + over, "percentile=5").join("&")}").status(),
    ]

    expect statuses == if over == 0 { [201, 201, 200, 200] } else { [400, 400, 400, 400] }
  })
}

test "times at the ends of the calendar are handled" {
  with_office((sam, blue) => {
    expect book(sam, "S1", "direct").status() == 201
    path = "/shipments/S1/milestones"
    far = `{"kind":"delivered","place":"NLRTM","at":"9999-12-31T23:59:59-23:59","estimated":true}`
    expect blue.post(path, far).text_at("error") == "bad_year"
    expect blue.post(path, far.replace("-23:59", "Z")).status() == 201
    oldest = `{"kind":"loaded","place":"CNSHA","at":"2000-01-01T00:00:00Z","estimated":false}`
    expect blue.post(path, oldest.replace("Z", "+00:01")).text_at("error") == "bad_year"
    expect blue.post(path, oldest).status() == 201
    expect sam.get("/shipments/S1").text_at("legs.0.end.at") == "9999-12-31T23:59:59.000Z"
    expect sam.get("/routes/direct/curve").int_at("curve.size") == 9923
  })
}
