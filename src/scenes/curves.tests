// A route's curve, and the comparison of a lane's routes.
import server/scenarios { kill, move_clock, start, wait }
import ./helpers {
  autumn_voyage, book, date, days_ago, days_in, new_account, plan_route, report, ship,
  ship_one_fast_and_three_slow, voyage, with_office,
}

with scenarios

test "shipments still underway slow a route down, whatever their estimates say" {
  with_office((sam, blue) => {
    expect book(sam, "S1", "direct").status() == 201
    for took in [20, 22, 30] { ship(sam, blue, "D{took}", "direct", voyage(age: 60, took)) }
    for age in [10, 40, 41] {
      ship(sam, blue, "U{age}", "direct", voyage(age))
      _ = report(blue, "U{age}", "delivered", "NLRTM", days_ago(1), estimated: true)
    }

    // The delivered ones alone have a median of 22. U10 is too young to say anything about day 20.
    path = "/routes/direct/curve?percentile=50&percentile=61"
    reply = sam.get(path)
    expect reply.json_at("shipments")
      == `{"arrived":3,"unfinished":3,"closed":0,"not_started":1,"missing_start":0}`
    expect reply.json_at("curve.20") == `{"day":20,"chance":0.2000,"arrived":1,"at_risk":4}`
    expect reply.int_at("percentiles.0.days") == 30
    expect reply.json_at("percentiles.1.days") == "null"
    expect reply.text_at("percentiles.1.status") == "not_yet_estimable"
    expect reply.text_at("percentiles.1.message").contains("can't yet be estimated")

    // Twelve days on, U10 has been observed past two of the arrivals.
    wait(12 * 24h + 1h)
    kill()
    start([])
    expect sam.get(path).json_at("curve.22") == `{"day":22,"chance":0.3333,"arrived":2,"at_risk":4}`
  })
}

test "percentiles come as they're asked for, rounded up to whole days" {
  with_office((sam, blue) => {
    ship(sam, blue, "S1", "hub", [
      ("loaded", "CNSHA", days_ago(3)),
      ("delivered", "NLRTM", days_ago(2) - 12h),
    ])

    reply = sam.get("/routes/hub/curve?percentile=95&percentile=5&percentile=95")
    expect [0, 1, 2].map(at => reply.int_at("percentiles.{at}.percentile")) == [95, 5, 95]
    expect days_in(reply) == ["1", "1", "1"]
    expect reply.text_at("percentiles.0.message") == "95% arrive within 1 day."
  })
}

// A reply is also as of an earlier time if the delivery is saved just after the clock was read.
test "a delivery that's later than a reply's time doesn't outweigh the rest of its ship" {
  with_office((sam, blue) => {
    expect book(sam, "S1", "direct").status() == 201
    loaded = days_ago(20)
    for number in 0..4 {
      _ = book(sam, "K{number}", "direct")
      _ = report(blue, "K{number}", "loaded", "CNSHA", loaded)
    }

    wait(1h)
    expect report(blue, "K0", "delivered", "NLRTM", Clock.now() - 1s).status() == 201
    move_clock(-5s)
    reply = sam.get("/routes/direct/curve")
    expect reply.json_at("curve.21") == `{"day":21,"chance":0.0000,"arrived":0,"at_risk":0}`
    expect reply.text_at("percentiles.0.status") == "not_yet_estimable"

    wait(5s)
    expect sam.get("/routes/direct/curve").json_at("curve.21.chance") == "0.2500"
  })
}

test "a delivery with no loading took at least as long as it was seen to, until that's posted" {
  with_office((sam, blue) => {
    expect book(sam, "S1", "direct").status() == 201
    ship_one_fast_and_three_slow(sam, blue, "direct")
    query = "percentile=25&percentile=50&percentile=80&percentile=95"
    path = "/routes/direct/curve?{query}"
    (route, lane) = (sam.get(path), sam.get("/lanes/CNSHA/NLRTM?{query}"))
    expect days_in(route) == ["20", "null", "null", "null"]
    expect route.json_at("shipments")
      == `{"arrived":1,"unfinished":0,"closed":0,"not_started":1,"missing_start":3}`
    expect route.int_at("curve.size") == 61
    for day in 0..=60 {
      at_risk = if day < 20 { 4 } else if day < 60 { 3 } else { 0 }
      expect route.int_at("curve.{day}.at_risk") == at_risk
      expect route.json_at("curve.{day}.chance") == if day < 20 { "0.0000" } else { "0.2500" }
    }

    for field in ["shipments", "percentiles"] {
      expect lane.json_at(field) == route.json_at(field)
      expect lane.json_at("routes.0.{field}") == route.json_at(field)
    }

    loading = report(blue, "B", "loaded", "CNSHA", date("2026-08-30")).text_at("id")
    loaded = sam.get(path)
    expect days_in(loaded) == ["20", "62", "62", "62"]
    expect loaded.int_at("shipments.arrived") == 2 and loaded.int_at("shipments.missing_start") == 2

    // It's all as it was, and their times haven't grown.
    expect blue.delete("/shipments/B/milestones/{loading}").status() == 204
    wait(48h)
    for field in ["shipments", "percentiles", "curve"] {
      expect sam.get(path).json_at(field) == route.json_at(field)
    }
  })
}

test "a delivery with no loading is still at risk when another arrives after just as long" {
  with_office((sam, blue) => {
    expect book(sam, "S1", "direct").status() == 201
    ship(sam, blue, "F", "direct", autumn_voyage("loaded", "2026-09-21"))
    ship(sam, blue, "G", "direct", autumn_voyage("sailed", "2026-09-21"))
    _ = book(sam, "H", "direct")
    _ = report(blue, "H", "delivered", "NLRTM", date("2026-09-21"))

    reply = sam.get("/routes/direct/curve")
    expect reply.int_at("shipments.missing_start") == 2 and reply.int_at("curve.0.at_risk") == 2
    expect reply.int_at("curve.size") == 21 and reply.json_at("curve.20.chance") == "0.5000"
  })
}

test "sales staff compare the routes of one lane" {
  with_office((sam, blue) => {
    expect book(sam, "S1", "direct").status() == 201
    _ = plan_route(sam, "new")
    _ = plan_route(sam, "back", origin: "NLRTM", destination: "CNSHA")
    ship(sam, blue, "D1", "direct", voyage(age: 60, took: 25))
    for took in [35, 38] { ship(sam, blue, "H{took}", "hub", voyage(age: 60, took)) }

    lane = sam.get("/lanes/CNSHA/NLRTM?percentile=60")
    expect lane.int_at("routes.size") == 3 and lane.text_at("routes.1.via.0") == "SGSIN"
    expect [0, 1, 2].map(i => lane.json_at("routes.{i}.percentiles.0.days")) == ["25", "38", "null"]
    expect lane.int_at("percentiles.0.days") == 35 and lane.int_at("shipments.arrived") == 3
    expect sam.get("/lanes/CNSHA/NLRTM").int_at("percentiles.size") == 3

    for path in ["/lanes/CNSHA/DEHAM", "/routes/nowhere/curve"] {
      expect sam.get(path).status() == 404
    }

    ann = new_account("ann", "customer", "acme")
    for path in ["/lanes/CNSHA/NLRTM", "/routes/hub/curve"] {
      expect blue.get(path).status() == 403 and ann.get(path).status() == 403
      for bad in ["0", "101", "half"] { expect sam.get("{path}?percentile={bad}").status() == 400 }
    }
  })
}
