fn arrived(time: Duration) -> Observation { Observation { time, is_complete: true } }
fn underway(time: Duration) -> Observation { Observation { time, is_complete: false } }

test "it agrees with the published curve for Freireich's 6-MP trial" {
  ended = [6, 6, 6, 7, 10, 13, 16, 22, 23].map(days => arrived(days * 24h))
  censored = [6, 9, 10, 11, 17, 19, 20, 25, 32, 32, 34, 35].map(days => underway(days * 24h))
  curve = estimate(ended + censored)

  // The survival there is 0.857, 0.807, 0.753, 0.690, 0.627, 0.538 and 0.448.
  chances = [5, 6, 7, 10, 13, 16, 22, 23, 35].map(day => "{curve[day].chance}").join(" ")
  expect chances == "0.0000 0.1428 0.1932 0.2470 0.3098 0.3725 0.4621 0.5518 0.5518"
  expect curve.size == 36
  expect percentile(curve, 50) == 23 and percentile(curve, 56) is none
}

test "with no arrivals, no percentile can be estimated" {
  percent = each(1, 50, 100)
  expect percentile(estimate([]), percent) is none
  expect percentile(estimate([underway(0s), underway(900h)]), percent) is none
}

test "a percentile that's reached exactly is reached" {
  curve = estimate(List.filled_by(100, at => arrived((at + 1) * 24h)))
  for percent in 1..=100 { expect percentile(curve, percent) == percent }
}

test "a percentile that's just missed isn't rounded up to" {
  curve = estimate(List.filled(10_000, arrived(24h)) + List.filled(10_001, underway(48h)))
  expect curve[1].chance == 0.4999 and percentile(curve, 50) is none
}

test "the first container off a ship doesn't outweigh the rest" {
  curve = estimate(List.filled(99, underway(252h)) + [arrived(245h)])
  expect curve.last() == Point { day: 11, chance: 0.01, arrived: 1, at_risk: 0 }
}

// The textbook's product, hour by hour. It shares nothing with the code.
fn model(shipments: [(Int, Bool)], day: Int) -> (i128, i128) {
  var surviving = i128(1), total = i128(1)
  for hour in 0..=day * 24 {
    arrivals = shipments.count(((hours, has_arrived)) => has_arrived and hours == hour)
    if arrivals == 0 { continue }
    at_risk = shipments.count(((hours, _)) => hours >= hour)
    surviving *= at_risk - arrivals
    total *= at_risk
  }

  (total - surviving, total)
}

// There are few times, so that arrivals tie with each other, with censorings and with a day's end.
type QuarterDays = Int where 0 <= it <= 18

test "it agrees with the textbook" (drawn: List<(QuarterDays, Bool)>, percent: Percent) {
  shipments = drawn.first_items(40).map(((quarters, has_arrived)) => (quarters * 6, has_arrived))
  curve = estimate(shipments.map(((hours, has_arrived)) => Observation {
    time: hours * 1h,
    is_complete: has_arrived,
  }))

  var first_day: Int? = none
  for day in 0..=6 {
    (part, whole) = model(shipments, day)
    if first_day is none and part * 100 >= whole * percent { first_day = day }
    expect (day < curve.size) == shipments.any(((hours, _)) => hours > (day - 1) * 24)
    point = curve.get(day) else continue
    expect point.day == day and i128(point.chance.units) == part * 10_000 / whole
    expect point.arrived
      == shipments.count(((hours, has_arrived)) => has_arrived and hours <= day * 24)
    expect point.at_risk == shipments.count(((hours, _)) => hours > day * 24)
  }

  expect percentile(curve, percent) == first_day
}

test "a shipment that's slower than all the rest never makes a route look faster" (
  drawn: List<(QuarterDays, Bool)>,
) {
  observations = drawn.map(((quarters, has_arrived)) => Observation {
    time: quarters * 6h,
    is_complete: has_arrived,
  })

  with_slow = estimate(observations + [underway(200h)])
  for point in estimate(observations) { expect with_slow[point.day].chance <= point.chance }
}

test "the remaining time only goes by shipments that took longer than this one has" {
  observations = [arrived(24h), arrived(100h), arrived(101h), underway(130h), arrived(200h)]
  curve = estimate(beyond(observations, 100h))
  expect curve.map(point => "{point.chance}").join(" ")
    == "0.0000 0.3333 0.3333 0.3333 0.3333 1.0000"
  expect percentile(estimate(beyond(observations, 200h)), 1) is none
}
