import ./legs
import ./routes { Place }
import ./samples { Day, Report, actual, closed_journey, day, drawn_journey, estimate, journey_of }

// Each stay's stage and days, with a + if it's waiting, or an x if it's closed.
fn outline(milestones: [Milestone], today: Int, closed_on: Int? = none) -> Text {
  journey = if closed_on is some(on_day) {
    closed_journey(milestones, on_day)
  } else {
    journey_of(milestones)
  }

  of("S1", journey, day(today))
    .map(stay => {
      mark = if stay.is_waiting() { "+" } else if stay.is_closed { "x" } else { "" }
      "{stay.stage.kind.name} {stay.stage.place} {stay.here.time / 24h}{mark}"
    })
    .join(", ")
}

test "a stay ends at the next stage or the delivery, and nothing later than now counts" {
  voyage = [
    actual(:delivered, "SHOP", 20),
    actual(:discharged, "HUB", 9),
    actual(:loaded, "DOOR", 1),
  ]
  expect outline(voyage, today: 0) == ""
  expect outline(voyage, today: 5) == "loaded DOOR 4+"
  expect outline(voyage, today: 9) == "loaded DOOR 8, discharged HUB 0+"
  expect outline(voyage, today: each(20, 9000)) == "loaded DOOR 8, discharged HUB 11"
}

test "neither a delivery nor an estimate is a stage" {
  expect outline([estimate(:loaded, "DOOR", 1), actual(:delivered, "SHOP", 20)], today: 30) == ""
  expect outline([actual(:sailed, "HUB", 1), estimate(:delivered, "SHOP", 20)], today: 30)
    == "sailed HUB 29+"
}

test "a shipment enters a stage only once, even if it comes back" {
  rolled = [actual(:loaded, "PORT", 7), actual(:discharged, "PORT", 3), actual(:loaded, "PORT", 1)]
  expect outline(rolled, today: 10) == "loaded PORT 2, discharged PORT 7+"
}

test "only a sailing from the same place hides a milestone, and a later report enters its stage" {
  late = Milestone { ..actual(:loaded, "PORT", 1), at: day(1) + 9h }
  hidden: List<Milestone> = [actual(:sailed, "PORT", 1), late]
  expect outline(hidden, today: 10) == "sailed PORT 9+"
  expect outline(hidden + [actual(:loaded, "PORT", 3)], today: 10)
    == "sailed PORT 2, loaded PORT 7+"
  expect outline([actual(:sailed, "DOOR", 1), late], today: 10) == "sailed DOOR 0, loaded PORT 8+"
  expect outline([estimate(:sailed, "PORT", 1), late], today: 10) == "loaded PORT 8+"

  // A second sailing starts no stay, but it hides one just as the first does.
  expect outline(hidden + [actual(:sailed, "PORT", -5)], today: 10) == "sailed PORT 15+"
}

test "stages at one moment come in the order of the legs, as those stood at the time" {
  tied: List<Milestone> = [actual(:loaded, "PORT", 1), actual(:loaded, "HUB", 1)]
  expect outline(tied, today: 9) == "loaded HUB 0, loaded PORT 8+"

  still_at_hub = tied + [actual(:loaded, "HUB", 5)]
  expect outline(still_at_hub, today: 9) == "loaded PORT 0, loaded HUB 8+"
  expect outline(still_at_hub, today: 4) == outline(tied, today: 4)
}

test "a closing ends the stay that the shipment was in" {
  voyage = [actual(:loaded, "DOOR", 2), actual(:discharged, "HUB", 9)]
  expect outline(voyage, today: 30, closed_on: 12) == "loaded DOOR 7, discharged HUB 3x"
  expect outline(voyage, today: 30, closed_on: 9) == "loaded DOOR 7, discharged HUB 0x"
  expect outline(voyage, today: 5, closed_on: 12) == "loaded DOOR 3x"
  expect outline(voyage, today: 1, closed_on: 12) == ""
  expect outline(voyage, today: 10, closed_on: 12) == "loaded DOOR 7, discharged HUB 1x"
}

test "a closed shipment's stages at one moment keep the order of the legs" {
  voyage = [actual(:loaded, "PORT", 1), actual(:loaded, "HUB", 1), actual(:sailed, "HUB", 5)]
  expect outline(voyage, today: 9, closed_on: 6) == "loaded PORT 0, loaded HUB 4, sailed HUB 1x"
}

test "stays add up to the time observed, whatever the estimates, and one waits while it's underway" (
  reports: List<Report>,
  today: Day,
) {
  journey = drawn_journey(reports)
  (stays, standing) = (of("S1", journey, day(today)), transit.standing(journey, day(today)))
  expect stays.sum(stay => stay.here.time.micros())
    == (standing.observation()?.time else 0s).micros()
  expect stays.count(stay => stay.is_waiting()) == if standing is :unfinished(_) { 1 } else { 0 }
  expect stays == of("S1", journey_of(journey.actuals), day(today))
}

test "a closing only cuts the stays short, and they still add up to the time observed" (
  reports: List<Report>,
  closed_on: Day,
  today: Day,
) {
  open = drawn_journey(
    reports.filter(report => report.kind is not :delivered and report.day <= closed_on)
  )
  if open.actuals.is_empty() { return }
  closed = closed_journey(open.actuals, closed_on)
  stays = of("S1", closed, day(today))
  expect stays.map(stay => (stay.stage, stay.since))
    == of("S1", open, day(today)).map(stay => (stay.stage, stay.since))
  expect stays.sum(stay => stay.here.time.micros())
    == (transit.standing(closed, day(today)).observation()?.time else 0s).micros()
  expect stays.all(stay => not stay.is_waiting() and not stay.onward.is_complete)
}

test "where no stage is reported twice, the stays go from place to place as the legs do" (
  reports: List<Report>,
) {
  once_each = reports.group_by(report => (report.kind, report.stop)).map((_, same) => same[0])
  journey = drawn_journey(once_each.filter(report => report.kind is not :delivered))
  visits = of("S1", journey, day(9)).map(stay => stay.stage)
  places = visits.chunks_by(stage => stage.place)
  completed = legs.assemble(journey, ["blue"]).filter(leg => leg.progress() is :completed)
  expect completed.size == max(places.size - 1, 0)
  for at, leg in completed {
    expect places[at].last() == stage_of(leg.start)
    expect leg.end.map(end => stage_of(end)) == places[at + 1][0]
  }
}

type Hour = Int where 0 <= it <= 23

// The hours of a day in port at which a shipment is discharged, transferred and loaded, if that's
// reported. It then sails, but the sailing only has a date.
data Call { hours: [Hour?; 3] }

test "a shipment that has sailed is at sea, whatever was timed later that day in the port" (
  calls: [Call; 3],
) {
  ports: List<Place> = ["DOOR", "PORT", "HUB"]
  kinds: List<Kind> = [:discharged, :transferred, :loaded]
  var reported = List<Milestone>()
  for at, call in calls {
    today = 1 + 2 * at
    reported.push(actual(:sailed, ports[at], today))
    for step, hour in call.hours {
      milestone = actual(kinds[step], ports[at], today)
      reported.push(Milestone { ..milestone, at: milestone.at + (hour else continue) * 1h })
    }

    stays = of("S1", journey_of(reported), day(today + 1))
    expect stays.last()?.stage == Stage { kind: :sailed, place: ports[at] }
    expect stays.sum(stay => stay.here.time.micros()) == (today * 24h).micros()
  }
}
