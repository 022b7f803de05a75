import ./journey { Kind }
import ./routes { Place }
import ./samples { Day, Report, Stop, actual, drawn_journey, estimate, journey_of }

// All the sample milestones are blue's.
fn legs_of(journey: Journey) -> List<Leg> { assemble(journey, ["blue"]) }

fn outline(milestones: [Milestone]) -> Text {
  legs = legs_of(journey_of(milestones))
  legs.map(leg => "{leg.start.place}>{leg.end?.place else "?"} {leg.progress().name}").join(", ")
}

test "legs follow the times of the milestones, and not the order that they came in" {
  milestones: List<Milestone> = [
    actual(:loaded, "DOOR", 1),
    actual(:loaded, "PORT", 2),
    actual(:sailed, "PORT", 3),
    actual(:transferred, "HUB", 9),
    actual(:delivered, "SHOP", 20),
  ]
  expect outline(milestones) == "DOOR>PORT completed, PORT>HUB completed, HUB>SHOP completed"
  expect legs_of(journey_of(milestones.reversed())) == legs_of(journey_of(milestones))
  expect legs_of(journey_of(milestones))[1] == Leg { start: milestones[2], end: milestones[3] }
}

test "an estimate plans a leg, and never completes one" {
  plan = [
    estimate(:loaded, "DOOR", 1),
    estimate(:sailed, "PORT", 3),
    estimate(:delivered, "SHOP", 9),
  ]
  expect outline([]) == ""
  expect outline(plan) == "DOOR>PORT planned, PORT>SHOP planned"
  expect outline(plan[..] + [actual(:loaded, "DOOR", 1)]) == "DOOR>PORT underway, PORT>SHOP planned"
  expect outline([actual(:loaded, "DOOR", 1)]) == "DOOR>? underway"
}

test "an estimate that events have overtaken isn't part of a leg" {
  so_far: List<Milestone> = [actual(:loaded, "DOOR", 1), actual(:sailed, "PORT", 5)]
  for stale in [
    estimate(:transferred, "HUB", 4),
    estimate(:sailed, "PORT", 6),
    estimate(:sailed, "DOOR", 6),
  ] {
    expect legs_of(journey_of(so_far + [stale])) == legs_of(journey_of(so_far))
  }

  ended = so_far + [estimate(:transferred, "HUB", 30), actual(:delivered, "SHOP", 20)]
  expect outline(ended) == "DOOR>PORT completed, PORT>SHOP completed"
}

test "a shipment that sailed early is underway, though its loading was only expected later" {
  so_far: List<Milestone> = [actual(:sailed, "PORT", 5), estimate(:delivered, "SHOP", 20)]
  late = estimate(:loaded, each("PORT", "DOOR"), 6)
  expect outline(so_far + [late]) == "PORT>SHOP underway"
}

test "an estimate doesn't take a shipment away from its destination" {
  so_far: List<Milestone> = [actual(:loaded, "DOOR", 1), actual(:discharged, "SHOP", 9)]
  expect outline(so_far + [estimate(:transferred, "HUB", 10)]) == "DOOR>SHOP completed"
}

test "an estimate that events haven't overtaken is still part of a leg" {
  waiting = [
    actual(:discharged, "PORT", 5),
    estimate(:sailed, "PORT", 6),
    estimate(:sailed, "HUB", 8),
  ]
  expect outline(waiting) == "PORT>HUB planned, HUB>? planned"
}

test "an estimate that slips past the others doesn't plan a journey backward" {
  plan: List<Milestone> = [
    actual(:loaded, "DOOR", 1),
    estimate(:sailed, "DOOR", 2),
    estimate(:transferred, "HUB", 9),
    estimate(:delivered, "SHOP", 20),
  ]
  expect outline(plan + [estimate(:sailed, "DOOR", 12)]) == "DOOR>SHOP planned"
  expect outline(plan + [estimate(:transferred, "HUB", 25)]) == "DOOR>HUB planned, HUB>? planned"
}

test "milestones at the same moment don't send a journey back and forth" {
  milestones = [actual(:loaded, "PORT", 1), actual(:loaded, "DOOR", 1), actual(:sailed, "PORT", 1)]
  expect outline(milestones) == "DOOR>PORT completed, PORT>? underway"

  // Feeds that only have dates give ties like this one.
  same_day = [
    actual(:discharged, "PORT", 1),
    actual(:loaded, "DOOR", 1),
    actual(:sailed, "PORT", 1),
  ]
  expect outline(same_day) == "DOOR>PORT completed, PORT>? underway"
}

test "a crossing that's made within one day is one leg, in the right direction" {
  crossing: List<Milestone> = [
    actual(:loaded, "DOOR", 1),
    actual(:sailed, "PORT", 5),
    actual(:discharged, "HUB", 5),
  ]
  legs = "DOOR>PORT completed, PORT>HUB completed, HUB>? underway"
  expect outline(crossing + [actual(:discharged, "PORT", 3), actual(:sailed, "HUB", 7)]) == legs
  expect outline(crossing) == legs
}

test "a delivery doesn't pull the destination's earlier milestones after another port's" {
  sent_on = [
    actual(:loaded, "DOOR", 1),
    actual(:sailed, "SHOP", 5),
    actual(:discharged, "HUB", 5),
    actual(:sailed, "HUB", 7),
    actual(:delivered, "SHOP", 7),
  ]
  expect outline(sent_on) == "DOOR>SHOP completed, SHOP>HUB completed, HUB>SHOP completed"
}

test "the legs don't depend on the order in which actual milestones came" (reports: List<Report>) {
  journey = drawn_journey(reports)
  expect legs_of(journey_of(journey.milestones().reversed())) == legs_of(journey)
}

test "the completed legs visit each actual place, and estimates don't change them" (
  reports: List<Report>,
) {
  journey = drawn_journey(reports)
  completed = legs_of(journey).filter(leg => leg.progress() is :completed)
  expect completed == legs_of(journey_of(journey.actuals)).filter(leg => leg.end is not none)

  places = Set.of(journey.actuals.map(milestone => Text(milestone.place)))
  visited = Set.of(completed.flat_map(leg => [leg.start.place, leg.end?.place else "NONE"]))
  expect visited == if places.size > 1 { places } else { Set() }
}

test "an estimate never undoes what has actually happened" (reports: List<Report>) {
  journey = drawn_journey(reports)
  latest = ordering.as_traveled(journey.actuals, journey.lane()).last() else return
  ahead = legs_of(journey).filter(leg => leg.progress() is not :completed)

  // A shipment that has sailed isn't shown as waiting to.
  if latest.kind is :sailed { expect ahead.first()?.progress() != :planned }

  // It isn't sent away from its destination, or back to its origin.
  if latest.place == "SHOP" { expect ahead.is_empty() }
  if latest.place != "DOOR" { expect ahead.all(leg => leg.end?.place != "DOOR") }
}

test "the legs are just what they'd be with no estimates for the places that it has sailed from" (
  reports: [Report; 12],
) {
  // Each estimate is later than all the actual milestones, or they would overtake most of them.
  milestones = reports.map(report => {
    if report.estimated {
      estimate(report.kind, report.stop.code, report.day + 6)
    } else {
      report.milestone()
    }
  })

  for known in 0..=milestones.size {
    journey = samples.journey_accepting(milestones[..known])
    left = journey.actuals.filter(each => each.kind is :sailed).map(sailing => sailing.place)
    others = journey.estimates.filter(each => not left.has(each.place))
    expect legs_of(journey) == legs_of(journey_of(journey.actuals + others))
  }
}

test "whatever the estimates say, the legs that they plan only go forward" (
  reports: List<Report>,
  actuals: Day,
) {
  // Most are estimates, or the actual milestones would overtake them all.
  drawn = List.filled_by(reports.size, at => Report { ..reports[at], estimated: at + 1 >= actuals })
  var behind: List<Place> = ["DOOR"]
  for leg in legs_of(drawn_journey(drawn)) {
    behind.push(leg.start.place)
    end = leg.end else continue
    expect leg.start.at <= end.at
    if end.estimated {
      expect leg.start.place != "SHOP" and not behind.has(end.place)
    }
  }
}

// How many days it takes to reach a port, and how many the shipment stays there.
type Days = Int where 0 <= it <= 1
data Call { crossing: Days, stay: Days }

// What really happens to a shipment, in order.
fn voyage(ports: [Place], calls: [Call]) -> List<Milestone> {
  var events: List<Milestone> = [actual(:loaded, "DOOR", 1)], day = 1
  for at, call in calls {
    day += call.crossing
    events.push(actual(:discharged, ports[at], day))
    day += call.stay
    events.extend([actual(:loaded, ports[at], day), actual(:sailed, ports[at], day)])
  }

  events + [actual(:delivered, "SHOP", day)]
}

// The places that the legs go through.
fn path_of(journey: Journey) -> List<Place> {
  legs = legs_of(journey)
  legs.first_items(1).map(leg => leg.start.place) + legs.filter_map(leg => leg.end?.place)
}

test "the legs retrace a voyage, whichever of its milestones share a date" (calls: [Call; 3]) {
  ports: List<Place> = each(["A", "B", "C"], ["C", "B", "A"], ["B", "C", "A"])
  events = voyage(ports, calls)
  for known in 1..=events.size {
    stays = events[..known].chunks_by(event => event.place)
    truth = stays.map(stay => stay[0].place)
    path = path_of(journey_of(events[..known].reversed()))
    expect path.sorted() == truth.sorted()

    // Nothing says which came first of two ports that it reached and sailed from on one date.
    brief = stays.filter(stay => stay.size == 3 and stay[0].at == stay[2].at)
    if Set.of(brief.map(stay => stay[0].at)).size == brief.size { expect path == truth }
  }
}

// Whether a voyage's dates leave no doubt about its order. They don't if it makes two whole calls
// on one date, or comes back to a place by the next date that's reported. `events` has no delivery.
fn is_settled(events: [Milestone]) -> Bool {
  brief = events
    .chunks_by(event => event.place)[1..]
    .filter(call => call.all(event => event.at == call[0].at))
  dates = events.chunks_by(event => event.at)
  for at, tied in dates {
    before = events.filter(event => event.at < tied[0].at)
    around = before.last_items(1) + tied + (dates.get(at + 1) else [])
    places = around.chunks_by(event => event.place).map(call => call[0].place)
    if Set.of(places).size < places.size { return false }
  }

  Set.of(brief.map(call => call[0].at)).size == brief.size
}

test "the legs retrace a voyage that calls at its origin or destination on the way" (
  stops: [Stop; 3],
  calls: [Call; 3],
) {
  events = voyage(stops.map(stop => stop.code), calls)
  if not is_settled(events[..events.size - 1]) { return }
  expect path_of(samples.journey_accepting(events.reversed()))
    == events.chunks_by(event => event.place).map(call => call[0].place)
}

test "the legs visit each place once, whichever of a voyage's milestones go unreported" (
  calls: [Call; 3],
  is_reported: [Bool; 11],
) {
  var reported = List<Milestone>()
  for at, event in voyage(["B", "C", "A"], calls) {
    if is_reported[at] { reported.push(event) }
  }

  // There's no leg if nothing but the delivery is known.
  places = Set.of(reported.map(event => event.place)).keys()
  expect path_of(journey_of(reported)).sorted()
    == if places == ["SHOP"] { [] } else { places.sorted() }
}

test "estimates that agree with each other plan all the rest of a voyage" (calls: [Call; 3]) {
  events = voyage(["A", "B", "C"], calls)
  for known in 0..events.size {
    plan = events[known..].map(event => Milestone { ..event, estimated: true })
    expect path_of(journey_of(events[..known] + plan)) == ["DOOR", "A", "B", "C", "SHOP"]
  }
}
