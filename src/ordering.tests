import ./samples { Report, actual, drawn_journey, estimate, journey_of }

fn places_in(milestones: [Milestone]) -> Text { milestones.map(each => each.place).join(" ") }

test "a tie that nothing settles goes from the origin toward the destination" {
  tied = ["SHOP", "PORT", "DOOR"].map(place => actual(:discharged, place, 5))
  expect places_in(listing(journey_of(tied + [actual(:loaded, "HUB", 1)]))) == "HUB DOOR PORT SHOP"
}

test "a shipment begins at its origin, even if that's where it's next reported" {
  journey =
    journey_of([actual(:sailed, "PORT", 1), actual(:loaded, "DOOR", 1), actual(:sailed, "DOOR", 2)])
  expect places_in(listing(journey)) == "DOOR PORT DOOR"
}

test "tied estimates still have the origin early and the destination last" {
  plan: List<Milestone> = [
    estimate(:discharged, "SHOP", 1),
    estimate(:sailed, "SHOP", 2),
    estimate(:sailed, "PORT", 2),
    estimate(:discharged, "HUB", 3),
    estimate(:discharged, "DOOR", 3),
    estimate(:sailed, "DOOR", 4),
  ]
  expect places_in(listing(journey_of(plan))) == "SHOP PORT SHOP DOOR HUB DOOR"
}

test "every milestone is listed by time, and the actual ones as in the legs" (
  reports: List<Report>,
) {
  journey = drawn_journey(reports)
  listed = listing(journey)
  expect listed.map(each => each.at).is_sorted()
  expect listed.sorted_by(each => each.id[..])
    == journey.milestones().sorted_by(each => each.id[..])
  expect listed.filter(each => not each.estimated) == as_traveled(journey.actuals, journey.lane())
}
