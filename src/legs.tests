import ./samples { actual, estimate, journey_of }

fn outline(milestones: [Milestone]) -> Text {
  legs = assemble(journey_of(milestones))
  legs.map(leg => "{leg.start.place}>{leg.end?.place else "?"} {leg.progress().name}").join(", ")
}

test "legs follow the times of the milestones, and not the order that they came in" {
  milestones: List<Milestone> = [
    actual(:loaded, "DOOR", 1),
    actual(:loaded, "PORT", 2),
    actual(:sailed, "PORT", 3),
    actual(:transferred, "HUB", 9),
    actual(:delivered, "SHOP", 20),
  ]
  expect outline(milestones) == "DOOR>PORT completed, PORT>HUB completed, HUB>SHOP completed"
  expect assemble(journey_of(milestones.reversed())) == assemble(journey_of(milestones))
  expect assemble(journey_of(milestones))[1] == Leg { start: milestones[2], end: milestones[3] }
}

test "an estimate plans a leg, and never completes one" {
  plan = [
    estimate(:loaded, "DOOR", 1),
    estimate(:sailed, "PORT", 3),
    estimate(:delivered, "SHOP", 9),
  ]
  expect outline([]) == ""
  expect outline(plan) == "DOOR>PORT planned, PORT>SHOP planned"
  expect outline(plan[..] + [actual(:loaded, "DOOR", 1)]) == "DOOR>PORT underway, PORT>SHOP planned"
  expect outline([actual(:loaded, "DOOR", 1)]) == "DOOR>? underway"
}

test "an estimate that events have overtaken isn't part of a leg" {
  so_far: List<Milestone> = [actual(:loaded, "DOOR", 1), actual(:sailed, "PORT", 5)]
  for stale in [
    estimate(:transferred, "HUB", 4),
    estimate(:sailed, "PORT", 6),
    estimate(:sailed, "DOOR", 6),
  ] {
    expect assemble(journey_of(so_far + [stale])) == assemble(journey_of(so_far))
  }

  ended = so_far + [estimate(:transferred, "HUB", 30), actual(:delivered, "SHOP", 20)]
  expect outline(ended) == "DOOR>PORT completed, PORT>SHOP completed"
}

test "milestones at the same moment don't send a journey back and forth" {
  milestones = [actual(:loaded, "PORT", 1), actual(:loaded, "DOOR", 1), actual(:sailed, "PORT", 1)]
  expect outline(milestones) == "DOOR>PORT completed, PORT>? underway"

  // Feeds that only have dates give ties like this one.
  same_day = [
    actual(:discharged, "PORT", 1),
    actual(:loaded, "DOOR", 1),
    actual(:sailed, "PORT", 1),
  ]
  expect outline(same_day) == "DOOR>PORT completed, PORT>? underway"
}
