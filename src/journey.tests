import ./samples { actual, closed_journey, day, estimate, journey_of }

test "an estimate replaces its own carrier's last one, and nothing else" {
  loading = actual(:loaded, "DOOR", 1)
  rival = Milestone { ..estimate(:delivered, "SHOP", 25), carrier: "red" }
  revised = estimate(:delivered, "SHOP", 40)
  late = estimate(:loaded, "DOOR", 3)
  journey = journey_of([loading, estimate(:delivered, "SHOP", 30), rival, revised, late])
  expect journey.actuals == [loading] and journey.estimates == [rival, revised, late]
}

test "an actual milestone is neither in the future nor absurdly old" {
  expect journey_of([actual(:loaded, "DOOR", 100), estimate(:sailed, "PORT", 101)]).actuals.size
    == 1
  expect journey_of([actual(:loaded, "DOOR", 101)]) fails :in_future
  expect journey_of([
    Milestone { ..actual(:loaded, "DOOR", 1), at: Moment.epoch() },
  ]) fails :bad_year
}

test "a delivery is at the destination and comes last, whichever is posted first" {
  (sailing, delivery) = (actual(:sailed, "PORT", 9), actual(:delivered, "SHOP", 8))
  expect journey_of([actual(:delivered, "PORT", 8)]) fails :not_destination
  expect journey_of([delivery, sailing]) fails :after_delivery
  expect journey_of([sailing, delivery]) fails :before_other_milestones
  expect journey_of([delivery, actual(:delivered, "SHOP", 7)]) fails :before_other_milestones
  expect journey_of([delivery, actual(:sailed, "PORT", 8)]).actuals.size == 2
}

test "a repeat is the same report from the same carrier" {
  loading = actual(:loaded, "DOOR", 1)
  journey = journey_of([loading])
  expect journey.repeat_of(Milestone { ..loading, id: "new" }) == loading
  expect journey.repeat_of(Milestone { ..loading, carrier: "red" }) is none
  expect journey.repeat_of(actual(:loaded, "DOOR", 2)) is none
  expect journey.repeat_of(estimate(:loaded, "DOOR", 1)) is none
}

test "withdrawing a wrong delivery lets the journey go on" {
  wrong = actual(:delivered, "SHOP", 2)
  var journey = journey_of([actual(:loaded, "DOOR", 1), wrong])
  journey.withdraw(wrong)
  journey.record(actual(:sailed, "PORT", 3), day(3))
  expect journey.actuals.map(milestone => milestone.kind) == [:loaded, :sailed]
}

test "a carrier at its limit can still revise an estimate, and doesn't shut out another" {
  var journey = Journey("DOOR", "SHOP")
  for number in 0..100 {
    journey.record(actual(:sailed, "P{number}", 1), day(1))
    journey.record(estimate(:sailed, "P{number}", 1), day(1))
  }

  expect journey.record(actual(:sailed, "PORT", 1), day(1)) fails :too_many
  expect journey.record(estimate(:sailed, "PORT", 1), day(1)) fails :too_many
  journey.record(estimate(:sailed, "P0", 2), day(1))
  journey.record(Milestone { ..actual(:delivered, "SHOP", 1), carrier: "red" }, day(1))
  expect journey.milestones().size == 201
}

test "a journey can be closed at any time from its latest actual milestone up to now" {
  var journey = journey_of([
    actual(:sailed, "PORT", 5),
    actual(:loaded, "DOOR", 1),
    estimate(:delivered, "SHOP", 8),
  ])
  expect journey.close(day(9) + 1us, now: day(9)) fails ClosingRefusal.in_future
  expect journey.close(day(5) - 1us, now: day(9)) fails ClosingRefusal.before_other_milestones
  for at in [day(9), day(5)] {
    journey.close(at, now: day(9))
    expect journey.status() is :closed and journey.closed_at == at
  }
}

test "of all that carriers can do, only an accepted delivery or later milestone cancels a closing" {
  var journey = closed_journey([actual(:loaded, "DOOR", 2)], on_day: 5)
  journey.record(estimate(:delivered, "SHOP", 8), day(9))
  journey.record(actual(:sailed, "PORT", 5), day(9))
  expect journey.record(actual(:delivered, "SHOP", 4), day(9)) fails :before_other_milestones
  expect journey.record(actual(:sailed, "HUB", 10), day(9)) fails :in_future
  for milestone in journey.milestones() { journey.withdraw(milestone) }
  expect journey.status() is :closed and journey.closed_at == day(5)

  news = each(actual(:delivered, "SHOP", 4), actual(:delivered, "SHOP", 6), Milestone {
    ..actual(:loaded, "DOOR", 5),
    at: day(5) + 1us,
  })

  journey.record(news, day(9))
  expect journey == journey_of([news])
}
