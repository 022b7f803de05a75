import ./journey { Milestone }
import ./samples { Day, Report, actual, closed_journey, day, drawn_journey, estimate, journey_of }

test "a delivered shipment counts from door to door, however long ago that was" {
  journey = journey_of([
    actual(:delivered, "SHOP", 31),
    actual(:sailed, "PORT", 4),
    actual(:loaded, "DOOR", 1),
  ])
  expect standing(journey, day(each(31, 9000))) == :arrived(30 * 24h)
}

test "an unfinished shipment counts until now, and not until its last milestone" {
  journey = journey_of([actual(:loaded, "DOOR", 1), actual(:sailed, "PORT", 4)])
  expect standing(journey, day(41) + 90m) == :unfinished(40 * 24h + 90m)
  expect standing(journey, day(0)) is :not_started
}

test "estimates neither start a journey nor end it, even once they're past" {
  plan = [estimate(:loaded, "DOOR", 1), estimate(:delivered, "SHOP", 9)]
  expect standing(journey_of(plan), day(50)) is :not_started
  expect standing(journey_of(plan[..] + [actual(:loaded, "DOOR", 2)]), day(50))
    == :unfinished(48 * 24h)
}

test "without its loading, a journey counts from its first milestone but is never an arrival" {
  so_far: List<Milestone> = [estimate(:loaded, "DOOR", 1), actual(:loaded, "PORT", 4)]
  delivery = actual(:delivered, "SHOP", 20)
  expect standing(journey_of(so_far), day(10)) == :unfinished(6 * 24h)
  expect standing(journey_of(so_far + [delivery]), day(each(30, 9000))) == :missing_start(16 * 24h)
  expect standing(journey_of([delivery]), day(30)) == :missing_start(0s)
}

test "only a loading at the origin gives a transit time, and it's timed from the first milestone" {
  so_far: List<Milestone> = [actual(:sailed, "DOOR", 1), actual(:delivered, "SHOP", 20)]
  expect standing(journey_of(so_far), day(30)) == :missing_start(19 * 24h)
  expect standing(journey_of(so_far + [actual(:loaded, "DOOR", 3)]), day(30)) == :arrived(19 * 24h)
}

test "a closed shipment counts until its closing, and never past now" {
  journey = closed_journey([actual(:loaded, "DOOR", 2), actual(:sailed, "PORT", 9)], on_day: 12)
  expect standing(journey, day(each(12, 9000))) == :closed(10 * 24h)
  expect standing(journey, day(7)) == :closed(5 * 24h)
  expect standing(journey, day(1)) == :closed(none)
}

test "a closing at the first milestone counts for no time, and one with no milestones not at all" {
  loading = actual(:loaded, "DOOR", 2)
  var journey = closed_journey([loading], on_day: 2)
  expect standing(journey, day(30)) == :closed(0s)
  journey.withdraw(loading)
  expect standing(journey, day(30)) == :closed(none)
}

test "no closing that's accepted hides a day that a carrier has reported" (
  reports: List<Report>,
  closed_on: Day,
) {
  var journey = drawn_journey(reports)
  journey.close(day(closed_on), now: day(9)) catch _ {}
  counted = standing(journey, day(9)).observation()?.time else 0s
  for first in journey.actuals {
    expect journey.actuals.all(later => later.at - first.at <= counted)
  }
}
