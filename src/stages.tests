import ./journey { Kind }
import ./routes { Place }
import ./samples { actual, day, journey_of }

test "stages go by the route's places and then by kind, even if `via` repeats a place or an end" {
  via: List<Place> = each(["Z", "B"], ["SHOP", "Z", "DOOR", "B", "Z"])
  places: List<Place> = ["DOOR", "Z", "B", "A", "T", "SHOP"]
  kinds: List<Kind> = [:discharged, :transferred, :loaded, :sailed]
  expected = places.flat_map(place => kinds.map(kind => Stage { kind, place }))
  expect in_order(expected.reversed(), Route { origin: "DOOR", via, destination: "SHOP" })
    == expected
}

test "those who are waiting past the limit are overdue, longest first and then by reference" {
  var at_hub = [("a", 4), ("B", 4), ("ON-TIME", 5), ("C", 1)].flat_map(((reference, since)) => {
    stays.of(reference, journey_of([actual(:sailed, "HUB", since)]), day(10))
  })

  slow = journey_of([actual(:sailed, "HUB", 1), actual(:delivered, "SHOP", 9)])
  at_hub.append(stays.of("GONE", slow, day(10)))
  expect overdue(at_hub, 5 * 24h) == ["C", "B", "a"]
  expect overdue(at_hub, 5 * 24h - 1us) == ["C", "B", "a", "ON-TIME"]
}
