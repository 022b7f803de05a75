// Booking, amending and listing shipments.
import tasks
import server/scenarios { TestClient }
import ./helpers { book, days_ago, new_account, plan_route, report, ship, voyage, with_office }

with scenarios

test "a booking needs a new reference and a known route, which then stays" {
  with_office((sam, _) => {
    expect book(sam, "S1", "direct").status() == 201
    expect book(sam, "S1", "direct", "other").text_at("error") == "taken"
    expect book(sam, "S2", "nowhere").text_at("error") == "unknown_route"
    expect sam.delete("/routes/direct").text_at("error") == "in_use"

    expect plan_route(sam, "north", destination: "DEHAM").status() == 201
    expect sam.patch("/shipments/S1", `{"route":"north"}`).text_at("destination") == "DEHAM"
    expect sam.delete("/routes/direct").status() == 204
  })
}

test "an amendment that has nothing new, or is refused, changes nothing" {
  with_office((sam, blue) => {
    ship(sam, blue, "S1", "hub", voyage(age: 10))
    expect report(blue, "S1", "delivered", "NLRTM", days_ago(-20), estimated: true).status() == 201
    before = sam.get("/shipments/S1")
    expect before.text_at("customer") == "acme" and before.int_at("milestones.size") == 2

    for (amendment, status) in [
      (`{}`, 200),
      (`{"route":"hub"}`, 200),
      (`{"customer":null}`, 400),
      (`{"carriers":[]}`, 400),
    ] {
      expect sam.patch("/shipments/S1", amendment).status() == status
    }

    moved = sam.patch("/shipments/S1", `{"customer":"zeta","route":"direct"}`)
    expect moved.status() == 409 and moved.text_at("error") == "has_started"
    expect sam.get("/shipments/S1").body == before.body
  })
}

test "a shipment is seen by its customer and its carriers, until it's amended" {
  with_office((sam, blue) => {
    expect book(sam, "S1", "direct").status() == 201
    insiders = [new_account("ann", "customer", "acme"), blue]

    // A customer and a carrier are different companies, even if they have the same code.
    outsiders = [new_account("bo", "customer", "blue"), new_account("di", "carrier", "acme")]
    expect insiders[0].get("/shipments/S1").text_at("customer") == "acme"
    expect not insiders[1].get("/shipments/S1").contains("acme")
    expect insiders.all(
      client => sees_only_s1(client) and book(client, "S2", "direct").status() == 403
    )
    expect outsiders.all(client => sees_nothing(client))

    amendment = `{"customer":"blue","carriers":["acme","acme"]}`
    expect insiders.all(client => client.patch("/shipments/S1", amendment).status() == 403)
    expect sam.patch("/shipments/S1", amendment).status() == 200
    expect insiders.all(client => sees_nothing(client))
    expect outsiders.all(client => sees_only_s1(client))
  })
}

fn sees_only_s1(client: TestClient) -> Bool {
  client.get("/shipments/S1").status() == 200 and client.get("/shipments").int_at("items.size") == 1
}

fn sees_nothing(client: TestClient) -> Bool {
  client.get("/shipments/S1").status() == 404 and client.get("/shipments").int_at("items.size") == 0
}

test "shipments are listed in pages" {
  with_office((sam, _) => {
    for reference in ["S1", "S2", "S3"] { _ = book(sam, reference, "direct") }
    first = sam.get("/shipments?limit=2")
    second = sam.get("/shipments?limit=2&from={first.text_at("next")}")
    expect first.int_at("items.size") == 2 and second.text_at("items.0.reference") == "S3"
    expect second.json_at("next") == "null"
  })
}

test "a shipment that's moved just as it sets out keeps its milestone, and counts on one route" {
  with_office((sam, blue) => {
    expect book(sam, "S1", "direct").status() == 201
    [posted, moved] = simulate(only: [], () => tasks.map_index(2, i => {
      if i == 0 {
        return report(blue, "S1", "loaded", "CNSHA", days_ago(3)).status()
      }

      sam.patch("/shipments/S1", `{"route":"hub"}`).status()
    })) else panic("there are two")

    expect posted == 201 and moved is 200 | 409
    unfinished = ["direct", "hub"].map(
      route => sam.get("/routes/{route}/curve").int_at("shipments.unfinished")
    )
    expect unfinished == if moved == 200 { [0, 1] } else { [1, 0] }
  })
}
