// Posting and withdrawing milestones.
import tasks
import server/scenarios { kill, start }
import ./helpers {
  book, days_ago, days_in, log_in, new_account, report, ship, try_login, voyage, with_office,
}

with scenarios

test "only a shipment's carriers post its milestones, and only the sender or an admin withdraws one" {
  with_office((sam, blue) => {
    expect book(sam, "S1", "direct").status() == 201
    ann = new_account("ann", "customer", "acme")
    (green, red) = (new_account("di", "carrier", "green"), new_account("ed", "carrier", "red"))
    expect [sam, ann, red].map(
      client => report(client, "S1", "loaded", "CNSHA", days_ago(3)).status()
    ) == [403, 403, 404]

    for withdrawer in [blue, log_in("admin")] {
      path = "/shipments/S1/milestones/{report(blue, "S1", "loaded", "CNSHA", days_ago(3)).text_at("id")}"
      expect ann.get("/shipments/S1").text_at("milestones.0.carrier") == "blue"
      expect [sam, ann, green, red].map(client => client.delete(path).status())
        == [403, 403, 403, 404]
      expect withdrawer.delete(path).status() == 204 and withdrawer.delete(path).status() == 404
    }
  })
}

test "a milestone has to say whether it's an estimate, and has to be possible" {
  with_office((sam, blue) => {
    expect book(sam, "S1", "direct").status() == 201
    unsaid = `{"kind":"delivered","place":"NLRTM","at":"2027-02-01T00:00:00Z"}`
    expect blue.post("/shipments/S1/milestones", unsaid).status() == 400
    expect report(blue, "S1", "delivered", "NLRTM", days_ago(-1)).text_at("error") == "in_future"
    expect report(blue, "S1", "delivered", "SGSIN", days_ago(1)).text_at("error")
      == "not_destination"
    expect report(blue, "S1", "delivered", "NLRTM", days_ago(2)).status() == 201
    expect report(blue, "S1", "sailed", "CNSHA", days_ago(1)).text_at("error") == "after_delivery"
    expect sam.patch("/shipments/S1", `{"route":"other"}`).text_at("error") == "has_started"
  })
}

test "a carrier's actual milestones still count once it's off the shipment" {
  with_office((sam, blue) => {
    expect book(sam, "S1", "direct").status() == 201
    ship(sam, blue, "D1", "direct", voyage(age: 60, took: 25))
    expect sam.patch("/shipments/D1", `{"carriers":["red"]}`).text_at("legs.0.progress")
      == "completed"
    expect days_in(sam.get("/routes/direct/curve")) == ["25", "25", "25"]
  })
}

test "a milestone belongs to its company, and outlasts the account that sent it" {
  with_office((sam, blue) => {
    (colleague, loaded) = (new_account("di", "carrier", "blue"), days_ago(10))
    expect book(sam, "S1", "hub").status() == 201
    loading = report(blue, "S1", "loaded", "CNSHA", loaded).text_at("id")
    expect log_in("admin").delete("/accounts/{try_login("cal").text_at("id")}").status() == 204
    expect sam.get("/shipments/S1").text_at("status") == "underway"

    repeat = report(colleague, "S1", "loaded", "CNSHA", loaded)
    expect repeat.status() == 200 and repeat.text_at("id") == loading
    expect colleague.delete("/shipments/S1/milestones/{loading}").status() == 204
    expect sam.get("/shipments/S1").text_at("status") == "booked"
  })
}

test "of two carriers who contradict each other at once, only one is believed" {
  with_office((sam, blue) => {
    expect book(sam, "S1", "direct").status() == 201
    carriers = [blue, new_account("di", "carrier", "green")]
    statuses = simulate(only: [], () => tasks.map_index(2, i => {
      report(carriers[i], "S1", "delivered", "NLRTM", days_ago(i + 1)).status()
    }))

    expect statuses.has(201) and statuses.has(409)
    expect sam.get("/shipments/S1").int_at("milestones.size") == 1
  })
}

test "a milestone is saved once, if it's sent three times at once or again after a restart" {
  with_office((sam, blue) => {
    expect book(sam, "S1", "direct").status() == 201
    path = "/shipments/S1/milestones"
    body = `{"kind":"loaded","place":"CNSHA","at":"2027-02-01T08:00:00.123456Z","estimated":false}`
    replies = simulate(only: [], () => tasks.map_index(3, _ => blue.post(path, body)))
    expect replies.map(reply => reply.status()).sorted() == [200, 200, 201]

    kill()
    start([])
    in_local_time = blue.post(path, body.replace("T08", "T16").replace("Z", "+08:00"))
    expect in_local_time.status() == 200
    expect replies.all(reply => reply.text_at("id") == in_local_time.text_at("id"))
    expect sam.get("/shipments/S1").int_at("milestones.size") == 1
  })
}

// This runs many times, each with a different crash, power loss or disk fault inside `simulate`.
test "whatever fails, an acknowledged milestone is kept and a retry doesn't save it twice" {
  with_office((sam, blue) => {
    expect book(sam, "S1", "direct").status() == 201
    at = days_ago(1)
    replies = simulate(() => tasks.map_index(3, i => report(blue, "S1", "sailed", "P{i}", at)))
    saved = sam.get("/shipments/S1")
    for reply in replies {
      if reply.end is :status(201) { expect saved.contains(reply.text_at("id")) }
    }

    for i in 0..3 {
      status = if saved.contains("\"P{i}\"") { 200 } else { 201 }
      expect report(blue, "S1", "sailed", "P{i}", at).status() == status
    }

    expect sam.get("/shipments/S1").int_at("milestones.size") == 3
  })
}

test "whatever fails, an acknowledged withdrawal stays, and takes no other milestone with it" {
  with_office((sam, blue) => {
    expect book(sam, "S1", "direct").status() == 201
    [kept, wrong] = ["P1", "P2"].map(
      place => report(blue, "S1", "sailed", place, days_ago(2)).text_at("id")
    ) else panic("there are two")
    replies = simulate(() => tasks.map_index(2, i => {
      if i == 0 { return blue.delete("/shipments/S1/milestones/{wrong}") }
      report(blue, "S1", "sailed", "P3", days_ago(1))
    }))

    saved = sam.get("/shipments/S1")
    expect saved.contains(kept)
    if replies[0].end is :status(204) { expect not saved.contains(wrong) }
    if replies[1].end is :status(201) { expect saved.contains(replies[1].text_at("id")) }
  })
}
