// Opening data that an earlier version saved.
import server/scenarios { kill, start }
import ../main { with_stopped_server }
import ./helpers { add_admin, closed_at, date }

with scenarios

// The server saved this at 47f884b, when any past closing was accepted. On the hub route, A to D
// were loaded on 30 October 2026, and A arrived after 20 days. The others were discharged at NLRTM
// on 29 December. B was closed on 3 January 2026, C on 28 December and D on the 29th.
const early_closings: [(Str, [u8])] = embed "../../test/early_closings/"

test "older data opens, without the closings that were earlier than an actual milestone" {
  with_stopped_server(files: early_closings, () => {
    admin = add_admin("second").client
    closings = [none, none, some(date("2026-12-29"))]
    expect ["B", "C", "D"].map(reference => closed_at(admin, reference)) == closings
    expect ["A", "B", "C", "D"].all(
      reference => admin.get("/shipments/{reference}").int_at("milestones.size") == 2
    )
    expect admin.get("/routes/hub/curve").json_at("shipments")
      == `{"arrived":1,"unfinished":2,"closed":1,"not_started":0,"missing_start":0}`

    discharge = admin.get("/shipments/C").text_at("milestones.1.id")
    expect admin.delete("/shipments/C/milestones/{discharge}").status() == 204
    expect closed_at(admin, "C") is none
    kill()
    start([])
    expect ["B", "C", "D"].map(reference => closed_at(admin, reference)) == closings
  })
}
