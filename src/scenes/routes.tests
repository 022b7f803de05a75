// Planning routes.
import server/scenarios { anonymous, kill, start }
import ../main { with_server }
import ./helpers { log_in, new_account }

with scenarios

const direct = `{"code":"direct","origin":"CNSHA","destination":"NLRTM"}`

test "a route is saved once, and survives a crash" {
  with_server(() => {
    admin = log_in("admin")
    expect anonymous().post("/routes", direct).status() == 401
    expect admin.post("/routes", direct).status() == 201

    kill()
    start([])
    expect admin.post("/routes", direct).text_at("error") == "taken"
  })
}

test "a route joins two places, each with one spelling" {
  with_server(() => {
    admin = log_in("admin")
    expect admin.post("/routes", direct.replace("NLRTM", "CNSHA")).text_at("error") == "same_place"
    expect admin.post("/routes", direct.replace("NLRTM", "nlrtm")).status() == 400
    expect admin.post("/routes", direct.replace("direct", "a/b")).status() == 400
  })
}

test "only staff see and plan routes, and only an admin makes accounts" {
  with_server(() => {
    sam = new_account("sam", "sales")
    expect sam.post("/routes", direct).status() == 201
    expect sam.get("/routes").text_at("items.0.code") == "direct"
    expect sam.post("/accounts", `{"name":"x","password":"x password","role":"sales"}`).status()
      == 403

    for outsider in [
      new_account("ann", "customer", "acme"),
      new_account("cal", "carrier", "blue"),
    ] {
      expect outsider.post("/routes", direct).status() == 403
      expect outsider.get("/routes").status() == 403
      expect outsider.get("/accounts").status() == 403
    }
  })
}
