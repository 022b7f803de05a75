// Planning routes.
import server/scenarios { anonymous, kill, start }
import ../main { with_server }
import ./helpers { log_in, new_account, plan_route }

with scenarios

const direct = `{"code":"direct","origin":"CNSHA","destination":"NLRTM"}`

test "a route is saved once, and survives a crash" {
  with_server(() => {
    admin = log_in("admin")
    expect anonymous().post("/routes", direct).status() == 401
    expect admin.post("/routes", direct).status() == 201

    kill()
    start([])
    expect admin.post("/routes", direct).text_at("error") == "taken"
  })
}

test "a route joins two places, each with one spelling" {
  with_server(() => {
    admin = log_in("admin")
    expect admin.post("/routes", direct.replace("NLRTM", "CNSHA")).text_at("error") == "same_place"
    expect admin.post("/routes", direct.replace("NLRTM", "nlrtm")).status() == 400
    expect admin.post("/routes", direct.replace("direct", "a/b")).status() == 400
  })
}

test "routes are listed by code, in pages of 1 to 200" {
  with_server(() => {
    sam = new_account("sam", "sales")
    for code in ["suez", "cape", "polar"] { _ = plan_route(sam, code, via: ["SGSIN"]) }
    first = sam.get("/routes?limit=2")
    expect first.int_at("items.size") == 2
    expect first.text_at("items.0.code") == "cape" and first.text_at("items.1.code") == "polar"

    last = sam.get("/routes?limit=2&from={first.text_at("next")}")
    expect last.int_at("items.size") == 1 and last.text_at("items.0.code") == "suez"
    expect last.json_at("next") == "null"
    expect [0, 200, 201].map(limit => sam.get("/routes?limit={limit}").status()) == [400, 200, 400]
  })
}

test "only staff see and plan routes, and only an admin makes accounts" {
  with_server(() => {
    sam = new_account("sam", "sales")
    expect sam.post("/routes", direct).status() == 201
    expect sam.get("/routes").text_at("items.0.code") == "direct"
    expect sam.post("/accounts", `{"name":"x","password":"x password","role":"sales"}`).status()
      == 403

    for outsider in [
      new_account("ann", "customer", "acme"),
      new_account("cal", "carrier", "blue"),
    ] {
      expect outsider.post("/routes", direct).status() == 403
      expect outsider.get("/routes").status() == 403
      expect outsider.get("/accounts").status() == 403
    }
  })
}
