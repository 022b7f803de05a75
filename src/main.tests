// These tests run the real server on a simulated network, disk and clock.
import server/scenarios { TestClient, anonymous, as_user, kill, start }

with scenarios

fn with_server(scene: fn()) {
  scenarios.run(main, settings: ["ADMIN_NAME=admin", "ADMIN_PASSWORD=admin password"], scene)
}

fn log_in(name: Str) -> TestClient {
  as_user(name)
    .with_login(anonymous().post("/login", "name={name}&password={name}+password", :form))
}

const direct = `{"code":"direct","origin":"CNSHA","destination":"NLRTM"}`

test "a route is saved once, and survives a crash" {
  with_server(() => {
    admin = log_in("admin")
    expect anonymous().post("/routes", direct).status() == 401
    expect admin.post("/routes", direct).status() == 201

    kill()
    start([])
    expect admin.post("/routes", direct).text_at("error") == "taken"
  })
}

test "a route joins two places, each with one spelling" {
  with_server(() => {
    admin = log_in("admin")
    expect admin.post("/routes", direct.replace("NLRTM", "CNSHA")).text_at("error") == "same_place"
    expect admin.post("/routes", direct.replace("NLRTM", "nlrtm")).status() == 400
    expect admin.post("/routes", direct.replace("direct", "a/b")).status() == 400
  })
}
