// Tries the built server, with real sockets and files.
import exec
import json { Json }
import settings
import tasks
import web

data Session is Json { token: Text }

const shipment_count = 2_000

// Starts the server, and waits until it says that it's ready.
fn start() -> exec.Child {
  program = settings.program("PROGRAM") else panic("PROGRAM isn't set")
  options = exec.Start {
    output: :pipe,
    error: :inherit,
    settings: [
      exec.EnvVar { name: "ADMIN_NAME", value: "admin" },
      exec.EnvVar { name: "ADMIN_PASSWORD", value: "a long password" },
    ],
    overrides: exec.any_environment(),
  }

  :started(server) = exec.start(program, options) else panic("the server didn't start")
  if Exec.stream(server, :output)?.next() is none { panic("the server didn't start") }
  server
}

fn log_in(url: Url, name: Str) -> web.Client {
  var api = web.Client { site: web.site(url) }
  login = json.object().put("name", name).put("password", "a long password").finish()
  api.auth = web.bearer_from_secret(api.post_json<Session>("/login", login).token, url)
  api
}

fn report(carrier: web.Client, reference: Str, kind: Str, place: Str, at: Moment, estimated: Bool) {
  body = json.object()
    .put("kind", kind)
    .put("place", place)
    .put("at", "{at}")
    .put("estimated", estimated)
  _ = carrier.post_json<json.Tree>("/shipments/{reference}/milestones", body.finish())
}

// Shipment n is due after n + 1 hours. The slowest quarter are still underway, and only have an
// estimate.
fn ship(admin: web.Client, carrier: web.Client, number: Int, loaded: Moment) {
  reference = "S{number}"
  booking = json.object().put("reference", reference).put("customer", "acme").put("route", "direct")
  _ = admin.post_json<json.Tree>("/shipments", booking.put("carriers", ["blue"]).finish())
  report(carrier, reference, "loaded", "CNSHA", loaded, estimated: false)
  is_late = number >= shipment_count * 3 / 4
  report(carrier, reference, "delivered", "NLRTM", loaded + (number + 1) * 1h, estimated: is_late)
}

data Percentile is Json { days: Int? }
data Times is Json { percentiles: List<Percentile> }

fn main() {
  url = settings.url("URL") else panic("URL isn't set")
  var server = start()
  admin = log_in(url, "admin")
  account = `{"name":"cal","password":"a long password","role":"carrier","company":"blue"}`
  _ = admin.post_json<json.Tree>("/accounts", account)
  _ = admin.post_json<json.Tree>(
    "/routes",
    `{"code":"direct","origin":"CNSHA","destination":"NLRTM"}`,
  )
  (carrier, loaded) = (log_in(url, "cal"), Clock.now() - 100 * 24h)
  _ = tasks.map_index(shipment_count, number => ship(admin, carrier, number, loaded))

  // It's all really on the disk.
  _ = exec.stop(server, :kill, 0s)
  server = start()

  // Half have arrived after 1,000 hours, and three quarters after 1,500.
  times = admin.get_json<Times>("/lanes/CNSHA/NLRTM?percentile=50&percentile=75&percentile=76")
  if times.percentiles.map(each => each.days) != [42, 63, none] {
    panic("the percentiles are wrong")
  }

  if exec.stop(server, :term, 10s) is not :exited(0) { panic("the server didn't stop cleanly") }
}
