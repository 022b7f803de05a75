// Tries the built server, with real sockets and files.
import exec
import json { Json }
import settings
import tasks
import web

data Session is Json { token: Text }

const shipment_count = 2_000

// Starts the server, and waits until it says that it's ready.
fn start() -> exec.Child {
  program = settings.program("PROGRAM") else panic("PROGRAM isn't set")
  options = exec.Start {
    output: :pipe,
    error: :inherit,
    settings: [
      exec.EnvVar { name: "ADMIN_NAME", value: "admin" },
      exec.EnvVar { name: "ADMIN_PASSWORD", value: "a long password" },
    ],
    overrides: exec.any_environment(),
  }

  :started(server) = exec.start(program, options) else panic("the server didn't start")
  if Exec.stream(server, :output)?.next() is none { panic("the server didn't start") }
  server
}

fn log_in(url: Url, name: Str) -> web.Client {
  var api = web.Client { site: web.site(url) }
  login = json.object().put("name", name).put("password", "a long password").finish()
  api.auth = web.bearer_from_secret(api.post_json<Session>("/login", login).token, url)
  api
}

fn book(admin: web.Client, reference: Str, route: Str) {
  booking = json.object().put("reference", reference).put("customer", "acme").put("route", route)
  _ = admin.post_json<json.Tree>("/shipments", booking.put("carriers", ["blue"]).finish())
}

fn report(carrier: web.Client, reference: Str, kind: Str, place: Str, at: Moment, estimated: Bool) {
  body = json.object()
    .put("kind", kind)
    .put("place", place)
    .put("at", "{at}")
    .put("estimated", estimated)
  _ = carrier.post_json<json.Tree>("/shipments/{reference}/milestones", body.finish())
}

// Shipment n is due after n + 1 hours. The slowest quarter are still underway, and only have an
// estimate.
fn ship(admin: web.Client, carrier: web.Client, number: Int, loaded: Moment) {
  reference = "S{number}"
  book(admin, reference, "direct")
  report(carrier, reference, "loaded", "CNSHA", loaded, estimated: false)
  is_late = number >= shipment_count * 3 / 4
  report(carrier, reference, "delivered", "NLRTM", loaded + (number + 1) * 1h, estimated: is_late)
}

data Percentile is Json { days: Int? }
data Times is Json { percentiles: List<Percentile> }
data Stages is Json { stages: List<Times> }
data Counts { unfinished: Int, closed: Int }
data Curve is Json { shipments: Counts }

// Shipment n has six milestones, and has spent n + 1 minutes at NLRTM. Every other one is still
// there, which is the mix that makes a curve cost the most.
fn ship_through_hub(admin: web.Client, carrier: web.Client, number: Int, now: Moment) {
  (reference, landed) = ("H{number}", now - (number + 1) * 1m)
  book(admin, reference, "hub")
  for (kind, place, at) in [
    ("loaded", "CNSHA", landed - 30 * 24h),
    ("sailed", "CNSHA", landed - 29 * 24h),
    ("discharged", "SGSIN", landed - 22 * 24h),
    ("sailed", "SGSIN", landed - 20 * 24h),
    ("discharged", "NLRTM", landed),
    if number % 2 == 0 {
      ("delivered", "NLRTM", now)
    } else {
      ("loaded", "SGSIN", landed - 20 * 24h)
    },
  ] {
    report(carrier, reference, kind, place, at, estimated: false)
  }
}

fn try_busy_route(admin: web.Client, carrier: web.Client) {
  hub = `{"code":"hub","origin":"CNSHA","via":["SGSIN"],"destination":"NLRTM"}`
  _ = admin.post_json<json.Tree>("/routes", hub)
  now = Clock.now()

  // The server would refuse some if all 20,000 came at once.
  _ = tasks.map_index(
    20_000,
    max_tasks: 100,
    number => ship_through_hub(admin, carrier, number, now),
  )

  check_busy_route(admin)

  // Closing all but H1 at `now` leaves their times about as they were, and so moves no day.
  closing = json.object().put("at", "{now}").finish()
  _ = tasks.map_index(10_000, max_tasks: 100, half => {
    if half > 0 {
      _ = admin.post_json<json.Tree>("/shipments/H{2 * half + 1}/close", closing)
    }
  })

  counts = admin.get_json<Curve>("/routes/hub/curve").shipments
  if counts != Counts { unfinished: 1, closed: 9_999 } { panic("the counts are wrong") }
  check_busy_route(admin)
}

fn check_busy_route(admin: web.Client) {
  // The chance of staying at NLRTM for over t minutes is about the square root of 1 - t / 20,000.
  within_a_second(() => {
    stages = admin.get_json<Stages>("/routes/hub/stages").stages
    if stages.map(stage => stage.percentiles[0].days) != [1, 7, 2, 0, 20, 11] {
      panic("the stages' medians are wrong")
    }
  })

  within_a_second(() => {
    outlook = admin.get_json<Times>("/shipments/H1/outlook")
    if outlook.percentiles.map(each => each.days) != [11, 14, 14] { panic("the outlook is wrong") }
  })
}

fn within_a_second<E>(ask: fn() fails E) {
  began = Clock.monotonic()
  ask()
  if Clock.monotonic() - began > 1s { panic("a request took over a second") }
}

fn main() {
  url = settings.url("URL") else panic("URL isn't set")
  var server = start()
  admin = log_in(url, "admin")
  account = `{"name":"cal","password":"a long password","role":"carrier","company":"blue"}`
  _ = admin.post_json<json.Tree>("/accounts", account)
  _ = admin.post_json<json.Tree>(
    "/routes",
    `{"code":"direct","origin":"CNSHA","destination":"NLRTM"}`,
  )
  (carrier, loaded) = (log_in(url, "cal"), Clock.now() - 100 * 24h)
  _ = tasks.map_index(shipment_count, number => ship(admin, carrier, number, loaded))

  // It's all really on the disk.
  _ = exec.stop(server, :kill, 0s)
  server = start()

  // Half have arrived after 1,000 hours, and three quarters after 1,500.
  times = admin.get_json<Times>("/lanes/CNSHA/NLRTM?percentile=50&percentile=75&percentile=76")
  if times.percentiles.map(each => each.days) != [42, 63, none] {
    panic("the percentiles are wrong")
  }

  try_busy_route(admin, carrier)
  if exec.stop(server, :term, 10s) is not :exited(0) { panic("the server didn't stop cleanly") }
}
