// Plays drawn histories on the server and on the model, and compares all that they answer.
import json
import server/scenarios { Reply, TestClient, kill, move_clock, start, wait }
import ../journey { Kind }
import ../model { Event, Model, Outlook, Point, Remaining, Stage, Times }
import ./helpers { book, days_ago, log_in, new_account, plan_route, with_office }

with scenarios

// There are few of each, so that times tie and steps meet on one shipment.
type Number = Int where 0 <= it <= 5
type Quarters = Int where 0 <= it <= 12  // of a day
type Line = blue | green
type Way = direct | hub

table Stop    | code: Str {
  origin      | "CNSHA"
  port        | "SGSIN"
  destination | "NLRTM"
}

// `age` is counted back from six hours after the history begins, so 0 is at first in the future.
data Report { shipment: Number, line: Line, kind: Kind, stop: Stop, age: Quarters, estimated: Bool }

type Step =
  | post(Report)
  | repeat(u8)
  | revise(u8, Line, Quarters)
  | cross(Number, Quarters, from: Stop, to: Stop)
  | withdraw(u8, Line)
  | reroute(Number, Way)
  | close(Number, Quarters)
  | reopen(u8)
  | wait(Quarters)
  | set_clock_back(Quarters)
  | crash

// How a shipment starts out. Drawn reports alone would seldom make a whole journey.
data Opening { way: Way, first: First, age: Quarters, to_port: Quarters?, took: Quarters? }
type First = loading | sailing | plan

data History { openings: [Opening; 6], steps: [Step; 33] }

// `carriers` are blue and green, and `customer` is acme.
data Cast { sales: TestClient, carriers: List<TestClient>, customer: TestClient }

fn Cast.log_in() -> Cast {
  Cast { sales: log_in("sam"), carriers: [log_in("cal"), log_in("di")], customer: log_in("ann") }
}

test "the server agrees with a plain model after each step of a history" (history: History) {
  set_time_limit(5m)
  with_office((sam, blue) => {
    _ = new_account("di", "carrier", "green")
    _ = new_account("ann", "customer", "acme")

    // This one is on another lane, so it mustn't count.
    _ = plan_route(sam, "north", destination: "DEHAM")
    expect book(sam, "X1", "north", "other").status() == 201
    expect helpers.report(blue, "X1", "loaded", "CNSHA", days_ago(2)).status() == 201

    history.play()
  })
}

type Run { cast: Cast, began: Moment, model: Model = Model {}, sent: List<Report> = [] }

fn History.play(self) {
  var run = Run { cast: Cast.log_in(), began: Clock.now() }
  for number, opening in @openings { run.open(number, opening) }
  run.compare()
  for step in @steps {
    run.take_step(step)

    // A history can move the clock further, either way, than a session lasts.
    if step is :wait(_) | :set_clock_back(_) { run.cast = Cast.log_in() }
    run.compare()
  }
}

fn Run.open(edit self, shipment: Number, opening: Opening) {
  booking = json.object()
    .put("reference", "S{shipment}")
    .put("customer", "acme")
    .put("route", opening.way.name)
    .put("carriers", ["blue", "green"])
  expect @cast.sales.post("/shipments", booking.finish()).status() == 201
  @model.routes["S{shipment}"] = opening.way.name

  (age, estimated) = (opening.age, opening.first is :plan)
  kind: Kind = if opening.first is :sailing { :sailed } else { :loaded }
  first = Report { shipment, line: :blue, kind, stop: :origin, age, estimated }
  @post(first)
  if opening.took is some(took) and took <= age {
    @post(Report { ..first, line: :green, kind: :delivered, stop: :destination, age: age - took })
  }

  if opening.to_port is some(took) and took <= age {
    @post(Report { ..first, kind: :discharged, stop: :port, age: age - took })
  }
}

fn Run.take_step(edit self, step: Step) {
  match step {
    :post(report) => @post(report)
    :repeat(choice) => if not @sent.is_empty() { @post(@sent[Int(choice) % @sent.size]) }
    :revise(choice, line, age) => if not @sent.is_empty() {
      @post(Report { ..@sent[Int(choice) % @sent.size], line, age })
    }
    :cross(shipment, age, from, to) => {
      sailing = Report { shipment, line: :blue, kind: :sailed, stop: from, age, estimated: false }
      @post(sailing)
      @post(Report { ..sailing, kind: :discharged, stop: to })
    }
    :withdraw(choice, line) => if not @model.events.is_empty() {
      @withdraw(Int(choice) % @model.events.size, line)
    }
    :reroute(shipment, way) => {
      reply =
        @cast.sales.patch("/shipments/S{shipment}", json.object().put("route", way.name).finish())
      expect reply.status() == @model.reroute("S{shipment}", way.name)
    }
    :close(shipment, age) => {
      at = @moment(age)
      body = json.object().put("at", "{at}").finish()
      expect @cast.sales.post("/shipments/S{shipment}/close", body).status()
        == @model.close("S{shipment}", at, Clock.now())
    }
    :reopen(choice) => {
      closed = @model.closings.keys()
      shipment: Text = if closed.is_empty() { "S0" } else { closed[Int(choice) % closed.size] }
      expect @cast.sales.delete("/shipments/{shipment}/close").status() == 200
      @model.reopen(shipment)
    }
    :wait(quarters) => wait(quarters * 6h)
    :set_clock_back(quarters) => move_clock(-quarters * 6h)
    :crash => {
      kill()
      start([])
    }
  }
}

fn Run.moment(self, age: Quarters) -> Moment { @began + (1 - age) * 6h }

fn Run.post(edit self, report: Report) {
  @sent.push(report)
  (kind, place, at) = (report.kind.name, report.stop.code, @moment(report.age))
  body = json.object()
    .put("kind", kind)
    .put("place", place)
    .put("at", "{at}")
    .put("estimated", report.estimated)
  reply =
    @cast.carriers[Int(report.line)].post("/shipments/S{report.shipment}/milestones", body.finish())
  event = Event {
    id: if reply.status() == 201 { reply.text_at("id") } else { "" },
    shipment: "S{report.shipment}",
    carrier: report.line.name,
    kind,
    place,
    at,
    estimated: report.estimated,
  }

  match @model.post(event, Clock.now()) {
    :saved => expect reply.status() == 201
    :repeat(id) => expect reply.status() == 200 and reply.text_at("id") == id
    :refused(status) => expect reply.status() == status
  }
}

fn Run.withdraw(edit self, position: Int, line: Line) {
  event = @model.events[position]
  reply = @cast.carriers[Int(line)].delete("/shipments/{event.shipment}/milestones/{event.id}")
  expect reply.status() == if event.carrier == line.name { 204 } else { 403 }
  if event.carrier == line.name { @model.events.remove(position) }
}

// Asks for times, and returns the reply with the moment that it's as of.
fn ask(client: TestClient, path: Str) -> (Reply, Moment) {
  asked = Clock.now()
  reply = client.get("{path}?{model.percents.map(percent => "percentile={percent}").join("&")}")
  as_of = json.decode<Moment>(reply.json_at("as_of"))
  expect asked <= as_of <= Clock.now()
  (reply, as_of)
}

fn Run.compare(self) {
  (lane, lane_time) = ask(@cast.sales, "/lanes/CNSHA/NLRTM")
  expect json.decode<Times>(lane.body) == @model.times(["direct", "hub"], lane_time)
  for at, way in Way.all {
    expect lane.text_at("routes.{at}.route") == way.name
    expect json.decode<Times>(lane.json_at("routes.{at}")) == @model.times([way.name], lane_time)

    (reply, now) = ask(@cast.sales, "/routes/{way.name}/curve")
    expect json.decode<Times>(reply.body) == @model.times([way.name], now)
    expect json.decode<List<Point>>(reply.json_at("curve")) == @model.curve(way.name, now)

    (by_stage, as_of) = ask(@cast.sales, "/routes/{way.name}/stages")
    expect json.decode<List<Stage>>(by_stage.json_at("stages")) == @model.stages(way.name, as_of)
  }

  listed = @cast.customer.get("/shipments")
  for at, shipment in @model.routes.keys() {
    (reply, now) = ask(@cast.customer, "/shipments/{shipment}/remaining")
    expect json.decode<Remaining>(reply.body) == @model.remaining(shipment, now)

    (outlook, as_of) = ask(@cast.customer, "/shipments/{shipment}/outlook")
    expect json.decode<Outlook>(outlook.body) == @model.outlook(shipment, as_of)

    expect listed.text_at("items.{at}.status") == @model.status(shipment)
    expect json.decode<Moment?>(listed.json_at("items.{at}.closed_at"))
      == @model.closings.get(shipment)

    shown = json.decode<List<Event>>(listed.json_at("items.{at}.milestones"))
    expect shown.map(event => Event { ..event, shipment }).sorted_by(event => event.id[..])
      == @model.events.filter(event => event.shipment == shipment).sorted_by(event => event.id[..])
  }
}
