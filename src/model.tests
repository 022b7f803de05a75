// A slow, plain model of the service, written from SPEC.md, README.md and NOTES.md. It imports none
// of the code that it checks. scenes/histories.tests compares it with the server.
import json { Json }

pub data Event {
  id: Text,
  shipment: Text = "",
  carrier: Text,
  kind: Text,
  place: Text,
  at: Moment,
  estimated: Bool,
}

pub Event is Json

// `routes` has each shipment's route, by its reference. Every route goes from CNSHA to NLRTM.
// A shipment that's reopened leaves no trace in `closings`.
pub data Model {
  routes: Map<Text, Text> = Map(),
  events: List<Event> = [],
  closings: Map<Text, Moment> = Map(),
}

fn Model.actuals(self, shipment: Str) -> List<Event> {
  @events.filter(event => event.shipment == shipment and not event.estimated)
}

pub type Answer = saved | repeat(Text) | refused(Int)

pub fn Model.post(edit self, new: Event, now: Moment) -> Answer {
  if @events.first_where(event => event == Event { ..new, id: event.id }) is some(first) {
    return :repeat(first.id)
  }

  if new.kind == "delivered" and new.place != "NLRTM" { return :refused(400) }
  if new.estimated {
    @events.retain(event => event != Event { ..new, id: event.id, at: event.at })
  } else {
    if new.at > now { return :refused(400) }
    history = @actuals(new.shipment) + [new]
    if history.any(end => end.kind == "delivered" and history.any(event => event.at > end.at)) {
      return :refused(409)
    }

    is_moving = @closings.get(new.shipment) is some(closing) and new.at > closing
    if new.kind == "delivered" or is_moving { @reopen(new.shipment) }
  }

  @events.push(new)
  :saved
}

// Returns the status of the reply.
pub fn Model.reroute(edit self, shipment: Str, route: Str) -> Int {
  if @routes[shipment] == route { return 200 }
  if not @actuals(shipment).is_empty() { return 409 }
  @routes[shipment] = route
  @events.retain(event => event.shipment != shipment)
  @reopen(shipment)
  200
}

pub fn Model.status(self, shipment: Str) -> Text {
  actuals = @actuals(shipment)
  if actuals.any(event => event.kind == "delivered") { return "delivered" }
  if @closings.has(shipment) { return "closed" }
  if actuals.is_empty() { "booked" } else { "underway" }
}

// Returns the status of the reply.
pub fn Model.close(edit self, shipment: Str, at: Moment, now: Moment) -> Int {
  if at > now or "{at}" < "2000" { return 400 }
  if @status(shipment) is "booked" | "delivered" { return 409 }
  if @actuals(shipment).any(event => event.at > at) { return 409 }
  @closings[shipment] = at
  200
}

pub fn Model.reopen(edit self, shipment: Str) { @closings.retain((other, _) => other != shipment) }

// How far a shipment that isn't delivered has been observed.
fn Model.last_seen(self, shipment: Str, now: Moment) -> Moment {
  if @closings.get(shipment) is some(at) and at < now { at } else { now }
}

type Progress =
  | not_started
  | missing_start(Duration)
  | unfinished(Duration)
  | arrived(Duration)
  | closed(Duration?)

fn Model.progress(self, shipment: Str, now: Moment) -> Progress {
  actuals = @actuals(shipment).filter(event => event.at <= now)
  if @closings.has(shipment) {
    end = @last_seen(shipment, now)
    return :closed(actuals.map(event => end - event.at).max())
  }

  start = actuals.map(event => event.at).min() else return :not_started
  delivery =
    actuals.first_where(event => event.kind == "delivered") else return :unfinished(now - start)
  is_loaded = actuals.any(event => event.kind == "loaded" and event.place == "CNSHA")
  if is_loaded { :arrived(delivery.at - start) } else { :missing_start(delivery.at - start) }
}

fn Model.shipments_on(self, routes: [Str], now: Moment) -> List<Progress> {
  @routes.keys()
    .filter(shipment => routes.has(@routes[shipment]))
    .map(shipment => @progress(shipment, now))
}

fn Progress.time(self) -> Duration? {
  match self {
    :unfinished(time) | :arrived(time) | :missing_start(time) => time
    :closed(time) => time
    :not_started => none
  }
}

// The textbook's chance of arrival by `end`, as a fraction. With `survived`, it's the chance for a
// shipment that was still underway then, which leaves the earlier factors out of the product.
fn chance_by(shipments: [Progress], end: Duration, survived: Duration?) -> (Int, Int) {
  var surviving = 1, total = 1, done = List<Duration>()
  for shipment in shipments {
    :arrived(time) = shipment else continue
    if time > end or done.has(time) or (survived is some(start) and time <= start) { continue }
    done.push(time)
    at_risk = shipments.count(other => other.time() is some(observed) and observed >= time)
    surviving *= at_risk - shipments.count(other => other == shipment)
    total *= at_risk
  }

  (total - surviving, total)
}

// No drawn history is longer than this many days.
const horizon = 100

pub const percents: List<Int> = [1, 25, 34, 50, 67, 75, 100]

pub data Percentile { percentile: Int, status: Text, days: Int? }

fn percentiles(shipments: [Progress], survived: Duration? = none) -> List<Percentile> {
  chances =
    List.filled_by(horizon, day => chance_by(shipments, (survived else 0s) + day * 24h, survived))
  percents.map(percentile => {
    days = chances.find_where(((part, whole)) => part * 100 >= whole * percentile)
    Percentile {
      percentile,
      status: if days is none { "not_yet_estimable" } else { "estimated" },
      days,
    }
  })
}

pub data Counts { arrived: Int, unfinished: Int, closed: Int, not_started: Int, missing_start: Int }
pub data Times { shipments: Counts, percentiles: List<Percentile> }
pub Times is Json

pub fn Model.times(self, routes: [Str], now: Moment) -> Times {
  shipments = @shipments_on(routes, now)
  counts = Counts {
    arrived: shipments.count(each => each is :arrived(_)),
    unfinished: shipments.count(each => each is :unfinished(_)),
    closed: shipments.count(each => each is :closed(_)),
    not_started: shipments.count(each => each is :not_started),
    missing_start: shipments.count(each => each is :missing_start(_)),
  }

  Times { shipments: counts, percentiles: percentiles(shipments) }
}

pub type Chance = Decimal(4)
pub data Point { day: Int, chance: Chance, arrived: Int, at_risk: Int }
pub Point is Json

pub fn Model.curve(self, route: Str, now: Moment) -> List<Point> {
  shipments = @shipments_on([route], now)
  times = shipments.filter_map(shipment => shipment.time())
  var points = List<Point>()
  for day in 0..horizon {
    if not times.any(time => time > (day - 1) * 24h) { break }
    (part, whole) = chance_by(shipments, day * 24h, survived: none)
    points.push(Point {
      day,
      chance: Chance.units(part * 10_000 / whole),
      arrived: shipments.count(each => each is :arrived(time) and time <= day * 24h),
      at_risk: times.count(time => time > day * 24h),
    })
  }

  points
}

pub type Days = Decimal(2)
pub data Remaining { status: Text, days_underway: Days?, percentiles: List<Percentile> }
pub Remaining is Json

pub fn Model.remaining(self, shipment: Str, now: Moment) -> Remaining {
  status = @status(shipment)
  if status is "delivered" | "closed" {
    return Remaining { status, days_underway: none, percentiles: [] }
  }

  so_far = @progress(shipment, now).time()
  Remaining {
    status,
    days_underway: so_far.map(time => Days.units(time.seconds() * 100 / 86_400)),
    percentiles: percentiles(@shipments_on([@routes[shipment]], now), survived: so_far),
  }
}

// There are only these three places, so they're in this order whatever a route's `via` is.
const places: List<Text> = ["CNSHA", "SGSIN", "NLRTM"]
const kinds: List<Text> = ["discharged", "transferred", "loaded", "sailed"]

// The milestones at which a shipment entered a stage. Of those at one moment, the ones where it
// already was are first, and those where it's next reported are last. Failing that, it goes from
// its origin toward its destination.
fn Model.entries(self, shipment: Str, now: Moment) -> List<Event> {
  var left = @actuals(shipment).filter(event => event.at <= now and event.kind != "delivered")
  var entries = List<Event>(), here = "CNSHA"
  loop {
    at = left.find_min_by(event => {
      next_time = left.map(other => other.at).filter(time => time > event.at).min()
      is_next = left.any(other => other.at == next_time and other.place == event.place)
      turn = (event.place != here, is_next, event.place == "NLRTM", event.place != "CNSHA")
      (event.at, turn, kinds.find(event.kind) else panic("there's no other kind"))
    }) else return entries

    next = left.remove(at)
    here = next.place
    has_just_sailed = next.kind != "sailed"
      and @actuals(shipment).any(
        event => event.kind == "sailed"
          and event.place == here
          and event.at < next.at < event.at + 24h
      )

    if not has_just_sailed
        and not entries.any(event => event.kind == next.kind and event.place == here) {
      entries.push(next)
    }
  }
}

// `length` is an arrival if the stay has ended.
data Stay { entry: Event, length: Progress, delivered: Moment? }

fn Model.stays(self, shipment: Str, now: Moment) -> List<Stay> {
  delivered =
    @actuals(shipment).first_where(event => event.kind == "delivered" and event.at <= now)?.at
  var stays = List<Stay>(), left = delivered
  end = @last_seen(shipment, now)
  for entry in reverse @entries(shipment, now) {
    length: Progress = if left is some(at) {
      :arrived(at - entry.at)
    } else if @closings.has(shipment) {
      :closed(end - entry.at)
    } else {
      :unfinished(now - entry.at)
    }

    stays.push(Stay { entry, length, delivered })
    left = entry.at
  }

  stays
}

fn Model.stays_at(self, route: Str, kind: Str, place: Str, now: Moment) -> List<Stay> {
  @routes.keys()
    .filter(shipment => @routes[shipment] == route)
    .flat_map(shipment => @stays(shipment, now))
    .filter(stay => stay.entry.kind == kind and stay.entry.place == place)
}

fn overdue(stays: [Stay]) -> List<Text>? {
  days = try List
    .filled_by(horizon, day => chance_by(stays.map(stay => stay.length), day * 24h, none))
    .find_where(((part, whole)) => part * 5 >= whole * 4)
  stays
    .filter(stay => stay.length is :unfinished(wait) and wait > days * 24h)
    .map(stay => (stay.entry.at, stay.entry.shipment))
    .sorted()
    .map(((_, shipment)) => shipment)
}

pub data Stage {
  kind: Text,
  place: Text,
  ended: Int,
  waiting: Int,
  closed: Int,
  percentiles: List<Percentile>,
  overdue: List<Text>?,
}

pub Stage is Json

pub fn Model.stages(self, route: Str, now: Moment) -> List<Stage> {
  places.flat_map(place => kinds.filter_map(kind => {
    stays = @stays_at(route, kind, place, now)
    if stays.is_empty() { return none }
    Stage {
      kind,
      place,
      ended: stays.count(stay => stay.length is :arrived(_)),
      waiting: stays.count(stay => stay.length is :unfinished(_)),
      closed: stays.count(stay => stay.length is :closed(_)),
      percentiles: percentiles(stays.map(stay => stay.length)),
      overdue: overdue(stays),
    }
  }))
}

pub data Whereabouts { kind: Text, place: Text, since: Moment }

pub data Outlook {
  status: Text,
  stage: Whereabouts? = none,
  days_waited: Days? = none,
  overdue: Bool? = none,
  percentiles: List<Percentile>,
}

pub Outlook is Json

pub fn Model.outlook(self, shipment: Str, now: Moment) -> Outlook {
  own = @stays(shipment, now).first_where(stay => stay.length is :unfinished(_))?.entry else {
    so_far = Model { ..self, events: @events.filter(event => event.at <= now) }
    Remaining { status, percentiles: days, .. } = so_far.remaining(shipment, now)
    return Outlook { status, percentiles: days }
  }

  (stays, waited) = (@stays_at(@routes[shipment], own.kind, own.place, now), now - own.at)
  var peers = List<Progress>()
  for stay in stays.filter(each => each.length.time() is some(time) and time > waited) {
    (start, end) = (stay.entry.at + waited, @last_seen(stay.entry.shipment, now))
    peers.push(
      if stay.delivered is some(at) { :arrived(at - start) } else { :unfinished(end - start) }
    )
  }

  Outlook {
    status: "underway",
    stage: Whereabouts { kind: own.kind, place: own.place, since: own.at },
    days_waited: Days.units(waited.seconds() * 100 / 86_400),
    overdue: overdue(stays).map(late => late.has(shipment)),
    percentiles: percentiles(peers),
  }
}
