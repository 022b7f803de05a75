// The handlers that give transit times. Each has its own part, and this file has the percentiles,
// counts and days that their replies share. In each part, a handler such as `show_curve` checks the
// request, and a function such as `curve_reply` works out the reply.
part forecasts_curve, forecasts_lane, forecasts_outlook, forecasts_remaining, forecasts_stages

import error
import json { Json }
import server/http { Request, SignedIn }
import server/verbs { Verbs }
import ./access
import ./curve { Percent, Point }
import ./journey { Kind, Status }
import ./routes { Place, Route }
import ./stages
import ./state { database, Shipment, State }
import ./stays { Stage, Stay }
import ./transit { Standing }

pub fn add_routes(edit router: http.Router<Text>) {
  router.read("GET /routes/:code/curve", show_curve)
  router.read("GET /routes/:code/stages", show_stages)
  router.read("GET /lanes/:origin/:destination", show_lane)
  router.read("GET /shipments/:reference/remaining", show_remaining)
  router.read("GET /shipments/:reference/outlook", show_outlook)
}

type Percents = List<Percent> where it.size <= 100, "can be asked for at most 100 times"

data Wanted is http.Query { percentile: Percents = [] }

const usual_percents: List<Percent> = [50, 80, 95]

type Certainty = estimated | not_yet_estimable

data Percentile { percentile: Int, status: Certainty, days: Int?, message: Text }
Percentile is Json { writes_null = true }

fn Wanted.read_off(self, points: [Point], verb: Str = "arrive") -> List<Percentile> {
  claim result.map(each => each.percentile)
    == if @percentile.is_empty() { [50, 80, 95] } else { @percentile }
  claim are_read_off(result, points)

  percents = if @percentile.is_empty() { usual_percents } else { @percentile }
  percents.map(percent => read_percentile(points, percent, verb))
}

spec fn are_read_off(percentiles: [Percentile], points: [Point]) -> Bool {
  every each in percentiles {
    1 <= each.percentile <= 100
      and each.days == curve.percentile(points, each.percentile)
      and (each.status is :not_yet_estimable) == (each.days is none)
  }
}

fn read_percentile(points: [Point], percent: Percent, verb: Str) -> Percentile {
  claim result.percentile == percent and result.days == curve.percentile(points, percent)
  claim (result.status is :not_yet_estimable) == (result.days is none)

  match curve.percentile(points, percent) {
    some(days) => Percentile {
      percentile: percent,
      status: :estimated,
      days,
      message: "{percent}% {verb} within {days.with_noun("day", "days")}.",
    }
    none => Percentile {
      percentile: percent,
      status: :not_yet_estimable,
      days: none,
      message: "This can't yet be estimated, because the data never reaches {percent}%.",
    }
  }
}

// Every shipment is in just one of these. The curve is made from all that have set out.
data Counts is Json {
  arrived: Int,
  unfinished: Int,
  closed: Int,
  not_started: Int,
  missing_start: Int,
}

fn count(standings: [Standing]) -> Counts {
  claim result.arrived
      + result.unfinished
      + result.closed
      + result.not_started
      + result.missing_start
    == standings.size
  claim result.arrived == transit.observations(standings).count(seen => seen.is_complete)
  claim result.unfinished + result.missing_start + standings.count(each => each is :closed(some(_)))
    == transit.observations(standings).count(seen => not seen.is_complete)
  claim result.closed == standings.count(each => each is :closed(_))
  claim result.missing_start == standings.count(each => each is :missing_start(_))

  proof transit.non_arrivals_add_up(standings, transit.observations(standings))
  Counts {
    arrived: standings.count(standing => standing is :arrived(_)),
    unfinished: standings.count(standing => standing is :unfinished(_)),
    closed: standings.count(standing => standing is :closed(_)),
    not_started: standings.count(standing => standing is :not_started),
    missing_start: standings.count(standing => standing is :missing_start(_)),
  }
}

type Days = Decimal(2)

// Rounds down.
fn in_days(time: Duration) -> Days { Days.units(time / (24h / 100)) }
