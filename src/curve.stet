// Kaplan-Meier curves, which estimate the chance of arrival by each day.
//
// The estimate uses exact times, and is only read off at whole days. Rounding the times first would
// let one early container outweigh all the others from its ship, until their day was complete.
part curve_steps, curve_survival

import big { Integer }
import json { Json }

// How long something was seen to last, such as a journey or a stay at one stage. If it's complete,
// that's its whole length. Otherwise it lasted at least that long: it's still going on, its
// tracking was closed, or its start was never reported.
//
// This module calls each complete observation an arrival. For a stay, that means moving on.
pub data Observation { time: Duration, is_complete: Bool } where time >= 0s

pub type Chance = Decimal(4) where 0 <= it <= 1
pub type Percent = Int where 1 <= it <= 100

// `arrived` is how many had arrived by the end of that day, and `at_risk` how many were observed
// for longer.
pub data Point { day: Int, chance: Chance, arrived: Int, at_risk: Int }
pub Point is Json

// Returns a point for each day from 0 to the one on which the longest observation ends. The data
// says nothing about later days.
pub fn estimate(observations: [Observation]) -> List<Point> {
  claim every day, point in result { point.day == day }
  claim result.is_empty() == observations.is_empty()
  claim every each in observations { each.time.micros() <= (result.size - 1) * 24h.micros() }
  claim result.is_empty()
    or observations.any(each => each.time.micros() > (result.size - 2) * 24h.micros())
  claim every day, point in result {
    is_rounded_down(point.chance, steps_of(observations), day * 24h)
  }

  claim every point in result { is_counted(point, observations) }

  // No chance of arrival is quoted for a day by which nothing has ever arrived.
  claim every point in result { point.arrived > 0 or point.chance == 0 }

  all_times = sorted_times(observations)
  arrival_times = sorted_times(observations.filter(each => each.is_complete))
  longest = all_times.last() else return []
  last_day = longest.micros().ceil_div(24h.micros())
  chances = daily_chances(steps_of(observations), last_day)
  var points = List<Point>()
  for day, chance in chances {
    invariant points.size == day
    invariant every done, point in points {
      point.day == done
        and point.chance == chances[done]
        and is_counted(point, observations)
        and (point.arrived > 0 or point.chance == 0)
    }

    arrived = count_through(arrival_times, day * 24h)
    at_risk = all_times.size - count_through(all_times, day * 24h)
    proof counts_through(observations, day * 24h)
    proof no_chance_before_an_arrival(steps_of(observations), observations, day * 24h)
    points.push(Point { day, chance, arrived, at_risk })
  }

  points
}

spec fn is_counted(point: Point, observations: [Observation]) -> Bool {
  point.arrived == observations.count(each => each.is_complete and each.time <= point.day * 24h)
    and point.at_risk == observations.count(each => each.time > point.day * 24h)
}

// Returns what's left of each observation that outlasted `elapsed`. Their curve is the chance of
// arrival for a shipment that has already been underway that long.
pub fn beyond(observations: [Observation], elapsed: Duration) -> List<Observation> {
  require elapsed >= 0s
  claim result.map(left => (left.time + elapsed, left.is_complete))
    == observations.filter(each => each.time > elapsed).map(each => (each.time, each.is_complete))

  // A shipment that's still underway is never told that it has no time left.
  claim every left in result { left.time > 0s }

  observations
    .filter(each => each.time > elapsed)
    .map(each => Observation { ..each, time: each.time - elapsed })
}

// Returns the first day by which that share of shipments has arrived, or none if the curve never
// gets there.
pub fn percentile(curve: [Point], percent: Percent) -> Int? {
  claim (result is none) == curve.all(point => point.chance.units < percent * 100)
  claim if result is some(day) {
    any at in 0..curve.size {
      curve[at].day == day
        and curve[at].chance.units >= percent * 100
        and every earlier in 0..at { curve[earlier].chance.units < percent * 100 }
    }
  }

  curve.first_where(point => point.chance.units >= percent * 100)?.day
}
