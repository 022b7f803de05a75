// Kaplan-Meier curves, which estimate the chance of arrival by each day.
//
// The estimate uses exact times, and is only read off at whole days. Rounding the times first would
// let one early container outweigh all the others from its ship, until their day was complete.
import big { Integer }
import json { Json }

// A shipment either arrived after `time`, or was still underway when `time` had passed.
pub data Observation { time: Duration, arrived: Bool } where time >= 0s

pub type Chance = Decimal(4) where 0 <= it <= 1
pub type Percent = Int where 1 <= it <= 100

// `arrived` is how many had arrived by the end of that day, and `at_risk` how many were observed
// for longer.
pub data Point { day: Int, chance: Chance, arrived: Int, at_risk: Int }
pub Point is Json

// Returns a point for each day from 0 to the one on which the longest observation ends. The data
// says nothing about later days.
pub fn estimate(observations: [Observation]) -> List<Point> {
  all_times = observations.map(each => each.time).sorted()
  arrival_times = observations.filter(each => each.arrived).map(each => each.time).sorted()
  longest = all_times.last() else return []
  steps = steps_of(all_times, arrival_times)
  last_day = longest.micros().ceil_div(24h.micros())
  chances = daily_chances(steps, last_day)
  List.filled_by(chances.size, day => Point {
    day,
    chance: chances[day],
    arrived: count_through(arrival_times, day * 24h),
    at_risk: all_times.size - count_through(all_times, day * 24h),
  })
}

// Returns what's left of each observation that outlasted `elapsed`. Their curve is the chance of
// arrival for a shipment that has already been underway that long.
pub fn beyond(observations: [Observation], elapsed: Duration) -> List<Observation> {
  require elapsed >= 0s

  observations
    .filter(each => each.time > elapsed)
    .map(each => Observation { ..each, time: each.time - elapsed })
}

// A time at which `arrivals` shipments arrived, out of `at_risk` that were observed that long.
data Step { time: Duration, at_risk: Int, arrivals: Int } where 1 <= arrivals <= at_risk

fn steps_of(all_times: [Duration], arrival_times: [Duration]) -> List<Step> {
  var steps = List<Step>()
  for at, time in arrival_times {
    if at > 0 and arrival_times[at - 1] == time { continue }
    at_risk = all_times.size - count_before(all_times, time)
    steps.push(Step { time, at_risk, arrivals: count_through(arrival_times, time) - at })
  }

  steps
}

fn count_before(sorted_times: [Duration], limit: Duration) -> Int {
  sorted_times.partition_point(time => time < limit)
}

fn count_through(sorted_times: [Duration], limit: Duration) -> Int {
  sorted_times.partition_point(time => time <= limit)
}

fn daily_chances(steps: [Step], last_day: Int) -> List<Chance> {
  var chances = List<Chance>(), survival = Survival.certain(), chance: Chance = 0, next = 0
  for day in 0..=last_day {
    first = next
    while next < steps.size and steps[next].time <= day * 24h {
      survival.apply(steps[next])
      next += 1
    }

    if next > first { chance = survival.chance_of_arrival() }
    chances.push(chance)
  }

  chances
}

// The chance of still being underway, which is exactly `left * top / bottom`. In floats, a curve
// that just reaches a percentile could miss it.
type Survival { left: Int, top: Integer, bottom: Integer }

fn Survival.certain() -> Survival {
  Survival { left: 1, top: Integer.from_int(1), bottom: Integer.from_int(1) }
}

// Multiplies the chance by the share that didn't arrive. Unless an unfinished shipment has dropped
// out since the last step, the factors cancel, so finished shipments don't make the numbers grow.
fn Survival.apply(edit self, step: Step) {
  if step.at_risk != @left {
    @top = @top.mul_int(@left)
    @bottom = @bottom.mul_int(step.at_risk)
  }

  @left = step.at_risk - step.arrivals
}

// This rounds down, so that it reaches a whole percent just when the exact chance does.
fn Survival.chance_of_arrival(self) -> Chance {
  scaled = @bottom.sub(@top.mul_int(@left)).mul_int(10_000)
  division = scaled.div_rem_floor(@bottom) else panic("the bottom is a product of positive counts")
  Chance.units(division.quotient.to_int() else panic("a chance is at most 1"))
}

// Returns the first day by which that share of shipments has arrived, or none if the curve never
// gets there.
pub fn percentile(curve: [Point], percent: Percent) -> Int? {
  claim (result is none) == curve.all(point => point.chance.units < percent * 100)
  claim if result is some(day) {
    any at in 0..curve.size {
      curve[at].day == day
        and curve[at].chance.units >= percent * 100
        and every earlier in 0..at { curve[earlier].chance.units < percent * 100 }
    }
  }

  curve.first_where(point => point.chance.units >= percent * 100)?.day
}
