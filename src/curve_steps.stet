// Counts the shipments that were at risk, and those that arrived, at each time of arrival.
part of curve

// A time at which `arrivals` shipments arrived, out of `at_risk` that were observed that long.
data Step { time: Duration, at_risk: Int, arrivals: Int } where 1 <= arrivals <= at_risk

fn steps_of(observations: [Observation]) -> List<Step> {
  // A shipment is at risk for just as long as it was observed, whether it has arrived or not.
  claim every step in result { counts_rightly(step, observations) }

  // Each time of arrival has one step.
  claim is_in_order(result)
  claim every each in observations {
    if each.is_complete { result.any(step => step.time == each.time) }
  }

  all_times = sorted_times(observations)
  arrival_times = sorted_times(observations.filter(each => each.is_complete))
  var steps = List<Step>()
  for at, time in arrival_times {
    invariant if at == 0 {
      steps.is_empty()
    } else {
      not steps.is_empty() and steps[steps.size - 1].time == arrival_times[at - 1]
    }

    invariant every earlier in arrival_times[..at] { steps.any(step => step.time == earlier) }

    if at > 0 and arrival_times[at - 1] == time { continue }
    at_risk = all_times.size - count_before(all_times, time)
    arrivals = count_through(arrival_times, time) - count_before(arrival_times, time)
    proof counts_split(observations, time)
    steps.push(Step { time, at_risk, arrivals })
  }

  steps
}

spec fn counts_rightly(step: Step, observations: [Observation]) -> Bool {
  step.at_risk == observations.count(each => each.time >= step.time)
    and step.arrivals == observations.count(each => each.is_complete and each.time == step.time)
}

spec fn is_in_order(steps: [Step]) -> Bool {
  every later in 0..steps.size {
    every earlier in 0..later { steps[earlier].time < steps[later].time }
  }
}

proof fn counts_split(observations: [Observation], time: Duration) {
  claim observations.count(each => each.time >= time)
    == observations.size - observations.count(each => each.time < time)
  claim observations.count(each => each.is_complete and each.time == time)
    == observations.filter(each => each.is_complete).count(each => each.time <= time)
      - observations.filter(each => each.is_complete).count(each => each.time < time)
}

proof fn counts_through(observations: [Observation], time: Duration) {
  claim observations.count(each => each.time > time)
    == observations.size - observations.count(each => each.time <= time)
  claim observations.count(each => each.is_complete and each.time <= time)
    == observations.filter(each => each.is_complete).count(each => each.time <= time)
}

proof fn no_chance_before_an_arrival(steps: [Step], observations: [Observation], time: Duration) {
  require every step in steps { counts_rightly(step, observations) }
  claim observations.count(each => each.is_complete and each.time <= time) > 0
    or steps.count(step => step.time <= time) == 0
}

fn sorted_times(observations: [Observation]) -> List<Duration> {
  claim result.is_sorted() and result.size == observations.size
  claim every limit: Duration {
    result.count(time => time < limit) == observations.count(each => each.time < limit)
  }

  claim every limit: Duration {
    result.count(time => time <= limit) == observations.count(each => each.time <= limit)
  }

  claim every each in observations { result.has(each.time) }

  observations.map(each => each.time).sorted()
}

fn count_before(times: [Duration], limit: Duration) -> Int {
  proved require times.is_sorted()
  claim result == times.count(time => time < limit)

  times.partition_point(time => time < limit)
}

fn count_through(times: [Duration], limit: Duration) -> Int {
  proved require times.is_sorted()
  claim result == times.count(time => time <= limit)

  times.partition_point(time => time <= limit)
}
