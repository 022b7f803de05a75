// Multiplies the steps into a chance for each day, in exact arithmetic.
part of curve

// Kaplan and Meier's chance of still being underway after these steps is `survivors / population`.
spec fn survivors(steps: [Step]) -> Int {
  last = steps.last() else return 1
  survivors(steps[..steps.size - 1]) * (last.at_risk - last.arrivals)
}

spec fn population(steps: [Step]) -> Int {
  claim result >= 1

  last = steps.last() else return 1
  population(steps[..steps.size - 1]) * last.at_risk
}

spec fn units_after(steps: [Step]) -> Int {
  (10_000 * (population(steps) - survivors(steps))).floor_div(population(steps))
}

// Whether `chance` is their chance of arrival within `time`, rounded down.
spec fn is_rounded_down(chance: Chance, steps: [Step], time: Duration) -> Bool {
  chance.units == units_after(steps[..steps.count(step => step.time <= time)])
}

fn daily_chances(steps: [Step], last_day: Int) -> List<Chance> {
  proved require is_in_order(steps)
  claim if last_day >= 0 { result.size == last_day + 1 }
  claim every day, chance in result { is_rounded_down(chance, steps, day * 24h) }

  var chances = List<Chance>(), survival = Survival.certain(), chance: Chance = 0, next = 0
  for day in 0..last_day + 1 {
    invariant survival.is_after(steps[..next]) and chance.units == units_after(steps[..next])
    invariant every done in 0..next { steps[done].time <= day * 24h }

    first = next
    while next < steps.size and steps[next].time <= day * 24h {
      spec before = survival
      survival.apply(steps[next])
      proof one_more_step(before, survival, steps[..next + 1])
      next += 1
    }

    if next > first {
      chance = survival.chance_of_arrival()
      proof same_rounding(survival, steps[..next], chance.units)
    }

    prove steps.count(step => step.time <= day * 24h) == next
    chances.push(chance)
  }

  chances
}

// The chance of still being underway, which is exactly `left * top / bottom`. In floats, a curve
// that just reaches a percentile could miss it.
type Survival { left: Int, top: Integer, bottom: Integer }

spec fn Survival.is_after(self, steps: [Step]) -> Bool {
  @bottom.value() > 0
    and @left * @top.value() * population(steps) == survivors(steps) * @bottom.value()
}

fn Survival.certain() -> Survival {
  Survival { left: 1, top: Integer.from_int(1), bottom: Integer.from_int(1) }
}

spec fn Survival.follows(self, before: Survival, step: Step) -> Bool {
  @bottom.value() > 0
    and @left * @top.value() * before.bottom.value() * step.at_risk
      == before.left * before.top.value() * @bottom.value() * (step.at_risk - step.arrivals)
}

// Multiplies the chance by the share that didn't arrive. The factors cancel unless an incomplete
// observation has dropped out since the last step, so complete ones don't make the numbers grow.
fn Survival.apply(edit self, step: Step) {
  claim if (old @bottom).value() > 0 { @follows(old self, step) }

  if step.at_risk != @left {
    @top = @top.mul_int(@left)
    @bottom = @bottom.mul_int(step.at_risk)
  }

  @left = step.at_risk - step.arrivals
}

proof fn one_more_step(before: Survival, after: Survival, steps: [Step]) {
  require steps.size > 0
    and before.is_after(steps[..steps.size - 1])
    and after.follows(before, steps[steps.size - 1])
  claim after.is_after(steps)

  (earlier, step) = (steps[..steps.size - 1], steps[steps.size - 1])
  fractions_multiply(
    (before.left * before.top.value(), before.bottom.value()),
    (survivors(earlier), population(earlier)),
    (step.at_risk - step.arrivals, step.at_risk),
    (after.left * after.top.value(), after.bottom.value()),
  )
}

// If a = b and c = a * factor, then c = b * factor. Each is a numerator and a denominator.
proof fn fractions_multiply(a: (Int, Int), b: (Int, Int), factor: (Int, Int), c: (Int, Int)) {
  require a.1 > 0 and a.0 * b.1 == b.0 * a.1 and c.0 * a.1 * factor.1 == a.0 * c.1 * factor.0
  claim c.0 * (b.1 * factor.1) == b.0 * factor.0 * c.1
}

spec fn Survival.rounds_to(self, units: Int) -> Bool {
  units * @bottom.value()
    <= 10_000 * (@bottom.value() - @left * @top.value())
    < (units + 1) * @bottom.value()
}

// This rounds down, so that it reaches a whole percent just when the exact chance does.
fn Survival.chance_of_arrival(self) -> Chance {
  claim if @bottom.value() > 0 { @rounds_to(result.units) }

  scaled = @bottom.sub(@top.mul_int(@left)).mul_int(10_000)
  division = scaled.div_rem_floor(@bottom) else panic("the bottom is a product of positive counts")
  Chance.units(division.quotient.to_int() else panic("a chance is at most 1"))
}

proof fn same_rounding(survival: Survival, steps: [Step], units: Int) {
  require survival.is_after(steps) and survival.rounds_to(units)
  claim units == units_after(steps)

  equal_fractions_round_alike(
    (survival.left * survival.top.value(), survival.bottom.value()),
    (survivors(steps), population(steps)),
    units,
  )
}

proof fn equal_fractions_round_alike(a: (Int, Int), b: (Int, Int), units: Int) {
  require a.1 > 0 and b.1 > 0 and a.0 * b.1 == b.0 * a.1
  require units * a.1 <= 10_000 * (a.1 - a.0) < (units + 1) * a.1
  claim units == (10_000 * (b.1 - b.0)).floor_div(b.1)

  prove a.1 * (units * b.1) <= a.1 * (10_000 * (b.1 - b.0)) < a.1 * ((units + 1) * b.1)
}
