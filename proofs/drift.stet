// Why watching for drift keeps every correction within ten times the jitter.

part of stretches

proof fn ten_is_within_ten_jitters(values: [Int], amount: Int) {
  claim if amount <= 10 { is_within_ten_jitters(amount, values) }
}

// An append keeps the corrections near the jitter, because the step met a value lately, or they got
// no larger, or the limit is itself that small.
proof fn drift_stays_small(
  before: OpenStretch,
  after: Stretch,
  drift: DriftWatch,
  allowed: StepRange,
  value: Int,
) {
  spec count = before.stretch.given.size
  spec is_out_of_reach = not can_end_at(allowed, count, value - before.stretch.start)

  require after.given == before.stretch.given + [value], after.is_sound(before.limit)
  require every step: Ratio {
    allowed.contains(step)
      == (steps.all_steps.contains(step) and fits(after.given, step, before.limit))
  }

  require if drift is :watching(position) {
    position <= count
      and after.correction(position) == 0
      and (count <= 2 * position
        or after.corrections.largest <= before.stretch.corrections.largest
        or is_out_of_reach)
  } else {
    is_out_of_reach
      or if before.fit.drift is :watching(position) {
        count <= 2 * position and not allowed.contains(before.stretch.current_step.ratio())
      } else {
        true
      }
  }

  claim after.is_near_every_clock()
  claim drift is :watching(_) or is_within_ten_jitters(before.limit, after.given)

  largest = after.corrections.largest
  more_values_rule_out_clocks(before.stretch.given, value, before.stretch.corrections.largest)
  more_values_rule_out_clocks(before.stretch.given, value, before.limit)
  smaller_is_within(after.given, before.stretch.corrections.largest, largest)
  smaller_is_within(after.given, before.limit, largest)
  a_limit_that_rules_out_the_last_value_is_tight(after.given, allowed, before.limit)
  if drift is :watching(position) {
    a_met_stretch_is_near(after, position)
  } else if before.fit.drift is :watching(position) {
    step = before.stretch.current_step.ratio()
    if not is_out_of_reach {
      steps.rounded_reaches(step, position, 1 << 64)
      prove steps.all_steps.contains(step)
      prove not fits(after.given, step, before.limit)
      a_met_step_bounds_the_jitter(after.given, step, position, before.limit)
    }
  }
}

proof fn smaller_is_within(values: [Int], amount: Int, smaller: Int) {
  claim if smaller <= amount and is_within_ten_jitters(amount, values) {
    is_within_ten_jitters(smaller, values)
  }
}

proof fn more_values_rule_out_clocks(values: [Int], value: Int, amount: Int) {
  claim if is_within_ten_jitters(amount, values) { is_within_ten_jitters(amount, values + [value]) }
}

proof fn a_met_stretch_is_near(stretch: Stretch, met: Int) {
  require stretch.given.size >= 1, stretch.given[0] == stretch.start
  claim if 1 <= met < stretch.given.size <= 2 * met + 1 and stretch.correction(met) == 0 {
    stretch.is_near_every_clock()
  }

  largest = stretch.corrections.largest
  a_met_step_bounds_the_jitter(stretch.given, stretch.current_step.ratio(), met, largest)
}

proof fn a_limit_that_rules_out_the_last_value_is_tight(
  values: [Int],
  allowed: StepRange,
  limit: Int,
) {
  spec last = values.size - 1

  require last >= 1, is_rising(values), values[last] - values[0] < 1 << 64
  require every step: Ratio {
    allowed.contains(step) == (steps.all_steps.contains(step) and fits(values, step, limit))
  }

  claim can_end_at(allowed, last, values[last] - values[0]) or is_within_ten_jitters(limit, values)

  step = Ratio { numerator: values[last] - values[0], denominator: last }
  prove every k in 0..values.size { values[k] - values[0] >= k }
  steps.rounded_reaches(step, last, step.numerator)
  steps.rounded_reaches(step, last, step.numerator + 1)
  a_met_step_bounds_the_jitter(values, step, last, limit)
}

// If a step ends at a value that's at least halfway along, only jitter can take others far from it.
proof fn a_met_step_bounds_the_jitter(values: [Int], step: Ratio, met: Int, amount: Int) {
  claim if 1 <= met < values.size <= 2 * met + 1
      and step.rounded(met) == values[met] - values[0]
      and not fits(values, step, amount - 1) {
    is_within_ten_jitters(amount, values)
  } by {
    prove every clock: SteadyClock, jitter: Int {
      if jitter >= clock.scale and clock.could_give(values, jitter) {
        amount * clock.scale <= 10 * jitter
      }
    } by {
      prove every k in 0..values.size {
        (values[k] - values[0] - step.rounded(k)).abs() * clock.scale <= 10 * jitter
      } by {
        one_value_is_near(
          clock,
          jitter,
          step,
          met,
          k,
          values[met] - values[0],
          values[k] - values[0],
        )
      }
    }
  }
}

proof fn one_value_is_near(
  clock: SteadyClock,
  jitter: Int,
  step: Ratio,
  met: Int,
  k: Int,
  at_met: Int,
  at_k: Int,
) {
  require met >= 1, 0 <= k <= 2 * met, step.rounded(met) == at_met, jitter >= clock.scale
  require (at_met * clock.scale - met * clock.period).abs() <= 2 * jitter
  require (at_k * clock.scale - k * clock.period).abs() <= 2 * jitter
  claim (at_k - step.rounded(k)).abs() * clock.scale <= 10 * jitter

  on_step = step.rounded(k)

  // The values stay near the line from the start through the value that's met.
  near_one_line(met, k, at_met, at_k, clock.period, clock.scale, 2 * jitter)

  // A step's rounding strays from its own line as jitter does from the clock's.
  near_one_line(met, k, at_met, on_step, step.numerator, step.denominator, step.denominator)
  prove (met * on_step - k * at_met).abs() <= 3 * met
  prove (met * on_step - k * at_met).abs() * clock.scale <= 3 * met * jitter
  prove met * ((at_k - on_step) * clock.scale) <= met * (9 * jitter)
  prove met * ((on_step - at_k) * clock.scale) <= met * (9 * jitter)
}

// Two points that are each within `error / scale` of a line through 0 are nearly in line with 0.
proof fn near_one_line(m: Int, k: Int, at_m: Int, at_k: Int, slope: Int, scale: Int, error: Int) {
  require 0 <= k <= 2 * m, scale >= 1
  require (at_m * scale - m * slope).abs() <= error, (at_k * scale - k * slope).abs() <= error
  claim (m * at_k - k * at_m).abs() * scale <= 3 * m * error

  prove -k * error <= k * (at_m * scale - m * slope) <= k * error
}
