// Lemmas for the claims in open_stretches.stet.

part of stretches

internal proof fn step_is_simplest(open: OpenStretch) {
  claim open.stretch.has_simplest_step()

  other_steps_fit_no_better(open.stretch.given, 0)
  unfold open.stretch.has_simplest_step()
}

proof fn one_more_value(values: [Int], value: Int, limit: Int) {
  require values.size >= 1
  claim every step: Ratio {
    fits(values + [value], step, limit)
      == (fits(values, step, limit) and step.ends_near(values.size, value - values[0], limit))
  }
}

// If a step outside `all_steps` fits, then so does 1, which is inside.
proof fn other_steps_fit_no_better(values: [Int], limit: Int) {
  require is_rising(values), 0 <= limit < 1 << 63
  require every value in values { -(1 << 63) <= value < 1 << 63 }
  claim every step: Ratio {
    if fits(values, step, limit) and not steps.all_steps.contains(step) {
      fits(values, steps.unit_step.ratio(), limit)
    }
  } by {
    prove every k in 0..values.size {
      steps.unit_step.ratio().ends_near(k, values[k] - values[0], limit)
    } by {
      steps.other_steps_are_no_better(step, k, values[k] - values[0], limit)
    }
  }
}
