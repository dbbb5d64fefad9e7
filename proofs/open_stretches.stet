// Lemmas for the claims in open_stretches.stet and fitting_steps.stet.

part of stretches

internal proof fn step_is_simplest(open: OpenStretch) {
  claim open.stretch.has_simplest_step()

  other_steps_fit_no_better(open.stretch.given, 0)
}

// A step is only given up once it's no longer allowed, or while there has been no early refit.
// Either way, the allowed steps have by then lost a fifth for each early refit.
proof fn narrowing_keeps_refits_rare(open: OpenStretch, kept: StepRange) {
  spec refits = open.fit.refits
  spec step = open.stretch.current_step
  spec size = open.stretch.given.size

  require kept.is_within(open.fit.fitting.allowed), kept.is_from_values()

  claim refits.are_rare(size + 1, step, kept)
  claim if not kept.contains(step.ratio()) or refits.early == 0 { kept.has_shrunk(refits.early) }

  steps.narrowing_stays_around(open.fit.fitting.allowed, kept, step, refits.early)
  halvings_are_monotonic(size, size + 1)

  // Before the first early refit, the range needn't have lost anything.
  steps.a_new_range_has_not_shrunk(kept)
}

// An allowed step keeps the next value within the limit, along with all those before it.
proof fn an_allowed_step_fits(fitting: FittingSteps, stretch: Stretch, value: Int, limit: Int) {
  spec step = stretch.current_step.ratio()
  spec correction = value - stretch.start - step.rounded(stretch.given.size)

  require stretch.given.size >= 1, stretch.given[0] == stretch.start, limit >= 0
  require fitting.are_for(stretch.given + [value], limit), fitting.allowed.contains(step)

  claim -limit <= correction <= limit and stretch.corrections.largest <= limit
  claim if fitting.exact is none { correction != 0 or stretch.corrections.largest > 0 }

  one_more_value(stretch.given, value, limit)
  one_more_value(stretch.given, value, 0)
}

proof fn one_more_value(values: [Int], value: Int, limit: Int) {
  require values.size >= 1
  claim every step: Ratio {
    fits(values + [value], step, limit)
      == (fits(values, step, limit) and step.ends_near(values.size, value - values[0], limit))
  }
}

// If a step outside `all_steps` fits, then so does 1, which is inside.
proof fn other_steps_fit_no_better(values: [Int], limit: Int) {
  require is_rising(values), 0 <= limit < 1 << 63
  require every value in values { -(1 << 63) <= value < 1 << 63 }
  claim every step: Ratio {
    if fits(values, step, limit) and not steps.all_steps.contains(step) {
      fits(values, steps.unit_step.ratio(), limit)
    }
  } by {
    prove every k in 0..values.size {
      steps.unit_step.ratio().ends_near(k, values[k] - values[0], limit)
    } by {
      steps.other_steps_are_no_better(step, k, values[k] - values[0], limit)
    }
  }
}
