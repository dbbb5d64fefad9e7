// Every step that fits a growing stretch, and not just the one in use. With those at hand, whether
// another value fits takes two comparisons.

part of stretches

type FittingSteps {
  // The steps that keep every correction within the limit.
  allowed: StepRange = steps.all_steps,
  // The steps that need no corrections at all, while there are any.
  exact: StepRange? = steps.all_steps,
}

// Keeps the steps that also fit the stretch's next value. Returns false, and changes nothing, if
// none would be allowed.
inline fn FittingSteps.narrow(edit self, stretch: Stretch, value: Int, limit: Int) -> Bool {
  spec longer = stretch.given + [value]

  proved require stretch.is_sound(limit), value > stretch.given[stretch.given.size - 1]
  proved require @are_for(stretch.given, limit)

  claim never panics
  claim if result {
    @are_for(longer, limit) and @allowed.is_within(old @allowed)
  } else {
    identical(self, old self) and no_step_fits(longer, limit)
  }

  claim @exact is none or old @exact is not none
  claim result or stretch.given.size >= 2

  count = stretch.size()
  distance = i128(value) - stretch.start
  proof one_more_value(stretch.given, value, limit)
  proof one_more_value(stretch.given, value, 0)
  @allowed = @allowed.narrowed(count, distance, limit) else {
    proof other_steps_fit_no_better(longer, limit)
    return false
  }

  if @exact is some(exact) { @exact = exact.narrowed(count, distance, 0) }
  true
}

// The claims are written in terms of these definitions.

// Whether they're just the steps that fit these values, out of all those worth trying.
spec fn FittingSteps.are_for(self, values: [Int], limit: Int) -> Bool {
  are_all_that_fit(@allowed, values, limit)
    and @allowed.largest_denominator() <= 2 * values.size
    and if @exact is some(exact) {
      are_all_that_fit(exact, values, 0)
    } else {
      every step: Ratio {
        not (steps.all_steps.contains(step) and fits(values, step, 0))
      }
    }
}

spec fn are_all_that_fit(range: StepRange, values: [Int], limit: Int) -> Bool {
  range.is_from_values() and every step: Ratio {
    range.contains(step) == (steps.all_steps.contains(step) and fits(values, step, limit))
  }
}
