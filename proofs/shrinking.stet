// Why a stretch seldom changes its step. A step from the middle of a range lasts until the range
// has lost a fifth, and two fractions with small denominators can only be so close.

part of steps

// Whether `other` is at most 2^66 above it, less a fifth so many times.
spec fn Ratio.is_near(self, other: Ratio, shrinks: Int) -> Bool {
  opaque

  (other.numerator * @denominator - @numerator * other.denominator) * scale(shrinks)
    <= (1 << 68) * @denominator * other.denominator
}

// It grows by a quarter with each shrink.
spec fn scale(shrinks: Int) -> Int {
  claim result >= 4

  if shrinks <= 0 { 4 } else { 5 * scale(shrinks - 1) / 4 }
}

internal spec fn StepRange.has_shrunk(self, shrinks: Int) -> Bool {
  @low.ratio().is_near(@high.ratio(), shrinks)
}

// Whether the range will have shrunk so many times, once it no longer has this step.
internal spec fn StepRange.is_around(self, step: Step, shrinks: Int) -> Bool {
  @low.ratio().is_near(step.ratio(), shrinks) and step.ratio().is_near(@high.ratio(), shrinks)
}

// Whether each end of the outer range is within four fifths of that range from all of this one.
internal spec fn StepRange.is_central_in(self, outer: StepRange) -> Bool {
  every shrinks: Size {
    if outer.has_shrunk(shrinks) {
      outer.low.ratio().is_near(@high.ratio(), shrinks + 1)
        and @low.ratio().is_near(outer.high.ratio(), shrinks + 1)
    }
  }
}

// The most times that the range of a stretch of this size can have shrunk, which comes to 276, plus
// 8 for each bit in the size.
//
// The range starts under 2^66 wide. Its ends have denominators of at most 2 * size, so it's always
// at least 1 / (2 * size)^2 wide. That limits how often it can halve, and any four shrinks halve
// it.
internal spec fn most_shrinks(size: Int) -> Int {
  most_halvings = 66 + 2 * (halvings(size) + 1)
  4 * (most_halvings + 1)
}

internal proof fn a_new_range_is_around_its_steps(range: StepRange, step: Step) {
  require range.is_from_values(), range.contains(step.ratio())
  claim range.is_around(step, 0)

  a_range_is_around_its_steps(range, step, 0)
}

internal proof fn a_new_range_has_not_shrunk(range: StepRange) {
  require range.is_from_values()
  claim range.has_shrunk(0)
}

internal proof fn a_range_is_around_its_steps(range: StepRange, step: Step, shrinks: Int) {
  require range.has_shrunk(shrinks), range.contains(step.ratio())
  claim range.is_around(step, shrinks)

  (low, high) = (range.low.ratio(), range.high.ratio())
  inner_ends_are_near(low, low, step.ratio(), high, shrinks)
}

internal proof fn a_central_step_gains_a_shrink(range: StepRange, middle: StepRange, step: Step) {
  require middle.is_central_in(range), middle.contains(step.ratio())
  claim every shrinks: Size {
    if range.has_shrunk(shrinks) { range.is_around(step, shrinks + 1) }
  } by {
    (low, high) = (range.low.ratio(), range.high.ratio())
    inner_ends_are_near(low, low, step.ratio(), middle.high.ratio(), shrinks + 1)
  }
}

internal proof fn narrowing_stays_around(
  range: StepRange,
  kept: StepRange,
  step: Step,
  shrinks: Int,
) {
  require range.is_around(step, shrinks), kept.is_within(range)
  claim kept.is_around(step, shrinks)
  claim kept.contains(step.ratio()) or kept.has_shrunk(shrinks)

  (low, high, at) = (range.low.ratio(), range.high.ratio(), step.ratio())

  // A range that has lost the step lies wholly on one side of it.
  if at.is_below(kept.low.ratio()) {
    inner_ends_are_near(at, kept.low.ratio(), kept.high.ratio(), high, shrinks)
  } else if not at.is_below(kept.high.ratio()) {
    inner_ends_are_near(low, kept.low.ratio(), kept.high.ratio(), at, shrinks)
  }
}

internal proof fn a_range_seldom_shrinks(range: StepRange, size: Int, shrinks: Int) {
  require range.has_shrunk(shrinks), range.largest_denominator() <= 2 * size, shrinks >= 0
  claim shrinks < most_shrinks(size)

  // Two different fractions are at least 1 over the product of their denominators apart.
  prove scale(shrinks) <= (1 << 68) * range.low.denominator * range.high.denominator

  halvings_of_product(1 << 70, size * size)
  halvings_are_monotonic(scale(shrinks), (1 << 70) * (size * size))
  scale_doubles(shrinks)
}

proof fn scale_doubles(shrinks: Int) {
  require shrinks >= 0
  claim shrinks + 8 < 4 * halvings(scale(shrinks))

  if shrinks >= 4 {
    scale_doubles(shrinks - 4)

    // Losing a fifth four times leaves less than half.
    prove scale(shrinks) >= 2 * scale(shrinks - 4)
    halvings_are_monotonic(scale(shrinks - 4), scale(shrinks) / 2)
  }
}

proof fn halvings_of_product(a: Int, b: Int) {
  require a >= 0, b >= 0
  claim halvings(a * b) <= halvings(a) + halvings(b)

  halvings_of_rounded_product(a, b)
  halvings_are_monotonic(a * b, (a + 1) * b - 1 + if b == 0 { 1 } else { 0 })
}

proof fn halvings_of_rounded_product(a: Int, b: Int) {
  require a >= 0, b >= 0
  claim halvings((a + 1) * b - 1) <= halvings(a) + halvings(b)

  if a == 0 {
    halvings_are_monotonic(b - 1, b)
  } else {
    halvings_of_rounded_product(a / 2, b)
    if b > 0 {
      halvings_are_monotonic(((a + 1) * b - 1) / 2, (a / 2 + 1) * b - 1)
    }
  }
}

proof fn inner_ends_are_near(
  low: Ratio,
  inner_low: Ratio,
  inner_high: Ratio,
  high: Ratio,
  shrinks: Int,
) {
  require low.is_near(high, shrinks), not inner_low.is_below(low), not high.is_below(inner_high)
  claim inner_low.is_near(inner_high, shrinks)

  (reach, inner_reach) = (low.reach(scale(shrinks)), inner_low.reach(scale(shrinks)))
  prove not reach.is_below(high)
  prove not inner_reach.is_below(reach)
  order_is_transitive(inner_reach, high, reach)
}

// The greatest fraction that's near it, at this scale.
spec fn Ratio.reach(self, by_scale: Int) -> Ratio {
  require by_scale >= 1

  Ratio {
    numerator: @numerator * by_scale + (1 << 68) * @denominator,
    denominator: @denominator * by_scale,
  }
}

proof fn means_are_central(range: StepRange, a: Ratio, b: Ratio, near_a: Ratio, near_b: Ratio) {
  require not a.is_below(range.low.ratio()), not range.low.ratio().is_below(a)
  require not b.is_below(range.high.ratio()), not range.high.ratio().is_below(b)
  require a.denominator <= 2 * b.denominator, b.denominator <= 2 * a.denominator
  require near_a.numerator == 2 * a.numerator + b.numerator,
    near_a.denominator == 2 * a.denominator + b.denominator
  require near_b.numerator == 2 * b.numerator + a.numerator,
    near_b.denominator == 2 * b.denominator + a.denominator
  claim every shrinks: Size {
    if range.has_shrunk(shrinks) {
      range.low.ratio().is_near(near_b, shrinks + 1)
        and near_a.is_near(range.high.ratio(), shrinks + 1)
    }
  } by {
    cross = b.numerator * a.denominator - a.numerator * b.denominator
    four_fifths(cross, a.denominator, b.denominator, scale(shrinks), scale(shrinks + 1))
    four_fifths(cross, b.denominator, a.denominator, scale(shrinks), scale(shrinks + 1))
    prove a.is_near(near_b, shrinks + 1)
    prove near_a.is_near(b, shrinks + 1)
  }
}

proof fn four_fifths(cross: Int, a: Int, b: Int, before: Int, after: Int) {
  require 1 <= b <= 2 * a, 0 <= 4 * after <= 5 * before, cross * before <= (1 << 68) * a * b
  claim 2 * cross * after <= (1 << 68) * a * (2 * b + a)

  prove a * b <= 2 * a * a
}
