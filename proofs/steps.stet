// Lemmas for the claims in steps.stet.

part of steps

spec fn Ratio.is_between(self, low: Ratio, high: Ratio, includes_low: Bool) -> Bool {
  if includes_low {
    not @is_below(low) and @is_below(high)
  } else {
    low.is_below(self) and not high.is_below(self)
  }
}

spec fn Ratio.is_simplest(self, low: Ratio, high: Ratio, includes_low: Bool) -> Bool {
  @is_between(low, high, includes_low) and every other: Ratio {
    if other.is_between(low, high, includes_low) { @is_as_simple_as(other) }
  }
}

spec fn whole_ratio(whole: Int) -> Ratio { Ratio { numerator: whole, denominator: 1 } }

// `whole + 1 / self`
spec fn Ratio.under(self, whole: Int) -> Ratio {
  require @numerator >= 1

  Ratio { numerator: whole * @numerator + @denominator, denominator: @numerator }
}

// `1 / (self - whole)`
spec fn Ratio.inside(self, whole: Int) -> Ratio {
  require @numerator > whole * @denominator

  Ratio { numerator: @denominator, denominator: @numerator - whole * @denominator }
}

// This at least halves with each term of a continued fraction.
spec fn Ratio.area(self) -> Int { @numerator * @denominator }

// The fraction that starts with these terms, and goes on with those of `rest`.
spec fn Terms.completed(self, rest: Ratio) -> Ratio {
  require rest.numerator >= 1

  Ratio {
    numerator: @numerator * rest.numerator + @earlier_numerator * rest.denominator,
    denominator: @denominator * rest.numerator + @earlier_denominator * rest.denominator,
  }
}

spec fn Terms.are(self, earlier: Terms, term: Int) -> Bool {
  @numerator == term * earlier.numerator + earlier.earlier_numerator
    and @denominator == term * earlier.denominator + earlier.earlier_denominator
    and @earlier_numerator == earlier.numerator
    and @earlier_denominator == earlier.denominator
}

// Whether the simplest fraction between `low` and `high` completes the range's simplest one.
spec fn Terms.lead_to(self, range: StepRange, low: Ratio, high: Ratio, includes_low: Bool) -> Bool {
  every rest: Ratio {
    if rest.numerator >= 1 and rest.is_simplest(low, high, includes_low) {
      @completed(rest).is_simplest(range.low.ratio(), range.high.ratio(), includes_low: true)
    }
  }
}

proof fn whole_part_is_least(low: Ratio, high: Ratio, includes_low: Bool, whole: Int) {
  require whole >= 0, whole * low.denominator <= low.numerator
  claim every other: Ratio {
    if other.is_between(low, high, includes_low) {
      other.numerator >= whole
        and (other.numerator > whole or (includes_low and whole * low.denominator == low.numerator))
    }
  }
}

proof fn terms_compose(terms: Terms, longer: Terms, whole: Int, rest: Ratio) {
  require whole >= 1, rest.numerator >= 1, longer.are(terms, whole)
  claim longer.completed(rest) == terms.completed(rest.under(whole))
}

proof fn terms_still_lead(
  range: StepRange,
  terms: Terms,
  longer: Terms,
  low: Ratio,
  high: Ratio,
  includes_low: Bool,
  whole: Int,
) {
  require whole >= 1,
    low.numerator > whole * low.denominator,
    high.numerator > whole * high.denominator
  require longer.are(terms, whole), terms.lead_to(range, low, high, includes_low)
  claim longer.lead_to(range, high.inside(whole), low.inside(whole), not includes_low)

  prove every rest: Ratio {
    if rest.numerator >= 1
        and rest.is_simplest(high.inside(whole), low.inside(whole), not includes_low) {
      longer.completed(rest).is_simplest(range.low.ratio(), range.high.ratio(), includes_low: true)
    }
  } by {
    reciprocal_is_simplest(rest, low, high, includes_low, whole)
    terms_compose(terms, longer, whole, rest)
  }
}

proof fn reciprocal_is_simplest(
  rest: Ratio,
  low: Ratio,
  high: Ratio,
  includes_low: Bool,
  whole: Int,
) {
  require whole >= 1,
    low.numerator > whole * low.denominator,
    high.numerator > whole * high.denominator
  require rest.numerator >= 1,
    rest.is_simplest(high.inside(whole), low.inside(whole), not includes_low)
  claim rest.under(whole).is_simplest(low, high, includes_low)

  prove every other: Ratio {
    if other.is_between(low, high, includes_low) { rest.under(whole).is_as_simple_as(other) }
  } by {
    order_is_transitive(whole_ratio(whole), low, other)
    prove rest.is_as_simple_as(other.inside(whole))
  }
}

proof fn last_term_is_simplest(high: Ratio, whole: Int, last: Int, low: Ratio) {
  require whole >= 1,
    low.numerator == whole * low.denominator,
    high.numerator > whole * high.denominator
  require last == high.denominator.ceil_div(high.numerator - whole * high.denominator)
  claim last >= 1 and whole_ratio(last).under(whole).is_simplest(low, high, includes_low: false)

  high_rest = high.numerator - whole * high.denominator
  prove (last - 1) * high_rest < high.denominator <= last * high_rest
  found = whole_ratio(last).under(whole)
  prove every other: Ratio {
    if other.is_between(low, high, includes_low: false) { found.is_as_simple_as(other) }
  } by {
    prove other.denominator * high_rest >= high.denominator
  }
}

internal proof fn rounded_reaches(step: Ratio, count: Int, distance: Int) {
  claim (step.rounded(count) >= distance)
    == (2 * step.numerator * count >= (2 * distance - 1) * step.denominator)
}

// Rounding its two ends changes the length of some steps by less than 1.
internal proof fn rounding_moves_by_under_one(
  step: Ratio,
  end: Int,
  count: Int,
  least: Int,
  most: Int,
) {
  require least * step.denominator <= step.numerator * count <= most * step.denominator
  claim least <= step.rounded(end) - step.rounded(end - count) <= most
}

proof fn order_is_transitive(a: Ratio, b: Ratio, c: Ratio) {
  claim if a.is_below(b) and not c.is_below(b) { a.is_below(c) }
  claim if not b.is_below(a) and b.is_below(c) { a.is_below(c) }
}

proof fn means_are_in_order(a: Ratio, b: Ratio, near_a: Ratio, near_b: Ratio) {
  require a.is_below(b)
  require near_a.numerator == 2 * a.numerator + b.numerator,
    near_a.denominator == 2 * a.denominator + b.denominator
  require near_b.numerator == 2 * b.numerator + a.numerator,
    near_b.denominator == 2 * b.denominator + a.denominator
  claim a.is_below(near_a) and near_a.is_below(near_b) and near_b.is_below(b)
}

// If b is `whole + 1 / inner`, then comparing it with a is like comparing `inner` with the
// reciprocal of `a - whole`, the other way around.
proof fn reciprocals_swap_order(a: Ratio, b: Ratio, whole: Int, inner: Ratio) {
  require b.numerator == whole * inner.numerator + inner.denominator,
    b.denominator == inner.numerator
  claim b.numerator * a.denominator - a.numerator * b.denominator
    == a.denominator * inner.denominator - inner.numerator * (a.numerator - whole * a.denominator)
}

// A step that's outside `all_steps` does no better than a step of 1 does, for rising Ints.
internal proof fn other_steps_are_no_better(step: Ratio, count: Int, distance: Int, limit: Int) {
  require not all_steps.contains(step), step.ends_near(count, distance, limit)
  require 0 <= count <= distance < 1 << 64, limit < 1 << 63
  claim unit_step.ratio().ends_near(count, distance, limit) or count == 0

  rounded_reaches(step, count, count + 1)
  rounded_reaches(step, count, 1 << 66)
}

// A range's high end is at most `too_far`, whose denominator is that of any new low end.
proof fn ends_stay_small(range: StepRange, low: Ratio, high: Ratio, too_far: Ratio) {
  require range.is_from_values(), too_far.numerator <= 1 << 66
  require low.denominator == range.low.denominator or low.denominator == too_far.denominator
  require not too_far.is_below(high), not range.high.ratio().is_below(high)
  claim high.numerator * low.denominator <= (1 << 66) * high.denominator

  order_is_transitive(
    Ratio { numerator: 1 << 66, denominator: low.denominator },
    high,
    range.high.ratio(),
  )
}

internal proof fn halvings_are_monotonic(smaller: Int, larger: Int) {
  require smaller <= larger
  claim halvings(smaller) <= halvings(larger)

  if smaller > 0 { halvings_are_monotonic(smaller / 2, larger / 2) }
}

proof fn area_is_bounded(step: Ratio) {
  require step.is_bounded()
  claim halvings(step.area()) <= 127

  halvings_of_power(step.area(), 127)
}

proof fn halvings_of_power(number: Int, bits: Int) {
  require bits >= 0, number < 1 << bits
  claim halvings(number) <= bits

  if number > 0 { halvings_of_power(number / 2, bits - 1) }
}

proof fn area_is_halved(step: Ratio, whole: Int) {
  require whole >= 1, whole * step.denominator < step.numerator <= (whole + 1) * step.denominator
  claim halvings(step.inside(whole).area()) < halvings(step.area())

  // A remainder is at most half of the number that was divided.
  prove 2 * step.inside(whole).denominator <= step.numerator

  halvings_are_monotonic(step.inside(whole).area(), step.area() / 2)
}
