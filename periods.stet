// The time from one sample to the next, as the user knows it from their instrument.

import ./steps { Step }

// An exact fraction that's 1, or at least 2. Whole stamps are too coarse for one in between, where
// an interval of 2 may be one period or two.
pub type Period { pub readonly numerator: i128, pub readonly denominator: Int }
  where denominator >= 1 and (numerator == denominator or numerator >= 2 * i128(denominator))

// A period was refused because it or its denominator was below 1, or it was between 1 and 2.
pub data InvalidPeriod { numerator: i128, denominator: Int }

pub InvalidPeriod is Shown {
  fn text(self) -> Text {
    if @denominator < 1 { return "a period can't have a denominator of {@denominator}" }

    period = if @denominator == 1 { "{@numerator}" } else { "{@numerator}/{@denominator}" }
    if @numerator < @denominator { return "{period} can't be a period, since it's below 1" }

    "{period} is between 1 and 2, so this period needs finer stamps"
  }
}

// Makes a whole period, as in `Period(10)`, or a fractional one, as in `Period(100, 3)`.
pub fn Period.new(numerator: i128, denominator: Int = 1) -> Period fails InvalidPeriod {
  claim never panics
  claim succeeds
    == (1 <= denominator <= numerator and not (denominator < numerator < 2 * denominator))
  claim if succeeds {
    result.numerator == numerator and result.denominator == denominator
  }

  claim if fails InvalidPeriod(refusal) {
    refusal.numerator == numerator and refusal.denominator == denominator
  }

  if denominator < 1 or (numerator != denominator and numerator < 2 * i128(denominator)) {
    fail InvalidPeriod { numerator, denominator }
  }

  Period { numerator, denominator }
}

// Takes a step as the period. A stretch's step is refused only if it's between 1 and 2.
pub fn Period.from_step(step: Step) -> Period fails InvalidPeriod {
  claim never panics
  claim succeeds == (step.numerator == step.denominator or step.numerator >= 2 * step.denominator)
  claim if succeeds {
    result.numerator == step.numerator and result.denominator == step.denominator
  }

  Period(step.numerator, step.denominator)
}

// How many periods an interval is, to the nearest whole number. A half is rounded down.
internal fn Period.count_in(self, interval: i128) -> i128 {
  proved require 1 <= interval < 1 << 64
  claim never panics
  claim result == @rounded(interval)

  // This only just fits an i128, so the rounding goes by the remainder and doubles nothing.
  scaled = interval * @denominator
  whole = scaled / @numerator
  if scaled - whole * @numerator > @numerator / 2 { whole + 1 } else { whole }
}

// Whether every interval from the shortest to the longest counts as one period.
internal fn Period.is_one_throughout(self, shortest: i128, longest: i128) -> Bool {
  claim never panics
  claim result
    == (1 <= shortest <= longest < 1 << 64
      and every interval in shortest..=longest { @rounded(interval) == 1 })

  // Only intervals that two Ints could have can be counted.
  1 <= shortest <= longest < 1 << 64 and @count_in(shortest) == 1 and @count_in(longest) == 1
}

// The whole number of periods that's at most half a period short of the interval, and less than
// half a period over it.
internal spec fn Period.rounded(self, interval: Int) -> Int {
  opaque

  claim (2 * result - 1) * @numerator < 2 * interval * @denominator <= (2 * result + 1) * @numerator
  claim if interval >= 1 { 0 <= result <= interval }

  numerator: Int = @numerator
  (2 * interval * @denominator + numerator - 1).floor_div(2 * numerator)
}
