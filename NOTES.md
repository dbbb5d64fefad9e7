# Notes

## Open questions about the spec
- **May a value repeat?** "Rising" is taken strictly, so a value that isn't above the last is
  refused.
- **What is a correction measured from, when the step is a fraction?** From the start plus so many
  steps, rounded to the nearest whole number, with halves going up. So 0, 33, 67, 100 needs no
  corrections. It follows that a slip of 1 can be taken for rounding, even with a limit of 0.
- **What is a break that's both a gap and a new rate, or neither?** The spec gives two kinds. A
  break is a gap if time is missing there, whatever the rate does, since that's the costlier one to
  overlook. Any other break is a new rate, even a single value that came early.
- **How long must a pause be to count as a gap?** Longer than the rates by more than twice the
  limit, since the values at its two ends may each be off by the limit. So values that slip late by
  less than that give a new rate, if they give a break at all.
- **Should the last two values count as a rate?** They do, so that a slowdown shows early. But if
  there's a dropout between them, it hides itself and the dropouts just before it: 0, 10, 20, 50,
  90, 120, 170, 200, 100000 has three new rates and no gap, until more values come. The alternative
  is to wait for a third value, and call each slowdown a gap until then.
- **Should a dropout that fits a stretch be listed?** It isn't, since the spec keeps that stretch
  open. With a limit of 0, the counter 0, 1, 2, 3, 4, 6, 7, 8, 9 is one stretch with a step of 10/9.
  The alternative is to measure corrections from the unrounded step, which would make 0, 33, 67, 100
  need them.

## Rules that must always hold
1. Every value reads back exactly as I appended it, whatever I append later.
2. No correction is larger than my limit.
3. A stretch is closed only when no step from its starting value keeps all its corrections within
   the limit.
4. A lookup gives the index of the nearest value, and the earlier index if it's halfway between two.
5. A value that doesn't rise is refused, and changes nothing. Any other is accepted.
6. A slice, or every nth entry, has just the values that it would have in a plain list.
7. Every break is listed, and one that's called a gap really has a pause in it.

## Other rules that a user would notice
- A stretch's step is one of those that fit, in lowest terms. If some need no corrections, it's the
  one of those with the smallest denominator. Otherwise it may differ slightly from the true rate.
- The last stretch's step, and the kinds of the latest breaks, may change as values are appended.
- The rate on each side of a break is the mean spacing, rounded up, of the nearest stretch that has
  three or more values, or of the last stretch if it has two. If there's no such stretch at all,
  it's the spacing of the two values before the break.
- Any two values fit one stretch, so a pause can fall inside a stretch of two. It's reported at the
  break that ends that stretch, and the gap's `from` and `to` then take it in.
- Evenly spaced dropouts look like a slower rate, and are reported as one.
- A target beyond either end of an axis or a view gets that end's index.
- An axis has room for 2^56 values, the most that a `Size` can count. Appending another panics.
- A negative limit, or an `n` below 1 for `every_nth`, is the caller's mistake and panics.
  `Limit.of` and `Stride.of` check a number from outside.
