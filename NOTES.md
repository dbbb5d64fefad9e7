# Notes

## Open questions about the spec
- **May a value repeat?** "Rising" is taken strictly, so a value that isn't above the last is
  refused.
- **What is a correction measured from, when the step is a fraction?** From the start plus so many
  steps, rounded to the nearest whole number, with halves going up. So 0, 33, 67, 100 needs no
  corrections. It follows that a slip of 1 can be taken for rounding, even with a limit of 0.
- **What is a break that's both a gap and a new rate, or neither?** The spec gives two kinds. A
  break is a gap if time is missing there, whatever the rate does, since that's the costlier one to
  overlook. Any other break is a new rate, even a single value that came early.

## Rules that must always hold
1. Every value reads back exactly as I appended it, whatever I append later.
2. No correction is larger than my limit.
3. A stretch is closed only when no step from its starting value keeps all its corrections within
   the limit.
4. A lookup gives the index of the nearest value, and the earlier index if it's halfway between two.
5. A value that doesn't rise is refused, and changes nothing. Any other is accepted.
6. A slice, or every nth entry, has just the values that it would have in a plain list.
7. Every break is listed, and one that's called a gap really has a pause in it.
