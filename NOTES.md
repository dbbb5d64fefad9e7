# Notes

## Open questions about the spec
- If the axis's first interval is a pause, the second has no earlier interval that wasn't one, and
  the rule for pauses doesn't say what it's compared with. It's taken not to be a pause, so 0, 50,
  70, 80, 90, 100 has a gap from 0 to 50 only. Otherwise one early dropout would turn a whole
  gradual change of speed after it into gaps.
- Rule 12 takes cutting off a fraction to mean rounding down, below 0 too. If stamps are cut toward
  0, an interval across 0 can be nearly 2 short, so with a period under 4 it can be miscounted. Such
  grids had to stay as they are.

## Rules that must always hold
1. Every value that I keep reads back exactly as I appended it, at the same index, whatever I take
   back or append later.
2. No correction is larger than my limit. If a stretch's values stray by at most j each way from one
   steady clock, and j is at least 1, none is over 10j either, whatever the limit.
3. A stretch is closed only when no step from its starting value keeps all its corrections within
   the limit.
4. A lookup gives the index of the nearest value, and the earlier index if it's halfway between two.
5. A value that isn't above the newest one that's kept is refused, and changes nothing. Any other is
   accepted, even one that I took back.
6. A slice, or every nth entry, has just the values that it would have in a plain list.
7. Every break is listed, and a gap takes in only intervals that are pauses, by the rule below.
8. In a grid, every value has exactly one slot, which gives back its index and value. Every other
   slot is lost and in exactly one dropout. Slot times strictly rise.
9. A grid depends only on the values and the period, never on the limit or where stretches end.
10. After I append more, a new grid agrees with the old one on all its slots, dropouts and crowded
    values.
11. Taking back n values is refused just when n is negative or more than the size, and then nothing
    changes.
12. For every period that's accepted, a perfect clock whose stamps have their fractions cut off gets
    an exact count of lost samples, with nothing crowded.

## Other rules that a user would notice
- "Rising" is strict, so a value can't repeat.
- A correction is measured from the start plus so many steps, rounded to the nearest whole number,
  with halves going up. So 0, 33, 67, 100 needs no corrections, and a slip of 1 can be taken for
  rounding, even with a limit of 0.
- A break is a gap if it has a pause, whatever the rate does. Any other break is a new rate, even a
  single value that came early.
- A pause is longer than the rates by more than twice the limit. Values that slip late by less than
  that give a new rate, if they give a break at all.
- A pause is also more than one and a half times the latest earlier interval that wasn't a pause.
  The axis's first interval is compared with its second. The interval between two stretches that
  each have three or more values is exempt from this.
- The last two values count as a rate, so that a slowdown shows early. A dropout between them hides
  itself and the dropouts just before it from the breaks: 0, 10, 20, 50, 90, 120, 170, 200, 100000
  has three new rates and no gap, until more values come.
- A dropout that fits a stretch isn't a break. With a limit of 0, the counter 0, 1, 2, 3, 4, 6, 7,
  8, 9 is one stretch with a step of 10/9.
- A stretch's step is one of those that fit, in lowest terms. If some need no corrections, it's the
  one of those with the smallest denominator. Otherwise it may differ from the true rate by as much
  as rule 2 allows.
- The last stretch's step, and the kinds of the latest breaks, may change as values are appended or
  taken back.
- The rate on each side of a break is the mean spacing, rounded up, of the nearest stretch that has
  three or more values, or of the last stretch if it has two. If there's no such stretch at all,
  it's the spacing of the two values before the break.
- Any two values fit one stretch, so a pause can fall inside a stretch of two. It's reported at the
  break that ends that stretch, and the gap's `from` and `to` then take it in.
- Evenly spaced dropouts look like a slower rate, and are reported as one.
- A target beyond either end of an axis or a view gets that end's index.
- An axis has room for 2^56 values, the most that a `Size` can count. Appending another panics.
- A negative limit, or an `n` below 1 for `every_nth`, is the caller's mistake and panics.
  `Limit.of` and `Stride.of` check a number from outside.

### Taking back
- Taking back the newest n values leaves the axis as if they had never been appended. So the stretch
  that has the newest kept value is open again, and its step and corrections go by its kept values.
- Taking back 0 changes nothing. Taking back all leaves an empty axis with the same limit.
- A refusal is a failure that gives n and the size.
- The stretches before the one that has the newest kept value stay as they were, and the time
  doesn't grow with the values in them.
- If the value that was last appended started a stretch, taking back just that value takes time that
  doesn't grow with the axis. Refused calls and taking back 0 in between make no difference. An axis
  keeps a small, fixed amount for this, and nothing for each stretch or value.

### Grids
- A grid has one slot for each sample that should have come at a given period, from the first value
  to the last. A view's grid comes from the view's own values, and uses its indexes.
- A period is a whole number, a fraction or a stretch's step. One below 1 is refused, and so is a
  fraction whose denominator is 0 or negative, and one above 1 and below 2, which needs finer
  stamps. A grid of more than 2^63 - 1 slots is refused too. Each refusal is a failure that says
  what's wrong.
- The first value has slot 0. Each interval is n periods, to the nearest whole number, with halves
  going down. If n is 2 or more, it's a dropout that loses n - 1 slots. If n is 0, the later value
  is crowded: it still takes the next slot, and makes up for no loss.
- A filled slot's time is its value. A dropout's lost slots divide its interval into n equal parts,
  and each time is rounded to the nearest whole number, with halves going up.
- The nearest slot may be a lost one. It's the earlier of a tie, and a target beyond either end gets
  that end. With no values there are no slots, and no nearest one.
- An index or a slot that's out of range gets none, which can be told from a lost slot.
- A grid's memory grows only with its dropouts and crowded values, and no lookup walks through the
  dropouts. Making one doesn't read through a stretch whose step and largest correction rule out
  both.
