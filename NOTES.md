# Notes

## Rules that must always hold
1. Every value that I keep reads back exactly as I appended it, at the same index, whatever I take
   back or append later.
2. No correction is larger than my limit. If a stretch's values stray by at most j each way from one
   steady clock, and j is at least 1, none is over 10j either, whatever the limit.
3. A stretch is closed only when no step from its starting value keeps all its corrections within
   the limit.
4. A lookup gives the index of the nearest value, and the earlier index if it's halfway between two.
5. A value that isn't above the newest one that's kept is refused, and changes nothing. Any other is
   accepted, even one that I took back.
6. Taking back n values is refused just when n is negative or more than the size, and then nothing
   changes.
7. A slice, or every nth entry, has just the values that it would have in a plain list.
8. Every break is listed, and a gap takes in only intervals that are pauses, as README.md defines
   them.
9. In a grid, every value has exactly one slot, which gives back its index and value. Every other
   slot is lost and in exactly one dropout. Slot times strictly rise.
10. A grid depends only on the values and the period, never on the limit or where stretches end.
    After I append more, a new grid agrees with the old one on all its slots, dropouts and crowded
    values.
11. For every period that's accepted, a perfect clock whose stamps are rounded down, below 0 too,
    gets an exact count of lost samples, with nothing crowded.

## Other rules, which neither SPEC.md nor README.md gives
- A correction is measured from the start plus so many steps, rounded with halves going up. So 0,
  33, 67, 100 needs no corrections, and a slip of 1 can be taken for rounding, even with a limit
  of 0.
- The last stretch's step, and the kinds of the latest breaks, may change as values are appended or
  taken back.
- The rate on each side of a break is the mean interval, rounded up, of the nearest stretch that has
  three or more values, or of the last stretch if it has two, so that a slowdown shows early. If
  there's no such stretch at all, it's the interval between the two values before the break.
- A dropout inside a last stretch of two hides itself and the dropouts just before it from the
  breaks. So 0, 10, 20, 50, 90, 120, 170, 200, 100000 has three new rates and no gap, until more
  values come.
- Any two values fit one stretch, so a pause can fall inside a stretch of two. It's reported at the
  break that ends that stretch, and the gap's `from` and `to` then take it in.
- A target beyond either end of an axis, a view or a grid gets that end's index or slot.
- Taking back a value that has just started a stretch still takes constant time after refused calls,
  or after taking back 0.
- In a grid, the first value has slot 0, and a crowded value makes up for no loss.
