# regularaxis

This Stet package stores a rising list of whole numbers that are nearly evenly spaced, such as an
instrument's timestamps. They usually take a few bits each, and they read back exactly. You can get
the value at an index, find the index that's nearest a time, see where the instrument paused or
changed speed, and count the samples that it lost.

The list is called an **axis**, and it groups its values into **stretches**. A stretch has a start
and a **step**, which may be a fraction. A value that's a little off the step gets a small
**correction**, which is never larger than the **limit** that you choose. When no step would keep
the next value within the limit, a new stretch starts, and that place is a **break**.

## Getting started
In your Stet project, run `stet add PATH/TO/regularaxis lab/regularaxis`. Then save this program as
src/main.stet, and run it with `stet run`. The comments show what it prints.

```stet
import lab/regularaxis { Axis }

fn main() {
  var axis = Axis(limit: 2)  // No correction may be larger than 2.
  for time in [0, 101, 199, 300, 700, 800, 900, 950, 1000, 1050] { axis.append(time) }

  if axis.get(2) is some(time) { Console.print("{time}") }          // 199
  if axis.nearest(750) is some(index) { Console.print("{index}") }  // 4, the earlier of a tie
  if axis.slice(3, 6) is some(part) { Console.print("{part.values()}") }  // [300, 700, 800]
  Console.print("{axis.every_nth(4).values()}")                           // [0, 700, 1000]

  for found in axis.breaks() {
    match found.kind {
      :gap(gap) => Console.print("a gap from {gap.from} to {gap.to}")  // a gap from 300 to 700
      :new_rate => Console.print("a new rate at index {found.index}")  // a new rate at index 7
    }
  }
}
```

For a longer example, run `stet run demo/main.stet` in this package's folder.

## Choosing the limit
**If values stray by up to j each way from their true times, use a limit of 2j,** since a stretch's
first value strays too. This straying is called jitter, and cutting off a timestamp's fraction
counts toward it.

With a smaller limit, jitter causes breaks. A much larger one doesn't let the step wander: if a
stretch's values stray by at most j from one steady clock, and j is at least 1, no correction is
over 10j. But it does let a change of speed into the stretch, or a dropout, where samples were lost.
Both count as straying.

For breaks to show dropouts, the step has to be at least five times the limit, plus 2. Otherwise a
dropout may be held as corrections or pass for a fractional step, and then it's called a new rate or
isn't listed at all. For example, even with a limit of 0, the counter 0, 1, 2, 3, 4, 6, 7, 8, 9 is
one stretch with a step of 10/9.

## Using an axis
| Call | What it does |
|-|-|
| `Axis(limit)`, `Axis.of(values, limit)` | Makes an axis that's empty, or has these values. |
| `append(value)` | Adds any Int that's above the last. Otherwise it fails with `NotRising`. |
| `take_back(n)` | Removes the newest n values. If n is negative or over the size, it fails with `CannotTakeBack`. |
| `size`, `last`, `limit` | Give the number of values, the last of them, and the limit. |
| `get(index)` | Returns the value at an index, or none. |
| `nearest(target)` | Returns the index of the nearest value, or none if there are no values. |
| `count_below(target)` | Counts the values that are below the target. Use it to slice by time. |
| `slice(start, end)` | Returns a view from `start` up to but not including `end`, or none if they're out of range. |
| `every_nth(n)` | Returns a view of the entries at 0, n, 2n and so on. |
| `values()` | Copies the values into a list. |
| `stretches()` | Lists the stretches. Each has a `first_index`, `start`, `size()`, `step()` and `largest_correction()`. |
| `breaks()` | Lists the index at which each later stretch starts, with `:gap(pause)` or `:new_rate`. |
| `grid(period)` | Makes a slot for each sample that should have come. Use it to count lost samples. |

A `View` borrows the axis and copies nothing. It has `size`, `get`, `nearest`, `count_below`,
`slice`, `every_nth`, `values` and `grid`, all in its own indexes. `view()` views the whole axis.

## Gaps and new rates
A break is a **gap** if it has a pause, and otherwise a **new rate**. A pause is an interval that's
- longer than the rates on both sides of the break, by more than twice the limit, and
- more than one and a half times the latest earlier interval that wasn't a pause. The axis's first
  interval is compared with its second, and if the first is a pause, the second isn't one. The
  interval between two stretches that each have three or more values is exempt from this second
  test.

So a gradual change of speed gives new rates. Two dropouts in quick succession may be listed as one
gap, with a lone value inside it.

The values can't always settle what happened, so to count losses, use a grid. With a limit of 0:
- The top of a sharp slowdown can pass for a gap. The values 0, 10, 20, 34, 56, 70, 80, 90 have one
  from 34 to 56.
- So can one stray stamp. The values 0, 10, 20, 26, 40, 50, 60 have a gap from 26 to 40.
- Two dropouts at the very start can pass for a new rate, as in 0, 20, 50, 60, 70, 80.
- Evenly spaced dropouts look like a slower rate, and are reported as one.

## Counting lost samples
Breaks can't say how many samples were lost, but a grid can, given the instrument's period. It has
one slot for each sample that should have come, from the first value to the last.

```stet
import lab/regularaxis { Axis, Period }

fn main() {
  axis = Axis.of([0, 33, 66, 166, 200], limit: 2)
  grid = axis.grid(Period(100, 3))  // The period is 100/3.
  Console.print("{grid.lost} of {grid.size} samples were lost")  // 2 of 7
  if not grid.crowded().is_empty() { Console.print("check the period and the stamps") }

  for dropout in grid.dropouts() {
    Console.print("{dropout.lost} between {dropout.from} and {dropout.to}")  // 2 between 66 and 166
  }

  if grid.nearest(140) is some(slot) and grid.get(slot) is some(found) {
    match found.kind {
      :filled(index) => Console.print("slot {slot} has the value at index {index}")
      :lost => Console.print("slot {slot} was due at {found.time}")  // slot 4 was due at 133
    }
  }
}
```

Each interval between neighboring values is rounded to n periods, with halves going down. If n is 2
or more, it's a **dropout** that loses n - 1 slots, whose times divide it equally, with halves going
up. If n is 0, the later value is **crowded**. It still takes the next slot, and warns of a stray
stamp or a wrong period.

**The count is right when the period is true and stamps stray by under a quarter of it.** It's also
right for a perfect clock whose stamps are rounded down, with any period that's accepted. The axis's
limit makes no difference. If the speed changes, make a grid from a slice for each speed.

**Cutting off a stamp's fraction has to round it down, below 0 too.** Stamps that are cut toward 0
can be miscounted across 0, if the period is under 4. For example, ticks at -4.9, -2.9 and so on up
to 5.1 become -4, -2, 0, 1, 3, 5, and a grid with period 2 then calls the 1 crowded.

**A period above 1 and below 2 is refused,** since an interval of 2 may then be one period or two.
It needs finer stamps, such as microseconds and not milliseconds for an 800 Hz instrument.

| Call | What it does |
|-|-|
| `Period(10)`, `Period(100, 3)` | Makes a period. If it or its denominator is below 1, or it's between 1 and 2, this fails with `InvalidPeriod`. |
| `Period.from_step(step)` | Makes a period from a stretch's step, and refuses the same ones. |
| `grid(period)` | Makes a grid, or fails with `TooManySlots` if it would have more than 2^63 - 1. |
| `size`, `lost` | Say how many slots there are, and how many of them were lost. |
| `dropouts()` | Lists the dropouts. Each has the `index` after it, the values `from` and `to`, and how many were `lost`. |
| `crowded()` | Lists the indexes of the crowded values. |
| `slot_of(index)` | Returns the slot of the value at an index, or none. |
| `get(slot)` | Returns a slot's `time` and its `kind`, `:filled(index)` or `:lost`, or none if it's out of range. |
| `nearest(target)` | Returns the slot whose time is nearest, lost or not, or none if there are no slots. |

A `Grid` borrows the axis as a view does, so make a new one after you append or take back.

## Taking values back
One wild stamp would spoil a live recording, since no true stamp after it is above the last. Take it
back, and the axis is as if it had never been appended.

```stet
import lab/regularaxis { Axis }

fn main() {
  var axis = Axis.of([0, 10, 20, 30, 9_000_000], limit: 0)  // The last stamp is corrupt.
  axis.append(40) catch refusal {
    Console.print("{refusal}")  // 40 can't go at index 5, since it isn't above 9000000
  }

  axis.take_back(1)
  for time in [40, 50] { axis.append(time) }
  Console.print("{axis.values()}")  // [0, 10, 20, 30, 40, 50]
}
```

The older values keep their indexes, and the next value only has to be above the newest that's kept.
A `CannotTakeBack` gives `n` and the `size`, and changes nothing. Views, grids and the list of
stretches borrow the axis, so make new ones afterward.

**If the value that you last appended started a stretch, taking back just that value takes constant
time.** A wild stamp does start one, unless the limit is large enough to hold it, or the last
stretch has only one value. For this, the whole axis keeps about 200 bytes more.

**Any other take-back may cost as much as appending the last stretch again,** however small n is.
That's the stretch with the newest kept value, and only its kept values count. At 50 ns each, it's
50 µs for a thousand, but half a second if ten million values are all in one stretch. So take back
several values in one call, and not one at a time. During the call, that one stretch's old
corrections are held beside its new ones.

Earlier stretches aren't touched, and later ones are just freed. The list of stretches keeps its
room for later appends, unless you take back every value. Taking back 0 values costs nothing.

## Speed and memory
A stretch takes about 100 bytes. If it has corrections, they take 2 bits a value up to ±1, 4 bits up
to ±7, 8 bits up to ±127 and so on. A lookup is a binary search among the stretches and then a few
divisions. If corrections are over half a step, a lookup by value also searches the few positions
that they span. An append takes constant time, except when it changes the step of a stretch with
corrections, or needs wider ones. That takes a pass over the stretch, and happens a logarithmic
number of times. With a limit far above the jitter, the passes that keep the step near the true rate
can make appending about twice as slow as in the table below.

bench/main.stet gave these for ten million values, with lookups in random order. The memory is the
whole program's peak, of which 8 MB is the benchmark's own. A plain list would take 80 MB.

| Values | Stretches | `append` | `get` | `nearest` | Memory |
|-|-:|-:|-:|-:|-:|
| Steady, at 44.1 kHz in nanoseconds | 1 | 50 ns | 20 ns | 60 ns | 8 MB |
| Jitter of ±3 | 1 | 40 ns | 80 ns | 200 ns | 14 MB |
| The same, with dropouts | 10,000 | 70 ns | 300 ns | 450 ns | 14 MB |
| No regularity at all, where a plain list is better | 5,000,000 | 80 ns | 1.8 µs | 2.3 µs | 770 MB |

A grid takes about 40 bytes for each dropout and 8 for each crowded value. Making one passes over
each stretch whose step and largest correction rule out both, and reads the values of any other. For
the four axes above, that took 1 µs, 1 µs, 3 ms and 2 s. Its lookups are binary searches.

## What's proved
`stet prove` shows that all of this holds for any values and any limit.

**Values and lookups**
- Every value that's kept reads back exactly as it was appended, at the same index, whatever is
  taken back or appended later.
- A value is refused just when it isn't above all those that are kept, and then nothing changes. The
  refusal names that value, the last one and the index. `Axis.of` names the first value that doesn't
  rise.
- `nearest` gives the index of the nearest value, and the earlier one of a tie, on an axis or a
  view. `count_below` is exact.
- A slice or every nth entry has just the values that it would in a plain list.

**Taking back**
- A call is refused just when n is negative or more than the size, and then nothing changes. The
  refusal gives n and the size. Taking back 0 changes nothing either.
- Otherwise just the newest n values go, and the limit stays. Everything else in this section then
  holds of the values that are kept.
- The stretches before the one that has the newest kept value stay as they were.

**Stretches**
- The stretches cover the values in order, and no correction is larger than the limit. A correction
  is how far a value is from the start plus so many steps, rounded to a whole number.
- A stretch is closed only when no fraction at all, as a step from its start, would keep its values
  and the next one within the limit.
- Its `size()` is exact, it has a `step()` just when it has two or more values, and its
  `largest_correction()` is exact for that step.
- Its step is in lowest terms. If some steps need no corrections, it has none, and its step is the
  one of those with the smallest denominator.
- If its values all stray by at most j each way from one steady clock, and j is at least 1, no
  correction is over 10j.

**Breaks**
- There's one break at the start of each stretch after the first. Its kind, and its pause's two
  ends, follow the rule under "Gaps and new rates", with the rates that NOTES.md defines.
- If no interval is over one and a half times the one before it, nor the first over one and a half
  times the second, a gap can only be between two stretches of three or more values.
- A gap is longer than the shortest interval in the stretch on either side, by more than twice the
  limit. If that stretch could come from a steady clock with jitter of half the limit, the gap is
  also longer than any interval that such a clock could give.
- If the interval at a break is longer than every interval in both stretches, by more than twice the
  limit, the break is a gap.

The last two count only stretches of three or more values. It isn't proved that every dropout
gives a gap, or that every gap lost a sample. For that, use a grid.

**Grids**, for any period, on an axis or a view
- A period is refused just when it or its denominator is below 1, or it's above 1 and below 2. A
  grid is refused just when it would have more than 2^63 - 1 slots.
- Its counts, dropouts, crowded values, slots and times are those that the rule above gives from the
  values and the period alone. An index or a slot gets none just when it's out of range.
- Every value has exactly one slot, which gives back its index and value. Every other slot is lost
  and in exactly one dropout. Slot times strictly rise.
- `nearest` gives the slot whose time is nearest, and the earlier one of a tie.
- After you append, a new grid with the same period agrees with the old one on all its slots,
  dropouts and crowded values.
- If the period is true and stamps stray by under a quarter of it, each value's slot is its sample's
  number, counted from the first value's. So no value is crowded, and `lost` is exactly how many
  samples were lost between the first value and the last.
- The same goes for a perfect clock whose stamps are rounded down, with every period that's
  accepted.

**Every call returns.** None overflows, panics or runs forever, apart from the three panics under
"What's checked as it runs". `stet prove` lists one thing as assumed: the claim about gradual
changes of speed, the second under "Breaks", calls `Axis.stretches`, and its proof assumes that the
claim and that call return. The proofs also take it that memory and time don't run out, that nothing
is canceled, and that Stet's runtime and standard library work as they say.

**Costs.** These count the values that a call reads from stretches, and the corrections that it
writes. They don't cover its other work, such as the search among the stretches, or its time.
- Making a view reads no values. Neither that nor a lookup allocates.
- `get` reads at most one value. `count_below` reads at most as many as there are bits in twice the
  limit, and `nearest` at most two more than that.
- A grid's `get` and `nearest` keep to the same bounds, and `slot_of` reads no values. None of the
  three allocates.
- An axis's `count_below` searches one stretch. That search reads no values if the stretch has no
  corrections, and at most one if they're within half a step.
- `append` reads no values and writes one correction, unless it changes the step of a stretch with
  corrections, or needs wider ones. Then it makes at most one read and 8 writes for each value in
  that stretch. Choosing a step takes at most 128 terms of a continued fraction.
- While a stretch has corrections, its step changes at most 276 times, plus 9 for each bit in its
  size. Between two changes, its corrections get wider at most 6 times. Taking back may grow the
  last stretch again, which starts these counts again.
- `take_back` goes over only the kept values of the stretch that's then the last. If there's just
  one stretch, that's the whole axis. For each of those values it makes at most 278 reads, plus 9
  for each bit in their count.
- If the latest change was an append that started a stretch, `take_back(1)` reads at most one value,
  and writes no corrections.
- Corrections are stored in just the bits given above, rounded up to a whole word. That doesn't
  count the spare room that their list keeps for later appends.

## What's checked as it runs
A limit that's negative, or an `n` below 1 for `every_nth`, panics at the call. `Limit.of` and
`Stride.of` check a number from outside. Appending to an axis that has 2^56 values panics too.

## What's only tested
`stet test --scripts` checks these on examples and generated inputs, but they aren't proved.
- A limit of 2j keeps values with jitter of j in one stretch. In such data, dropouts come out as
  gaps, and changes of speed as new rates. The exceptions are dropouts that look like a slower rate,
  because they're evenly spaced, among the first or last few values or beside a slower stretch, and
  a sharp slowdown that's too short to show its rate. A slower stretch can hide a whole run of
  closely spaced dropouts beside it.
- The step changes less often than the proof allows, even for values that drift, or are chosen to
  rule it out.
- After you take values back, the steps and breaks are the very same as in an axis that never had
  them.
- A `TooManySlots` names the right dropout, and a step or a refusal is shown as the right text.

Time and memory are only tested too. These scripts run within caps on memory, and loose ones on
time. The figures under "Speed and memory" were only measured.
- test/large.stet builds and reads axes of up to ten million values, which shows that the search
  among stretches is quick.
- test/large_grids.stet shows that a grid of millions of values takes little memory, that making one
  passes over steady stretches, and that no lookup walks through the dropouts.
- test/large_take_back.stet takes back a million values from a million stretches, cuts a stretch of
  ten million, and takes back up to 100,000 wild stamps from one long stretch.

The tests also compare stretches, breaks, lookups, views and grids with slow, plain versions in
tests/model.tests, and any mix of appending and taking back with a plain list. AGENTS.md says where
the code, the proofs and the tests are.
