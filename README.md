# regularaxis

A rising list of integers, such as an instrument's timestamps, held as evenly stepped stretches.
Each stretch has a start, a fractional step and, only if it needs them, small corrections. Values
read back exactly, and convert to and from indexes by arithmetic.

Add it to a Stet project with `stet add PATH/TO/regularaxis lab/regularaxis`, and then:

```stet
import lab/regularaxis { Axis }

fn main() {
  var axis = Axis(limit: 2)  // No correction may be larger than 2.
  for time in [0, 101, 199, 300, 700, 800, 900, 950, 1000, 1050] { axis.append(time) }

  if axis.get(2) is some(time) { Console.print("{time}") }          // 199
  if axis.nearest(750) is some(index) { Console.print("{index}") }  // 4, the earlier of a tie
  if axis.slice(3, 6) is some(part) { Console.print("{part.values()}") }  // [300, 700, 800]
  Console.print("{axis.every_nth(4).values()}")                           // [0, 700, 1000]

  for found in axis.breaks() {
    match found.kind {
      :gap(pause) => Console.print("nothing from {pause.from} to {pause.to}")  // 300 to 700
      :new_rate => Console.print("a new rate at index {found.index}")          // 7
    }
  }
}
```

demo/main.stet is a longer example.

| Call | What it does |
|-|-|
| `Axis(limit)`, `Axis.of(values, limit)` | Makes an axis that's empty, or has these values. |
| `append(value)` | Adds any Int that's above the last. Otherwise it fails with `NotRising`. |
| `size`, `last`, `limit` | How many values there are, the last of them, and the limit. |
| `get(index)` | The value at an index, or none. |
| `nearest(target)` | The index of the nearest value, or none if there are no values. |
| `count_below(target)` | How many values are below the target. Use it to slice by time. |
| `slice(start, end)` | A view from `start` up to but not including `end`, or none if they're out of range. |
| `every_nth(n)` | A view of the entries at 0, n, 2n and so on. |
| `values()` | Copies the values into a list. |
| `stretches()` | Each one's `first_index`, `start`, `size()`, `step()` and `largest_correction()`. |
| `breaks()` | The index at which each later stretch starts, with `:gap(pause)` or `:new_rate`. |

A `View` borrows the axis and copies nothing. It has `size`, `get`, `nearest`, `count_below`,
`slice`, `every_nth` and `values`, all in its own indexes. `view()` is a view of the whole axis.

## Choosing the limit
If values stray by up to j each way from their true times, use a limit of 2j, since a stretch's
first value strays too. Cutting off a timestamp's fraction counts as straying. With a smaller limit,
jitter causes breaks. With one near a third of the step or above, a dropout may be held as
corrections, and then it isn't listed as a break. Rounding gives a little room too, so when the step
is only 1 or 2, a dropout can pass for a fractional step even with a limit of 0.

A break is a **gap** if the values there are further apart than the rates on both sides would put
them, by more than the limit. Any other break is a **new rate**.

## Speed and memory
A stretch takes about 100 bytes. If it has corrections, they take 2 bits a value up to ±1, 4 bits up
to ±7, 8 bits up to ±127 and so on. A lookup is a binary search among the stretches and then a few
divisions. An append takes constant time, except when it changes the step of a stretch with
corrections, or needs wider ones. That takes a pass over the stretch, and happens a logarithmic
number of times.

bench/main.stet gave these for ten million values, with lookups in random order. The memory is the
whole program's peak, of which 8 MB is the benchmark's own. A plain list would take 80 MB.

| Values | Stretches | `append` | `get` | `nearest` | Memory |
|-|-:|-:|-:|-:|-:|
| Steady, at 44.1 kHz in nanoseconds | 1 | 50 ns | 20 ns | 60 ns | 8 MB |
| Jitter of ±3 | 1 | 40 ns | 80 ns | 200 ns | 14 MB |
| The same, with dropouts | 10,000 | 70 ns | 300 ns | 450 ns | 14 MB |
| No regularity at all, where a plain list is better | 5,000,000 | 80 ns | 1.8 µs | 2.3 µs | 770 MB |

## What's proved
For any values and any limit, and for every call that returns:
- Every value reads back exactly as it was appended, whatever is appended later.
- A value is refused just when it isn't above all the others, and then nothing changes.
- The stretches cover the values in order, and no correction is larger than the limit.
- A stretch is closed only when no fraction at all, as a step from its start, would keep its values
  and the next one within the limit.
- `nearest` gives the index of the nearest value, and the earlier one of a tie, on an axis or a
  view. `count_below` is exact.
- A slice or every nth entry has just the values that it would in a plain list.
- There's one break at the start of each stretch after the first.

## What's only tested
- Whether a break is a gap or a new rate, and where its pause is.
- That calls return, with no overflow. The arithmetic is 128 bits wide and checked as it runs, and
  it's tested with values and limits at both ends of Int's range.
- That evenly stepped values get their simplest step and no corrections, that a limit of 2j covers
  jitter of j, and that steps seldom change.
- What a stretch reports as its `size()`, `step()` and `largest_correction()`.

The tests also compare stretches, lookups and views with slow, plain versions in tests/model.tests.
