// Where one stretch gives way to the next, and what seems to have happened there.

part of regularaxis

// `index` is that of the first value after the break.
pub data Break { index: Size, kind: BreakKind }

pub type BreakKind = gap(Pause) | new_rate

// The values on either side of the missing time.
pub data Pause { from: Int, to: Int }

// Lists the breaks in order, so break i is between stretches i and i + 1.
//
// A break is a gap if the values there are further apart than the rates on both sides would put
// them, by more than the limit. Otherwise it's a new rate. The latest breaks may change their kind
// as more values show what rate follows them.
pub fn Axis.breaks(self) -> List<Break> {
  claim result.size == max(0, @stretches().size - 1)
  claim every i, found in result { found.index == @stretches()[i + 1].first_index }

  all = @stretches()
  spacings = List.filled_by(all.size, i => steady_spacing(all[i], is_last: i == all.size - 1))
  before = carried_forward(spacings)
  after = carried_forward(spacings.reversed()).reversed()

  var found = List<Break>()
  for i in 1..all.size {
    // With no steady stretch anywhere, the two values before the break are all there is to go by.
    usual = larger(before[i - 1], after[i]) else mean_spacing(all[i - 1])
    kind = break_kind(all[i - 1], all[i].start, longest_usual: usual + @limit)
    found.push(Break { index: all[i].first_index, kind })
  }

  found
}

// Any two values fit a stretch, so a lone value between two dropouts is paired with the one after
// the second dropout. That pause is then inside the pair, and it's reported at the pair's end.
fn break_kind(earlier: Stretch, next: Int, longest_usual: i128) -> BreakKind {
  last = earlier.value(earlier.size() - 1)
  pauses_inside = earlier.size() == 2 and i128(last) - earlier.start > longest_usual
  pauses_after = i128(next) - last > longest_usual
  if not pauses_inside and not pauses_after { return :new_rate }

  :gap(Pause {
    from: if pauses_inside { earlier.start } else { last },
    to: if pauses_after { next } else { last },
  })
}

// A stretch's spacing, if it's evidence of a rate. A pair isn't, once a third value has missed it.
fn steady_spacing(stretch: Stretch, is_last: Bool) -> i128? {
  if stretch.size() > 2 or (is_last and stretch.size() == 2) { mean_spacing(stretch) } else { none }
}

// It's rounded up, since a step of 10.4 sometimes puts values 11 apart.
fn mean_spacing(stretch: Stretch) -> i128 {
  count = stretch.size() - 1
  (i128(stretch.value(count)) - stretch.start + count - 1) / count
}

// Replaces each none with the latest spacing before it, if there is one.
fn carried_forward(spacings: [i128?]) -> List<i128?> {
  var carried = List<i128?>(), latest: i128? = none
  for spacing in spacings {
    latest = spacing else latest
    carried.push(latest)
  }

  carried
}

fn larger(a: i128?, b: i128?) -> i128? {
  if a is some(first) and b is some(second) { max(first, second) } else { a else b }
}
