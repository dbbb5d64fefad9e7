// Where one stretch gives way to the next, and what seems to have happened there.
//
// A break is a gap if it has a pause, which is an interval between neighboring values that's both
// long and sudden.
// - It's *long* if it's over the rates on both sides of the break, by more than twice the limit. A
//   stretch's *rate* is its mean interval. This tells a pause from jitter, or from a slower speed.
// - It's *sudden* if it's over one and a half times the *baseline*, which is the latest earlier
//   interval that wasn't a pause. This tells a pause from a gradual change of speed.

part of regularaxis

// `index` is that of the first value after the break.
pub data Break { index: Size, kind: BreakKind }

pub type BreakKind = gap(Pause) | new_rate

// The values on either side of the missing time.
pub data Pause { from: Int, to: Int }

// Lists the breaks in order, so break i is between stretches i and i + 1.
//
// A break is a gap if it has a pause, and otherwise a new rate. A pause is longer than the rates on
// both sides by more than twice the limit, since each of its two values may be off by the limit.
// Unless it's between two stretches of three or more values, it's also over one and a half times
// the latest earlier interval that wasn't a pause. The first interval is compared with the second.
//
// The latest breaks may change their kind as more values show what rate follows them.
pub fn Axis.breaks(self) -> List<Break> {
  claim never panics
  claim result.size == max(0, @stretches().size - 1)
  claim every i, found in result { found.index == @stretches()[i + 1].first_index }
  claim every i, found in result { follows_the_rule(found.kind, @stretches(), i + 1, @limit) }

  // Nobody is told that time is missing unless both sides have values that are closer together, and
  // an interval that's well over any on either side isn't passed off as a new rate.
  claim every i, found in result {
    is_believable(found.kind, @stretches()[i].given, @stretches()[i + 1].given, @limit)
  } by {
    the_rule_is_believable(found.kind, @stretches(), i + 1, @limit)
  }

  // With the limit that `Axis.new` recommends, jitter is never taken for missing time.
  claim every i, found in result {
    is_beyond_jitter(found.kind, @stretches()[i].given, @stretches()[i + 1].given, @limit)
  } by {
    the_rule_allows_for_jitter(found.kind, @stretches(), i + 1, @limit)
  }

  // A gradual change of speed isn't missing time. Only a slip between two steady stretches is a gap
  // without any sudden rise in the intervals.
  claim if changes_gradually(@appended) {
    every i, found in result {
      found.kind is :new_rate or are_both_steady(@stretches(), i + 1)
    }
  } by {
    a_gradual_change_has_no_pause(@appended, @stretches(), @stretches().size - 1, @limit)
  }

  all = @stretches()
  rates = List.filled_by(all.size, i => steady_rate(all[i], is_last: i == all.size - 1))
  rates_before = carried_forward(rates)
  rates_after = carried_forward(rates.reversed()).reversed()

  proof carried_rates_are_the_nearest(all, rates, rates_before, rates_after)

  var found = List<Break>(), baseline: i128? = none
  for i in 1..all.size {
    invariant found.size == i - 1 and stands_for(baseline, baseline_up_to(all, i - 1, @limit))
    invariant i == 1 or baseline is not none
    invariant every j, each in found { follows_the_rule(each.kind, all, j + 1, @limit) }

    // Both intervals that may be pauses are positive, so neither is taken for there being none.
    prove all[i - 1].is_sound(@limit) and all[i - 1].given.size >= 2
    prove all[i].start > all[i - 1].given[all[i - 1].given.size - 1]

    // With no steady stretch anywhere, the two values before the break are all there is to go by.
    rate = larger(rates_before[i - 1], rates_after[i]) else measure_rate(all[i - 1])
    judgment = judge_break(all[i - 1], all[i], long_above: rate + 2 * i128(@limit), baseline)
    prove rate == slower_rate(all, i)
    spec verdict = verdict_at(all, i, @limit, baseline_up_to(all, i - 1, @limit))
    prove judgment.next_baseline is some(next)
      and next == verdict.next_baseline
      and 1 <= next < 1 << 64
    prove baseline_up_to(all, i, @limit) == verdict.next_baseline
    prove follows_the_rule(judgment.kind, all, i, @limit)
    found.push(Break { index: all[i].first_index, kind: judgment.kind })
    baseline = judgment.next_baseline
  }

  found
}

// A break's kind, and the baseline for the break after it.
data Judgment { kind: BreakKind, next_baseline: i128? }

// Looks for pauses in the two intervals that lead up to the later stretch. `baseline` is the one
// for the first of them, and is none at the axis's first break.
fn judge_break(earlier: Stretch, later: Stretch, long_above: i128, baseline: i128?) -> Judgment {
  last = earlier.value(earlier.size() - 1)
  inside = i128(last) - earlier.value(earlier.size() - 2)
  at_break = i128(later.start) - last

  // Any two values fit a stretch, so a lone value between two dropouts is paired with the one after
  // the second dropout. That pause is then inside the pair, and it's reported at the pair's end.
  // The axis's first interval has no baseline, so it's compared with the second.
  pauses_inside =
    earlier.size() == 2 and inside > long_above and is_sudden(inside, baseline else at_break)
  baseline_at_break: i128? = if pauses_inside { baseline } else { inside }

  // Between two steady stretches, the speed isn't changing gradually, so being long is enough.
  // If the axis's first interval was a pause, the second still has no baseline, and isn't a pause.
  // Otherwise one early dropout would turn a whole gradual change of speed after it into gaps.
  is_between_steady = earlier.size() > 2 and later.size() > 2
  pauses_at_break = at_break > long_above
    and (is_between_steady or (baseline_at_break is some(known) and is_sudden(at_break, known)))

  pause = Pause {
    from: if pauses_inside { earlier.start } else { last },
    to: if pauses_at_break { later.start } else { last },
  }

  Judgment {
    kind: if pauses_inside or pauses_at_break { :gap(pause) } else { :new_rate },
    next_baseline: if pauses_at_break { baseline_at_break } else { at_break },
  }
}

fn is_sudden(interval: i128, baseline: i128) -> Bool { 2 * interval > 3 * baseline }

// A stretch's rate, if it's evidence of the speed. A pair isn't, once a third value has missed it.
fn steady_rate(stretch: Stretch, is_last: Bool) -> i128? {
  proved require stretch.given.size >= 1,
    stretch.given[0] == stretch.start,
    is_rising(stretch.given)

  if stretch.size() > 2 or (is_last and stretch.size() == 2) { measure_rate(stretch) } else { none }
}

// The mean interval is rounded up, since a step of 10.4 sometimes puts values 11 apart.
fn measure_rate(stretch: Stretch) -> i128 {
  proved require stretch.given.size >= 2,
    stretch.given[0] == stretch.start,
    is_rising(stretch.given)
  claim never panics
  claim result == rate_of(stretch.given) and 1 <= result < 1 << 64

  count = stretch.size() - 1
  (i128(stretch.value(count)) - stretch.start + count - 1) / count
}

// Replaces each none with the latest rate before it, if there is one.
fn carried_forward(rates: [i128?]) -> List<i128?> {
  claim result.size == rates.size
  claim every i in 0..result.size {
    result[i] == if rates[i] is none and i > 0 { result[i - 1] } else { rates[i] }
  }

  var carried = List<i128?>(), latest: i128? = none
  for rate in rates {
    latest = rate else latest
    carried.push(latest)
  }

  carried
}

fn larger(a: i128?, b: i128?) -> i128? {
  if a is some(first) and b is some(second) { max(first, second) } else { a else b }
}

// The claims are written in terms of these definitions.

// Whether this is the kind of the break that comes before stretch i. A gap is made up of the
// intervals that are pauses, out of the one at the break and the one inside a pair before it.
spec fn follows_the_rule(kind: BreakKind, all: [read Stretch], i: Int, limit: Int) -> Bool {
  require 1 <= i < all.size, all[i - 1].given.size >= 2

  earlier = all[i - 1].given
  (before_last, last) = (earlier[earlier.size - 2], earlier[earlier.size - 1])
  found = verdict_at(all, i, limit, baseline_up_to(all, i - 1, limit))
  match kind {
    :new_rate => not found.pauses_inside and not found.pauses_at_break
    :gap(pause) => (found.pauses_inside or found.pauses_at_break)
      and pause.from == (if found.pauses_inside { before_last } else { last })
      and pause.to == (if found.pauses_at_break { all[i].start } else { last })
  }
}

// Which of the two intervals that lead up to a stretch are pauses, and the baseline after them.
spec data Verdict { pauses_inside: Bool, pauses_at_break: Bool, next_baseline: Int }

// The verdict on the break that comes before stretch i. A baseline of 0 means that there's none.
spec fn verdict_at(all: [read Stretch], i: Int, limit: Int, baseline: Int) -> Verdict {
  require 1 <= i < all.size, all[i - 1].given.size >= 2

  earlier = all[i - 1].given
  inside = earlier[earlier.size - 1] - earlier[earlier.size - 2]
  at_break = all[i].start - earlier[earlier.size - 1]
  long_above = slower_rate(all, i) + 2 * limit
  pauses_inside = earlier.size == 2
    and inside > long_above
    and 2 * inside > 3 * (if i == 1 { at_break } else { baseline })
  baseline_at_break = if pauses_inside { baseline } else { inside }
  pauses_at_break = at_break > long_above
    and (are_both_steady(all, i)
      or (baseline_at_break > 0 and 2 * at_break > 3 * baseline_at_break))
  Verdict {
    pauses_inside,
    pauses_at_break,
    next_baseline: if pauses_at_break { baseline_at_break } else { at_break },
  }
}

// The latest interval up to the start of stretch i that wasn't a pause, or 0 if there's none.
spec fn baseline_up_to(all: [read Stretch], i: Int, limit: Int) -> Int {
  if not (1 <= i < all.size and all[i - 1].given.size >= 2) { return 0 }
  verdict_at(all, i, limit, baseline_up_to(all, i - 1, limit)).next_baseline
}

spec fn are_both_steady(all: [read Stretch], i: Int) -> Bool {
  0 < i < all.size and all[i - 1].given.size >= 3 and all[i].given.size >= 3
}

// Whether no interval is over one and a half times the one before it, nor the first over one and a
// half times the second.
spec fn changes_gradually(values: [Int]) -> Bool {
  (values.size < 3 or 2 * (values[1] - values[0]) <= 3 * (values[2] - values[1]))
    and every k in 2..values.size {
      2 * (values[k] - values[k - 1]) <= 3 * (values[k - 1] - values[k - 2])
    }
}

// Whether the values on the two sides of a break bear out its kind. This compares only their own
// intervals, and knows nothing of rates. A side with fewer than three values settles nothing.
spec fn is_believable(kind: BreakKind, earlier: [Int], later: [Int], limit: Int) -> Bool {
  require earlier.size >= 2, later.size >= 1

  last = earlier[earlier.size - 1]
  match kind {
    :new_rate => earlier.size < 3
      or later.size < 3
      or not all_closer_than(earlier, later[0] - last - 2 * limit)
      or not all_closer_than(later, later[0] - last - 2 * limit)
    :gap(pause) => pause.from < pause.to
      and (pause.from == last
        or (pause.from == earlier[earlier.size - 2]
          and stands_out(last - pause.from, earlier, later, limit)))
      and (pause.to == last
        or (pause.to == later[0] and stands_out(pause.to - last, earlier, later, limit)))
  }
}

// Whether each side has two neighbors that are closer than this, by more than twice the limit.
spec fn stands_out(interval: Int, earlier: [Int], later: [Int], limit: Int) -> Bool {
  interval > 1 + 2 * limit
    and (earlier.size < 3 or some_closer_than(earlier, interval - 2 * limit))
    and (later.size < 3 or some_closer_than(later, interval - 2 * limit))
}

spec fn all_closer_than(values: [Int], interval: Int) -> Bool {
  every k in 1..values.size { values[k] - values[k - 1] < interval }
}

spec fn some_closer_than(values: [Int], interval: Int) -> Bool {
  any k in 1..values.size { values[k] - values[k - 1] < interval }
}

// Whether a gap is made of intervals that neither side's clock could have given without a pause.
spec fn is_beyond_jitter(kind: BreakKind, earlier: [Int], later: [Int], limit: Int) -> Bool {
  require earlier.size >= 1

  :gap(pause) = kind else return true
  last = earlier[earlier.size - 1]
  (pause.from == last or is_too_long_for(later, last - pause.from, limit))
    and (pause.to == last
      or (is_too_long_for(earlier, pause.to - last, limit)
        and is_too_long_for(later, pause.to - last, limit)))
}

// Whether this interval is more than one period plus the limit, for every clock that could have
// given these values with jitter of half the limit. Fewer than three values settle nothing.
spec fn is_too_long_for(values: [Int], interval: Int, limit: Int) -> Bool {
  values.size < 3 or every clock: SteadyClock {
    if clock.could_give(values, jitter: limit * clock.scale / 2) {
      clock.period < (interval - limit) * clock.scale
    }
  }
}

// The slower of the rates on the two sides of the break that comes before stretch i. A side that
// has no rate counts as 0.
spec fn slower_rate(all: [read Stretch], i: Int) -> Int {
  require 1 <= i < all.size

  slower = max(rate_before(all, i), rate_from(all, i))
  if slower > 0 { slower } else { rate_of(all[i - 1].given) }
}

spec fn rate_before(all: [read Stretch], i: Int) -> Int {
  if not (0 < i <= all.size) { return 0 }
  if shows_a_rate(all, i - 1) { rate_of(all[i - 1].given) } else { rate_before(all, i - 1) }
}

spec fn rate_from(all: [read Stretch], i: Int) -> Int {
  decreases all.size - i

  if not (0 <= i < all.size) { return 0 }
  if shows_a_rate(all, i) { rate_of(all[i].given) } else { rate_from(all, i + 1) }
}

spec fn shows_a_rate(all: [read Stretch], i: Int) -> Bool {
  0 <= i < all.size and all[i].given.size >= if i == all.size - 1 { 2 } else { 3 }
}

// The mean interval of some rising values, rounded up.
spec fn rate_of(values: [Int]) -> Int {
  opaque

  claim if values.size >= 2 and values[0] < values[values.size - 1] { result >= 1 }

  if values.size < 2 {
    0
  } else {
    (values[values.size - 1] - values[0]).ceil_div(values.size - 1)
  }
}
