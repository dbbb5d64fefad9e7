// Lemmas for the claims in breaks.stet.

part of regularaxis

// Whether the code's optional interval is the one in a definition, where 0 stands for none.
spec fn stands_for(optional: i128?, interval: Int) -> Bool {
  if optional is some(known) {
    known == interval and 1 <= interval < 1 << 64
  } else {
    interval == 0
  }
}

proof fn carried_rates_are_the_nearest(
  all: [read Stretch],
  rates: [i128?],
  before: [i128?],
  after: [i128?],
) {
  require rates.size == all.size, before.size == all.size, after.size == all.size
  require every i in 0..all.size {
    (rates[i] is not none) == shows_a_rate(all, i)
      and stands_for(rates[i], if shows_a_rate(all, i) { rate_of(all[i].given) } else { 0 })
  }

  require every i in 0..all.size {
    before[i] == if rates[i] is none and i > 0 { before[i - 1] } else { rates[i] }
  }

  require every i in 0..all.size {
    after[i] == if rates[i] is none and i + 1 < all.size { after[i + 1] } else { rates[i] }
  }

  claim every i in 0..all.size { stands_for(before[i], rate_before(all, i + 1)) }
  claim every i in 0..all.size { stands_for(after[i], rate_from(all, i)) }
}

proof fn the_rule_is_believable(kind: BreakKind, all: [read Stretch], i: Int, limit: Int) {
  require 1 <= i < all.size, all[i - 1].given.size >= 2, limit >= 0
  require all[i - 1].is_sound(limit), all[i].is_sound(limit)
  require follows_the_rule(kind, all, i, limit)
  claim is_believable(kind, all[i - 1].given, all[i].given, limit)

  (earlier, later) = (all[i - 1].given, all[i].given)
  inside = earlier[earlier.size - 1] - earlier[earlier.size - 2]
  at_break = later[0] - earlier[earlier.size - 1]
  prove slower_rate(all, i) >= 1
  prove if earlier.size >= 3 { slower_rate(all, i) >= rate_of(earlier) }
  prove if later.size >= 3 { slower_rate(all, i) >= rate_of(later) }
  rate_is_among_intervals(earlier, at_break - 2 * limit)
  if later.size >= 3 {
    rate_is_among_intervals(later, at_break - 2 * limit)
    rate_is_among_intervals(later, inside - 2 * limit)
  }
}

proof fn the_rule_allows_for_jitter(kind: BreakKind, all: [read Stretch], i: Int, limit: Int) {
  require 1 <= i < all.size, all[i - 1].given.size >= 2, limit >= 0
  require all[i - 1].is_sound(limit), all[i].is_sound(limit)
  require follows_the_rule(kind, all, i, limit)
  claim is_beyond_jitter(kind, all[i - 1].given, all[i].given, limit)

  (earlier, later) = (all[i - 1].given, all[i].given)
  inside = earlier[earlier.size - 1] - earlier[earlier.size - 2]
  at_break = all[i].start - earlier[earlier.size - 1]
  prove if earlier.size >= 3 { slower_rate(all, i) >= rate_of(earlier) }
  prove if later.size >= 3 { slower_rate(all, i) >= rate_of(later) }

  // Each interval that a gap may have is compared with each side that may show a rate.
  period_is_near_the_rate(earlier, at_break, limit)
  period_is_near_the_rate(later, at_break, limit)
  period_is_near_the_rate(later, inside, limit)
}

// With no pause so far, each interval is compared with the one just before it.
proof fn a_gradual_change_has_no_pause(values: [Int], all: [read Stretch], last: Int, limit: Int) {
  require last < all.size, changes_gradually(values), all.size == 0 or all[0].first_index == 0
  require every i in 1..all.size {
    all[i].first_index == all[i - 1].end() and all[i - 1].given.size >= 2
  }

  require every stretch in all { stretch.is_part_of(values) and stretch.is_sound(limit) }
  claim every i in 1..=last {
    found = verdict_at(all, i, limit, baseline_up_to(all, i - 1, limit))
    not found.pauses_inside and (not found.pauses_at_break or are_both_steady(all, i))
  }

  if last >= 1 { a_gradual_change_has_no_pause(values, all, last - 1, limit) }
}

// Jitter in the first and last values can hide up to the limit from the rate.
proof fn period_is_near_the_rate(values: [Int], interval: Int, limit: Int) {
  require limit >= 0
  claim if interval - limit > rate_of(values) + limit { is_too_long_for(values, interval, limit) }

  if values.size >= 3 {
    count = values.size - 1
    span = values[count] - values[0]
    prove every clock: SteadyClock {
      if clock.could_give(values, jitter: limit * clock.scale / 2) {
        clock.period <= (rate_of(values) + limit) * clock.scale
      }
    } by {
      // All the periods together are within the limit of the span.
      prove count * clock.period <= (span + limit) * clock.scale
      prove count * clock.period <= count * (rate_of(values) + limit) * clock.scale
    }
  }
}

proof fn rate_is_among_intervals(values: [Int], interval: Int) {
  require values.size >= 2
  claim if all_closer_than(values, interval) { rate_of(values) < interval }
  claim if rate_of(values) < interval { some_closer_than(values, interval) }

  prove if all_closer_than(values, interval) {
    every k in 0..values.size { values[k] - values[0] <= k * (interval - 1) }
  }

  prove if not some_closer_than(values, interval) {
    every k in 0..values.size { values[k] - values[0] >= k * interval }
  }
}
