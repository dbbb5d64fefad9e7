// Lemmas for the claims in losses.stet.

part of losses

internal proof fn slots_rise(values: [Int], period: Period, earlier: Int, later: Int) {
  require 0 <= earlier <= later
  claim slot_at(values, period, later) - slot_at(values, period, earlier) >= later - earlier

  if earlier < later { slots_rise(values, period, earlier, later - 1) }
}

internal proof fn one_more_index(values: [Int], period: Period, index: Int) {
  spec count = periods_at(values, period, index)

  require index >= 1

  claim dropout_indexes(values, period, index)
    == dropout_indexes(values, period, index - 1) + if count >= 2 { [index] } else { [] }
  claim crowded_indexes(values, period, index)
    == crowded_indexes(values, period, index - 1) + if count == 0 { [index] } else { [] }

  prove range_list(0, index + 1) == range_list(0, index) + [index]
}

internal proof fn single_periods_change_nothing(found: Losses, first: Int, last: Int) {
  require 0 <= first <= last, found.covers(first)
  require every index in first + 1..=last { periods_at(found.values, found.period, index) == 1 }
  claim found.covers(last)

  if first < last {
    single_periods_change_nothing(found, first, last - 1)
    one_more_index(found.values, found.period, last)
  }
}

// Slots go up by at least 1 an index, and between two dropouts they have no room for more.
proof fn slots_between_dropouts(found: Losses, passed: Int, index: Int) {
  spec dropouts = found.dropouts

  require found.is_complete(), 0 <= index < found.values.size, 0 <= passed <= dropouts.size
  require passed == 0 or dropouts[passed - 1].index <= index
  require passed == dropouts.size or index < dropouts[passed].index

  claim slot_at(found.values, found.period, index) == index + found.totals[passed]

  // The slots at both ends of the run are known, and they pin down this one from each side.
  first = if passed == 0 { 0 } else { dropouts[passed - 1].index }
  end = if passed == dropouts.size { found.values.size } else { dropouts[passed].index }
  slots_rise(found.values, found.period, first, index)
  slots_rise(found.values, found.period, index, end - 1)
}

proof fn one_of_two_is_nearest(interval: Int, parts: Int, k: Int, target: Int) {
  require 0 <= k < parts <= interval, k * interval < target * parts <= (k + 1) * interval

  spec behind = target - share(interval, parts, k)
  spec ahead = share(interval, parts, k + 1) - target

  claim is_nearest(shares(interval, parts), target, if behind <= ahead { k } else { k + 1 })

  prove behind >= 0 and ahead >= 0
}

internal proof fn index_is_unique(values: [Int], period: Period, index: Int, slot: Int) {
  require index >= 0, slot <= slot_at(values, period, index)
  require index == 0 or slot_at(values, period, index - 1) < slot
  claim index_from(values, period, slot) == index
}

internal proof fn time_of_value(values: [Int], period: Period, index: Int) {
  require is_rising(values), 0 <= index < values.size
  claim time_at(values, period, slot_at(values, period, index)) == values[index]

  index_is_unique(values, period, index, slot_at(values, period, index))
}

internal proof fn time_in_interval(values: [Int], period: Period, index: Int, slot: Int) {
  spec first = slot_at(values, period, index - 1)
  spec parts = max(1, periods_at(values, period, index))

  require is_rising(values), 1 <= index < values.size, first <= slot <= first + parts

  claim time_at(values, period, slot)
    == values[index - 1] + share(values[index] - values[index - 1], parts, slot - first)

  if slot == first {
    time_of_value(values, period, index - 1)
  } else {
    index_is_unique(values, period, index, slot)
  }
}

internal proof fn times_rise(values: [Int], period: Period, earlier: Int, later: Int) {
  require is_rising(values)
  claim if 0 <= earlier < later < slot_count(values, period) {
    time_at(values, period, earlier) < time_at(values, period, later)
  }

  if 0 <= earlier < later < slot_count(values, period) {
    times_rise(values, period, earlier, later - 1)
    index = index_from(values, period, later)
    if index >= values.size { slots_rise(values, period, values.size - 1, index - 1) }

    // The last two slots are neighboring shares of one interval.
    time_in_interval(values, period, index, later - 1)
    time_in_interval(values, period, index, later)
  }
}

// Past the end of the shorter list, every index counts as one period, so it adds nothing.
internal proof fn indexes_agree(short: [Int], long: [Int], period: Period, last: Int) {
  spec end = max(0, min(last, short.size - 1))

  require short.is_prefix_of(long), last >= 0

  claim dropout_indexes(long, period, last).filter(index => index < short.size)
    == dropout_indexes(short, period, end)
  claim crowded_indexes(long, period, last).filter(index => index < short.size)
    == crowded_indexes(short, period, end)

  if last > 0 {
    indexes_agree(short, long, period, last - 1)
    one_more_index(short, period, last)
    one_more_index(long, period, last)
  }
}
