// Lemmas for the claims in losses.stet.

part of losses

internal proof fn slots_rise(values: [Int], period: Period, earlier: Int, later: Int) {
  require 0 <= earlier <= later
  claim slot_at(values, period, later) - slot_at(values, period, earlier) >= later - earlier

  if earlier < later { slots_rise(values, period, earlier, later - 1) }
}

proof fn one_more_index(values: [Int], period: Period, index: Int) {
  spec count = periods_at(values, period, index)

  require index >= 1

  claim dropout_indexes(values, period, index)
    == dropout_indexes(values, period, index - 1) + if count >= 2 { [index] } else { [] }
  claim crowded_indexes(values, period, index)
    == crowded_indexes(values, period, index - 1) + if count == 0 { [index] } else { [] }

  prove range_list(0, index + 1) == range_list(0, index) + [index]
}

internal proof fn single_periods_change_nothing(found: Losses, first: Int, last: Int) {
  require 0 <= first <= last, found.covers(first)
  require every index in first + 1..=last { periods_at(found.values, found.period, index) == 1 }
  claim found.covers(last)

  if first < last {
    single_periods_change_nothing(found, first, last - 1)
    one_more_index(found.values, found.period, last)
  }
}
