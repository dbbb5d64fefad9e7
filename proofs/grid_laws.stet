// Lemmas for the laws in grid_laws.stet.

part of regularaxis

// The first value that isn't before a slot is the only one that could fill it or end its dropout.
proof fn a_slot_has_one_owner(grid: Grid, slot: Int) {
  spec owner = losses.index_from(grid.values(), grid.period(), slot)

  claim every index in 0..grid.values().size {
    if slot_at(grid.values(), grid.period(), index) == slot {
      index == owner and 0 <= slot < grid.size
    }
  } by {
    losses.index_is_unique(grid.values(), grid.period(), index, slot)
  }

  claim every dropout in grid.losses.dropouts {
    if dropout.has_slot(slot, grid.values(), grid.period()) {
      dropout.index == owner and 0 <= slot < grid.size
    }
  }
}

proof fn slots_agree(short: Grid, long: Grid, index: Int) {
  require short.values().is_prefix_of(long.values()), short.period() == long.period()
  claim if index < short.values().size {
    slot_at(short.values(), short.period(), index) == slot_at(long.values(), long.period(), index)
  }

  if 0 < index < short.values().size { slots_agree(short, long, index - 1) }
}

proof fn contents_agree(short: Grid, long: Grid, slot: Int) {
  spec period = short.period()

  require short.values().is_prefix_of(long.values()), period == long.period()

  claim short.size <= long.size
  claim if slot < short.size { long.get(slot) == short.get(slot) }

  last = short.values().size - 1
  if last < 0 { return }
  slots_agree(short, long, last)
  if not (0 <= slot < short.size) { return }

  owner = losses.index_from(short.values(), period, slot)
  if owner > last { losses.slots_rise(short.values(), period, last, owner - 1) }
  losses.index_is_unique(long.values(), period, owner, slot)
  prove short.time(slot) == long.time(slot)

  a_slot_has_one_owner(short, slot)
  a_slot_has_one_owner(long, slot)
}

proof fn lists_agree(short: Grid, long: Grid) {
  spec size = short.values().size

  require short.values().is_prefix_of(long.values()), short.period() == long.period()

  claim long.losses.dropouts.filter(each => each.index < size) == short.losses.dropouts
  claim long.losses.crowded.filter(each => each < size) == short.losses.crowded

  losses.indexes_agree(
    short.values(),
    long.values(),
    short.period(),
    max(0, long.values().size - 1),
  )

  kept = long.losses.dropouts.filter(each => each.index < size)
  filter_by_key(long.losses.dropouts, each => Int(each.index), size)
  filter_by_key(long.losses.crowded, each => Int(each), size)
  prove kept.map(each => Int(each.index)) == short.losses.dropouts.map(each => Int(each.index))
  prove every j in 0..kept.size { kept[j].index == short.losses.dropouts[j].index }
  prove every each in kept { each.is_among(short.values(), short.period()) }
  prove long.losses.crowded.filter(each => each < size).map(each => Int(each))
    == short.losses.crowded.map(each => Int(each))
}

proof fn filter_by_key<T: Exact>(items: [T], key: fn(T) -> Int, end: Int) {
  claim items.filter(item => key(item) < end).map(key) == items.map(key).filter(each => each < end)

  if items.size > 0 { filter_by_key(items[..items.size - 1], key, end) }
}

// Whether each interval comes to as many periods as the clock ticked in it.
spec fn counts_the_ticks(values: [Int], period: Period, ticks: [Int]) -> Bool {
  ticks.size == values.size and every i in 1..values.size {
    losses.periods_at(values, period, i) == ticks[i] - ticks[i - 1]
  }
}

proof fn right_intervals_give_an_exact_count(grid: Grid, ticks: [Int]) {
  require ticks.size >= 1, is_rising(ticks), counts_the_ticks(grid.values(), grid.period(), ticks)
  claim grid.counts_exactly(ticks)

  slots_follow_the_clock(grid.values(), grid.period(), ticks, ticks.size - 1)
}

proof fn slots_follow_the_clock(values: [Int], period: Period, ticks: [Int], last: Int) {
  require 0 <= last < values.size, is_rising(ticks), counts_the_ticks(values, period, ticks)
  claim every i in 0..=last { slot_at(values, period, i) == ticks[i] - ticks[0] }
  claim losses.crowded_indexes(values, period, last).size == 0

  if last > 0 { slots_follow_the_clock(values, period, ticks, last - 1) }
}
