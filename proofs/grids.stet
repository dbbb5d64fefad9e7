// Lemmas for the claims in grids.stet.

part of regularaxis

proof fn an_end_is_nearest_beyond_it(grid: Grid, target: Int) {
  spec values = grid.values()

  require values.size >= 1

  claim if target <= values[0] { is_nearest(grid.times(), target, 0) }
  claim if target > values[values.size - 1] { is_nearest(grid.times(), target, grid.size - 1) }

  losses.time_of_value(values, grid.period(), values.size - 1)
  prove every slot in 1..grid.size { grid.time(0) < grid.time(slot) } by {
    losses.times_rise(values, grid.period(), 0, slot)
  }

  prove every slot in 0..grid.size - 1 { grid.time(slot) < grid.time(grid.size - 1) } by {
    losses.times_rise(values, grid.period(), slot, grid.size - 1)
  }
}

// The slots outside the target's interval are further from it than that interval's ends are.
proof fn the_nearest_is_in_the_interval(grid: Grid, target: Int, above: Int, k: Int) {
  spec values = grid.values()
  spec first = slot_at(values, grid.period(), above - 1)
  spec parts = max(1, losses.periods_at(values, grid.period(), above))
  spec shares = losses.shares(values[above] - values[above - 1], parts)

  require 1 <= above < values.size, values[above - 1] < target <= values[above], 0 <= k <= parts
  require is_nearest(shares, target - values[above - 1], k)

  claim is_nearest(grid.times(), target, first + k)

  losses.slots_rise(values, grid.period(), above, values.size - 1)
  prove every slot in first..=first + parts {
    grid.times()[slot] == values[above - 1] + shares[slot - first]
  } by {
    losses.time_in_interval(values, grid.period(), above, slot)
  }

  prove every slot in 0..first { grid.times()[slot] < grid.times()[first] } by {
    losses.times_rise(values, grid.period(), slot, first)
  }

  prove every slot in first + parts + 1..grid.size {
    grid.times()[first + parts] < grid.times()[slot]
  } by {
    losses.times_rise(values, grid.period(), first + parts, slot)
  }

  prove shares[0] == 0 and shares[parts] == values[above] - values[above - 1]
}
