// Times each operation on several kinds of axis, and checks every value that it reads.
// Its arguments are the number of values, and optionally the name of one kind.

import regularaxis { Axis, Period }

table Kind   | limit: Int {
  steady     | 0
  fractional | 0
  jitter     | 6
  generous   | 1_000_000
  dropouts   | 6
  irregular  | 0
}

// A number from 0 to 2^31 that looks random, so that no list of values has to be kept.
fn scramble(n: Int) -> Int {
  mixed = u64(n) *% 0x9e37_79b9_7f4a_7c15
  Int(((mixed ^ (mixed >> 32)) *% 0xd6e8_feb8_6659_fd93) >> 33)
}

// Nanoseconds since 1970.
fn timestamp(kind: Kind, index: Int) -> Int {
  1_800_000_000_000_000_000 + match kind {
    :steady => index * 1_000_000
    :fractional => (index * 10_000_000 + 220) / 441
    :jitter => index * 1_000_000 + scramble(index) % 7
    :generous => index * 1_000_000 + scramble(index + 1) % 1000
    :dropouts => (index + index / 1000) * 1_000_000 + scramble(index) % 7
    :irregular => index * 1_000_000 + scramble(index) % 1_000_000
  }
}

fn each_took(start: MonotonicTime, count: Int) -> Text {
  "{((Clock.monotonic() - start).float_seconds() * 1e9 / F64(count)).to_fixed(1)} ns"
}

fn measure(kind: Kind, size: Int) {
  var axis = Axis(kind.limit), start = Clock.monotonic()
  for index in 0..size { axis.append(timestamp(kind, index)) }
  append = each_took(start, size)

  lookups = min(size, 1_000_000)
  start = Clock.monotonic()
  for n in 0..lookups {
    index = scramble(n) % size
    if axis.get(index) != timestamp(kind, index) { panic("a value didn't read back") }
  }

  get = each_took(start, lookups)

  start = Clock.monotonic()
  for n in 0..lookups {
    index = scramble(n) % size
    if axis.nearest(timestamp(kind, index)) != index { panic("a value wasn't found") }
  }

  nearest = each_took(start, lookups)

  start = Clock.monotonic()
  for index, value in axis.every_nth(10).values() {
    if value != timestamp(kind, index * 10) { panic("a view has the wrong value") }
  }

  listed = each_took(start, size.ceil_div(10))
  Console.print(
    "{kind.name}: append {append}, get {get}, nearest {nearest}, listing {listed}, {axis.breaks().size} breaks"
  )
  measure_grid(axis, if kind == :fractional { Period(10_000_000, 441) } else { Period(1_000_000) })

  axis.append(Int.max_value())
  start = Clock.monotonic()
  axis.take_back(1)
  Console.print("  a wild stamp: taken back in {Clock.monotonic() - start}")
  if axis.last != timestamp(kind, size - 1) { panic("the wrong value is last") }
}

fn measure_grid(axis: Axis, period: Period) {
  var start = Clock.monotonic()
  grid = axis.grid(period)
  making = Clock.monotonic() - start

  lookups = min(grid.size, 1_000_000)
  start = Clock.monotonic()
  for n in 0..lookups {
    slot = scramble(n) % grid.size
    found = grid.get(slot) else panic("a slot is missing")
    if grid.nearest(found.time) != slot { panic("a slot wasn't found") }
  }

  Console.print(
    "  grid: made in {making}, get and nearest {each_took(start, lookups)}, {grid.lost} lost"
  )
}

fn main() -> u8 {
  args = Env.args()
  size = args.first()?.to_int() else 0
  kinds = Kind.all.filter(kind => args.size == 1 or args.last() == kind.name)
  if size < 1 or kinds.is_empty() {
    Log.line("usage: bench COUNT [KIND]")
    return 2
  }

  for kind in kinds { measure(kind, size) }
  0
}
