import random
import regularaxis { Axis, Break, Limit, Pause }
import ./model

fn breaks(values: [Int], limit: Limit = 0) -> List<Break> { Axis.of(values, limit).breaks() }
fn gap(index: Size, from: Int, to: Int) -> Break { Break { index, kind: :gap(Pause { from, to }) } }
fn new_rate(index: Size) -> Break { Break { index, kind: :new_rate } }

test "one stretch, or none, has no breaks" {
  expect breaks([]) == [] and breaks([5]) == [] and breaks([0, 11, 19, 30], 1) == []
}

test "a dropout is a gap" { expect breaks([0, 10, 20, 40, 50, 60]) == [gap(3, 20, 40)] }

test "slowing down and speeding up are new rates" {
  expect breaks([0, 10, 20, 40, 60, 80, 85, 90, 95]) == [new_rate(3), new_rate(6)]
}

test "jitter at a change of speed isn't a gap" {
  // The true times are 0, 100, 200, 300, 500, 700 and 900, and no value strays by more than 2.
  expect breaks([0, 100, 200, 298, 502, 700, 898], 4) == [new_rate(4)]
}

test "a fractional rate's longer intervals aren't pauses" {
  expect breaks([0, 5, 10, 21, 31, 42, 52, 62, 73]) == [new_rate(3)]
}

test "a pause is a gap even if the rate changes too" {
  expect breaks([0, 10, 20, 500, 503, 506]) == [gap(3, 20, 500)]
}

test "a pause has to be longer than the rates by more than twice the limit" {
  expect breaks([0, 10, 20, 54, 84, 114], 2) == [new_rate(3)]
  expect breaks([0, 10, 20, 55, 85, 115], 2) == [gap(3, 20, 55)]
}

test "an interval that corrections could hold isn't a gap" {
  expect breaks([0, 8, 22, 28, 42, 56, 66, 76], 2) == [new_rate(5)]
}

test "a value that comes early isn't a gap" {
  expect breaks([0, 10, 20, 25, 35, 45]) == [new_rate(3)]
}

test "dropouts in quick succession aren't taken for a slow rate" {
  expect breaks([0, 10, 20, 50, 90, 100, 110, 120]) == [gap(3, 20, 50), gap(5, 50, 90)]
  expect breaks([0, 10, 20, 50, 90, 120, 130, 140]) == [gap(3, 20, 50), gap(5, 50, 120)]
  expect breaks([0, 20, 30, 40, 50]) == [gap(2, 0, 20)]
}

test "the rate on each side is that of the nearest steady stretch, past any pairs" {
  // The interval from 290 to 340 is long for the rate after it, but not for the one before.
  expect breaks([0, 100, 200, 220, 290, 340, 350, 360]) == [new_rate(3), new_rate(5)]
  expect breaks([0, 10, 20, 70, 140, 160, 260, 360]) == [new_rate(3), new_rate(5)]

  // A slower stretch that's further away doesn't hide a dropout.
  expect breaks([0, 100, 200, 210, 220, 230, 250, 260, 270]) == [new_rate(3), gap(6, 230, 250)]
}

test "a pause inside a pair has to be as long as any other" {
  expect breaks([0, 10, 20, 21, 33, 34, 44, 54], 1) == [new_rate(3), new_rate(5)]
  expect breaks([0, 10, 20, 21, 34, 35, 45, 55], 1) == [new_rate(3), gap(5, 21, 34)]
}

test "the last break is judged by the values so far" {
  expect breaks([0, 10, 20, 40]) == [gap(3, 20, 40)]
  expect breaks([0, 10, 20, 40, 60]) == [new_rate(3)]
  expect breaks([0, 10, 100]) == [gap(2, 10, 100)]
  expect breaks([0, 10, 12]) == [new_rate(2)]
}

test "coming up to speed gives new rates, and a dropout on the way is still a gap" {
  values: List<Int> = [0, 1060, 2110, 3150, 4180, 5200, 6210, 7210, 8210, 9210]
  expect breaks(values, 2) == [new_rate(2), new_rate(4), new_rate(6)]
  expect breaks(values.filter(value => value != 3150), 2)
    == [new_rate(2), gap(4, 2110, 4180), new_rate(6)]
}

test "slowing down gives new rates, which stay so as values are appended" {
  values: List<Int> = [0, 1000, 2000, 3000, 4020, 5060, 6120, 7200]
  so_far: List<Break> = [new_rate(4), new_rate(6), new_rate(8)]
  expect breaks(values + [8300], 2) == so_far
  expect breaks(values + [8300, 9420], 2) == so_far
  expect breaks(values + [8300, 9420, 10_560], 2) == so_far + [new_rate(10)]
  expect breaks(values + [8260, 9300, 10_320, 11_320, 12_320, 13_320], 2) == so_far + [new_rate(10)]
}

test "a pause is over one and a half times the latest interval that wasn't one" {
  expect breaks([0, 10, 20, 35]) == [new_rate(3)]
  expect breaks([0, 10, 20, 36]) == [gap(3, 20, 36)]
  expect breaks([0, 10, 20, 32, 40, 50, 60]) == [new_rate(3), new_rate(5)]
  expect breaks([0, 10, 20, 50, 90, 120, 170, 200, 210, 220])
    == [gap(3, 20, 50), gap(5, 50, 120), gap(7, 120, 200)]
}

test "a pause needn't be sudden if it's between two stretches of three or more values" {
  expect breaks([0, 10, 20, 33, 43, 53]) == [gap(3, 20, 33)]
  expect breaks([0, 10, 20, 33, 43]) == [new_rate(3)]
}

test "the first interval is compared with the second" {
  expect breaks([0, 30, 50, 60, 70, 80]) == [new_rate(2)]
  expect breaks([0, 20, 50, 60, 70, 80]) == [new_rate(2)]

  // The second interval then has nothing to be longer than, so it's no pause.
  expect breaks([0, 31, 51, 61, 71, 81]) == [gap(2, 0, 31)]
}

test "if the first interval is a pause, the second isn't one, and a later one still can be" {
  expect breaks([0, 50, 70, 80, 90, 100, 130, 140, 150]) == [gap(2, 0, 50), gap(6, 100, 130)]
}

test "the top of a sharp slowdown can pass for a gap" {
  expect breaks([0, 10, 20, 34, 56, 70, 80, 90]) == [new_rate(3), gap(5, 34, 56)]
}

test "a dropout at the very start doesn't turn the change of speed after it into gaps" {
  expect breaks([0, 2130, 3180, 4220, 5250, 6270, 7280, 8280, 9280, 10_280], 2)
    == [gap(2, 0, 2130), new_rate(4), new_rate(6)]
}

// Samples are 1000 apart, give or take 20. The dropouts differ in length from one to the next,
// since evenly spaced ones can't be told from a slower rate. Nor can two at the very start.
test "with jitter, every break is a gap and every dropout is in one" (seed: Int) {
  var rng = random.new(seed), values = List<Int>(), tick = 0, lost = 0
  for index in 0..200 {
    values.push(1000 * tick + rng.between(-20, 20))
    tick += 1
    if index < 195 and not (index == 1 and lost == 1) and rng.chance(0.15) {
      lost += 1
      tick += lost
    }
  }

  pauses = breaks(values, 40).map(found => {
    :gap(pause) = found.kind else panic("the rate never changed")
    expect pause.to - pause.from > 1900
    pause
  })

  for index in 1..values.size {
    if values[index] - values[index - 1] < 1500 { continue }
    expect pauses.any(pause => pause.from <= values[index - 1] and values[index] <= pause.to)
  }
}

test "with jitter, a limit of a fifth of the step can hide a dropout" {
  // The sample at 200 is lost, and no value strays by more than 10.
  expect breaks([-10, 110, 290, 400, 500, 600, 700, 800], 20) == [new_rate(4)]
}

test "with a limit just under a fifth of the step, one lost sample is a gap whatever the jitter" {
  jitter = each(0, 1, 10)
  limit = 2 * jitter
  step = 5 * limit + 2
  lost = each(1..=5)
  ticks = List.filled_by(7, k => if k < lost { k } else { k + 1 })

  // Each digit of a pattern, in base 3, makes one value early, on time or late.
  for pattern in 0..Int(3).pow(7) {
    values = List.filled_by(7, k => ticks[k] * step + (pattern / Int(3).pow(k) % 3 - 1) * jitter)
    expect breaks(values, limit).map(found => ends(found)) == [(values[lost - 1], values[lost])]
  }
}

test "with jitter, each change of speed is one new rate" (seed: Int) {
  var rng = random.new(seed), values = List<Int>(), time = 0
  for step in [1000, 2000, 500, 1500, 1000] {
    for _ in 0..40 {
      time += step
      values.push(time + rng.between(-20, 20))
    }
  }

  expect breaks(values, 40) == [40, 80, 120, 160].map(index => new_rate(index))
}

// Changes of speed run from too slight for one interval to show, up to several times the rate.
test "if no sample is lost there's no gap, however the speed changes" (seed: Int) {
  var rng = random.new(seed), values = List<Int>(), time = 0
  jitter = rng.between(1, 1000)
  spread = each(jitter / 10, jitter, 10 * jitter, 50_000)
  for _ in 0..20 {
    step = 10_000 + rng.between(0, spread)
    for _ in 0..rng.between(12, 60) {
      time += step
      values.push(time + rng.between(-3 * jitter, 3 * jitter).clamp(-jitter, jitter))
    }
  }

  expect breaks(values, 2 * jitter).filter(found => found.kind is :gap(_)) == []
}

// The interval changes at every sample, by too much for three values to share a stretch, and may
// turn around. Each dropout has a normal interval on each side.
test "while the speed keeps changing, the gaps are just the dropouts" (seed: Int) {
  var rng = random.new(seed), values: List<Int> = [0], dropouts = List<(Int, Int)>()
  jitter = rng.below(10)
  var time = 0, step = rng.between(100_000, 110_000), direction = each(-1, 1)
  loses_samples = each(false, true)
  for index in 1..60 {
    if rng.chance(0.1) { direction = -direction }
    step += direction * rng.between(200, 500)
    is_lost = loses_samples and index % 3 == 0 and rng.chance(0.3)
    time += step * if is_lost { rng.between(2, 5) } else { 1 }
    values.push(time + rng.between(-jitter, jitter))
    if is_lost { dropouts.push((values[index - 1], values[index])) }
  }

  expect breaks(values, 2 * jitter).filter_map(found => ends(found)) == dropouts
}

fn ends(found: Break) -> (Int, Int)? {
  if found.kind is :gap(pause) { (pause.from, pause.to) } else { none }
}

fn expect_sound(values: [Int], limit: Limit) {
  found = breaks(values, limit)
  expect found.map(each => Int(each.index)) == model.first_indexes(values, limit).filter(i => i > 0)

  expect found.map(each => ends(each)) == model.pauses(values, limit)

  // A gap's ends are values beside its break, and they're further apart than the closest two are.
  for each in found {
    :gap(pause) = each.kind else continue
    expect pause.from == values[each.index - 1] or pause.from == values[each.index - 2]
    expect pause.to == values[each.index] or pause.to == values[each.index - 1]
    closest = List.filled_by(values.size - 1, i => i128(values[i + 1]) - values[i]).min()
    expect i128(pause.to) - pause.from
      > (closest else panic("there are two values")) + 2 * i128(limit)
  }
}

test "every break is listed as the model says, and every gap has a pause" {
  limit = each(0, 1, 1 << 62, Int.max_value())
  for values in model.small_lists(11) + model.extreme_lists() { expect_sound(values, limit) }
}

test "a recording's breaks are listed as the model says" (seed: Int, limit: u8) {
  expect_sound(model.recording(seed, 80), limit % 10)
}

test "the breaks among short bursts are listed as the model says" (seed: Int, limit: u8) {
  for size in [4, 7, 12, 60] { expect_sound(model.bursts(seed, size), limit % 3) }
}
