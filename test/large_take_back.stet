// Takes values back from large axes, within caps on memory and time. Each check needs a few seconds
// at most. It would take minutes or hours if a call went over the earlier stretches, or a rescue
// from a wild stamp went over the stretch that the stamp had closed.

import regularaxis { Axis, Step }
import ./support/axes { jitter, outline }
import ./support/capped

fn copes_with_many_stretches() -> Bool {
  var axis = axes.losing_every_fourth_sample()
  if axis.stretches().size != 1_000_000 { return false }

  for _ in 0..1_000_000 { axis.take_back(1) }
  axis.size == 2_000_000 and axis.last == 2_666_665_000 and axis.stretches().size == 666_667
}

fn jittered(index: Int) -> Int { index * 1_000_000 + jitter(index) }

// Ten million values in one stretch, whose corrections take 5 MB.
fn long_recording() -> Axis {
  var axis = Axis(6)
  for index in 0..10_000_000 { axis.append(jittered(index)) }
  axis
}

fn leaves_a_long_earlier_stretch_alone() -> Bool {
  var axis = long_recording()
  resumed = jittered(20_000_000)
  axis.append(resumed)
  for _ in 0..1_000_000 {
    axis.append(Int.max_value())
    axis.take_back(1)
  }

  axis.last == resumed and axis.stretches().map(each => Int(each.size())) == [10_000_000, 1]
}

// The stretch is opened again as it is, so this needs no room for a second copy of its corrections.
fn rescues_a_long_stretch() -> Bool {
  var axis = long_recording()
  axis.append(Int.max_value())
  axis.take_back(1)
  goes_on_recording(edit axis)
}

// A value from inside the stretch goes too, so it's all grown again, and its old corrections are
// held beside the new ones.
fn cuts_a_long_stretch() -> Bool {
  var axis = long_recording()
  axis.append(Int.max_value())
  axis.take_back(2)
  goes_on_recording(edit axis)
}

fn goes_on_recording(edit axis: Axis) -> Bool {
  for index in axis.size..=10_000_000 { axis.append(jittered(index)) }
  for index in 0..=10_000_000 {
    if axis.get(index) != jittered(index) { return false }
  }

  axis.stretches().size == 1
}

fn rescues_a_steady_recording() -> Bool {
  var axis = Axis(0)
  for k in 0..10_000_000 {
    axis.append(1000 * k)
    if (k + 1) % 10_000 != 0 { continue }

    axis.append(Int.max_value())
    axis.take_back(1)
  }

  outline(axis) == [(0, 10_000_000, Step { numerator: 1000, denominator: 1 }, 0)]
}

fn accepts(edit axis: Axis, value: Int) -> Bool {
  axis.append(value) catch _ { return false }
  true
}

// A wild stamp is only noticed when a value is refused, so that comes before each rescue.
fn rescues_a_jittered_recording() -> Bool {
  var axis = Axis(6), untouched = Axis(6)
  for k in 0..1_000_000 {
    axis.append(1000 * k + k % 7)
    untouched.append(1000 * k + k % 7)
    if (k + 1) % 10 != 0 { continue }

    axis.append(Int.max_value())
    if accepts(edit axis, 0) { return false }
    axis.take_back(1)
  }

  axis.stretches().size == 1 and outline(axis) == outline(untouched)
}

fn main() {
  capped.check("many stretches", 60s, megabytes: 150, copes_with_many_stretches)
  capped.check("a long earlier stretch", 60s, megabytes: 12, leaves_a_long_earlier_stretch_alone)
  capped.check("one rescue of a long stretch", 60s, megabytes: 12, rescues_a_long_stretch)
  capped.check("a cut in a long stretch", 60s, megabytes: 24, cuts_a_long_stretch)
  capped.check("many rescues without jitter", 20s, megabytes: 4, rescues_a_steady_recording)
  capped.check("many rescues with jitter", 20s, megabytes: 4, rescues_a_jittered_recording)
}
