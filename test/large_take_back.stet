// Takes values back from large axes, within caps on memory and time. Each check needs a few
// seconds, and would take hours if a call went over the earlier stretches or their values.

import regularaxis { Axis }
import tasks

fn copes_with_many_stretches() -> Bool {
  var axis = Axis(0)
  for k in 0..3_000_000 { axis.append(1000 * (k + k / 3)) }
  if axis.stretches().size != 1_000_000 { return false }

  for _ in 0..1_000_000 { axis.take_back(1) }
  axis.size == 2_000_000 and axis.last == 2_666_665_000 and axis.stretches().size == 666_667
}

fn jittered(index: Int) -> Int { index * 1_000_000 + index * index % 1009 % 7 }

// Ten million values in one stretch, whose corrections take 5 MB.
fn long_recording() -> Axis {
  var axis = Axis(6)
  for index in 0..10_000_000 { axis.append(jittered(index)) }
  axis
}

fn leaves_a_long_earlier_stretch_alone() -> Bool {
  var axis = long_recording()
  resumed = jittered(20_000_000)
  axis.append(resumed)
  for _ in 0..1_000_000 {
    axis.append(Int.max_value())
    axis.take_back(1)
  }

  axis.last == resumed and axis.stretches().map(each => Int(each.size())) == [10_000_000, 1]
}

// The stretch is opened again as it is, so this needs no room for a second copy of its corrections.
fn rescues_a_long_stretch() -> Bool {
  var axis = long_recording()
  axis.append(Int.max_value())
  axis.take_back(1)
  goes_on_recording(edit axis)
}

// A value from inside the stretch goes too, so it's all grown again, and its old corrections are
// held beside the new ones.
fn cuts_a_long_stretch() -> Bool {
  var axis = long_recording()
  axis.append(Int.max_value())
  axis.take_back(2)
  goes_on_recording(edit axis)
}

fn goes_on_recording(edit axis: Axis) -> Bool {
  for index in axis.size..=10_000_000 { axis.append(jittered(index)) }
  for index in 0..=10_000_000 {
    if axis.get(index) != jittered(index) { return false }
  }

  axis.stretches().size == 1
}

fn within_megabytes(megabytes: Int) -> tasks.Limits {
  tasks.Limits { cpu: :total(60s), memory: megabytes << 20 }
}

fn main() -> u8 {
  problem: LogLine = if not tasks.isolated(
    within_megabytes(150),
    f: () => copes_with_many_stretches(),
  ) {
    "the axis with many stretches is wrong"
  } else if not tasks.isolated(
    within_megabytes(12),
    f: () => leaves_a_long_earlier_stretch_alone(),
  ) {
    "the axis with a long earlier stretch is wrong"
  } else if not tasks.isolated(within_megabytes(12), f: () => rescues_a_long_stretch()) {
    "the rescued recording is wrong"
  } else if not tasks.isolated(within_megabytes(24), f: () => cuts_a_long_stretch()) {
    "the recording that was cut is wrong"
  } else {
    return 0
  }

  Log.line(problem)
  1
}
